// Runs the built server at its quotas: 1,000 cities, 100,000 hotels with the longest names and
// lists of features, 1,000 combinations, 75,000 addresses, demand for 100,000, 100 choices in each
// city, and 10 featured hotels in one of the largest. It logs how long each stage takes.
import exec
import json { Json }
import random
import web
import ./built_server { Hotel, import_hotels, long_id, publisher, put, put_filter, start }

// These give 990 combinations, and `put_broader_template` the other 10.
const slot_sizes = [11, 9, 5, 2]

fn add_city(api: web.Client, number: Int, hotel_count: Int, edit rng: random.Rng) {
  city = long_id("c", number)
  put(api, "/cities/{city}", json.object().put("name", "C".repeat(60)).finish())
  var hotels = List<Hotel>()
  for n in 0..hotel_count {
    // It has most of the features that the template asks for, and others in place of the rest.
    var features = List<Text>()
    for f in reverse 0..50 {
      features.push(long_id("f", if rng.below(4) > 0 { f } else { f + 100 }))
    }

    id = long_id("h", number * 10_000 + n)
    hotels.push(Hotel { id, name: "H".repeat(120), city, stars: 3, price: 90, features })
  }

  import_hotels(api, hotels)
}

fn add_drafts(api: web.Client) {
  for n in 0..200 { put_filter(api, n, feature: n) }

  // With no limit on overlap, every candidate is compared with every other, and is kept.
  put(
    api,
    "/policy",
    `{"entry":{"min_hotels":2,"max_overlap":100},"exit":{"min_hotels":1,"max_overlap":100}}`,
  )
}

fn put_template(api: web.Client, filters_in_last_slot: Int) {
  var slots = Map<Text, List<Text>>(), first = 0
  for at, name in ["a", "b", "c", "d"] {
    size = if name == "d" { filters_in_last_slot } else { slot_sizes[at] }
    slots[name] = List.filled_by(size, n => long_id("f", first + n))
    first += size
  }

  pattern = `{a}, {b} places to stay in {city} offering {c} and {d}` + " hotels".repeat(6)
  put(api, "/templates/all", json.object().put("pattern", pattern).put("slots", slots).finish())
}

// Its pages leave out the last slot, so they're broader than some of those above.
fn put_broader_template(api: web.Client) {
  slots = json.object()
    .put("a", [long_id("f", 0)])
    .put("b", [long_id("f", 11), long_id("f", 12)])
    .put("c", List.filled_by(5, n => long_id("f", 20 + n)))

  pattern = `{a}, {b} places to stay in {city} offering {c}` + " hotels".repeat(7)
  put(
    api,
    "/templates/broader",
    json.object().put("pattern", pattern).object("slots", slots).finish(),
  )
}

// The first 495 are those of pages that the template gives with one filter in its last slot.
fn numbered_address(city: Str, number: Int) -> Text {
  features = [number % 11, 11 + number / 11 % 9, 20 + number / 99 % 5, 25 + 100 * (number / 495)]
  "/pages/{city}/" + features.map(it => long_id("f", it)).join("/")
}

// The blocks cover no page, so each is compared with every candidate.
fn add_guidance(api: web.Client, number: Int) {
  city = long_id("c", number)
  addresses = List.filled_by(1_000, n => numbered_address(city, n))
  choices = json.object().put("pinned", addresses[445..495]).put("blocked", addresses[495..545])
  put(api, "/choices/{city}", choices.finish())
  if number >= 100 { return }
  searches = Map.of(addresses, address => (address, 1_000_000_000))
  put(api, "/demand/{city}", json.object().put("searches", searches).finish())
}

// Sends back what the path shows, with its tag and then with another.
fn expect_tag_is_checked(api: web.Client, path: Url) {
  shown = api.request(path, web.Request {})
  tag = shown.header("etag") else panic("there's no tag")
  for (sent, status) in [(tag, 200), (`"another"`, 412)] {
    call = web.Request {
      method: "PUT",
      headers: [("if-match", sent)],
      body: :bytes("application/json", shown.body),
    }

    :response(reply) = api.send(path, call) else panic("the write got no reply")
    if reply.status != status { panic("a write got {reply.status} in place of {status}") }
  }
}

// Before any page is live, most combinations overlap another by more than half.
fn expect_folds(api: web.Client) {
  policy = api.get("/policy").lossy_text()
  put(api, "/policy", policy.replace(`2,"max_overlap":100`, `2,"max_overlap":50`))
  folds = api.get("/preview/{long_id("c", 0)}").lossy_text().count(`"into"`)
  if folds < 500 { panic("only {folds} combinations are folded") }
  put(api, "/policy", policy)
}

fn timed<E>(stage: Literal, work: fn() fails E) {
  began = Clock.monotonic()
  work()
  Log.line("{stage}: {Clock.monotonic() - began}")
}

data Preview is Json { fingerprint: Text, live_pages: Int }
data Released is Json { live_pages: Int }

fn release(api: web.Client, fingerprint: Str) -> Released {
  reply = api.request("/releases", web.Request {
    method: "POST",
    headers: [("idempotency-key", fingerprint)],
    body: :bytes("application/json", json.object().put("fingerprint", fingerprint).finish()),
  })

  json.decode<Released>(reply.body)
}

// Returns the preview's fingerprint.
fn preview_and_release(api: web.Client, live_pages: Int) -> Text {
  var fingerprint = ""
  timed("preview", () => {
    reply = api.request("/preview", web.Request { max_body: 200 << 20 })
    fingerprint = json.decode<Preview>(reply.body).fingerprint
  })

  timed("release", () => {
    released = release(api, fingerprint)
    if released.live_pages != live_pages { panic("the release has {released.live_pages} pages") }
  })

  fingerprint
}

// The site is at its quota, so a filter's new condition, which needs new addresses, is refused.
// A retry of the release that was already made isn't.
fn expect_no_room(api: web.Client, released_fingerprint: Str) {
  put_filter(api, 26, feature: 40)
  call = web.Request { method: "POST", body: :bytes("application/json", `{}`) }
  :response(reply) = api.send("/releases", call) else panic("the release got no reply")
  if json.parse(reply.body).at("error").opt_text() != "too_many_addresses" {
    panic("a release over the quota got {reply.status}")
  }

  if release(api, released_fingerprint).live_pages != 75_000 { panic("a retry got another reply") }
  put_filter(api, 26, feature: 26)
}

// Follows any redirect, and returns the address that answered.
fn visit(api: web.Client, last_feature: Int) -> Text {
  (a, b, c, d) = (long_id("f", 0), long_id("f", 11), long_id("f", 20), long_id("f", last_feature))
  reply = api.request("/pages/{long_id("c", 0)}/{a}/{b}/{c}/{d}?limit=200", web.Request {
    max_redirects: 1,
  })

  page = json.parse(reply.body)
  if page.at("hotels").at("items").items().count() != 200 { panic("the limit is lost") }
  page.at("address").text()
}

// Follows `next` through one of the largest pages, and returns its hotels' ids.
fn page_through(api: web.Client) -> List<Text> {
  (a, b, c) = (long_id("f", 0), long_id("f", 11), long_id("f", 20))
  var ids = List<Text>(), from = ""
  loop {
    reply = api.get("/pages/{long_id("c", 0)}/{a}/{b}/{c}?limit=200&from={from}")
    page = json.parse(reply.body)
    for hotel in page.at("hotels").at("items").items() { ids.push(hotel.at("id").text()) }
    from = page.at("hotels").at("next").opt_text() else return ids
  }
}

// The page's last ten hotels are the furthest from where they'd otherwise be.
fn feature_the_last(api: web.Client) {
  var by_id = List<Text>()
  timed("all of a page", () => by_id = page_through(api))
  (others, featured) = (by_id[..by_id.size - 10], by_id.last_items(10).reversed())
  put(api, "/featured/{long_id("c", 0)}", json.object().put("hotels", featured).finish())
  timed("all of a page with featured hotels", () => {
    if page_through(api) != featured + others { panic("the page is in the wrong order") }
  })
}

fn main() {
  var server = start(), rng = random.new(1)
  api = publisher()

  timed(
    "listings",
    () => for city in 0..1_000 {
      count = if city < 9 { 10_000 } else if city < 74 { 150 } else if city == 74 { 250 } else { 0 }
      add_city(api, city, count, edit rng)
    },
  )

  add_drafts(api)
  put_template(api, 2)
  put_broader_template(api)
  timed("a city's preview with folds", () => expect_folds(api))
  fingerprint = preview_and_release(api, 75_000)
  timed("a city's preview", () => { _ = api.get("/preview/{long_id("c", 0)}") })
  timed("a page", () => if not visit(api, 26).ends_with("26") { panic("the page isn't live") })
  timed("the list of pages", () => { _ = api.get("/pages?limit=200") })
  feature_the_last(api)
  expect_no_room(api, fingerprint)

  // Nearly half of the pages retire. Each overlaps some live ones by about 60%, which is now enough
  // for an equivalent, but only a few have a live page that's narrower or broader.
  put(
    api,
    "/policy",
    `{"entry":{"min_hotels":2,"max_overlap":50},"exit":{"min_hotels":1,"max_overlap":100}}`,
  )
  put_template(api, 1)
  _ = preview_and_release(api, 37_875)

  timed("demand and choices", () => for city in 0..1_000 { add_guidance(api, city) })
  expect_tag_is_checked(api, "/choices/{long_id("c", 0)}")
  expect_tag_is_checked(api, "/featured/{long_id("c", 0)}")
  put(
    api,
    "/policy",
    `{"entry":{"min_hotels":2,"max_overlap":50},"exit":{"min_hotels":1,"max_overlap":100},"max_pages":500}`,
  )
  _ = preview_and_release(api, 37_500)

  _ = exec.stop(server, :kill, 0s)
  timed("restart", () => server = start())
  if not visit(api, 26).ends_with("20") { panic("the redirect is lost") }
  if exec.stop(server, :term, 10s) is not :exited(0) { panic("the server didn't stop cleanly") }
}
