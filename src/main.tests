// These tests run the real server on a simulated network, disk and clock.
import json
import tasks
import server/access_test { Customer }
import server/request_search
import server/scenarios { TestClient, anonymous, power_loss, start }
import ./scenes/helpers/replies {
  column, featured_list, has_no_changes, live_addresses, preview, tag_of, visit,
}
import ./scenes/helpers/requests {
  approval_of, choices_of, choose, demand_of, editor, feature, feed, list_of, policy_with_budget,
  policy_with_overlaps, publisher, put_city, put_feature_filter, put_hotel, put_hotels, put_if,
  put_template, put_with_template, release, set_budget, set_demand,
}
import ./scenes/previews { expect_spoils_preview }
import ./scenes/sites/faro
import ./scenes/sites/lisbon

with scenarios

pub fn with_server(scene: fn()) { with_server_on([], scene) }

fn with_server_on(files: [(Str, [u8])], scene: fn()) {
  tokens = [
    "FEED_TOKENS=feed:token-of-the-feed",
    "EDITOR_TOKENS=editor:token-of-the-editor",
    "PUBLISHER_TOKENS=publisher:token-of-the-publisher",
  ]

  scenarios.run(main, settings: tokens, files: files, scene)
}

// Starts the server on the files of one of the folders in old_data/.
pub fn with_old_data(folder: [(Str, [u8])], scene: fn()) {
  paths = folder.map(((name, _)) => "data/{name}")
  with_server_on(List.filled_by(folder.size, at => (paths[at][..], folder[at].1)), scene)
}

test "only a publisher releases, and each release is recorded" {
  with_server(() => {
    expect release().int_at("live_pages") == 0
    lisbon.set_up()
    expect each(feed(), editor()).post("/releases", `{}`).status() == 403
    expect release().int_at("live_pages") == 3

    history = editor().get("/releases")
    expect history.int_at("items.size") == 2 and history.int_at("items.0.number") == 2
    expect history.text_at("items.0.publisher") == "publisher"
    expect history.text_at("items.0.at").starts_with("2027-03-01T09:")
    expect history.int_at("items.0.policy.entry.min_hotels") == 3
  })
}

// The program wrote these when its only saved types were those of saved/0001. It folded Faro's page
// for pets into the one for pools. It then stored overlaps of 70 and 70, an invisible wording for
// "spa", and a city and a hotel with invisible names, both "blank", and made a third release.
const earliest_data = embed "old_data/earliest/"

test "old data opens with its releases, and keeps its redirects until the next one" {
  with_old_data(earliest_data, () => {
    history = editor().get("/releases")
    expect column(history, "items", "number") == "3 2 1"
    expect history.json_at("items.0.policy") == policy_with_overlaps(70, 70)
    expect editor().get("/policy").body == policy_with_overlaps(70, 70)
    expect visit("/pages/faro/pets") == "-> /pages/faro/pool"

    expect preview().json_at("redirected")
      == `[{"address":"/pages/faro/pets","outcome":"broader","leads_to":"/pages/faro"}]`
    expect release().json_at("policy") == policy_with_overlaps(70, 70)
    expect visit("/pages/faro/pets") == "-> /pages/faro"
  })
}

test "an old policy, name or wording that would now be refused is used until it's replaced" {
  with_old_data(earliest_data, () => {
    expect publisher().put("/policy", policy_with_overlaps(70, 70)).status() == 400
    unchanged = feed().get("/hotels/blank").body.replace(`"id":"blank",`, "")
    expect feed().put("/hotels/blank", unchanged).text_at("field") == "name"
    for n in 1..8 { put_hotel("blank", "x{n}", ["spa"]) }
    put_hotels("faro", 30, [("spa", 1, 9)])
    put_with_template(["spa"])
    _ = release()

    power_loss()
    start([])
    expect anonymous().get("/pages/faro/spa").text_at("title") == "Hotels with \u{A0} in Faro"
    blank = anonymous().get("/pages/blank")
    expect blank.text_at("title") == "Hotels in \u{3000}"
    expect blank.text_at("hotels.items.0.name") == "\u{200B}"

    expect publisher().put("/policy", policy_with_overlaps(70, 80)).status() == 200
    put_city("blank", "Beja")
    put_hotel("blank", "blank", [])
    put_feature_filter("spa", "spas")
    expect column(preview(), "retitled", "title") == "Hotels in Beja Hotels with spas in Faro"
  })
}

// The program wrote these before it knew of demand, choices and budgets. They have what
// `lagos.set_up` sends, though the city is called Faro, and one release.
const plain_data = embed "old_data/plain/"

test "old data previews no changes, and guidance spoils a preview only by altering its changes" {
  with_old_data(plain_data, () => {
    policy = policy_with_overlaps(70, 80)
    expect editor().get("/policy").body == policy
    expect editor().get("/releases").json_at("items")
      == `[{"number":1,"at":"2027-01-09T13:50:05.229Z","publisher":"publisher","policy":`
        + policy
        + `,"live_pages":4}]`
    expect live_addresses() == "/pages/faro /pages/faro/pool /pages/faro/spa /pages/faro/pets"
      and has_no_changes()

    // That program gave this one too.
    expect preview().text_at("fingerprint")
      == "75cb5822cfb1d331893aab8d0ef27ea36dcdaaa59ef9233bbfe40caf015cb150"

    stale = approval_of(preview())
    set_budget(10)
    expect publisher().post("/releases", stale).status() == 409

    fresh = approval_of(preview())
    set_demand("faro", [("/pages/faro/spa", 50)])
    choose("faro", ["/pages/faro/sauna"])
    expect publisher().post("/releases", fresh).status() == 201

    expect_spoils_preview(() => choose("faro", ["/pages/faro/gym/pool"]))
    expect_spoils_preview(() => choose("faro", blocked: ["/pages/faro/pets"]))
    set_budget(1)
    expect_spoils_preview(() => set_demand("faro", [("/pages/faro", 60)]))
  })
}

// The program wrote these before it knew of featured hotels. They have what
// `faro.set_up_and_release` sends, and some demand and a block that change no page.
const guided_data = embed "old_data/guided/"

test "old data lists its hotels as before, and one can be featured with no release" {
  with_old_data(guided_data, () => {
    expect has_no_changes() and featured_list("faro") == `{"hotels":[]}`
    expect editor().get("/demand/faro").body == demand_of([(faro.city_page, 900)])
    expect editor().get("/choices/faro").body == choices_of(blocked: ["/pages/faro/spa"])
    expect visit(faro.pool_page) == faro.hotels_with_pools
      and visit(faro.city_page) == "{faro.hotels_with_pools} {faro.hotels_without_pools}"
    expect visit(faro.porto_page) == faro.hotels_in_porto

    feature("faro", ["h09"])
    expect visit(faro.pool_page) == "h09* h01 h02 h03 h04 h05 h06 h07 h08 h10"
    expect visit(faro.city_page) == "{visit(faro.pool_page)} {faro.hotels_without_pools}"
  })
}

// The program wrote these while a title that starts with the city got no capital. They have what
// `faro.set_up_and_release` sends, and a block, a featured hotel and a budget that change no page.
// The cities were then named "évora" and "el Porto", and "{city} hotels" was released.
const featured_data = embed "old_data/featured/"

fn live_titles() -> List<Text> {
  [faro.city_page, faro.pool_page, faro.porto_page].map(
    address => anonymous().get(address).text_at("title")
  )
}

test "an old title that starts with its city gets a capital with the next release" {
  with_old_data(featured_data, () => {
    expect live_titles() == ["évora hotels", "Hotels with pools in évora", "el Porto hotels"]
    expect editor().get("/policy").body == policy_with_budget(5)
    expect put_if(tag_of("/choices/faro"), "/choices/faro", choices_of(blocked: [
      "/pages/faro/spa",
    ])) == 200
    expect featured_list("faro") == list_of(["h09"])

    expect preview().json_at("retitled")
      == `[{"address":"/pages/faro","title":"Évora hotels","was":"évora hotels"},`
        + `{"address":"/pages/porto","title":"El Porto hotels","was":"el Porto hotels"}]`
    for list in ["added", "retired", "redirected"] { expect preview().json_at(list) == "[]" }

    _ = release()
    expect live_titles() == ["Évora hotels", "Hotels with pools in évora", "El Porto hotels"]
  })
}

test "pages and redirects outlast a power failure" {
  with_server(() => {
    lisbon.set_up()
    _ = release()
    for id in ["a", "b"] { put_hotel("lisbon", id, ["pool"]) }
    _ = release()
    before = preview().body

    power_loss()
    start([])
    expect visit(lisbon.pool_page) == "a b c d e"
      and visit(lisbon.quiet_pool_page) == "-> {lisbon.pool_page}"
    expect preview().body == before
  })
}

test "whatever fails, a release is whole or absent, and a retry doesn't make a second" {
  set_time_limit(120s)
  with_server(() => {
    lisbon.set_up()
    put_city("porto", "Porto")
    for id in ["x", "y", "z"] { put_hotel("porto", id, []) }
    (client, approval) = (publisher().with_header("idempotency-key", "k"), approval_of(preview()))

    reply = simulate(() => client.post("/releases", approval))
    is_saved = editor().get("/releases").int_at("items.size") == 1
    if reply.end is :status(201) { expect is_saved }
    expect [visit(lisbon.quiet_pool_page), visit("/pages/porto")]
      == if is_saved { ["a b c", "x y z"] } else { ["404", "404"] }

    expect client.post("/releases", approval).int_at("number") == 1
    expect editor().get("/releases").int_at("items.size") == 1
  })
}

// Drafts 100 combinations for each of 751 cities, which is more addresses than a site may have.
fn overflow_the_site() {
  policy = `{"entry":{"min_hotels":2,"max_overlap":100},"exit":{"min_hotels":1,"max_overlap":100}}`
  expect publisher().put("/policy", policy).status() == 200

  features = List.filled_by(20, n => "f{n}")
  for id in features { put_feature_filter(id, id) }

  slots = json.object().put("a", features[..10]).put("b", features[10..])
  put_template(
    "many",
    json.object().put("pattern", `{a} {b} {city}`).object("slots", slots).finish(),
  )

  for n in 0..751 {
    put_city("c{n}", "Somewhere")
    for id in ["x{n}", "y{n}"] { put_hotel("c{n}", id, features.map(it => it[..])) }
  }
}

test "the retry of any write gets its first reply, even if the write would now be refused" {
  set_time_limit(120s)
  with_server(() => {
    lisbon.set_up()
    inn = `{"name":"Inn","city":"beja","stars":3,"price":90,"features":[]}`
    policy = editor().get("/policy").body

    // The last four remove what the others name, so most of these couldn't be done again.
    writes: List<(Text, Text, Text)> = [
      ("POST", "/releases", approval_of(preview())),
      ("POST", "/releases", `{}`),
      ("PUT", "/policy", policy),
      ("PUT", "/cities/beja", `{"name":"Beja"}`),
      ("PUT", "/demand/beja", demand_of([("/pages/beja", 1)])),
      ("PUT", "/choices/beja", choices_of()),
      ("PUT", "/hotels/inn", inn),
      ("POST", "/hotels", `{"hotels":[{"id":"inn",` + inn[1..] + "]}"),
      ("PUT", "/featured/beja", list_of(["inn"])),
      ("PUT", "/filters/bar", `{"wording":"bars","condition":{"feature":"bar"}}`),
      ("PUT", "/templates/bar", `{"pattern":"{a} in {city}","slots":{"a":["bar"]}}`),
      ("DELETE", "/templates/bar", ""),
      ("DELETE", "/filters/bar", ""),
      ("DELETE", "/hotels/inn", ""),
      ("DELETE", "/cities/beja", ""),
    ]

    first = send_with_keys(writes)
    expect first.all(((status, _)) => status < 300)
    expect send_with_keys(writes) == first

    overflow_the_site()
    expect publisher().post("/releases", `{}`).text_at("error") == "too_many_addresses"
    expect send_with_keys(writes) == first
    expect editor().get("/releases").int_at("items.size") == 2
    expect editor().get("/policy").body != policy
  })
}

// Each write's idempotency key is its position. Returns the statuses and bodies of the replies.
fn send_with_keys(writes: [(Text, Text, Text)]) -> List<(Int, Text)> {
  List.filled_by(writes.size, at => {
    (method, path, body) = writes[at]
    reply = publisher().with_header("idempotency-key", "{at}").call(method, path, body)
    (reply.status(), reply.body)
  })
}

test "when two publishers release the same preview at once, only one does" {
  with_server(() => {
    lisbon.set_up()
    approval = approval_of(preview())
    statuses = simulate(
      only: [],
      () => tasks.map_index(2, _ => publisher().post("/releases", approval).status()),
    )
    expect statuses.sorted() == [201, 409]
  })
}

test "releases that race with each other and with the feed lose no address and break no title" {
  with_server(() => {
    lisbon.set_up()
    statuses = simulate(only: [], () => tasks.map_index(2, task => {
      if task == 1 { put_hotel("lisbon", "a", []) }
      publisher().post("/releases", `{}`).status()
    }))

    expect statuses.sorted() is [201, 201] | [201, 409]
    history = editor().get("/releases")
    expect history.int_at("items.size") == statuses.count(status => status == 201)
    expect visit(lisbon.pool_page) == "b c d e"

    // The quiet page can enter only in a release that was planned before the feed's edit.
    had_quiet_page = column(history, "items", "live_pages").contains("3")
    expect visit(lisbon.quiet_pool_page) == if had_quiet_page { "b c" } else { "404" }
  })
}

test "each route is closed to strangers and to lower roles" {
  with_server(() => {
    feeds = [
      "GET /cities",
      "PUT /cities/x",
      "DELETE /cities/x",
      "GET /cities/x/hotels",
      "POST /hotels",
      "GET /hotels/x",
      "PUT /hotels/x",
      "DELETE /hotels/x",
    ]
    editors = [
      "GET /filters",
      "PUT /filters/x",
      "DELETE /filters/x",
      "GET /templates",
      "PUT /templates/x",
      "DELETE /templates/x",
      "GET /demand/x",
      "PUT /demand/x",
      "GET /choices/x",
      "PUT /choices/x",
      "GET /featured/x",
      "PUT /featured/x",
      "GET /policy",
      "GET /preview",
      "GET /preview/x",
      "GET /releases",
    ]
    publishers = ["PUT /policy", "POST /releases"]
    for route in feeds[..] + editors[..] + publishers[..] {
      expect status_of(anonymous(), route) == 401
    }

    for route in editors[..] + publishers[..] { expect status_of(feed(), route) == 403 }
    for route in publishers { expect status_of(editor(), route) == 403 }
  })
}

fn status_of(client: TestClient, route: Str) -> Int {
  (method, path) = route.cut(' ')
  client.call(method, path else panic("a route has a path"), "").status()
}

// Everyone works on the same site, so each "customer" is the same three people.
fn set_up_team(_name: Str) -> Customer {
  lisbon.set_up()
  _ = release()
  expect editor().put("/demand/lisbon", demand_of([(lisbon.pool_page, 50)])).status() == 200
  choices = choices_of(["/pages/lisbon/spa"], [lisbon.quiet_pool_page])
  expect editor().put("/choices/lisbon", choices).status() == 200
  feature("lisbon", ["d", "b"])
  Customer { people: [publisher(), editor(), feed()] }
}

test "no sequence of requests breaks a rule or gets a 500" (seed: request_search.Seed) {
  set_time_limit(5m)
  request_search.run(with_server, seed, set_up_team)
}
