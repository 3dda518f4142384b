// These tests run the real server on a simulated network, disk and clock.
import json
import server/access_test { Customer }
import server/request_search
import server/scenarios { TestClient, anonymous }
import ./scenes/helpers/replies { preview }
import ./scenes/helpers/requests {
  approval_of, choices_of, demand_of, editor, feature, feed, list_of, publisher, put_city,
  put_feature_filter, put_hotel, put_template, release,
}
import ./scenes/sites/lisbon

with scenarios

pub fn with_server(scene: fn()) { with_server_on([], scene) }

pub fn with_server_on(files: [(Str, [u8])], scene: fn()) {
  tokens = [
    "FEED_TOKENS=feed:token-of-the-feed",
    "EDITOR_TOKENS=editor:token-of-the-editor",
    "PUBLISHER_TOKENS=publisher:token-of-the-publisher",
  ]

  scenarios.run(main, settings: tokens, files: files, scene)
}

// Drafts 100 combinations for each of 751 cities, which is more addresses than a site may have.
fn overflow_the_site() {
  policy = `{"entry":{"min_hotels":2,"max_overlap":100},"exit":{"min_hotels":1,"max_overlap":100}}`
  expect publisher().put("/policy", policy).status() == 200

  features = List.filled_by(20, n => "f{n}")
  for id in features { put_feature_filter(id, id) }

  slots = json.object().put("a", features[..10]).put("b", features[10..])
  put_template(
    "many",
    json.object().put("pattern", `{a} {b} {city}`).object("slots", slots).finish(),
  )

  for n in 0..751 {
    put_city("c{n}", "Somewhere")
    for id in ["x{n}", "y{n}"] { put_hotel("c{n}", id, features.map(it => it[..])) }
  }
}

test "the retry of any write gets its first reply, even if the write would now be refused" {
  set_time_limit(120s)
  with_server(() => {
    lisbon.set_up()
    inn = `{"name":"Inn","city":"beja","stars":3,"price":90,"features":[]}`
    policy = editor().get("/policy").body

    // The last four remove what the others name, so most of these couldn't be done again.
    writes: List<(Text, Text, Text)> = [
      ("POST", "/releases", approval_of(preview())),
      ("POST", "/releases", `{}`),
      ("PUT", "/policy", policy),
      ("PUT", "/cities/beja", `{"name":"Beja"}`),
      ("PUT", "/demand/beja", demand_of([("/pages/beja", 1)])),
      ("PUT", "/choices/beja", choices_of()),
      ("PUT", "/hotels/inn", inn),
      ("POST", "/hotels", `{"hotels":[{"id":"inn",` + inn[1..] + "]}"),
      ("PUT", "/featured/beja", list_of(["inn"])),
      ("PUT", "/filters/bar", `{"wording":"bars","condition":{"feature":"bar"}}`),
      ("PUT", "/templates/bar", `{"pattern":"{a} in {city}","slots":{"a":["bar"]}}`),
      ("DELETE", "/templates/bar", ""),
      ("DELETE", "/filters/bar", ""),
      ("DELETE", "/hotels/inn", ""),
      ("DELETE", "/cities/beja", ""),
    ]

    first = send_with_keys(writes)
    expect first.all(((status, _)) => status < 300)
    expect send_with_keys(writes) == first

    overflow_the_site()
    expect publisher().post("/releases", `{}`).text_at("error") == "too_many_addresses"
    expect send_with_keys(writes) == first
    expect editor().get("/releases").int_at("items.size") == 2
    expect editor().get("/policy").body != policy
  })
}

// Each write's idempotency key is its position. Returns the statuses and bodies of the replies.
fn send_with_keys(writes: [(Text, Text, Text)]) -> List<(Int, Text)> {
  List.filled_by(writes.size, at => {
    (method, path, body) = writes[at]
    reply = publisher().with_header("idempotency-key", "{at}").call(method, path, body)
    (reply.status(), reply.body)
  })
}

test "each route is closed to strangers and to lower roles" {
  with_server(() => {
    feeds = [
      "GET /cities",
      "PUT /cities/x",
      "DELETE /cities/x",
      "GET /cities/x/hotels",
      "POST /hotels",
      "GET /hotels/x",
      "PUT /hotels/x",
      "DELETE /hotels/x",
    ]
    editors = [
      "GET /filters",
      "PUT /filters/x",
      "DELETE /filters/x",
      "GET /templates",
      "PUT /templates/x",
      "DELETE /templates/x",
      "GET /demand/x",
      "PUT /demand/x",
      "GET /choices/x",
      "PUT /choices/x",
      "GET /featured/x",
      "PUT /featured/x",
      "GET /policy",
      "GET /preview",
      "GET /preview/x",
      "GET /releases",
    ]
    publishers = ["PUT /policy", "POST /releases"]
    for route in feeds[..] + editors[..] + publishers[..] {
      expect status_of(anonymous(), route) == 401
    }

    for route in editors[..] + publishers[..] { expect status_of(feed(), route) == 403 }
    for route in publishers { expect status_of(editor(), route) == 403 }
  })
}

fn status_of(client: TestClient, route: Str) -> Int {
  (method, path) = route.cut(' ')
  client.call(method, path else panic("a route has a path"), "").status()
}

// Everyone works on the same site, so each "customer" is the same three people.
fn set_up_team(_name: Str) -> Customer {
  lisbon.set_up()
  _ = release()
  expect editor().put("/demand/lisbon", demand_of([(lisbon.pool_page, 50)])).status() == 200
  choices = choices_of(["/pages/lisbon/spa"], [lisbon.quiet_pool_page])
  expect editor().put("/choices/lisbon", choices).status() == 200
  feature("lisbon", ["d", "b"])
  Customer { people: [publisher(), editor(), feed()] }
}

test "no sequence of requests breaks a rule or gets a 500" (seed: request_search.Seed) {
  set_time_limit(5m)
  request_search.run(with_server, seed, set_up_team)
}
