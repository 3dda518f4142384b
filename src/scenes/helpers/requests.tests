// Who calls the server in a scene, and what they send. A helper that sends a write expects it to be
// accepted, unless it returns the status.
import json
import server/scenarios { Reply, TestClient, as_user }

pub fn signed_in(name: Str) -> TestClient {
  as_user(name).with_header("authorization", "Bearer token-of-the-{name}")
}

pub fn feed() -> TestClient { signed_in("feed") }

pub fn editor() -> TestClient { signed_in("editor") }

pub fn publisher() -> TestClient { signed_in("publisher") }

pub fn put_city(id: Str, name: Str) {
  expect feed().put("/cities/{id}", json.object().put("name", name).finish()).status() == 200
}

pub fn put_hotel(city: Str, id: Str, features: [Str], price: Int = 90) {
  hotel =
    json.object().put("name", "Hotel {id}").put("city", city).put("stars", 3).put("price", price)
  expect feed().put("/hotels/{id}", hotel.put("features", features).finish()).status() == 200
}

// Puts hotels h01 and on. Each feature comes with the first and last of those that have it.
pub fn put_hotels(city: Str, count: Int, spans: [(Str, Int, Int)]) {
  for n in 1..=count {
    features = spans.filter(((_, first, last)) => first <= n <= last).map(it => it.0)
    put_hotel(city, "h{n.zero_pad(2)}", features)
  }
}

pub fn put_filter(id: Str, wording: Str, condition: Str) {
  body = `{"wording":` + json.quote(wording) + `,"condition":` + condition + "}"
  expect editor().put("/filters/{id}", body).status() == 200
}

// The filter's id is the feature that it asks for.
pub fn put_feature_filter(id: Str, wording: Str) {
  put_filter(id, wording, json.object().put("feature", id).finish())
}

pub fn put_template(id: Str, body: Str) {
  expect editor().put("/templates/{id}", body).status() == 200
}

pub fn put_with_template(filter_ids: [Str]) {
  slots = json.object().put("a", filter_ids)
  template = json.object().put("pattern", `Hotels with {a} in {city}`).object("slots", slots)
  put_template("with", template.finish())
}

pub fn policy_with_overlaps(entry: Int, exit: Int) -> Text {
  json
    .object()
    .object("entry", json.object().put("min_hotels", 8).put("max_overlap", entry))
    .object("exit", json.object().put("min_hotels", 5).put("max_overlap", exit))
    .finish()
}

pub fn with_max_pages(thresholds: Str, max_pages: Str) -> Text {
  thresholds.trim_suffix("}") + `,"max_pages":` + max_pages + "}"
}

pub fn policy_with_budget(max_pages: Int) -> Text {
  with_max_pages(policy_with_overlaps(70, 80), "{max_pages}")
}

pub fn set_budget(max_pages: Int) {
  expect publisher().put("/policy", policy_with_budget(max_pages)).body
    == policy_with_budget(max_pages)
}

pub const no_demand = `{"searches":{}}`

// In order, and as long as the city's addresses can be.
pub fn long_addresses(city: Str, count: Int) -> List<Text> {
  start = "/pages/{city}/" + ["a", "b", "c"].map(it => it.repeat(40)).join("/")
  List.filled_by(count, n => "{start}/d{n.zero_pad(39)}")
}

pub fn demand_of(searches: [(Str, Int)]) -> Text {
  json.object()
    .put("searches", Map.of(searches, ((address, count)) => (Text(address), count)))
    .finish()
}

pub fn set_demand(city: Str, searches: [(Str, Int)]) {
  expect editor().put("/demand/{city}", demand_of(searches)).status() == 200
}

pub fn choices_of(pinned: [Str] = [], blocked: [Str] = []) -> Text {
  json.object().put("pinned", pinned).put("blocked", blocked).finish()
}

pub fn choose(city: Str, pinned: [Str] = [], blocked: [Str] = []) {
  expect editor().put("/choices/{city}", choices_of(pinned, blocked)).status() == 200
}

pub fn list_of(ids: [Str]) -> Text { json.object().put("hotels", ids).finish() }

pub fn feature(city: Str, ids: [Str]) {
  reply = editor().put("/featured/{city}", list_of(ids))
  expect reply.status() == 200 and reply.body == list_of(ids)
}

pub fn put_if(tag: Str, path: Str, body: Str, client: TestClient = editor()) -> Int {
  client.with_header("if-match", tag).put(path, body).status()
}

pub fn approval_of(previewed: Reply) -> Text {
  json.object().put("fingerprint", previewed.text_at("fingerprint")).finish()
}

pub fn release() -> Reply {
  reply = publisher().post("/releases", `{}`)
  expect reply.status() == 201
  reply
}
