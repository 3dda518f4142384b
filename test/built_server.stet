// What the scripts here share, to start the built server and fill it.
import exec
import json { Json }
import settings
import web

const token: Literal = "the-publisher-of-this-test"

pub data Hotel is Json {
  id: Text,
  name: Text,
  city: Text,
  stars: Int,
  price: Int,
  features: List<Text>,
}

pub fn start() -> exec.Child {
  program = settings.program("PROGRAM") else panic("PROGRAM isn't set")
  options = exec.Start {
    output: :pipe,
    error: :inherit,
    overrides: exec.any_environment(),
    settings: [exec.EnvVar { name: "PUBLISHER_TOKENS", value: "pat:{token}" }],
  }

  :started(server) = exec.start(program, options) else panic("the server didn't start")
  if Exec.stream(server, :output)?.next() is none { panic("the server didn't start") }
  server
}

pub fn publisher() -> web.Client {
  url = settings.url("URL") else panic("URL isn't set")
  web.Client { site: web.site(url), auth: web.bearer_from_secret(token, url), timeout: 120s }
}

// Ids that differ only at the end are the slowest to compare.
pub fn long_id(letter: Str, number: Int) -> Text { letter + number.zero_pad(39) }

pub fn put(api: web.Client, path: Url, body: Str) {
  _ = api.request(path, web.Request { method: "PUT", body: :bytes("application/json", body) })
}

pub fn import_hotels(api: web.Client, hotels: [Hotel]) {
  for batch in hotels.chunks(1_000) {
    body = json.object().put("hotels", batch).finish()
    _ = api.post("/hotels", :bytes("application/json", body))
  }
}

pub fn put_filter(api: web.Client, number: Int, feature: Int) {
  id = long_id("f", number)
  condition = json.object().put("feature", long_id("f", feature))
  put(
    api,
    "/filters/{id}",
    json.object().put("wording", id).object("condition", condition).finish(),
  )
}
