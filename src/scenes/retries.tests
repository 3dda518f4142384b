// What a write gets when it comes again with the same idempotency key.
import json
import server/scenarios
import /src/main { with_server }
import ./helpers/replies { preview }
import ./helpers/requests {
  approval_of, choices_of, demand_of, editor, list_of, publisher, put_city, put_feature_filter,
  put_hotel, put_template,
}
import ./sites/lisbon

with scenarios

// Each write's idempotency key is its position. Returns the statuses and bodies of the replies.
fn send_with_keys(writes: [(Text, Text, Text)]) -> List<(Int, Text)> {
  List.filled_by(writes.size, at => {
    (method, path, body) = writes[at]
    reply = publisher().with_header("idempotency-key", "{at}").call(method, path, body)
    (reply.status(), reply.body)
  })
}

// Drafts 100 combinations for each of 751 cities, which is more addresses than a site may have.
fn overflow_the_site() {
  policy = `{"entry":{"min_hotels":2,"max_overlap":100},"exit":{"min_hotels":1,"max_overlap":100}}`
  expect publisher().put("/policy", policy).status() == 200

  features = List.filled_by(20, n => "f{n}")
  for id in features { put_feature_filter(id, id) }

  slots = json.object().put("a", features[..10]).put("b", features[10..])
  put_template(
    "many",
    json.object().put("pattern", `{a} {b} {city}`).object("slots", slots).finish(),
  )

  for n in 0..751 {
    put_city("c{n}", "Somewhere")
    for id in ["x{n}", "y{n}"] { put_hotel("c{n}", id, features.map(it => it[..])) }
  }
}

test "the retry of any write gets its first reply, even if the write would now be refused" {
  set_time_limit(120s)
  with_server(() => {
    lisbon.set_up()
    inn = `{"name":"Inn","city":"beja","stars":3,"price":90,"features":[]}`
    policy = editor().get("/policy").body

    // The last four remove what the others name, so most of these couldn't be done again.
    writes: List<(Text, Text, Text)> = [
      ("POST", "/releases", approval_of(preview())),
      ("POST", "/releases", `{}`),
      ("PUT", "/policy", policy),
      ("PUT", "/cities/beja", `{"name":"Beja"}`),
      ("PUT", "/demand/beja", demand_of([("/pages/beja", 1)])),
      ("PUT", "/choices/beja", choices_of()),
      ("PUT", "/hotels/inn", inn),
      ("POST", "/hotels", `{"hotels":[{"id":"inn",` + inn[1..] + "]}"),
      ("PUT", "/featured/beja", list_of(["inn"])),
      ("PUT", "/filters/bar", `{"wording":"bars","condition":{"feature":"bar"}}`),
      ("PUT", "/templates/bar", `{"pattern":"{a} in {city}","slots":{"a":["bar"]}}`),
      ("DELETE", "/templates/bar", ""),
      ("DELETE", "/filters/bar", ""),
      ("DELETE", "/hotels/inn", ""),
      ("DELETE", "/cities/beja", ""),
    ]

    first = send_with_keys(writes)
    expect first.all(((status, _)) => status < 300)
    expect send_with_keys(writes) == first

    overflow_the_site()
    expect publisher().post("/releases", `{}`).text_at("error") == "too_many_addresses"
    expect send_with_keys(writes) == first
    expect editor().get("/releases").int_at("items.size") == 2
    expect editor().get("/policy").body != policy
  })
}
