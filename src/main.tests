// These tests run the real server on a simulated network, disk and clock.
import server/scenarios { TestClient, anonymous, as_user }

with scenarios

fn with_server(scene: fn()) {
  tokens = [
    "FEED_TOKENS=feed:token-of-the-feed",
    "EDITOR_TOKENS=editor:token-of-the-editor",
    "PUBLISHER_TOKENS=publisher:token-of-the-publisher",
  ]

  scenarios.run(main, settings: tokens, scene)
}

fn signed_in(name: Str) -> TestClient {
  as_user(name).with_header("authorization", "Bearer token-of-the-{name}")
}

fn feed() -> TestClient { signed_in("feed") }

test "a city needs a known token, a plain id and a name" {
  with_server(() => {
    lisbon = `{"name":"Lisbon"}`
    expect anonymous().put("/cities/lisbon", lisbon).status() == 401
    expect signed_in("stranger").put("/cities/lisbon", lisbon).status() == 401
    expect feed().put("/cities/Lisbon", lisbon).status() == 404
    expect feed().put("/cities/lisbon", `{"name":""}`).status() == 400
    expect feed().put("/cities/lisbon", lisbon).body == `{"id":"lisbon","name":"Lisbon"}`
  })
}
