// The monthly searches that editors list for a city, and how they steer its selection.
import tasks
import server/scenarios { power_loss, start }
import /src/main { with_server }
import ./helpers/replies {
  additions, combinations, folded_into, has_no_changes, live_addresses, retirements, visit,
}
import ./helpers/requests {
  demand_of, editor, feed, long_addresses, no_demand, put_city, release, set_budget, set_demand,
}
import ./sites/faro
import ./sites/lagos
import ./sites/tavira

with scenarios

fn demand_for(addresses: [Text]) -> Text { demand_of(addresses.map(it => (it[..], 1_000_000_000))) }

fn list_demand(city: Str, count: Int) -> Int {
  addresses = List.filled_by(count, n => "/pages/{city}/f{n}")
  editor().put("/demand/{city}", demand_for(addresses)).status()
}

test "a city's demand is replaced whole, comes back sorted, and goes with the city" {
  with_server(() => {
    expect editor().get("/demand/tavira").status() == 404
    expect editor().put("/demand/tavira", demand_of([("/pages/porto", 1)])).status() == 404
    tavira.set_up()
    expect editor().get("/demand/tavira").body == no_demand

    sent = demand_of([
      ("{tavira.city_page}/a/b", 0),
      ("{tavira.city_page}/a-b", 1_000_000_000),
      (tavira.city_page, 7),
    ])
    sorted = demand_of([
      (tavira.city_page, 7),
      ("{tavira.city_page}/a-b", 1_000_000_000),
      ("{tavira.city_page}/a/b", 0),
    ])
    expect editor().put("/demand/tavira", sent).body == sorted
    power_loss()
    start([])
    expect editor().get("/demand/tavira").body == sorted

    set_demand("tavira", [(tavira.spa_page, 5)])
    expect editor().get("/demand/tavira").body == `{"searches":{"/pages/tavira/spa":5}}`
    expect feed().delete("/cities/tavira").status() == 204
    tavira.set_up()
    expect editor().get("/demand/tavira").body == no_demand
  })
}

test "demand with a bad address or count saves nothing" {
  with_server(() => {
    tavira.set_up()
    set_demand("tavira", [(tavira.spa_page, 5)])
    bodies = tavira.bad_addresses.map(address => demand_of([(tavira.city_page, 1), (address, 1)]))
      + ["-1", "1000000001", "1.5", `"1"`, "null", `1,"/pages/tavira":2`].map(
        count => `{"searches":{"/pages/tavira":` + count + "}}"
      )
      + [`{}`]

    for body in bodies {
      expect editor().put("/demand/tavira", body).status() == 400
      expect editor().get("/demand/tavira").body == demand_of([(tavira.spa_page, 5)])
    }
  })
}

test "a city may list demand for 1,000 of the longest addresses, and a retry gets the same reply" {
  with_server(() => {
    city = "c".repeat(40)
    put_city("{city}", "Somewhere")
    expect editor().put("/demand/{city}", demand_for(long_addresses(city, 1_001))).status() == 400
    (client, most) =
      (editor().with_header("idempotency-key", "k"), demand_for(long_addresses(city, 1_000)))
    for _ in 0..2 { expect client.put("/demand/{city}", most).body == most }
  })
}

test "the site may list demand for 100,000 addresses, even if editors race for the last" {
  set_time_limit(120s)
  with_server(() => {
    for n in 0..102 { put_city("c{n}", "Somewhere") }

    for n in 0..100 {
      expect list_demand("c{n}", if n == 0 { 999 } else { 1_000 }) == 200
    }

    expect tasks.map_index(2, n => list_demand("c{100 + n}", 1)).sorted() == [200, 409]
    expect list_demand("c0", 1_000) == 409 and list_demand("c1", 1_000) == 200
    expect editor().get("/demand/c0").body.count("/pages/") == 999

    expect feed().delete("/cities/c1").status() == 204
    expect list_demand("c0", 1_000) == 200
  })
}

test "demand picks between new near duplicates, and doesn't unseat the one that's live" {
  with_server(() => {
    lagos.set_up()
    set_demand("lagos", [
      (lagos.city_page, 900),
      (lagos.gym_pool_page, 500),
      (lagos.pool_page, 100),
    ])
    _ = release()
    expect live_addresses()
      == "{lagos.city_page} {lagos.gym_pool_page} {lagos.spa_page} {lagos.pets_page}"
    expect combinations("lagos", "searches") == "900 500 0 100 0 0"
    expect folded_into("lagos", 3) == lagos.gym_pool_page and visit(lagos.pool_page) == "404"

    set_demand("lagos", [
      (lagos.city_page, 900),
      (lagos.gym_pool_page, 500),
      (lagos.pool_page, 5_000),
    ])
    expect has_no_changes()
  })
}

test "demand decides which live pages a budget keeps, and which page gets any new room" {
  with_server(() => {
    lagos.set_up()
    _ = release()
    set_demand("lagos", [(lagos.city_page, 900), (lagos.pets_page, 300), (lagos.spa_page, 50)])
    set_budget(2)
    expect retirements()
      == [lagos.pool_page, lagos.spa_page].map(it => "{it} over_budget broader {lagos.city_page}")
    expect combinations("lagos", "decision")
      == "selected over_budget folded over_budget over_budget selected"
    _ = release()

    set_demand("lagos", [(lagos.city_page, 900), (lagos.pets_page, 300), (lagos.spa_page, 5_000)])
    expect has_no_changes()
    set_budget(3)
    expect additions() == lagos.spa_page and retirements().is_empty()
  })
}

test "demand reorders the list of pages with the next release, whose preview lists no change" {
  with_server(() => {
    faro.set_up_and_release()
    set_demand("faro", [(faro.pool_page, 900)])
    expect has_no_changes() and live_addresses() == "{faro.city_page} {faro.pool_page}"
    _ = release()
    expect live_addresses() == "{faro.pool_page} {faro.city_page}"
  })
}
