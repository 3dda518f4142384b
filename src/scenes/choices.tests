// The pins and blocks that editors choose for a city, and how they steer its selection.
import tasks
import server/scenarios { anonymous, power_loss, start }
import /src/main { with_server }
import ./helpers/replies {
  additions, combinations, folded_into, has_no_changes, live_addresses, preview, retirements,
  unmet_pins, visit,
}
import ./helpers/requests {
  approval_of, choices_of, choose, demand_of, editor, feed, long_addresses, no_demand, publisher,
  put_city, put_template, release, set_budget,
}
import ./sites/faro
import ./sites/lagos
import ./sites/lisbon
import ./sites/tavira

with scenarios

test "a city's choices are replaced whole, and come back sorted" {
  with_server(() => {
    tavira.set_up()
    expect editor().get("/choices/tavira").body == `{"pinned":[],"blocked":[]}`
    sorted = choices_of([tavira.pool_page, tavira.spa_page], [tavira.city_page, tavira.wifi_page])
    expect editor()
        .put(
          "/choices/tavira",
          choices_of([tavira.spa_page, tavira.pool_page], [tavira.wifi_page, tavira.city_page]),
        ).body
      == sorted
    power_loss()
    start([])
    expect editor().get("/choices/tavira").body == sorted

    choose("tavira", blocked: [tavira.spa_page])
    expect editor().get("/choices/tavira").body == `{"pinned":[],"blocked":["/pages/tavira/spa"]}`
  })
}

test "choices with a bad address, one that comes twice or more than 100 save nothing" {
  with_server(() => {
    tavira.set_up()
    addresses = long_addresses("tavira", 101)
    many = addresses.map(it => it[..])
    choose("tavira", many[..60], many[60..100])
    bodies = tavira.bad_addresses.flat_map(it => [
      choices_of([tavira.city_page, it]),
      choices_of([tavira.city_page], [it]),
    ])
      + [
        choices_of([tavira.spa_page], [tavira.spa_page]),
        choices_of([tavira.spa_page, tavira.spa_page]),
        choices_of([], [tavira.spa_page, tavira.spa_page]),
        choices_of(many[..60], many[60..]),
        `{"pinned":[]}`,
        `{"blocked":[]}`,
      ]

    for body in bodies {
      expect editor().put("/choices/tavira", body).status() == 400
      expect editor().get("/choices/tavira").body == choices_of(many[..60], many[60..100])
    }
  })
}

test "a city can't be deleted while it has choices" {
  with_server(() => {
    expect editor().get("/choices/porto").status() == 404
    expect editor().put("/choices/porto", choices_of()).status() == 404
    put_city("porto", "Porto")
    demand = demand_of([("/pages/porto", 9)])
    expect editor().put("/demand/porto", demand).status() == 200
    for choices in [choices_of(blocked: ["/pages/porto/spa"]), choices_of(["/pages/porto"])] {
      expect editor().put("/choices/porto", choices).status() == 200
      expect feed().delete("/cities/porto").status() == 409
      expect editor().get("/demand/porto").body == demand
    }

    expect editor().put("/choices/porto", choices_of()).status() == 200
    expect feed().delete("/cities/porto").status() == 204
    put_city("porto", "Porto")
    expect editor().get("/demand/porto").body == no_demand
  })
}

test "when a city is deleted just as it gets a pin, only one of the two happens" {
  with_server(() => {
    tavira.set_up()
    statuses = simulate(only: [], () => tasks.map_index(2, task => {
      if task == 0 { return feed().delete("/cities/tavira").status() }
      editor().put("/choices/tavira", choices_of([tavira.city_page])).status()
    }))

    expect statuses is [204, 404] | [409, 200]
    tavira.set_up()
    expect editor().get("/choices/tavira").int_at("pinned.size") == statuses.count(it => it == 200)
  })
}

test "a pin gets a folded page published, and it stays once the pin is removed" {
  with_server(() => {
    lagos.set_up()
    _ = release()
    choose("lagos", [lagos.gym_pool_page])
    expect visit(lagos.gym_pool_page) == "404" and additions() == lagos.gym_pool_page
    expect retirements() == ["{lagos.pool_page} near_duplicate equivalent {lagos.gym_pool_page}"]
    expect combinations("lagos", "is_pinned") == "false true false false false false"
    _ = release()
    expect visit(lagos.pool_page) == "-> {lagos.gym_pool_page}"

    choose("lagos")
    expect has_no_changes()
  })
}

test "a live page stays beside a pinned newcomer by the exit threshold, if there's room" {
  with_server(() => {
    lagos.set_up()
    expect editor().delete("/templates/all").status() == 204
    _ = release()
    expect live_addresses()
      == "{lagos.wifi_page} {lagos.pool_page} {lagos.spa_page} {lagos.pets_page}"
    put_template("all", `{"pattern":"Hotels in {city}"}`)
    expect folded_into("lagos", 0) == lagos.wifi_page

    choose("lagos", [lagos.city_page])
    expect additions() == lagos.city_page and retirements().is_empty()
    set_budget(4)
    expect additions() == lagos.city_page
      and retirements() == ["{lagos.pets_page} over_budget broader {lagos.city_page}"]
    _ = release()
    expect has_no_changes()
  })
}

test "a pinned page that loses its hotels stays up until a release retires it" {
  with_server(() => {
    faro.set_up_and_release()
    choose("faro", [faro.pool_page])
    for id in faro.hotels_with_pools.words() {
      expect feed().delete("/hotels/{id}").status() == 204
    }

    page = anonymous().get(faro.pool_page)
    expect page.status() == 200 and page.json_at("hotels") == `{"items":[],"next":null}`

    expect retirements() == ["{faro.pool_page} too_thin broader {faro.city_page}"]
    expect unmet_pins() == ["{faro.pool_page} too_thin"]
    _ = release()
    expect visit(faro.pool_page) == "-> {faro.city_page}"
  })
}

test "a block retires its page and the narrower ones, unless they're pinned" {
  with_server(() => {
    lagos.set_up()
    _ = release()
    choose("lagos", blocked: [lagos.pool_page])
    expect retirements() == ["{lagos.pool_page} blocked broader {lagos.city_page}"]
      and additions() == ""
    expect combinations("lagos", "decision") == "selected blocked folded blocked selected selected"
    expect anonymous().get(lagos.pool_page).status() == 200
    _ = release()
    expect visit(lagos.pool_page) == "-> {lagos.city_page}"

    choose("lagos", [lagos.spa_page], [lagos.city_page])
    expect preview().json_at("retired")
      == `[{"address":"/pages/lagos","title":"Hotels in Lagos","reason":"blocked","outcome":"gone"},`
        + `{"address":"/pages/lagos/pets","title":"Hotels with pets in Lagos","reason":"blocked",`
        + `"outcome":"gone"}]`
    expect preview().json_at("redirected") == `[{"address":"/pages/lagos/pool","outcome":"gone"}]`
    _ = release()
    expect live_addresses() == lagos.spa_page
    expect [lagos.city_page, lagos.pets_page, lagos.pool_page].all(
      address => visit(address) == "410"
    )
  })
}

test "a block that races with a release holds from that release or from the next" {
  with_server(() => {
    lisbon.set_up()
    approval = approval_of(preview())
    statuses = simulate(only: [], () => tasks.map_index(2, task => {
      if task == 0 { return publisher().post("/releases", approval).status() }
      editor().put("/choices/lisbon", choices_of(blocked: [lisbon.pool_page])).status()
    }))

    expect statuses is [201, 200] | [409, 200]
    _ = release()
    expect visit(lisbon.pool_page)
      == if statuses[0] == 201 { "-> {lisbon.city_page}" } else { "404" }
  })
}
