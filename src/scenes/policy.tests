// The thresholds and the budget that a publisher sets.
import random
import tasks
import server/scenarios { anonymous }
import /src/main { with_server }
import ./helpers/replies {
  additions, combinations, has_no_changes, live_addresses, retirements, visit,
}
import ./helpers/requests {
  editor, policy_with_budget, policy_with_overlaps, publisher, put_city, put_hotel, put_hotels,
  release, set_budget, with_max_pages,
}
import ./sites/faro
import ./sites/lagos

with scenarios

test "the publisher sets thresholds that are looser at exit than at entry" {
  with_server(() => {
    policy = `{"entry":{"min_hotels":3,"max_overlap":60},"exit":{"min_hotels":2,"max_overlap":75}}`
    expect editor().get("/policy").int_at("entry.min_hotels") == 8
    expect editor().put("/policy", policy).status() == 403
    for (good, bad) in [("3", "2"), ("2", "0"), ("60", "76"), ("75", "101")] {
      expect publisher().put("/policy", policy.replace(good, bad)).status() == 400
    }

    expect publisher().put("/policy", policy).status() == 200
    expect editor().get("/policy").body == policy
  })
}

test "a new policy needs a gap between its overlaps, unless it folds nothing" {
  with_server(() => {
    for both in [70, 0, 99] {
      expect publisher().put("/policy", policy_with_overlaps(both, both)).status() == 400
      expect editor().get("/policy").body == policy_with_overlaps(70, 80)
    }

    for (entry, exit) in [(79, 80), (100, 100), (99, 100), (0, 1)] {
      expect publisher().put("/policy", policy_with_overlaps(entry, exit)).status() == 200
      expect editor().get("/policy").body == policy_with_overlaps(entry, exit)
    }
  })
}

test "a small page flickers if the overlaps have a narrow gap, and stays if they have a wide one" {
  with_server(() => {
    faro.set_up_and_release()
    for (exit, statuses) in [(71, [200, 301, 200, 301]), (80, [200, 200, 200, 200])] {
      expect publisher().put("/policy", policy_with_overlaps(70, exit)).status() == 200
      for at, pools in [14, 15, 14, 15] {
        put_hotels("faro", 20, [("pool", 1, pools)])
        _ = release()
        expect anonymous().get(faro.pool_page).status() == statuses[at]
      }
    }
  })
}

test "a policy may have a budget of 1 to 1,000 pages, which a release records" {
  with_server(() => {
    for bad in [0, -1, 1_001] {
      expect publisher().put("/policy", policy_with_budget(bad)).status() == 400
      expect editor().get("/policy").body == policy_with_overlaps(70, 80)
    }

    for good in [1, 1_000] {
      set_budget(good)
      expect editor().get("/policy").body == policy_with_budget(good)
      expect release().json_at("policy") == policy_with_budget(good)
    }

    unlimited = policy_with_overlaps(70, 80)
    expect publisher().put("/policy", policy_with_budget(7).replace("7}", "null}")).body
      == unlimited
    expect publisher().put("/policy", unlimited).body == unlimited
    expect release().json_at("policy") == unlimited
    set_budget(7)
    expect publisher().put("/policy", unlimited).body == policy_with_budget(7)
    expect release().json_at("policy") == policy_with_budget(7)
  })
}

test "a policy with just the thresholds keeps the budget, and a null removes it" {
  with_server(() => {
    faro.set_up_and_release()
    set_budget(1)
    _ = release()
    expect visit(faro.pool_page) == "-> {faro.city_page}"

    thresholds = policy_with_overlaps(60, 80)
    expect publisher().put("/policy", thresholds).body == with_max_pages(thresholds, "1")
    expect editor().get("/policy").body == with_max_pages(thresholds, "1") and additions() == ""

    expect publisher().put("/policy", with_max_pages(thresholds, "null")).body == thresholds
    _ = release()
    expect visit(faro.pool_page) == faro.hotels_with_pools
  })
}

test "the budget is always the last max_pages that a publisher sent and had accepted" (seed: u32) {
  with_server(() => {
    faro.set_up_and_release()
    var rng = random.new(seed), thresholds = policy_with_overlaps(70, 80), budget = "null"
    for _ in 0..30 {
      (entry, is_publisher) = (60 + 10 * rng.below(4), rng.below(5) > 0)
      max_pages = ["left out", "left out", "null", "0", "1", "1000"][rng.below(6)]
      sent = policy_with_overlaps(entry, 80)
      body = if max_pages == "left out" { sent } else { with_max_pages(sent, max_pages) }
      reply = (if is_publisher { publisher() } else { editor() }).put("/policy", body)

      is_valid = entry < 80 and max_pages != "0"
      expect reply.status() == if not is_publisher { 403 } else if is_valid { 200 } else { 400 }
      if reply.status() == 200 {
        thresholds = sent
        if max_pages != "left out" { budget = max_pages }
      }

      policy = if budget == "null" { thresholds } else { with_max_pages(thresholds, budget) }
      if reply.status() == 200 { expect reply.body == policy }
      if rng.below(3) == 0 { faro.edit_something_else(edit rng) }
      expect editor().get("/policy").body == policy
    }
  })
}

test "thresholds that race with a new budget neither remove it nor bring back the old one" {
  with_server(() => {
    set_budget(5)
    simulate(only: [], () => {
      _ = tasks.map_index(2, task => {
        if task == 0 { return set_budget(1) }
        expect publisher().put("/policy", policy_with_overlaps(60, 80)).status() == 200
      })
    })

    expect editor().get("/policy").int_at("max_pages") == 1
  })
}

test "each city has the whole budget, and pages over it retire with the next release" {
  with_server(() => {
    lagos.set_up()
    put_city("porto", "Porto")
    for n in 0..8 { put_hotel("porto", "p{n}", []) }
    _ = release()

    set_budget(2)
    expect live_addresses()
      == "{lagos.city_page} {lagos.pool_page} {lagos.spa_page} {lagos.pets_page}"
    expect retirements() == [
      "{lagos.spa_page} over_budget broader {lagos.city_page}",
      "{lagos.pets_page} over_budget broader {lagos.city_page}",
    ]
    expect combinations("lagos", "decision")
      == "selected folded folded selected over_budget over_budget"
    expect release().int_at("live_pages") == 3
    expect visit(lagos.spa_page) == "-> {lagos.city_page}" and has_no_changes()
  })
}
