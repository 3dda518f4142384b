// What the site's preview and a city's preview show, and what a fingerprint holds a release to.
import server/scenarios { anonymous }
import /src/main { with_server }
import ./helpers/replies {
  additions, column, combinations, folded_into, live_addresses, preview, retirements, unmet_pins,
  visit,
}
import ./helpers/requests {
  approval_of, choices_of, choose, editor, feed, publisher, put_city, put_feature_filter, put_hotel,
  put_hotels, put_template, put_with_template, release, set_budget, set_demand,
}
import ./sites/lagos
import ./sites/lisbon
import ./sites/tavira

with scenarios

// Makes an edit after a preview, and expects that preview to be refused and a new one accepted.
pub fn expect_spoils_preview(make_edit: fn()) {
  (stale, shown) = (approval_of(preview()), anonymous().get("/pages").body)
  make_edit()
  expect publisher().post("/releases", stale).text_at("error") == "stale_preview"
  expect anonymous().get("/pages").body == shown
  expect publisher().post("/releases", approval_of(preview())).status() == 201
}

// Of the pages for spa, gym and pool, gym overlaps spa by 75% and pool by 88%.
fn set_up_gym_between_spa_and_pool() {
  tavira.set_up()
  put_hotels("tavira", 22, [("spa", 1, 20), ("gym", 6, 20), ("pool", 6, 22)])
  put_with_template(["spa", "gym", "pool"])
}

test "a preview shows additions, new titles, retirements and redirects, and changes nothing" {
  with_server(() => {
    lisbon.set_up()
    expect feed().get("/preview").status() == 403
    expect column(preview(), "added", "address")
      == "{lisbon.city_page} {lisbon.pool_page} {lisbon.quiet_pool_page}"
    expect column(preview(), "added", "hotels") == "8 5 3" and visit(lisbon.pool_page) == "404"
    _ = release()
    expect preview().int_at("release") == 2 and preview().int_at("live_pages") == 3
    expect preview().body.ends_with(`"added":[],"retitled":[],"retired":[],"redirected":[]}`)

    for id in ["a", "b"] { put_hotel("lisbon", id, ["pool"]) }
    put_feature_filter("pool", "swimming pools")
    expect column(preview(), "retitled", "title") == "Hotels with swimming pools in Lisbon"
    expect retirements() == ["{lisbon.quiet_pool_page} too_thin broader {lisbon.pool_page}"]
    _ = release()

    for id in ["f", "g"] { put_hotel("lisbon", id, ["pool"]) }
    expect retirements() == ["{lisbon.pool_page} near_duplicate equivalent {lisbon.city_page}"]
    expect column(preview(), "redirected", "address") == lisbon.quiet_pool_page
    expect column(preview(), "redirected", "leads_to") == lisbon.city_page

    expect editor().delete("/templates/all").status() == 204
    expect retirements() == ["{lisbon.city_page} withdrawn equivalent {lisbon.pool_page}"]
  })
}

test "a preview says why each unmet pin would have no page" {
  with_server(() => {
    lagos.set_up(first_with_pets: 34)
    expect preview().json_at("unmet_pins") == "[]"
    choose("lagos", [
      lagos.pool_page,
      lagos.gym_pool_page,
      lagos.pets_page,
      "{lagos.city_page}/sauna",
      lagos.spa_page,
    ])
    set_budget(1)
    expect additions() == lagos.pool_page
    expect unmet_pins() == [
      "{lagos.gym_pool_page} near_duplicate",
      "{lagos.pets_page} too_thin",
      "{lagos.city_page}/sauna withdrawn",
      "{lagos.spa_page} over_budget",
    ]
  })
}

test "unmet pins are sorted across cities, and include those of a city with no pages" {
  with_server(() => {
    lagos.set_up()
    choose("lagos", ["{lagos.city_page}/sauna"])
    put_city("lagos-2", "Empty")
    expect editor().put("/choices/lagos-2", choices_of(["/pages/lagos-2"])).status() == 200
    expect preview().json_at("unmet_pins")
      == `[{"address":"/pages/lagos-2","reason":"too_thin"},`
        + `{"address":"/pages/lagos/sauna","reason":"withdrawn"}]`
  })
}

test "a city's preview says why each combination gets no page" {
  with_server(() => {
    lisbon.set_up()
    expect editor().get("/preview/porto").status() == 404
    reply = editor().get("/preview/lisbon")
    expect column(reply, "combinations", "decision") == "selected selected folded too_thin selected"
    expect column(reply, "combinations", "hotels") == "8 5 4 1 3"
    expect reply.text_at("combinations.2.address") == "/pages/lisbon/spa"
    expect reply.text_at("combinations.2.title") == "Hotels with spas in Lisbon"
    expect reply.json_at("combinations.2.folded")
      == `{"into":"/pages/lisbon/pool","shared_hotels":4}`

    // Two hotels are enough for the page that's live, but not for the one that isn't.
    _ = release()
    put_hotel("lisbon", "a", ["pool", "spa", "gym"])
    later = editor().get("/preview/lisbon")
    expect column(later, "combinations", "hotels") == "8 5 4 2 2"
    expect column(later, "combinations", "is_live") == "true true false false true"
    expect later.json_at("combinations.0.is_live") == "true"
    expect column(later, "combinations", "decision") == "selected selected folded too_thin selected"
  })
}

test "a pinned combination is folded into the pin that keeps it out, and unpinning that helps" {
  with_server(() => {
    set_up_gym_between_spa_and_pool()
    _ = release()
    expect live_addresses() == "{tavira.spa_page} {tavira.pool_page}"
      and folded_into("tavira", 1) == tavira.pool_page

    choose("tavira", [tavira.spa_page, tavira.gym_page])
    expect editor().get("/preview/tavira").json_at("combinations.1.folded")
      == `{"into":"/pages/tavira/spa","shared_hotels":15}`
    expect unmet_pins() == ["{tavira.gym_page} near_duplicate"]

    choose("tavira", [tavira.gym_page])
    expect combinations("tavira", "decision") == "selected selected folded"
      and folded_into("tavira", 2) == tavira.gym_page
  })
}

test "a combination isn't folded into a closer page that was selected after it" {
  with_server(() => {
    set_up_gym_between_spa_and_pool()
    set_demand("tavira", [(tavira.spa_page, 900), (tavira.gym_page, 500)])
    expect combinations("tavira", "decision") == "selected folded selected"
      and folded_into("tavira", 1) == tavira.spa_page
  })
}

test "a preview can be released only while it shows the same changes" {
  with_server(() => {
    lisbon.set_up()
    stale = approval_of(preview())
    put_feature_filter("quiet", "noisy")
    expect publisher().post("/releases", stale).text_at("error") == "stale_preview"
    expect publisher().post("/releases", `{"fingerprint":null}`).status() == 400
    expect visit(lisbon.pool_page) == "404"

    fresh = approval_of(preview())
    put_hotel("lisbon", "i", [])
    expect publisher().post("/releases", fresh).status() == 201
    expect visit(lisbon.city_page) == "a b c d e f g h i"
    expect publisher().post("/releases", fresh).text_at("error") == "stale_preview"
  })
}

test "a new title, a retirement, a new policy or another release is enough to spoil a preview" {
  with_server(() => {
    lisbon.set_up()
    _ = release()
    expect_spoils_preview(() => put_feature_filter("quiet", "calm"))

    put_feature_filter("quiet", "peaceful")
    expect_spoils_preview(() => put_feature_filter("quiet", "noisy"))
    expect_spoils_preview(() => { expect editor().delete("/templates/mood").status() == 204 })
    expect_spoils_preview(() => { _ = release() })
    expect_spoils_preview(() => {
      policy = editor().get("/policy").body.replace("80", "81")
      expect publisher().put("/policy", policy).status() == 200
    })
  })
}

test "a preview is spoiled when an address that's retiring, or retired, would lead somewhere else" {
  with_server(() => {
    lisbon.set_up()
    _ = release()
    put_hotel("lisbon", "f", ["quiet"])
    put_template("mood", `{"pattern":"{m} hotels in {city}","slots":{"m":["quiet"]}}`)
    expect retirements() == ["{lisbon.quiet_pool_page} withdrawn equivalent /pages/lisbon/quiet"]

    expect_spoils_preview(() => for id in ["g", "i"] { put_hotel("lisbon", id, ["quiet"]) })
    expect visit(lisbon.quiet_pool_page) == "-> {lisbon.pool_page}"

    expect_spoils_preview(() => for id in ["g", "i"] { put_hotel("lisbon", id, []) })
    expect visit(lisbon.quiet_pool_page) == "-> /pages/lisbon/quiet"
  })
}
