// Where a retired address leads.
import server/scenarios { anonymous }
import /src/main { with_server }
import ./helpers/replies { column, preview, retirements, visit }
import ./helpers/requests {
  editor, feed, put_filter, put_hotel, put_hotels, put_template, put_with_template, release,
}
import ./sites/faro
import ./sites/lisbon
import ./sites/tavira

with scenarios

// Releases the pages for pets and pools, and then makes the first a near duplicate of the second.
// Returns how many pages went live.
fn fold_pets_into_pools() -> Int {
  put_with_template(["pets", "pool"])
  put_hotels("tavira", 30, [("pets", 1, 10), ("pool", 3, 14)])
  live_pages = release().int_at("live_pages")
  put_hotels("tavira", 30, [("pets", 3, 12), ("pool", 3, 14)])
  live_pages
}

test "a retired address leads straight to a live page, and is gone with its city" {
  with_server(() => {
    lisbon.set_up()
    _ = release()
    for id in ["a", "b"] { put_hotel("lisbon", id, ["pool"]) }
    _ = release()
    expect visit(lisbon.quiet_pool_page) == "-> {lisbon.pool_page}"
    expect anonymous().get(lisbon.quiet_pool_page).header("cache-control") == "no-store"

    expect editor().delete("/templates/amenity").status() == 204
    _ = release()
    expect visit(lisbon.quiet_pool_page) == "-> {lisbon.city_page}"
      and visit(lisbon.pool_page) == "-> {lisbon.city_page}"

    for id in "a b c d e f g h".words() { expect feed().delete("/hotels/{id}").status() == 204 }
    expect feed().delete("/cities/lisbon").status() == 204
    _ = release()
    expect [lisbon.city_page, lisbon.pool_page, lisbon.quiet_pool_page].all(
      address => visit(address) == "410"
    )
    expect anonymous().get("/pages").int_at("items.size") == 0
  })
}

test "editing a filter changes no live page, and the release gives it a new address" {
  with_server(() => {
    lisbon.set_up()
    put_hotel("lisbon", "c", ["pool", "quiet"], price: 120)
    put_hotel("lisbon", "d", ["pool"], price: 120)
    put_hotel("lisbon", "e", ["pool"], price: 200)
    for id in ["f", "g"] { put_hotel("lisbon", id, [], price: 200) }
    put_filter("budget", "rooms up to €100", `{"max_price":100}`)
    put_template("price", `{"pattern":"Hotels with {p} in {city}","slots":{"p":["budget"]}}`)
    _ = release()

    put_filter("budget", "rooms up to €150", `{"max_price":150}`)
    before = "/pages/lisbon/100-or-less"
    expect visit(before) == "a b h" and anonymous().get(before).contains("€100")
    _ = release()
    expect visit(before) == "-> /pages/lisbon/150-or-less"
    expect visit("/pages/lisbon/150-or-less") == "a b c d h"
  })
}

test "a page that's folded into one about something else leads to a broader page" {
  with_server(() => {
    tavira.set_up()
    put_template("all", `{"pattern":"Hotels in {city}"}`)
    expect fold_pets_into_pools() == 3
    expect retirements() == ["{tavira.pets_page} near_duplicate broader /pages/tavira"]

    verdicts = editor().get("/preview/tavira")
    expect verdicts.text_at("combinations.1.address") == tavira.pets_page
    expect verdicts.json_at("combinations.1.folded")
      == `{"into":"/pages/tavira/pool","shared_hotels":10}`

    _ = release()
    expect visit(tavira.pets_page) == "-> /pages/tavira"
  })
}

test "a page that's folded into one about something else is gone if none is broader" {
  with_server(() => {
    tavira.set_up()
    expect fold_pets_into_pools() == 2
    expect column(preview(), "retired", "outcome") == "gone"
    _ = release()
    expect visit(tavira.pets_page) == "410"
  })
}

test "a narrower page is the equivalent, though one about something else is closer" {
  with_server(() => {
    tavira.set_up()
    put_template("all", `{"pattern":"Hotels in {city}"}`)
    put_hotels("tavira", 30, [("pets", 1, 12), ("pool", 3, 13), ("spa", 1, 9)])
    put_with_template(["pets"])
    _ = release()

    put_with_template(["pool"])
    put_template(
      "both",
      `{"pattern":"Hotels with {a} and {b} in {city}","slots":{"a":["pets"],"b":["spa"]}}`,
    )
    expect retirements() == ["{tavira.pets_page} withdrawn equivalent {tavira.pets_page}/spa"]
    expect release().int_at("live_pages") == 3
    expect visit(tavira.pets_page) == "-> {tavira.pets_page}/spa"
  })
}

test "a redirect keeps parameters that the service doesn't use, and is never cached" {
  with_server(() => {
    faro.set_up_and_release()
    faro.retire_pool_page()
    for query in ["", "?utm_source=mail&note=a%20b%0D%0A"] {
      expect visit(faro.pool_page + query) == "-> {faro.city_page}{query}"
      expect anonymous().get(faro.pool_page + query).header("cache-control") == "no-store"
    }

    expect visit("{faro.pool_page}?limit=0") == "400"
  })
}

// A backslash is escaped, which leaves its meaning as it was.
test "a redirect keeps any query" {
  with_server(() => {
    faro.set_up_and_release()
    faro.retire_pool_page()
    punctuation = `!"$&'()*+,-./:;<=>?@[\]^_{|}~`.char_list().map(it => "a{it}b=c{it}")
    others: List<Text> = ["a", "a=", "a=1&a=2", "&&", "a=%00%ff%2F", "a=" + "x".repeat(4_000)]
    for query in punctuation + others {
      expect visit("{faro.pool_page}?{query}")
        == "-> {faro.city_page}?" + query.replace("\\", "%5C")
    }
  })
}
