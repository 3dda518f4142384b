// What a visitor sees on a live page, and when that changes.
import server/scenarios { anonymous }
import /src/main { with_server }
import ./helpers/replies { column, visit }
import ./helpers/requests { editor, feed, put_city, put_hotel, release }
import ./sites/lisbon

with scenarios

test "the chosen pages appear with the release, and the thin and folded ones never do" {
  with_server(() => {
    lisbon.set_up()
    expect visit(lisbon.pool_page) == "404"
    _ = release()
    expect column(anonymous().get("/pages"), "items.0.pages", "address")
      == "{lisbon.city_page} {lisbon.pool_page} {lisbon.quiet_pool_page}"
    expect visit(lisbon.city_page) == "a b c d e f g h" and visit(lisbon.quiet_pool_page) == "a b c"
    expect anonymous().get(lisbon.quiet_pool_page).text_at("title")
      == "Quiet hotels with pools in Lisbon"
    for path in ["lisbon/spa", "lisbon/gym", "lisbon/quiet/pool", "lisbon/", "porto/pool"] {
      expect visit("/pages/{path}") == "404"
    }
  })
}

test "a page's reply has its title, its conditions, the latest release, its links and its hotels" {
  with_server(() => {
    lisbon.set_up()
    for number in 1..=2 {
      _ = release()
      expect anonymous().get(lisbon.pool_page).int_at("release") == number
    }

    expect anonymous().get(lisbon.city_page).json_at("conditions") == "[]"
    expect anonymous().get(lisbon.quiet_pool_page).json_at("conditions")
      == `[{"feature":"pool"},{"feature":"quiet"}]`

    expect anonymous().get("{lisbon.pool_page}?from=c&limit=1").body
      == `{"address":"/pages/lisbon/pool","title":"Hotels with pools in Lisbon","release":2,`
        + `"conditions":[{"feature":"pool"}],`
        + `"broader":[{"address":"/pages/lisbon","title":"Hotels in Lisbon"}],`
        + `"narrower":[{"address":"/pages/lisbon/pool/quiet",`
        + `"title":"Quiet hotels with pools in Lisbon"}],`
        + `"hotels":{"items":[{"id":"d","name":"Hotel d","city":"lisbon","stars":3,"price":90,`
        + `"features":["pool","spa"],"is_featured":false}],"next":"d"}}`
  })
}

test "a hotel leaves a page as soon as it stops fitting the title, and joins only with a release" {
  with_server(() => {
    lisbon.set_up()
    _ = release()
    put_city("porto", "Porto")
    put_hotel("lisbon", "a", ["quiet"])
    put_hotel("porto", "b", ["pool"])
    expect feed().delete("/hotels/c").status() == 204
    put_hotel("lisbon", "f", ["pool"])
    expect visit(lisbon.pool_page) == "d e"
    _ = release()
    expect visit(lisbon.pool_page) == "d e f"
  })
}

test "broader and narrower pages link to each other, around one that has retired" {
  with_server(() => {
    lisbon.set_up()
    _ = release()
    expect column(anonymous().get(lisbon.city_page), "narrower", "title")
      == "Hotels with pools in Lisbon"
    expect column(anonymous().get(lisbon.pool_page), "narrower", "address")
      == lisbon.quiet_pool_page
    expect column(anonymous().get(lisbon.pool_page), "broader", "address") == lisbon.city_page

    expect editor().delete("/templates/amenity").status() == 204
    _ = release()
    expect column(anonymous().get(lisbon.city_page), "narrower", "address")
      == lisbon.quiet_pool_page
  })
}
