// A city's featured list, and its place on the city's pages. paging.tests has how it affects
// `next`.
import tasks
import server/scenarios { anonymous, power_loss, start }
import /src/main { with_server }
import ./helpers/replies { featured_list, has_no_changes, hotels_of, preview, visit }
import ./helpers/requests {
  approval_of, editor, feature, feed, list_of, publisher, put_city, put_hotel, release,
}
import ./sites/faro
import ./sites/lisbon
import ./sites/tavira

with scenarios

test "a city's featured list starts empty, is replaced whole, and keeps its order" {
  with_server(() => {
    faro.set_up_and_release()
    expect featured_list("faro") == `{"hotels":[]}`
    feature("faro", ["h09", "h03"])
    expect featured_list("faro") == `{"hotels":["h09","h03"]}`
    expect featured_list("porto") == `{"hotels":[]}`

    ten = ["h20", "h01", "h19", "h02", "h18", "h04", "h17", "h05", "h16", "h06"]
    feature("faro", ten)
    expect featured_list("faro") == list_of(ten)
  })
}

test "a list that's too long, repeats a hotel or has one from elsewhere saves nothing" {
  with_server(() => {
    faro.set_up_and_release()
    feature("faro", ["h09"])
    eleven = "h01 h02 h03 h04 h05 h06 h07 h08 h09 h10 h11".words().list()
    refusals: List<(Text, Int)> = [
      (list_of(eleven), 400),
      (list_of(["h03", "h01", "h03"]), 400),
      (list_of(["H03"]), 400),
      (list_of([""]), 400),
      (`{}`, 400),
      (`{"hotels":null}`, 400),
      (list_of(["h99"]), 422),
      (list_of(["p01"]), 422),
    ]

    for (body, status) in refusals {
      expect editor().put("/featured/faro", body).status() == status
      expect featured_list("faro") == list_of(["h09"])
    }

    expect editor().put("/featured/faro", list_of(["h03", "p01"])).text_at("field") == "hotels[1]"
    expect feed().put("/featured/faro", list_of(["h03"])).status() == 403
    expect editor().get("/featured/braga").status() == 404
    expect editor().put("/featured/braga", list_of(["h03"])).status() == 404
    expect featured_list("faro") == list_of(["h09"])
  })
}

test "a featured list outlasts its hotels, and goes with its city" {
  with_server(() => {
    faro.set_up_and_release()
    feature("porto", ["p02"])
    expect feed().delete("/cities/porto").status() == 409
    for n in 1..=8 { expect feed().delete("/hotels/p0{n}").status() == 204 }
    expect featured_list("porto") == list_of(["p02"])
    expect editor().put("/featured/porto", list_of(["p02"])).status() == 422

    expect feed().delete("/cities/porto").status() == 204
    put_city("porto", "Porto")
    expect featured_list("porto") == `{"hotels":[]}`
  })
}

test "when a city is deleted just as it gets a featured list, no list is left" {
  with_server(() => {
    tavira.set_up()
    put_hotel("tavira", "inn", [])
    statuses = simulate(only: [], () => tasks.map_index(2, task => {
      if task == 0 {
        return editor().put("/featured/tavira", list_of(["inn"])).status()
      }

      expect feed().delete("/hotels/inn").status() == 204
      feed().delete("/cities/tavira").status()
    }))

    expect statuses is [200 | 404 | 422, 204]
    tavira.set_up()
    expect featured_list("tavira") == `{"hotels":[]}`
  })
}

test "a city's pages open with its featured hotels at once, and go on by id" {
  with_server(() => {
    faro.set_up_and_release()
    feature("faro", ["h09", "h03"])
    expect visit(faro.pool_page) == "h09* h03* h01 h02 h04 h05 h06 h07 h08 h10"
    expect visit(faro.city_page) == "{visit(faro.pool_page)} {faro.hotels_without_pools}"
    expect visit(faro.porto_page) == faro.hotels_in_porto
    expect anonymous().get(faro.pool_page).json_at("hotels.items.0.is_featured") == "true"
    for path in ["/hotels/h09", "/cities/faro/hotels"] {
      expect not feed().get(path).contains("is_featured")
    }

    feature("faro", [])
    expect visit(faro.pool_page) == faro.hotels_with_pools
      and visit(faro.city_page) == "{faro.hotels_with_pools} {faro.hotels_without_pools}"
  })
}

test "featuring changes no preview, and outlasts a release and a restart" {
  with_server(() => {
    faro.set_up_and_release()
    before = preview()
    feature("faro", ["h09"])
    expect preview().body == before.body and has_no_changes()
    expect publisher().post("/releases", approval_of(before)).status() == 201
    expect visit("{faro.pool_page}?limit=2") == "h09* h01"

    power_loss()
    start([])
    expect visit("{faro.pool_page}?limit=2") == "h09* h01"
  })
}

test "a featured hotel joins a page only with a release" {
  with_server(() => {
    faro.set_up_and_release()
    put_hotel("faro", "h00", ["pool"])
    feature("faro", ["h00", "h05"])
    expect visit(faro.pool_page) == "h05* h01 h02 h03 h04 h06 h07 h08 h09 h10"
    _ = release()
    expect visit("{faro.pool_page}?limit=3") == "h00* h05* h01"

    put_hotel("faro", "h15", ["pool"])
    feature("faro", ["h15"])
    expect visit(faro.pool_page) == "h00 {faro.hotels_with_pools}"
    _ = release()
    expect visit(faro.pool_page) == "h15* h00 {faro.hotels_with_pools}"
  })
}

test "a featured hotel is only on the pages whose titles it fits" {
  with_server(() => {
    faro.set_up_and_release()
    feature("faro", ["h15", "h09", "h08", "h07"])
    put_hotel("faro", "h09", [])
    put_hotel("porto", "h08", ["pool"])
    expect visit(faro.pool_page) == "h07* h01 h02 h03 h04 h05 h06 h10"
    expect visit("{faro.city_page}?limit=4") == "h15* h09* h07* h01"

    _ = release()
    expect visit(faro.porto_page) == "h08 {faro.hotels_in_porto}"
    put_hotel("faro", "h08", ["pool"])
    _ = release()
    expect visit("{faro.pool_page}?limit=3") == "h08* h07* h01"
  })
}

test "a hotel that takes a deleted one's id takes its featured place too, with no release" {
  with_server(() => {
    faro.set_up_and_release()
    feature("faro", ["h09"])
    expect feed().delete("/hotels/h09").status() == 204
    expect visit("{faro.pool_page}?limit=2") == "h01 h02"

    another = `{"name":"Another","city":"faro","stars":3,"price":90,"features":["pool"]}`
    expect feed().put("/hotels/h09", another).status() == 200
    page = anonymous().get("{faro.pool_page}?limit=2")
    expect hotels_of(page) == "h09* h01" and page.text_at("hotels.items.0.name") == "Another"
  })
}

test "a list that races with a release is kept, and a visitor sees all of it or none" {
  with_server(() => {
    lisbon.set_up()
    _ = release()
    approval = approval_of(preview())
    outcomes = simulate(only: [], () => tasks.map_index(3, task => match task {
      0 => "{publisher().post("/releases", approval).status()}"
      1 => "{editor().put("/featured/lisbon", list_of(["d", "b"])).status()}"
      else => visit(lisbon.pool_page)
    }))

    expect outcomes is ["201", "200", "a b c d e" | "d* b* a c e"]
    expect visit(lisbon.pool_page) == "d* b* a c e"
  })
}
