// The filters and templates that editors keep.
import server/scenarios
import /src/main { with_server }
import ./helpers/replies { has_no_changes, preview, rows }
import ./helpers/requests { editor, feed, put_template }
import ./sites/faro

with scenarios

test "editors keep the permitted filters" {
  with_server(() => {
    budget = `{"wording":"budget","condition":{"max_price":80}}`
    expect feed().put("/filters/budget", budget).status() == 403
    expect editor().put("/filters/budget", budget.replace("80", "0")).status() == 400
    expect editor().put("/filters/budget", budget.replace("max_", "min_")).status() == 400
    expect editor().put("/filters/budget", budget).status() == 200
    expect editor().get("/filters").json_at("items.0") == `{"id":"budget",` + budget[1..]
    expect editor().delete("/filters/budget").status() == 204
    expect editor().delete("/filters/budget").status() == 404
  })
}

test "a template uses only permitted filters, which then can't be removed" {
  with_server(() => {
    amenity = `{"pattern":"Hotels with {a} in {city}","slots":{"a":["pool"]}}`
    expect editor().put("/templates/amenity", amenity).text_at("field") == "slots.a[0]"
    _ = editor().put("/filters/pool", `{"wording":"pools","condition":{"feature":"pool"}}`)
    expect editor().put("/templates/amenity", amenity.replace("with", "without")).status() == 400
    expect editor().put("/templates/amenity", amenity.replace(`{a}`, `{b}`)).status() == 400
    expect editor().put("/templates/amenity", amenity).status() == 200
    expect editor().get("/templates").json_at("items.0") == `{"id":"amenity",` + amenity[1..]

    expect editor().delete("/filters/pool").status() == 409
    expect editor().delete("/templates/amenity").status() == 204
    expect editor().delete("/filters/pool").status() == 204
  })
}

test "of the templates that give one search, the one whose id comes first gives its title" {
  with_server(() => {
    faro.set_up_and_release()
    put_template("zone", `{"pattern":"Places to stay in {city}"}`)
    expect has_no_changes()

    put_template("abc", `{"pattern":"Where to stay in {city}"}`)
    expect rows(preview(), "retitled", ["address", "title"])
      == ["{faro.city_page} Where to stay in Faro", "{faro.porto_page} Where to stay in Porto"]
    for list in ["added", "retired", "redirected"] { expect preview().json_at(list) == "[]" }
  })
}
