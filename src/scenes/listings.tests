// The cities and hotels that the feed keeps.
import server/scenarios { anonymous }
import /src/main { with_server }
import ./helpers/requests { feed, put_city, signed_in }

with scenarios

test "a city needs a known token, a plain id and a name" {
  with_server(() => {
    body = `{"name":"Lisbon"}`
    expect anonymous().put("/cities/lisbon", body).status() == 401
    expect signed_in("stranger").put("/cities/lisbon", body).status() == 401
    expect feed().put("/cities/Lisbon", body).status() == 404
    expect feed().put("/cities/lisbon", `{"name":""}`).status() == 400
    expect feed().put("/cities/lisbon", body).body == `{"id":"lisbon","name":"Lisbon"}`
  })
}

test "hotels are saved, listed by city and removed" {
  with_server(() => {
    ritz = `{"name":"Ritz","city":"lisbon","stars":5,"price":400,"features":["pool"]}`
    expect feed().put("/hotels/ritz", ritz).text_at("error") == "unknown_city"
    put_city("lisbon", "Lisbon")
    expect feed().put("/hotels/ritz", ritz.replace("5", "6")).status() == 400
    for id in ["ritz", "annex"] { expect feed().put("/hotels/{id}", ritz).status() == 200 }
    expect feed().get("/hotels/ritz").body == `{"id":"ritz",` + ritz[1..]
    expect feed().get("/cities").text_at("items.0.name") == "Lisbon"

    first = feed().get("/cities/lisbon/hotels?limit=1")
    expect first.text_at("items.0.id") == "annex"
    rest = feed().get("/cities/lisbon/hotels?from={first.text_at("next")}")
    expect rest.text_at("items.0.id") == "ritz" and rest.json_at("next") == "null"

    expect feed().delete("/cities/lisbon").status() == 409
    for id in ["ritz", "annex"] { expect feed().delete("/hotels/{id}").status() == 204 }
    expect feed().delete("/hotels/ritz").status() == 404
    expect feed().delete("/cities/lisbon").status() == 204
    expect feed().get("/cities/lisbon/hotels").status() == 404
  })
}

test "an import with one bad hotel saves none" {
  with_server(() => {
    put_city("lisbon", "Lisbon")
    both = `
      {"hotels":[
      {"id":"a","name":"A","city":"lisbon","stars":3,"price":90,"features":[]},
      {"id":"b","name":"B","city":"porto","stars":3,"price":90,"features":[]}]}
      `

    expect feed().post("/hotels", both).text_at("field") == "hotels[1].city"
    expect feed().get("/hotels/a").status() == 404
    put_city("porto", "Porto")
    expect feed().post("/hotels", both).status() == 204
    expect feed().get("/hotels/b").text_at("city") == "porto"
  })
}

test "an import has at most 1,000 hotels" {
  with_server(() => {
    put_city("lisbon", "Lisbon")
    hotel = `{"id":"a","name":"A","city":"lisbon","stars":3,"price":90,"features":[]}`
    for (count, status) in [(1_001, 400), (1_000, 204)] {
      body = `{"hotels":[` + List.filled(count, hotel).join(",") + "]}"
      expect feed().post("/hotels", body).status() == status
    }
  })
}
