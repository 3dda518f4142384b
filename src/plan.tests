import ./hotel { Hotel }
import ./state { City }
import ./template { Template }

test "a plan is refused if it has more addresses than the quota" {
  var state = State {}
  state.templates.put("all", Template { pattern: `Hotels in {city}` })
  for city in ["faro", "porto"] {
    state.cities.put(city, City { name: city })
    for n in 0..8 {
      state.hotels.put("{city}-{n}", Hotel { name: "Inn", city, stars: 3, price: 90, features: [] })
    }
  }

  expect for_site(state, address_quota: 2).editions.size == 2
  expect for_site(state, address_quota: 1) fails error.Error { status: 409, .. }
}
