// Lagos has 40 hotels, h01 to h40, and six combinations that compete under the default policy. Left
// to itself, it gets its own page and those for pool, spa and pets. Its own page has wifi folded
// into it (30 of 40), and pool has gym/pool (10 of 12).
import /src/scenes/helpers/requests {
  put_city, put_feature_filter, put_hotels, put_template, put_with_template,
}

// The city's preview lists them in this order.
pub const city_page = "/pages/lagos"
pub const gym_pool_page = "/pages/lagos/gym/pool"
pub const wifi_page = "/pages/lagos/wifi"
pub const pool_page = "/pages/lagos/pool"
pub const spa_page = "/pages/lagos/spa"
pub const pets_page = "/pages/lagos/pets"

pub fn set_up(first_with_pets: Int = 32) {
  put_city("lagos", "Lagos")
  spans: List<(Str, Int, Int)> = [
    ("wifi", 1, 30),
    ("pool", 1, 12),
    ("gym", 1, 10),
    ("spa", 21, 30),
    ("pets", first_with_pets, 40),
  ]

  put_hotels("lagos", 40, spans)
  for (id, _, _) in spans { put_feature_filter(id, id) }
  put_template("all", `{"pattern":"Hotels in {city}"}`)
  put_with_template(["wifi", "pool", "spa", "pets"])
  put_template(
    "both",
    `{"pattern":"Hotels with {a} and {b} in {city}","slots":{"a":["pool"],"b":["gym"]}}`,
  )
}
