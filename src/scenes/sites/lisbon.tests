// Lisbon has eight hotels, a to h, and thresholds to suit them. Five have pools, of which three are
// quiet. Four of the five have spas, which makes that page a near duplicate. Only one has a gym.
import /src/scenes/helpers/requests {
  publisher, put_city, put_feature_filter, put_hotel, put_template,
}

// A release publishes these three.
pub const city_page = "/pages/lisbon"
pub const pool_page = "/pages/lisbon/pool"
pub const quiet_pool_page = "/pages/lisbon/pool/quiet"

pub fn set_up() {
  policy = `{"entry":{"min_hotels":3,"max_overlap":70},"exit":{"min_hotels":2,"max_overlap":80}}`
  expect publisher().put("/policy", policy).status() == 200
  put_city("lisbon", "Lisbon")
  for id in ["a", "b", "c"] { put_hotel("lisbon", id, ["pool", "spa", "quiet"]) }
  put_hotel("lisbon", "d", ["pool", "spa"])
  put_hotel("lisbon", "e", ["pool", "gym"])
  for id in ["f", "g", "h"] { put_hotel("lisbon", id, []) }

  for id in ["pool", "spa", "gym"] { put_feature_filter(id, "{id}s") }

  put_feature_filter("quiet", "quiet")
  put_template("all", `{"pattern":"Hotels in {city}"}`)
  put_template(
    "amenity",
    `{"pattern":"Hotels with {a} in {city}","slots":{"a":["pool","spa","gym"]}}`,
  )
  put_template(
    "mood",
    `{"pattern":"{m} hotels with {a} in {city}","slots":{"m":["quiet"],"a":["pool"]}}`,
  )
}
