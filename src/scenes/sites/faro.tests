// Faro has 20 hotels, of which the first ten have pools, and Porto has eight with no features. The
// policy is the default one.
import random
import server/scenarios { power_loss, start }
import /src/scenes/helpers/requests {
  editor, feature, put_city, put_feature_filter, put_hotel, put_hotels, put_template,
  put_with_template, release, set_demand,
}

// These three are live.
pub const city_page = "/pages/faro"
pub const pool_page = "/pages/faro/pool"
pub const porto_page = "/pages/porto"

pub const hotels_with_pools = "h01 h02 h03 h04 h05 h06 h07 h08 h09 h10"
pub const hotels_without_pools = "h11 h12 h13 h14 h15 h16 h17 h18 h19 h20"
pub const hotels_in_porto = "p01 p02 p03 p04 p05 p06 p07 p08"

pub fn set_up_and_release() {
  put_city("faro", "Faro")
  put_hotels("faro", 20, [("pool", 1, 10)])
  put_city("porto", "Porto")
  for id in hotels_in_porto.words() { put_hotel("porto", id, []) }
  put_feature_filter("pool", "pools")
  put_template("all", `{"pattern":"Hotels in {city}"}`)
  put_with_template(["pool"])
  expect release().int_at("live_pages") == 3
}

// Its address then redirects to the city's page.
pub fn retire_pool_page() {
  expect editor().delete("/templates/with").status() == 204
  _ = release()
}

// Makes an edit, or restarts the server. Neither touches the policy, or Faro's choices or featured
// list.
pub fn edit_something_else(edit rng: random.Rng) {
  match rng.below(6) {
    0 => _ = release()
    1 => set_demand("faro", [(city_page, rng.below(9))])
    2 => put_hotel("faro", "h01", [], price: 1 + rng.below(99))
    3 => feature("porto", ["p0{1 + rng.below(8)}"])
    4 => put_city("faro", "Faro Old Town")
    else => {
      power_loss()
      start([])
    }
  }
}
