// Tavira has filters, but no hotels and no templates. A test adds whichever it needs.
import /src/scenes/helpers/requests { put_city, put_feature_filter }

pub const city_page = "/pages/tavira"
pub const gym_page = "/pages/tavira/gym"
pub const pets_page = "/pages/tavira/pets"
pub const pool_page = "/pages/tavira/pool"
pub const spa_page = "/pages/tavira/spa"
pub const wifi_page = "/pages/tavira/wifi"

pub fn set_up() {
  put_city("tavira", "Tavira")
  for (id, wording) in [("gym", "gyms"), ("pets", "pets"), ("pool", "pools"), ("spa", "spas")] {
    put_feature_filter(id, wording)
  }
}

// No page of Tavira could have any of these.
pub const bad_addresses: List<Str> = [
  "/pages/tavira/pool/gym",
  "/pages/porto/pool",
  "/pages/tavira/",
  "/pages/tavira/3-stars-or-more/4-stars-or-more",
  "/pages/tavira/a/b/c/d/e",
]
