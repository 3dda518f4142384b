// Runs the built server through years of campaigns, each of which replaces all 200 filters. Retired
// addresses are never forgotten, so whatever one costs is paid again in every later release.
import exec
import json { Json }
import random
import web
import ./built_server { Hotel, import_hotels, long_id, publisher, put, put_filter, start }

// The city has a tenth of the hotels and addresses that a site may have, so it gets a tenth of the
// time after which a release is stopped.
const hotel_count = 10_000
const campaigns = 37
const filter_count = 200
const time_allowed = 12s

data Released is Json { live_pages: Int }

fn add_city(api: web.Client) {
  put(api, "/cities/london", `{"name":"London"}`)
  var rng = random.new(1)
  hotels = List.filled_by(hotel_count, n => {
    features = List.filled_by(50, _ => long_id("f", rng.below(campaigns * filter_count)))
    Hotel { id: long_id("h", n), name: "Inn", city: "london", stars: 3, price: 90, features }
  })

  import_hotels(api, hotels)
}

fn draft_campaign(api: web.Client, campaign: Int) {
  for n in 0..filter_count { put_filter(api, n, feature: campaign * filter_count + n) }
  slots = json.object().put("a", List.filled_by(filter_count, n => long_id("f", n)))
  template = json.object().put("pattern", `Hotels with {a} in {city}`).object("slots", slots)
  put(api, "/templates/campaign", template.finish())
}

fn main() {
  var server = start()
  api = publisher()
  add_city(api)
  for campaign in 0..campaigns {
    draft_campaign(api, campaign)
    began = Clock.monotonic()
    released = api.post_json<Released>("/releases", `{}`)
    took = Clock.monotonic() - began
    if released.live_pages != filter_count { panic("the release has {released.live_pages} pages") }
    if took > time_allowed { panic("release {campaign + 1} took {took}") }
  }

  if exec.stop(server, :term, 10s) is not :exited(0) { panic("the server didn't stop cleanly") }
}
