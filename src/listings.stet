// The routes for cities and their hotels.
import error
import format { Flat }
import json { Json }
import server/http { Request, Response }
import server/verbs { Verbs }
import ./access { Feed }
import ./hotel { Hotel }
import ./names { CityName, Slug, check_visible }
import ./paging { Batch, Wanted }
import ./state { database, City }

pub fn add_routes(edit router: http.Router<Text>) {
  router.read("GET /cities", list_cities)
  router.write("PUT /cities/:id", put_city)
  router.write("DELETE /cities/:id", delete_city)
  router.read("GET /cities/:id/hotels", list_hotels)
  router.read("GET /hotels/:id", show_hotel)

  // allow(mass-assignment): the feed sets all of a hotel.
  router.write("PUT /hotels/:id", put_hotel)
  router.write("DELETE /hotels/:id", delete_hotel)
  router.with(http.Options { max_body: 4_000_000 }, group => {
    // allow(mass-assignment): as above.
    group.write("POST /hotels", import_hotels)
  })
}

data CityBody is Json { name: CityName }
data CityReply is Json { id: Text, name: Text }

fn list_cities(_: Feed, request: Request, wanted: Wanted) -> Batch<CityReply> {
  database.read(request, state => {
    page = state.cities.all()
      .page(wanted.from, wanted.limit, (id, city) => CityReply { id, name: city.name })
    Batch { items: page.items, next: page.next }
  })
}

fn put_city(feed: Feed, request: Request, id: Slug, body: CityBody) -> Response {
  database.write(request, feed.caller, (state, _) => {
    check_visible("name", body.name)
    state.cities.put(id, City { name: body.name })
    http.json_of(200, CityReply { id, name: body.name })
  })
}

fn delete_city(feed: Feed, request: Request, id: Slug) -> Response {
  database.write(request, feed.caller, (state, _) => {
    if not state.cities.has(id) { fail error.not_found() }
    state.cities.remove(id)
    state.demand.remove(id)
    state.featured.remove(id)
    http.empty(204)
  })
}

data Listing is Json { id: Slug, hotel: Flat<Hotel> }

fn list_hotels(_: Feed, request: Request, id: Slug, wanted: Wanted) -> Batch<Listing> {
  database.read(request, state => {
    if not state.cities.has(id) { fail error.not_found() }
    rows = state.hotels.all_with_key(it => it.city, id)
    page = rows.page(wanted.from, wanted.limit, (hotel_id, hotel) => Listing {
      id: hotel_id,
      hotel: Flat(hotel),
    })

    Batch { items: page.items, next: page.next }
  })
}

fn show_hotel(_: Feed, request: Request, id: Slug) -> Listing {
  Listing { id, hotel: Flat(error.found(database.read(request, state => state.hotels.get(id)))) }
}

fn put_hotel(feed: Feed, request: Request, id: Slug, hotel: Hotel) -> Response {
  database.write(request, feed.caller, (state, _) => {
    check_visible("name", hotel.name)
    if not state.cities.has(hotel.city) { fail unknown_city("city") }
    state.hotels.put(id, hotel)
    http.json_of(200, Listing { id, hotel: Flat(hotel) })
  })
}

fn delete_hotel(feed: Feed, request: Request, id: Slug) -> Response {
  database.write(request, feed.caller, (state, _) => {
    if not state.hotels.has(id) { fail error.not_found() }
    state.hotels.remove(id)
    http.empty(204)
  })
}

type Listings = List<Listing> where it.size <= 1_000, "may list at most 1,000"
data Import is Json { hotels: Listings }

// Saves all of the hotels or none. If an id comes twice, the later one wins.
fn import_hotels(feed: Feed, request: Request, body: Import) -> Response {
  database.write(request, feed.caller, (state, _) => {
    for at, listing in body.hotels { check_visible("hotels[{at}].name", listing.hotel.value.name) }
    for at, listing in body.hotels {
      hotel = listing.hotel.value
      if not state.cities.has(hotel.city) { fail unknown_city("hotels[{at}].city") }
      state.hotels.put(listing.id, hotel)
    }

    http.empty(204)
  })
}

fn unknown_city(field: Str) -> error.Error {
  error.with_field(error.new(422, "isn't a known city", code: "unknown_city"), field)
}
