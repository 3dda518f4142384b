// What the public sees: the pages of the latest release.
import error
import format { Flat }
import json { Json }
import server/http { Anyone, Request, Response }
import server/verbs { Verbs }
import ./edition { Edition }
import ./links
import ./listings { Listing }
import ./names { Slug }
import ./paging { Batch, Wanted }
import ./search { Condition, Search }
import ./selection { Page }
import ./state { database, State }

pub fn add_routes(edit router: http.Router<Text>) {
  router.read("GET /pages", list_pages)
  router.read("GET /pages/:city", show_city)
  router.read("GET /pages/:city/*", show_search)
}

data Link is Json { address: Text, title: Text }

fn Link.to(page: Page, city: Str) -> Link {
  Link { address: page.search.address(city), title: page.title }
}

data CityPages is Json { city: Text, pages: List<Link> }

fn list_pages(_: Anyone, request: Request, wanted: Wanted) -> Batch<CityPages> {
  database.read(request, state => {
    batch = state.editions.all().page(wanted.from, wanted.limit, (city, edition) => {
      if edition.pages.is_empty() { return none }
      some(CityPages { city, pages: edition.pages.map(page => Link.to(page, city)) })
    })

    Batch { items: batch.items, next: batch.next }
  })
}

data PageReply is Json {
  address: Text,
  title: Text,
  release: Int,
  conditions: List<Condition>,
  broader: List<Link>,
  narrower: List<Link>,
  hotels: Batch<Listing>,
}

type Answer = live(PageReply) | moved(Text) | gone

fn show_city(_: Anyone, request: Request, city: Slug, wanted: Wanted) -> Response {
  show(request, city, Search { conditions: [] }, wanted)
}

fn show_search(
  _: Anyone,
  request: Request,
  city: Slug,
  path: http.Rest,
  wanted: Wanted,
) -> Response {
  show(request, city, error.found(Search.from_path(path.text)), wanted)
}

fn show(request: Request, city: Str, search: Search, wanted: Wanted) -> Response {
  found = database.read(request, state => {
    error.found(state.editions.read(city, edition => answer(state, city, edition, search, wanted)))
  })

  match found {
    :live(page) => http.json_of(200, page)
    :moved(address) => {
      target = Href.on_this_site(address) else panic("a page's address is on this site")

      // A retired page can come back. A browser that remembered this could then go round in
      // circles.
      http.redirect(target, 301).header("cache-control", "no-store")
    }
    :gone => fail error.new(410, "this page has been retired", code: "gone")
  }
}

fn answer(state: State, city: Str, edition: Edition, search: Search, wanted: Wanted) -> Answer {
  if edition.pages.first_where(it => it.search == search) is some(page) {
    return :live(PageReply {
      address: search.address(city),
      title: page.title,
      release: state.releases.size(),
      conditions: search.conditions,
      broader: links.broader(search, edition.pages).map(at => Link.to(edition.pages[at], city)),
      narrower: links.narrower(search, edition.pages).map(at => Link.to(edition.pages[at], city)),
      hotels: hotels_on(state, city, edition, page, wanted),
    })
  }

  retired = edition.retired.first_where(it => it.search == search) else fail error.not_found()
  :moved(edition.address_of(retired.destination, city) else return :gone)
}

// The page's hotels as they're listed now, without any that have stopped fitting its title since
// the release. They go in order of id, and the cursor is the last id that was sent.
fn hotels_on(
  state: State,
  city: Str,
  edition: Edition,
  page: Page,
  wanted: Wanted,
) -> Batch<Listing> {
  claim every listing in result.items {
    state.hotels.row(listing.id) is some(hotel)
      and identical(hotel, listing.hotel.value)
      and hotel.city == city
      and page.search.matches(hotel)
  }

  var items = List<Listing>()
  for position in page.hotels.list() {
    id = edition.hotel_ids[position]
    if id <= wanted.from { continue }
    hotel = state.hotels.get(id) else continue
    if hotel.city != city or not page.search.matches(hotel) { continue }
    if items.size == wanted.limit { return Batch { next: items[items.size - 1].id, items } }
    items.push(Listing { id, hotel: Flat(hotel) })
  }

  Batch { items, next: none }
}
