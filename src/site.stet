// What the public sees: the pages of the latest release.
import error
import format { Flat }
import json { Json }
import server/http { Anyone, Request, Response }
import server/verbs { Verbs }
import ./edition { Edition }
import ./featured { Featured }
import ./hotel { Hotel }
import ./links
import ./names { Slug }
import ./paging { Batch, Wanted }
import ./search { Condition, Search }
import ./selection { Page }
import ./state { database, State }

pub fn add_routes(edit router: http.Router<Text>) {
  router.read("GET /pages", list_pages)
  router.read("GET /pages/:city", show_city)
  router.read("GET /pages/:city/*", show_search)
}

data Link is Json { address: Text, title: Text }

fn Link.to(page: Page, city: Str) -> Link {
  Link { address: page.search.address(city), title: page.title }
}

spec fn Link.leads_to(self, page: Page, city: Str) -> Bool {
  @address == page.search.address(city) and @title == page.title
}

data CityPages is Json { city: Text, pages: List<Link> }

fn list_pages(_: Anyone, request: Request, wanted: Wanted) -> Batch<CityPages> {
  database.read(request, state => {
    batch = state.editions.all().page(wanted.from, wanted.limit, (city, edition) => {
      if edition.pages.is_empty() { return none }
      some(CityPages { city, pages: edition.pages.map(page => Link.to(page, city)) })
    })

    Batch { items: batch.items, next: batch.next }
  })
}

data PageHotel is Json { id: Slug, hotel: Flat<Hotel>, is_featured: Bool }

data PageReply is Json {
  address: Text,
  title: Text,
  release: Int,
  conditions: List<Condition>,
  broader: List<Link>,
  narrower: List<Link>,
  hotels: Batch<PageHotel>,
}

type Answer = live(PageReply) | moved(Text) | gone

fn show_city(_: Anyone, request: Request, city: Slug, wanted: Wanted) -> Response {
  show(request, city, Search { conditions: [] }, wanted)
}

fn show_search(
  _: Anyone,
  request: Request,
  city: Slug,
  path: http.Rest,
  wanted: Wanted,
) -> Response {
  show(request, city, error.found(Search.from_path(path.text)), wanted)
}

fn show(request: Request, city: Str, search: Search, wanted: Wanted) -> Response {
  found = database.read(request, state => {
    error.found(state.editions.read(city, edition => answer(state, city, edition, search, wanted)))
  })

  match found {
    :live(page) => http.json_of(200, page)
    :moved(address) => {
      target = Href.on_this_site(address) else panic("a page's address is on this site")

      // A retired page can come back. A browser that remembered this could then go round in
      // circles.
      http.redirect_with_query(target, request, 301).header("cache-control", "no-store")
    }
    :gone => fail error.new(410, "this page has been retired", code: "gone")
  }
}

fn answer(state: State, city: Str, edition: Edition, search: Search, wanted: Wanted) -> Answer {
  claim succeeds == (edition.is_live(search) or edition.is_retired(search))
  claim if succeeds { (result is :live(_)) == edition.is_live(search) }

  claim if succeeds and result is :live(reply) {
    reply.address == search.address(city)
      and reply.release == state.releases.size()
      and reply.conditions == search.conditions
      and any page in edition.pages {
        page.search == search
          and page.title == reply.title
          and identical(reply.hotels, hotels_on(state, city, edition, page, wanted))
      }
  }

  // Whatever the edition holds, no hotel is shown beside a condition that it doesn't meet.
  claim if succeeds and result is :live(reply) {
    every listing in reply.hotels.items {
      state.hotels.row(listing.id) is some(hotel)
        and identical(hotel, listing.hotel.value)
        and hotel.city == city
        and every condition in reply.conditions { condition.is_met_by(hotel) }
    }
  }

  claim if succeeds and result is :live(reply) {
    every link in reply.narrower {
      any page in edition.pages {
        link.leads_to(page, city) and page.search.asks_more_than(search)
      }
    }
  }

  claim if succeeds and result is :live(reply) {
    every link in reply.broader {
      any page in edition.pages {
        link.leads_to(page, city) and search.asks_more_than(page.search)
      }
    }
  }

  // A retired address gets the destination that the release gave it.
  claim if succeeds and result is not :live(_) {
    any it in edition.retired {
      it.search == search and match it.destination {
        :equivalent(at) | :broader(at) => at < edition.pages.size
          and result is :moved(address)
          and address == edition.pages[at].search.address(city)
        :gone => result is :gone
      }
    }
  }

  if edition.pages.first_where(it => it.search == search) is some(page) {
    return :live(PageReply {
      address: search.address(city),
      title: page.title,
      release: state.releases.size(),
      conditions: search.conditions,
      broader: links.broader(search, edition.pages).map(at => Link.to(edition.pages[at], city)),
      narrower: links.narrower(search, edition.pages).map(at => Link.to(edition.pages[at], city)),
      hotels: hotels_on(state, city, edition, page, wanted),
    })
  }

  retired = edition.retired.first_where(it => it.search == search) else fail error.not_found()
  :moved(edition.address_of(retired.destination, city) else return :gone)
}

// The page's hotels as they're listed now, without any that have stopped fitting its title since
// the release. The featured ones go first, and the cursor is the last id that was sent.
fn hotels_on(
  state: State,
  city: Str,
  edition: Edition,
  page: Page,
  wanted: Wanted,
) -> Batch<PageHotel> {
  claim every listing in result.items {
    state.hotels.row(listing.id) is some(hotel)
      and identical(hotel, listing.hotel.value)
      and hotel.city == city
      and page.search.matches(hotel)
  }

  // No hotel joins between releases.
  claim every listing in result.items {
    any at, id in edition.hotel_ids { id == listing.id and page.hotels.has(at) }
  }

  spec order = state.featured_in(city)
  claim every listing in result.items {
    listing.is_featured == order.has(listing.id) and order.puts_before(wanted.from, listing.id)
  }

  claim if edition.has_ids_in_order() { are_in_order(result.items, order) }
  claim result.items.size <= wanted.limit
  claim if result.next is some(last) {
    result.items.size == wanted.limit and last == result.items[wanted.limit - 1].id
  }

  // A hotel that still fits is in this batch, or else after the cursor of a full one.
  claim if edition.has_ids_in_order() {
    every at, id in edition.hotel_ids {
      if page.hotels.has(at)
          and order.puts_before(wanted.from, id)
          and still_fits(state, id, city, page.search) {
        (any listing in result.items { listing.id == id })
          or (result.next is some(last) and order.puts_before(last, id))
      }
    }
  }

  featured = state.featured_in(city)
  remaining = featured.after(wanted.from)
  leading = edition.positions_on(page, remaining.featured)
  positions = leading + page.hotels.list()

  // A featured hotel is in `positions` twice. `is_due` says which entries the loop takes, and those
  // are all of the page's hotels after the cursor, in order.
  spec ids = edition.hotel_ids
  spec is_due = range_list(0, positions.size).map(k => {
    positions[k] < ids.size
      and order.has(ids[positions[k]]) == (k < leading.size)
      and order.puts_before(wanted.from, ids[positions[k]])
  })

  prove if edition.has_ids_in_order() {
    every at, id in ids {
      if page.hotels.has(at) and order.puts_before(wanted.from, id) {
        any k in 0..positions.size { positions[k] == at and is_due[k] }
      }
    }
  }

  prove every j in 0..leading.size {
    every i in 0..j { order.puts_before(ids[leading[i]], ids[leading[j]]) }
  }

  prove if edition.has_ids_in_order() {
    every j in 0..positions.size {
      every i in 0..j {
        if is_due[i] and is_due[j] { order.puts_before(ids[positions[i]], ids[positions[j]]) }
      }
    }
  }

  var items = List<PageHotel>()
  for done, position in positions {
    invariant every listing in items {
      any k in 0..done { is_due[k] and ids[positions[k]] == listing.id }
    }

    invariant every k in 0..done {
      if is_due[k] and still_fits(state, ids[positions[k]], city, page.search) {
        any listing in items { listing.id == ids[positions[k]] }
      }
    }

    invariant if edition.has_ids_in_order() { are_in_order(items, order) }

    id = edition.hotel_ids[position]
    is_featured = done < leading.size
    if not is_featured and (id <= remaining.others_after or featured.has(id)) { continue }
    prove is_due[done]
    hotel = state.hotels.get(id) else continue
    if hotel.city != city or not page.search.matches(hotel) { continue }
    if items.size == wanted.limit { return Batch { next: items[items.size - 1].id, items } }
    items.push(PageHotel { id, hotel: Flat(hotel), is_featured })
  }

  Batch { items, next: none }
}

spec fn are_in_order(items: [PageHotel], order: Featured) -> Bool {
  every j in 0..items.size {
    every i in 0..j { order.puts_before(items[i].id, items[j].id) }
  }
}

spec fn still_fits(state: State, id: Str, city: Str, search: Search) -> Bool {
  state.hotels.row(id) is some(hotel) and hotel.city == city and search.matches(hotel)
}

// What one request for a page finds, and what it asks for.
pub spec data Visit { state: State, edition: Edition, page: Page, wanted: Wanted }

// A visitor reads one batch, and later another that starts at its `next` or further on. Anything
// but the featured list may change in between. No hotel is in both, and the cursor moves on.
pub proof fn no_hotel_is_repeated(city: Str, first: Visit, later: Visit) {
  require first.edition.has_ids_in_order()
  require identical(first.state.featured_in(city), later.state.featured_in(city))

  spec order = first.state.featured_in(city)
  claim if hotels_on(first.state, city, first.edition, first.page, first.wanted) returns seen {
    if hotels_on(later.state, city, later.edition, later.page, later.wanted) returns batch {
      if seen.next is some(next) and not order.puts_before(later.wanted.from, next) {
        (every earlier in seen.items {
          every it in batch.items { it.id != earlier.id }
        }) and if batch.next is some(further) { order.puts_before(next, further) }
      }
    }
  }
}
