// The hotels that a live page shows, a batch at a time.
import format { Flat }
import json { Json }
import ./edition { Edition }
import ./featured { Featured }
import ./hotel { Hotel }
import ./names { Slug }
import ./paging { Batch, Wanted }
import ./search { Search }
import ./selection { Page }
import ./state { State }

pub data PageHotel is Json { id: Slug, hotel: Flat<Hotel>, is_featured: Bool }

// The page's hotels as they're listed now, without any that have stopped fitting its title since
// the release. The cursor is the last id that was sent.
pub fn hotels_on(
  state: State,
  city: Str,
  edition: Edition,
  page: Page,
  wanted: Wanted,
) -> Batch<PageHotel> {
  spec order = state.featured_in(city)
  claim every listing in result.items {
    listing.is_current(state, city, page.search)
      and listing.was_released(edition, page)
      and listing.is_featured == order.has(listing.id)
      and order.puts_before(wanted.from, listing.id)
  }

  claim keeps_to_limit(result, wanted.limit)
  claim if edition.has_ids_in_order() {
    are_in_order(result.items, order) and skips_none(result, state, city, edition, page, wanted)
  }

  featured = state.featured_in(city)
  remaining = featured.after(wanted.from)
  positions = featured_first(edition, page, featured)
  var items = List<PageHotel>()
  for done, position in positions {
    invariant are_drawn_from(items, positions[..done], state, city, edition, page, wanted)

    id = edition.hotel_ids[position]
    if not remaining.has(id) { continue }
    hotel = state.hotels.get(id) else continue
    if hotel.city != city or not page.search.matches(hotel) { continue }
    if items.size == wanted.limit { return Batch { next: items[items.size - 1].id, items } }
    items.push(PageHotel { id, hotel: Flat(hotel), is_featured: remaining.features(id) })
  }

  Batch { items, next: none }
}

// The position of each hotel that was released with the page, once, in the order that it's shown.
fn featured_first(edition: Edition, page: Page, featured: Featured) -> List<Size> {
  claim every at: Size { result.has(at) == page.hotels.has(at) }

  // No hotel's id is "", which stands for the start.
  spec ids = edition.hotel_ids
  claim if edition.has_ids_in_order() {
    every j in 0..result.size {
      every i in 0..j {
        if result[i] < ids.size and result[j] < ids.size and ids[result[j]] != "" {
          featured.puts_before(ids[result[i]], ids[result[j]])
        }
      }
    }
  }

  leading = positions_on(edition, page, featured.hotels)
  prove every j in 0..leading.size {
    every i in 0..j { featured.puts_before(ids[leading[i]], ids[leading[j]]) }
  }

  others = page.hotels.list(without: leading)
  prove if edition.has_ids_in_order() {
    every at in others { at >= ids.size or not featured.has(ids[at]) }
  }

  leading + others
}

// The positions of those hotels that were released with the page, in the order given.
fn positions_on(edition: Edition, page: Page, ids: [Slug]) -> List<Size> {
  claim every at in result {
    at < edition.hotel_ids.size
      and page.hotels.has(at)
      and any id in ids { id == edition.hotel_ids[at] }
  }

  claim if edition.has_ids_in_order() {
    every at, id in edition.hotel_ids {
      if page.hotels.has(at) and (any it in ids { it == id }) { result.has(at) }
    }
  }

  claim every j in 0..result.size {
    every i in 0..j {
      any later in 0..ids.size {
        ids[later] == edition.hotel_ids[result[j]]
          and any it in ids[..later] { it == edition.hotel_ids[result[i]] }
      }
    }
  }

  var positions = List<Size>()
  for done, id in ids {
    invariant every at in positions {
      at < edition.hotel_ids.size and any it in ids[..done] { it == edition.hotel_ids[at] }
    }

    if position_of(edition, id) is some(at) and page.hotels.has(at) { positions.push(at) }
  }

  positions
}

fn position_of(edition: Edition, id: Str) -> Size? {
  claim if result is some(at) { at < edition.hotel_ids.size and edition.hotel_ids[at] == id }
  claim if edition.has_ids_in_order() {
    every at, it in edition.hotel_ids {
      if it == id { result == some(at) }
    }
  }

  at = edition.hotel_ids.partition_point(it => it < id)
  if at < edition.hotel_ids.size and edition.hotel_ids[at] == id { at } else { none }
}

// It has the hotel's current listing, by which the hotel is in the city and fits the search.
spec fn PageHotel.is_current(self, state: State, city: Str, search: Search) -> Bool {
  state.hotels.row(@id) is some(hotel)
    and identical(hotel, @hotel.value)
    and hotel.city == city
    and search.matches(hotel)
}

// No hotel joins a page between releases.
spec fn PageHotel.was_released(self, edition: Edition, page: Page) -> Bool {
  any at, id in edition.hotel_ids { id == @id and page.hotels.has(at) }
}

// Only a full batch has a `next`, which is its last id.
spec fn keeps_to_limit(batch: Batch<PageHotel>, limit: paging.PageSize) -> Bool {
  batch.items.size <= limit
    and if batch.next is some(last) {
      batch.items.size == limit and last == batch.items[limit - 1].id
    }
}

spec fn are_in_order(items: [PageHotel], order: Featured) -> Bool {
  every j in 0..items.size {
    every i in 0..j { order.puts_before(items[i].id, items[j].id) }
  }
}

// Each hotel after the cursor that still fits is in this batch, or else after its `next`.
spec fn skips_none(
  batch: Batch<PageHotel>,
  state: State,
  city: Str,
  edition: Edition,
  page: Page,
  wanted: Wanted,
) -> Bool {
  order = state.featured_in(city)
  every at, id in edition.hotel_ids {
    if page.hotels.has(at)
        and order.puts_before(wanted.from, id)
        and still_fits(state, id, city, page.search) {
      (any listing in batch.items { listing.id == id })
        or (batch.next is some(last) and order.puts_before(last, id))
    }
  }
}

// The items are hotels at these positions, and include each one after the cursor that still fits.
spec fn are_drawn_from(
  items: [PageHotel],
  positions: [Size],
  state: State,
  city: Str,
  edition: Edition,
  page: Page,
  wanted: Wanted,
) -> Bool {
  ids = edition.hotel_ids
  (every listing in items {
    any at in positions { at < ids.size and ids[at] == listing.id }
  })
    and every at in positions {
      at < ids.size
        and if state.featured_in(city).puts_before(wanted.from, ids[at])
            and still_fits(state, ids[at], city, page.search) {
              any listing in items { listing.id == ids[at] }
            }
    }
}

spec fn still_fits(state: State, id: Str, city: Str, search: Search) -> Bool {
  state.hotels.row(id) is some(hotel) and hotel.city == city and search.matches(hotel)
}

// What one request for a page finds, and what it asks for.
pub spec data Visit { state: State, edition: Edition, page: Page, wanted: Wanted }

// A visitor reads one batch, and later another that starts at its `next` or further on. Anything
// but the featured list may change in between. No hotel is in both, and the cursor moves on.
pub proof fn no_hotel_is_repeated(city: Str, first: Visit, later: Visit) {
  require first.edition.has_ids_in_order()
  require identical(first.state.featured_in(city), later.state.featured_in(city))

  spec order = first.state.featured_in(city)
  claim if hotels_on(first.state, city, first.edition, first.page, first.wanted) returns seen {
    if hotels_on(later.state, city, later.edition, later.page, later.wanted) returns batch {
      if seen.next is some(next) and not order.puts_before(later.wanted.from, next) {
        (every earlier in seen.items {
          every it in batch.items { it.id != earlier.id }
        }) and if batch.next is some(further) { order.puts_before(next, further) }
      }
    }
  }
}
