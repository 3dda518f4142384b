// Chooses where each of a city's retired addresses leads.
import ./edition { Destination, Retired }
import ./hotel { Hotel }
import ./hotel_set { Finder, HotelSet, Percent }
import ./links { is_narrower }
import ./policy { Policy }
import ./search { Search }
import ./selection { Page, positions, searches_of }

// Gives a destination to each published search that has no page now. One that was already retired
// gets it afresh, since its old destination may be retiring too.
pub fn retire(
  published: [Search],
  edit finder: Finder,
  pages: [Page],
  policy: Policy,
) -> List<Retired> {
  claim every search in published {
    (any page in pages { page.search == search }) or any it in result { it.search == search }
  }

  claim every it in result {
    every page in pages { page.search != it.search }
  }

  claim every it in result { is_fairly_retired(it, old finder.hotels, pages, policy) }

  live = searches_of(pages)
  var retired = List<Retired>()
  for search in published {
    if live.has(search) { continue }
    retired.push(Retired {
      search,
      destination: destination(search, finder.find(search), pages, policy),
    })
  }

  retired
}

// `hotels` are those that the retired search finds now.
fn destination(search: Search, hotels: HotelSet, pages: [Page], policy: Policy) -> Destination {
  claim is_fair(result, search, hotels, pages, policy)

  equivalent = closest_beyond(equivalence_limit(policy), hotels, pages, page => {
    is_narrower(page.search, search) or is_narrower(search, page.search)
  })

  if equivalent is some(at) { return :equivalent(at) }
  if narrowest_broader(search, pages) is some(at) { return :broader(at) }
  :gone
}

// Equivalent pages have to overlap by more than this. A strict policy may keep out pages that
// have only a few hotels in common, and a lax one may let in pages with the very same hotels, so
// the policy has its say only between those extremes.
fn equivalence_limit(policy: Policy) -> Percent { policy.entry.max_overlap.clamp(50, 99) }

// Finds the eligible page that overlaps `hotels` the most, if that's more than the limit.
//
// Here and below, a tie goes by address. The order of the pages depends on which were live before,
// so going by that would move a redirect in a release that changes nothing.
pub fn closest_beyond(
  limit: Percent,
  hotels: HotelSet,
  pages: [Page],
  is_eligible: fn(Page) -> Bool,
) -> Size? {
  positions(pages)
    .filter(at => pages[at].hotels.overlap(hotels).exceeds(limit) and is_eligible(pages[at]))
    .min_by(at => (-pages[at].hotels.overlap(hotels).share(), pages[at].search.path()))
}

fn narrowest_broader(search: Search, pages: [Page]) -> Size? {
  positions(pages)
    .filter(at => search.is_within(pages[at].search))
    .min_by(at => (pages[at].hotels.size, pages[at].search.path()))
}

pub spec fn is_fairly_retired(
  retired: Retired,
  hotels: [Hotel],
  pages: [Page],
  policy: Policy,
) -> Bool {
  any found: HotelSet {
    found.is_found_by(retired.search, hotels)
      and is_fair(retired.destination, retired.search, found, pages, policy)
  }
}

// Whether a retired search, which now finds these hotels, may lead to this destination.
pub spec fn is_fair(
  to: Destination,
  search: Search,
  hotels: HotelSet,
  pages: [Page],
  policy: Policy,
) -> Bool {
  match to {
    :equivalent(at) => at < pages.size and is_equivalent(pages[at], search, hotels, policy)
    :broader(at) => at < pages.size and search.is_within(pages[at].search)
    :gone => every page in pages {
      not search.is_within(page.search) and not is_equivalent(page, search, hotels, policy)
    }
  }
}

// A page can stand in for a retired search if it has most of the same hotels, and asks for more or
// for less.
spec fn is_equivalent(page: Page, search: Search, hotels: HotelSet, policy: Policy) -> Bool {
  page.hotels.overlaps_over(hotels, min(max(policy.entry.max_overlap, 50), 99))
    and (page.search.asks_more_than(search) or search.asks_more_than(page.search))
}
