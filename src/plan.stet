// Works out what a release would publish, from the stored state at one moment.
//
// A hotel is in just one city, so pages of different cities have nothing in common, and each city
// is planned by itself.
import error
import ./changes { Changes }
import ./edition { Edition }
import ./hotel { Hotel }
import ./hotel_set { Finder, HotelSet }
import ./policy { Policy }
import ./search { Search }
import ./selection { Page }
import ./state { State }
import ./template { Combination }

// A release is saved in one change, and this keeps the largest within what the store allows.
// Retired addresses count too, so a release that only retires pages always fits.
const max_addresses = 75_000

// `number` is the one that the release would get.
pub data Plan { number: Int, policy: Policy, editions: List<(Text, Edition)>, changes: Changes }

pub fn Plan.fingerprint(self) -> Text { @changes.fingerprint(@number, @policy) }

pub fn Plan.live_pages(self) -> Int { @editions.sum(((_, edition)) => edition.pages.size) }

pub data CityPlan { current: Edition, candidates: List<Page>, next: Edition }

pub fn for_site(state: State, address_quota: Int = max_addresses) -> Plan {
  combinations = drafted(state)
  var editions = List<(Text, Edition)>(), changes = Changes {}, addresses = 0
  for city in cities(state) {
    CityPlan { current, candidates, next } = for_city(state, combinations, city)
    if next.address_count() == 0 { continue }
    addresses += next.address_count()
    if addresses > address_quota {
      fail error.conflict(
        "the site would have over {address_quota} addresses",
        code: "too_many_addresses",
      )
    }

    changes.add_city(city, current, next, candidates, state.policy)
    editions.push((city, next))
  }

  Plan { number: state.next_release(), policy: state.policy, editions, changes }
}

// A city that has been deleted still has its addresses.
fn cities(state: State) -> List<Text> {
  var ids = state.cities.all().keys() + state.editions.all().keys()
  ids.sort()
  ids.dedup()
  ids
}

// Templates go in the order of their ids, which decides a title that two of them could give.
pub fn drafted(state: State) -> List<Combination> {
  template.combinations(state.templates.all().values(), Map.of_pairs(state.filters.all().to_list()))
}

// The edition's ids are those of the city's hotels, and each page's set has the positions of just
// the hotels that its search finds.
pub spec fn has_right_hotels(edition: Edition, state: State, city: Str) -> Bool {
  are_ids_in(edition.hotel_ids, state, city)
    and edition.has_ids_in_order()
    and every page in edition.pages { finds(page.search, page.hotels, edition.hotel_ids, state) }
}

spec fn are_ids_in(ids: [Text], state: State, city: Str) -> Bool {
  every id: Text {
    ids.has(id) == (state.hotels.row(id) is some(hotel) and hotel.city == city)
  }
}

spec fn finds(search: Search, found: HotelSet, ids: [Text], state: State) -> Bool {
  found.is_counted() and every at: Int {
    found.has(at)
      == (0 <= at < ids.size and state.hotels.row(ids[at]) is some(hotel) and search.matches(hotel))
  }
}

pub fn for_city(state: State, combinations: [Combination], city: Str) -> CityPlan {
  claim selection.are_distinct(result.next.pages, state.policy.exit.max_overlap)
  claim has_right_hotels(result.next, state, city)

  (hotel_ids, hotels) = hotels_in(state, city)
  var finder = Finder(hotels)
  candidates = if state.cities.get(city) is some(known) {
    candidates_in(known.name, edit finder, combinations)
  } else {
    []
  }

  prove every page in candidates { finds(page.search, page.hotels, hotel_ids, state) }
  current = state.editions.get(city) else Edition.empty()
  next = current.next(hotel_ids, edit finder, candidates, state.policy)
  CityPlan { current, candidates, next }
}

fn candidates_in(city_name: Str, edit finder: Finder, combinations: [Combination]) -> List<Page> {
  claim identical(finder.hotels, old finder.hotels)
  claim result.size == combinations.size and every at, page in result {
    page.search == combinations[at].search
      and page.title == combinations[at].title(city_name)
      and page.hotels.is_found_by(page.search, finder.hotels)
  }

  var candidates = List<Page>()
  for combination in combinations {
    search = combination.search
    candidates.push(Page {
      search,
      title: combination.title(city_name),
      hotels: finder.find(search),
    })
  }

  candidates
}

// Returns the city's hotels and their ids, at the same positions.
fn hotels_in(state: State, city: Str) -> (List<Text>, List<Hotel>) {
  claim are_ids_in(result.0, state, city)
  claim every j in 0..result.0.size {
    every i in 0..j { result.0[i] < result.0[j] }
  }

  claim result.1.size == result.0.size
    and every at, id in result.0 { identical(state.hotels.row(id), some(result.1[at])) }

  ids = state.hotels.all_with_key(it => it.city, city).keys()
  hotels = ids.map(id => state.hotels.get(id) else panic("an index has only ids that exist"))
  (ids, hotels)
}
