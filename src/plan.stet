// Works out what a release would publish, from the stored state at one moment.
//
// A hotel is in just one city, so pages of different cities have nothing in common, and each city
// is planned by itself.
import error
import ./changes { Changes }
import ./city_plan { CityPlan, Reason }
import ./edition { Edition }
import ./hotel { Hotel }
import ./hotel_set { Finder, HotelSet }
import ./policy { Policy }
import ./redirects
import ./search { Search }
import ./selection { Page, Selection }
import ./selection_rules
import ./state { Release, State }
import ./template { Combination, Filter }
import ./title

// A release is saved in one change, and this keeps the largest within what the store allows.
// Retired addresses count too, so a release that only retires pages always fits.
const max_addresses = 75_000

// A pinned address that would have no page.
pub data UnmetPin { address: Text, reason: Reason }

// `number` is the one that the release would get. The editions are by city.
pub type Plan {
  pub readonly number: Int,
  pub readonly policy: Policy,
  pub readonly editions: Map<Text, Edition>,
  pub readonly changes: Changes,
  pub readonly unmet_pins: List<UnmetPin>,
}
  claim every _, edition in @editions {
    selection_rules.are_distinct(edition.pages, @policy.exit.max_overlap)
      and @policy.allows_pages(edition.pages.size)
      and edition.redirects_stay_on_topic()
  }

pub fn Plan.fingerprint(self) -> Text { @changes.fingerprint(@number, @policy) }

pub fn Plan.live_pages(self) -> Int { @editions.map((_, edition) => edition.pages.size).sum() }

// Makes the release, unless another came first. That one would have published addresses that this
// plan knows nothing of.
pub fn Plan.save(self, edit state: State, publisher: Str, at: Moment) -> Release {
  claim succeeds == ((old state).next_release() == @number)
  claim if succeeds {
    every city: Text {
      identical(state.editions.row(city), @editions.get(city) else (old state).editions.row(city))
    }
  }

  claim if succeeds {
    state.releases.row(@number) == some(result) and result.policy == @policy
  }

  claim identical(state.featured, (old state).featured)

  if state.next_release() != @number {
    fail error.conflict("another release was made meanwhile", code: "superseded")
  }

  for city, edition in @editions { state.editions.put(city, edition) }
  row = Release { at, publisher, policy: @policy, live_pages: @live_pages() }
  state.releases.insert(@number, row)
  row
}

pub fn for_site(state: State, address_quota: Int = max_addresses) -> Plan {
  claim if succeeds {
    result.number == state.next_release() and result.policy == state.policy
  }

  // Each city has its own plan's edition, and the changes show all that's different there.
  claim if succeeds {
    every city, edition in result.editions {
      identical(edition, for_city(state, drafted(state), city).next)
        and result.changes.cover(city, state.edition_of(city), edition)
    }
  }

  claim if succeeds {
    every city, edition in result.editions {
      every page in edition.pages {
        state.cities.row(city) is some(known)
          and is_drafted(page.title, page.search, known.name, state)
      }
    }
  }

  claim if succeeds {
    every city, edition in result.editions {
      selection_rules.are_unblocked(edition.pages, state.choices_in(city))
    }
  }

  // A city is left out only if it has no address, live or retired.
  claim if succeeds {
    every city: Text {
      if (state.cities.has(city) or state.editions.has(city)) and not result.editions.has(city) {
        for_city(state, drafted(state), city).next.address_count() == 0
      }
    }
  }

  combinations = drafted(state)
  var editions = Map<Text, Edition>(), changes = Changes {}, addresses = 0
  var unmet_pins = List<UnmetPin>()
  for city in cities(state) {
    planned = for_city(state, combinations, city)
    unmet_pins.append(unmet_pins_in(city, planned))
    retiring = planned.left_out(planned.live)
    CityPlan { current, next, .. } = take planned
    if next.address_count() == 0 { continue }
    addresses += next.address_count()
    if addresses > address_quota {
      fail error.conflict(
        "the site would have over {address_quota} addresses",
        code: "too_many_addresses",
      )
    }

    changes.add_city(city, current, next, retiring)
    editions[city] = next
  }

  unmet_pins.sort_by(it => it.address[..])
  Plan { number: state.next_release(), policy: state.policy, editions, changes, unmet_pins }
}

fn unmet_pins_in(city: Str, planned: CityPlan) -> List<UnmetPin> {
  planned.left_out(planned.guidance.choices.pinned)
    .map((pin, reason) => UnmetPin { address: pin.address(city), reason })
}

// A city that has been deleted still has its addresses.
fn cities(state: State) -> List<Text> {
  claim every city: Text {
    result.has(city) == (state.cities.has(city) or state.editions.has(city))
  }

  var ids = state.cities.all().keys() + state.editions.all().keys()
  ids.sort()
  ids.dedup()
  ids
}

// The title is a stored template, filled with stored filters that have just the search's
// conditions.
spec fn is_drafted(text: [u8], search: Search, city_name: Str, state: State) -> Bool {
  any id: Text {
    state.templates.row(id) is some(template) and any chosen: List<Filter> {
      are_stored(chosen, state) and title.names(text, search, city_name, template.pattern, chosen)
    }
  }
}

spec fn are_stored(filters: [Filter], state: State) -> Bool {
  every filter in filters {
    any id: Text { state.filters.row(id) == filter }
  }
}

// Templates go in the order of their ids, which decides a title that two of them could give.
pub fn drafted(state: State) -> List<Combination> {
  claim every it in result {
    every city_name: Text {
      is_drafted(it.title_spec(city_name), it.search, city_name, state)
    }
  }

  templates = state.templates.all().values()
  filters = state.filters.all().to_map()
  prove every it in templates {
    any id: Text { identical(state.templates.row(id), some(it)) }
  }

  prove every id, filter in filters { state.filters.row(id) == filter }
  prove every chosen: List<Filter> {
    if title.are_permitted(chosen, filters) { are_stored(chosen, state) }
  }

  template.combinations(templates, filters)
}

// The edition's ids are those of the city's hotels, and each page's set has the positions of just
// the hotels that its search finds.
pub spec fn has_right_hotels(edition: Edition, state: State, city: Str) -> Bool {
  are_ids_in(edition.hotel_ids, state, city)
    and edition.has_ids_in_order()
    and every page in edition.pages { finds(page.search, page.hotels, edition.hotel_ids, state) }
}

spec fn are_ids_in(ids: [Text], state: State, city: Str) -> Bool {
  every id: Text {
    ids.has(id) == (state.hotels.row(id) is some(hotel) and hotel.city == city)
  }
}

spec fn finds(search: Search, found: HotelSet, ids: [Text], state: State) -> Bool {
  found.is_counted() and every at: Int {
    found.has(at)
      == (0 <= at < ids.size and state.hotels.row(ids[at]) is some(hotel) and search.matches(hotel))
  }
}

pub fn for_city(state: State, combinations: [Combination], city: Str) -> CityPlan {
  claim has_right_hotels(result.next, state, city)
  claim every page in result.next.pages {
    state.cities.row(city) is some(known) and any it in combinations {
      page.search == it.search and page.title == it.title_spec(known.name)
    }
  }

  claim identical(result.current, state.edition_of(city))
  claim result.next.remembers(result.current)
  claim result.next.redirects_stay_on_topic()
  claim every it in result.next.retired {
    not result.next.is_live(it.search) and any found: HotelSet {
      finds(it.search, found, result.next.hotel_ids, state)
        and redirects.is_fair(it.destination, it.search, found, result.next.pages, state.policy)
    }
  }

  // Every combination is a candidate, with the hotels that it finds, unless the city is deleted.
  claim result.candidates.size == if state.cities.has(city) { combinations.size } else { 0 }
  claim every at, page in result.candidates {
    page.search == combinations[at].search
      and finds(page.search, page.hotels, result.next.hotel_ids, state)
  }

  claim selection_rules.are_kept_by(
    result.next.pages,
    result.candidates,
    selection.searches_of(result.current.pages),
    state.guidance_in(city),
    state.policy,
  )

  (hotel_ids, hotels) = hotels_in(state, city)
  var finder = Finder(hotels)
  candidates = if state.cities.get(city) is some(known) {
    candidates_in(known.name, edit finder, combinations)
  } else {
    []
  }

  current = state.edition_of(city)
  guidance = state.guidance_in(city)
  live = selection.searches_of(current.pages)
  Selection { pages, pages_ahead } = selection.select(candidates, live, guidance, state.policy)
  next = current.next(hotel_ids, edit finder, pages, state.policy)
  CityPlan { current, next, candidates, live, guidance, policy: state.policy, pages_ahead }
}

fn candidates_in(city_name: Str, edit finder: Finder, combinations: [Combination]) -> List<Page> {
  claim identical(finder.hotels, old finder.hotels)
  claim result.size == combinations.size and every at, page in result {
    page.search == combinations[at].search
      and page.title == combinations[at].title_spec(city_name)
      and page.hotels.is_found_by(page.search, finder.hotels)
  }

  var candidates = List<Page>()
  for combination in combinations {
    search = combination.search
    candidates.push(Page {
      search,
      title: combination.title(city_name),
      hotels: finder.find(search),
    })
  }

  candidates
}

// Returns the city's hotels and their ids, at the same positions.
fn hotels_in(state: State, city: Str) -> (List<Text>, List<Hotel>) {
  claim are_ids_in(result.0, state, city)
  claim every j in 0..result.0.size {
    every i in 0..j { result.0[i] < result.0[j] }
  }

  claim result.1.size == result.0.size
    and every at, id in result.0 { identical(state.hotels.row(id), some(result.1[at])) }

  ids = state.hotels.all_with_key(it => it.city, city).keys()
  hotels = ids.map(id => state.hotels.get(id) else panic("an index has only ids that exist"))
  (ids, hotels)
}

// Whatever is featured, a preview or a release has the same pages and changes, or is refused alike.
pub proof fn featuring_changes_no_plan(before: State, after: State) {
  require identical(after, State { ..before, featured: after.featured })

  claim identical(some(for_site(after)) catch _ { none }, some(for_site(before)) catch _ { none })
}
