// Works out what a release would publish, from the stored state at one moment.
//
// A hotel is in just one city, so pages of different cities have nothing in common, and each city
// is planned by itself.
import error
import ./changes { Changes }
import ./edition { Edition }
import ./hotel_set { Finder }
import ./policy { Policy }
import ./selection { Page }
import ./state { State }
import ./template { Combination }

// A release is saved in one change, and this keeps the largest within what the store allows.
// Retired addresses count too, so a release that only retires pages always fits.
const max_addresses = 75_000

// `number` is the one that the release would get.
pub data Plan { number: Int, policy: Policy, editions: List<(Text, Edition)>, changes: Changes }

pub fn Plan.fingerprint(self) -> Text { @changes.fingerprint(@number, @policy) }

pub fn Plan.live_pages(self) -> Int { @editions.sum(((_, edition)) => edition.pages.size) }

pub data CityPlan { current: Edition, candidates: List<Page>, next: Edition }

pub fn for_site(state: State, address_quota: Int = max_addresses) -> Plan {
  combinations = drafted(state)
  var editions = List<(Text, Edition)>(), changes = Changes {}, addresses = 0
  for city in cities(state) {
    CityPlan { current, candidates, next } = for_city(state, combinations, city)
    if next.address_count() == 0 { continue }
    addresses += next.address_count()
    if addresses > address_quota {
      fail error.conflict(
        "the site would have over {address_quota} addresses",
        code: "too_many_addresses",
      )
    }

    changes.add_city(city, current, next, candidates, state.policy)
    editions.push((city, next))
  }

  Plan { number: state.next_release(), policy: state.policy, editions, changes }
}

// A city that has been deleted still has its addresses.
fn cities(state: State) -> List<Text> {
  var ids = state.cities.all().keys() + state.editions.all().keys()
  ids.sort()
  ids.dedup()
  ids
}

// Templates go in the order of their ids, which decides a title that two of them could give.
pub fn drafted(state: State) -> List<Combination> {
  template.combinations(state.templates.all().values(), Map.of_pairs(state.filters.all().to_list()))
}

pub fn for_city(state: State, combinations: [Combination], city: Str) -> CityPlan {
  claim selection.are_distinct(result.next.pages, state.policy.exit.max_overlap)

  var finder = Finder(state.hotels.all_with_key(it => it.city, city).values())
  var candidates = List<Page>()
  if state.cities.get(city) is some(known) {
    for combination in combinations {
      search = combination.search
      candidates.push(Page {
        search,
        title: combination.title(known.name),
        hotels: finder.find(search),
      })
    }
  }

  current = state.editions.get(city) else Edition.empty()
  hotel_ids = state.hotels.all_with_key(it => it.city, city).keys()
  next = current.next(hotel_ids, edit finder, candidates, state.policy)
  CityPlan { current, candidates, next }
}
