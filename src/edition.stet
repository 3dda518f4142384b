// One city's part of a release: its live pages, and where each of its retired addresses leads.
import server/store
import ./hotel_set { Finder }
import ./policy { Policy }
import ./redirects
import ./search { Search }
import ./selection { Page }

// The numbers are positions in the edition's live pages, so one redirect can't lead to another.
pub type Destination = equivalent(Size) | broader(Size) | gone

pub data Retired { search: Search, destination: Destination }

// The pages' sets are of positions in `hotel_ids`, which is in ascending order.
pub type Edition {
  pub readonly hotel_ids: List<Text>,
  pub readonly pages: List<Page>,
  pub readonly retired: List<Retired>,
}

pub Edition is store.Row

pub fn Edition.empty() -> Edition { Edition { hotel_ids: [], pages: [], retired: [] } }

pub spec fn Edition.is_live(self, search: Search) -> Bool {
  any page in @pages { page.search == search }
}

pub spec fn Edition.is_retired(self, search: Search) -> Bool {
  any it in @retired { it.search == search }
}

// Every address of the earlier edition still answers in this one.
pub spec fn Edition.remembers(self, earlier: Edition) -> Bool {
  (every page in earlier.pages { @is_live(page.search) or @is_retired(page.search) })
    and every it in earlier.retired { @is_live(it.search) or @is_retired(it.search) }
}

pub spec fn Edition.has_ids_in_order(self) -> Bool {
  every j in 0..@hotel_ids.size {
    every i in 0..j { @hotel_ids[i] < @hotel_ids[j] }
  }
}

// Whatever the hotels and the policy are, no visitor is sent to a page about something else.
pub spec fn Edition.redirects_stay_on_topic(self) -> Bool {
  every it in @retired {
    if it.destination is :equivalent(at) | :broader(at) {
      at < @pages.size
        and (it.search.is_within(@pages[at].search) or @pages[at].search.is_within(it.search))
    }
  }
}

// Returns the edition that would follow this one if these pages were released. `hotel_ids` are
// those of the finder's hotels.
pub fn Edition.next(
  self,
  take hotel_ids: List<Text>,
  edit finder: Finder,
  take pages: List<Page>,
  policy: Policy,
) -> Edition {
  claim result.hotel_ids == old hotel_ids and identical(result.pages, old pages)

  // No address is forgotten, and none is both live and retired.
  claim result.remembers(self)
  claim every it in result.retired { not result.is_live(it.search) }

  claim result.redirects_stay_on_topic()
  claim every it in result.retired {
    redirects.is_fairly_retired(it, old finder.hotels, result.pages, policy)
  }

  retired = redirects.retire(@published(), edit finder, pages, policy)
  Edition { hotel_ids, pages, retired }
}

pub fn Edition.address_count(self) -> Int { @pages.size + @retired.size }

pub fn Edition.has_addresses_of(self, earlier: Edition) -> Bool {
  claim result == @remembers(earlier)

  known = Set.of(@published())
  earlier.pages.all(it => known.has(it.search)) and earlier.retired.all(it => known.has(it.search))
}

// Every search that has ever had a page in this city.
fn Edition.published(self) -> List<Search> {
  claim every search: Search {
    result.has(search) == (@is_live(search) or @is_retired(search))
  }

  @pages.map(it => it.search) + @retired.map(it => it.search)
}

// Returns none if the address is gone.
pub fn Edition.address_of(self, destination: Destination, city: Str) -> Text? {
  match destination {
    :equivalent(at) | :broader(at) => @pages[at].search.address(city)
    :gone => none
  }
}
