// One city's part of a release: its live pages, and where each of its retired addresses leads.
import server/store
import ./guidance { Choices, Guidance }
import ./hotel_set { Finder }
import ./policy { Policy }
import ./redirects
import ./search { Search }
import ./selection { Page, searches_of }

// The numbers are positions in the edition's live pages, so one redirect can't lead to another.
pub type Destination = equivalent(Size) | broader(Size) | gone

pub data Retired { search: Search, destination: Destination }

// The pages' sets are of positions in `hotel_ids`, which is in ascending order.
pub type Edition {
  pub readonly hotel_ids: List<Text>,
  pub readonly pages: List<Page>,
  pub readonly retired: List<Retired>,
}

pub Edition is store.Row

pub fn Edition.empty() -> Edition { Edition { hotel_ids: [], pages: [], retired: [] } }

pub spec fn Edition.is_live(self, search: Search) -> Bool {
  any page in @pages { page.search == search }
}

pub spec fn Edition.is_retired(self, search: Search) -> Bool {
  any it in @retired { it.search == search }
}

// Every address of the earlier edition still answers in this one.
pub spec fn Edition.remembers(self, earlier: Edition) -> Bool {
  (every page in earlier.pages { @is_live(page.search) or @is_retired(page.search) })
    and every it in earlier.retired { @is_live(it.search) or @is_retired(it.search) }
}

pub spec fn Edition.has_ids_in_order(self) -> Bool {
  every j in 0..@hotel_ids.size {
    every i in 0..j { @hotel_ids[i] < @hotel_ids[j] }
  }
}

// Whatever the hotels and the policy are, no visitor is sent to a page about something else.
pub spec fn Edition.redirects_stay_on_topic(self) -> Bool {
  every it in @retired {
    if it.destination is :equivalent(at) | :broader(at) {
      at < @pages.size
        and (it.search.is_within(@pages[at].search) or @pages[at].search.is_within(it.search))
    }
  }
}

// Returns the edition that would follow this one. `hotel_ids` are those of the finder's hotels.
pub fn Edition.next(
  self,
  take hotel_ids: List<Text>,
  edit finder: Finder,
  candidates: [Page],
  guidance: Guidance,
  policy: Policy,
) -> Edition {
  claim selection.are_distinct(result.pages, policy.exit.max_overlap)
  claim @meets_thresholds(result.pages, candidates, guidance.choices, policy)
  claim @keeps_incumbents(result.pages, candidates, guidance.choices, policy)
  claim misses_none(result.pages, candidates, guidance.choices, policy)
  claim selection.are_unblocked(result.pages, guidance.choices)
  claim policy.allows_pages(result.pages.size)
  claim selection.goes_by_rank(result.pages, candidates, searches_of(@pages), guidance, policy)
  claim result.hotel_ids == old hotel_ids

  // No address is forgotten, and none is both live and retired.
  claim result.remembers(self)
  claim every it in result.retired { not result.is_live(it.search) }

  claim result.redirects_stay_on_topic()
  claim every it in result.retired {
    redirects.is_fairly_retired(it, old finder.hotels, result.pages, policy)
  }

  pages = @next_pages(candidates, guidance, policy)
  retired = redirects.retire(@published(), edit finder, pages, policy)
  Edition { hotel_ids, pages, retired }
}

// A page that's live now meets the exit threshold for size, and any other both entry thresholds.
// The live pages come first, so a new one is measured against them all, except that a pinned one
// goes before those that aren't pinned.
pub spec fn Edition.meets_thresholds(
  self,
  pages: [Page],
  candidates: [Page],
  choices: Choices,
  policy: Policy,
) -> Bool {
  every at, page in pages {
    page.is_one_of(candidates)
      and if @is_live(page.search) {
        page.hotels.size >= policy.exit.min_hotels
      } else {
        selection.qualifies(page, pages[..at], policy.entry) and every later in at..pages.size {
          not @is_live(pages[later].search)
            or (choices.pinned.has(page.search) and not choices.pinned.has(pages[later].search))
        }
      }
  }
}

// Unless it's blocked, a live page with enough hotels makes way only for a near duplicate, or for
// pages that fill the budget, and only if they may displace it.
pub spec fn Edition.keeps_incumbents(
  self,
  pages: [Page],
  candidates: [Page],
  choices: Choices,
  policy: Policy,
) -> Bool {
  every page in candidates {
    if @is_live(page.search) and page.hotels.size >= policy.exit.min_hotels {
      pages.has(page)
        or choices.rule_out(page.search)
        or (any rival in pages {
          @may_displace(rival.search, page.search, choices)
            and rival.hotels.overlaps_over(page.hotels, policy.exit.max_overlap)
        })
        or (selection.is_full(pages, policy)
          and every rival in pages { @may_displace(rival.search, page.search, choices) })
    }
  }
}

// A rival has to be live or pinned, and both if the live page is pinned too.
spec fn Edition.may_displace(self, rival: Search, incumbent: Search, choices: Choices) -> Bool {
  if choices.pinned.has(incumbent) {
    @is_live(rival) and choices.pinned.has(rival)
  } else {
    @is_live(rival) or choices.pinned.has(rival)
  }
}

// No candidate that's left out could be added.
pub spec fn misses_none(
  pages: [Page],
  candidates: [Page],
  choices: Choices,
  policy: Policy,
) -> Bool {
  selection.is_full(pages, policy) or every page in candidates {
    pages.has(page)
      or choices.rule_out(page.search)
      or not selection.qualifies(page, pages, policy.entry)
  }
}

fn Edition.next_pages(self, candidates: [Page], guidance: Guidance, policy: Policy) -> List<Page> {
  claim selection.are_distinct(result, policy.exit.max_overlap)
  claim @meets_thresholds(result, candidates, guidance.choices, policy)
  claim @keeps_incumbents(result, candidates, guidance.choices, policy)
  claim misses_none(result, candidates, guidance.choices, policy)
  claim selection.are_unblocked(result, guidance.choices)
  claim policy.allows_pages(result.size)
  claim selection.goes_by_rank(result, candidates, searches_of(@pages), guidance, policy)

  selection.select(candidates, searches_of(@pages), guidance, policy)
}

pub fn Edition.address_count(self) -> Int { @pages.size + @retired.size }

pub fn Edition.has_addresses_of(self, earlier: Edition) -> Bool {
  claim result == @remembers(earlier)

  known = Set.of(@published())
  earlier.pages.all(it => known.has(it.search)) and earlier.retired.all(it => known.has(it.search))
}

// Every search that has ever had a page in this city.
fn Edition.published(self) -> List<Search> {
  claim every search: Search {
    result.has(search) == (@is_live(search) or @is_retired(search))
  }

  @pages.map(it => it.search) + @retired.map(it => it.search)
}

// Returns none if the address is gone.
pub fn Edition.address_of(self, destination: Destination, city: Str) -> Text? {
  match destination {
    :equivalent(at) | :broader(at) => @pages[at].search.address(city)
    :gone => none
  }
}
