// Chooses which of one city's candidate pages are worth having.
import ./guidance { Choices, Guidance }
import ./hotel_set { HotelSet }
import ./policy { Policy, Thresholds }
import ./search { Search }

pub data Page { search: Search, title: Text, hotels: HotelSet }

pub fn searches_of(pages: [Page]) -> Set<Search> {
  claim every search: Search {
    result.has(search) == any page in pages { page.search == search }
  }

  Set.of(pages.map(page => page.search))
}

// Unlike `has`, this lets a proof use the one page in place of the other.
pub spec fn Page.is_one_of(self, pages: [Page]) -> Bool {
  any page in pages { identical(page, self) }
}

pub spec fn are_distinct(pages: [Page], percent: Int) -> Bool {
  every j in 0..pages.size {
    every i in 0..j { not pages[i].hotels.overlaps_over(pages[j].hotels, percent) }
  }
}

pub spec fn qualifies(page: Page, others: [Page], thresholds: Thresholds) -> Bool {
  page.hotels.size >= thresholds.min_hotels and every other in others {
    not other.hotels.overlaps_over(page.hotels, thresholds.max_overlap)
  }
}

pub spec fn are_unblocked(pages: [Page], choices: Choices) -> Bool {
  every page in pages { not choices.rule_out(page.search) }
}

pub spec fn is_full(pages: [Page], policy: Policy) -> Bool {
  policy.max_pages is some(most) and pages.size == most
}

// `live` has the searches that have a page now.
pub fn select(
  candidates: [Page],
  live: Set<Search>,
  guidance: Guidance,
  policy: Policy,
) -> List<Page> {
  claim are_distinct(result, policy.exit.max_overlap)
  claim policy.allows_pages(result.size)
  claim are_unblocked(result, guidance.choices)

  // Each page meets its thresholds against those before it: exit if it's live, and entry if not.
  claim every at, page in result {
    page.is_one_of(candidates)
      and qualifies(
        page,
        result[..at],
        if live.has(page.search) { policy.exit } else { policy.entry },
      )
  }

  claim goes_by_rank(result, candidates, live, guidance, policy)

  var chosen = List<Page>()
  queue = ranked(candidates, live, guidance)
  for done, candidate in queue {
    invariant every page in chosen {
      every later in done..queue.size { not outranks(queue[later], page, live, guidance) }
    }

    invariant every page in queue[..done] {
      chosen.has(page)
        or guidance.choices.rule_out(page.search)
        or is_unfit(page, chosen, live, guidance, policy)
    }

    if policy.max_pages is some(most) and chosen.size == most { break }
    thresholds = policy.thresholds(live.has(candidate.search))
    if candidate.hotels.size < thresholds.min_hotels { continue }
    if guidance.choices.is_blocked(candidate.search) { continue }
    if not is_near_duplicate(candidate.hotels, chosen, thresholds) { chosen.push(candidate) }
  }

  chosen
}

// Pins go first, and then live pages, so that demand alone never lets a newcomer take the place of
// one. Where demand is the same, the page with more hotels is the more useful, and then the
// simpler.
pub fn ranked(candidates: [Page], live: Set<Search>, guidance: Guidance) -> List<Page> {
  claim are_in_order(result, live, guidance)
  claim every page in result { page.is_one_of(candidates) }
  claim every page in candidates { page.is_one_of(result) }

  candidates.sorted_by(
    page => (
      not guidance.choices.is_pinned(page.search),
      not live.has(page.search),
      -guidance.demand.searches_for(page.search),
      -page.hotels.size,
      page.search.conditions.size,
    )
  )
}

spec fn group(search: Search, live: Set<Search>, choices: Choices) -> Int {
  match (choices.pinned.has(search), live.has(search)) {
    (true, true) => 1
    (true, false) => 2
    (false, true) => 3
    (false, false) => 4
  }
}

spec fn outranks(page: Page, other: Page, live: Set<Search>, guidance: Guidance) -> Bool {
  searches = guidance.demand.searches
  if group(page.search, live, guidance.choices) != group(other.search, live, guidance.choices) {
    group(page.search, live, guidance.choices) < group(other.search, live, guidance.choices)
  } else if (searches.get(page.search) else 0) != (searches.get(other.search) else 0) {
    (searches.get(page.search) else 0) > (searches.get(other.search) else 0)
  } else if page.hotels.size != other.hotels.size {
    page.hotels.size > other.hotels.size
  } else {
    page.search.conditions.size < other.search.conditions.size
  }
}

spec fn are_in_order(pages: [Page], live: Set<Search>, guidance: Guidance) -> Bool {
  every j in 0..pages.size {
    every i in 0..j { not outranks(pages[j], pages[i], live, guidance) }
  }
}

// The page is too thin, or is a near duplicate of a chosen one that it doesn't outrank.
spec fn is_unfit(
  page: Page,
  chosen: [Page],
  live: Set<Search>,
  guidance: Guidance,
  policy: Policy,
) -> Bool {
  thresholds = if live.has(page.search) { policy.exit } else { policy.entry }
  page.hotels.size < thresholds.min_hotels or any rival in chosen {
    not outranks(page, rival, live, guidance)
      and rival.hotels.overlaps_over(page.hotels, thresholds.max_overlap)
  }
}

// The chosen pages are in order of rank, and no candidate has lost its place to one of lower rank.
pub spec fn goes_by_rank(
  chosen: [Page],
  candidates: [Page],
  live: Set<Search>,
  guidance: Guidance,
  policy: Policy,
) -> Bool {
  are_in_order(chosen, live, guidance) and every page in candidates {
    chosen.has(page)
      or guidance.choices.rule_out(page.search)
      or is_unfit(page, chosen, live, guidance, policy)
      or (is_full(chosen, policy)
        and every rival in chosen { not outranks(page, rival, live, guidance) })
  }
}

fn is_near_duplicate(hotels: HotelSet, pages: [Page], thresholds: Thresholds) -> Bool {
  pages.any(page => page.hotels.overlap(hotels).exceeds(thresholds.max_overlap))
}

// A page that's `withdrawn` isn't allowed by any template, or its city has been deleted.
pub type Reason = withdrawn | blocked | too_thin | near_duplicate | over_budget

// Says why a search has none of the selected pages. `hotels` is none if it wasn't a candidate.
pub fn reason_left_out(
  search: Search,
  hotels: HotelSet?,
  thresholds: Thresholds,
  selected: [Page],
  choices: Choices,
) -> Reason {
  found = hotels else return :withdrawn
  if choices.is_blocked(search) { return :blocked }
  if found.size < thresholds.min_hotels { return :too_thin }
  if is_near_duplicate(found, selected, thresholds) { :near_duplicate } else { :over_budget }
}
