// What a city's selection has to be. Only proofs use this. Keep it apart from `select`, which it
// checks.
import ./guidance { Choices, Guidance }
import ./policy { Policy, Thresholds }
import ./search { Search }
import ./selection { Page }

// A rule that's added here is claimed of `selection.select` and of each city's plan. `live` has the
// searches that have a page now.
pub spec fn are_kept_by(
  pages: [Page],
  candidates: [Page],
  live: Set<Search>,
  guidance: Guidance,
  policy: Policy,
) -> Bool {
  are_distinct(pages, policy.exit.max_overlap)
    and are_unblocked(pages, guidance.choices)
    and policy.allows_pages(pages.size)
    and meets_thresholds(pages, candidates, live, guidance.choices, policy)
    and keeps_incumbents(pages, candidates, live, guidance.choices, policy)
    and misses_none(pages, candidates, guidance.choices, policy)
    and goes_by_rank(pages, candidates, live, guidance, policy)
}

pub spec fn are_distinct(pages: [Page], percent: Int) -> Bool {
  every j in 0..pages.size {
    every i in 0..j { not pages[i].hotels.overlaps_over(pages[j].hotels, percent) }
  }
}

pub spec fn are_unblocked(pages: [Page], choices: Choices) -> Bool {
  every page in pages { not choices.is_ruled_out(page.search) }
}

// A page that's live now meets the exit threshold for size, and any other both entry thresholds.
// The live pages come first, so a new one is measured against them all, except that a pinned one
// goes before those that aren't pinned.
spec fn meets_thresholds(
  pages: [Page],
  candidates: [Page],
  live: Set<Search>,
  choices: Choices,
  policy: Policy,
) -> Bool {
  every at, page in pages {
    page.is_one_of(candidates)
      and if live.has(page.search) {
        page.hotels.size >= policy.exit.min_hotels
      } else {
        qualifies(page, pages[..at], policy.entry) and every later in at..pages.size {
          not live.has(pages[later].search)
            or (choices.pinned.has(page.search) and not choices.pinned.has(pages[later].search))
        }
      }
  }
}

spec fn qualifies(page: Page, others: [Page], thresholds: Thresholds) -> Bool {
  page.hotels.size >= thresholds.min_hotels and every other in others {
    not other.hotels.overlaps_over(page.hotels, thresholds.max_overlap)
  }
}

// Unless it's blocked, a live page with enough hotels makes way only for a near duplicate, or for
// pages that fill the budget, and only if they may displace it.
spec fn keeps_incumbents(
  pages: [Page],
  candidates: [Page],
  live: Set<Search>,
  choices: Choices,
  policy: Policy,
) -> Bool {
  every page in candidates {
    if live.has(page.search) and page.hotels.size >= policy.exit.min_hotels {
      pages.has(page)
        or choices.is_ruled_out(page.search)
        or (any rival in pages {
          may_displace(rival.search, page.search, live, choices)
            and rival.hotels.overlaps_over(page.hotels, policy.exit.max_overlap)
        })
        or (is_full(pages, policy)
          and every rival in pages { may_displace(rival.search, page.search, live, choices) })
    }
  }
}

// A rival has to be live or pinned, and both if the live page is pinned too.
spec fn may_displace(
  rival: Search,
  incumbent: Search,
  live: Set<Search>,
  choices: Choices,
) -> Bool {
  if choices.pinned.has(incumbent) {
    live.has(rival) and choices.pinned.has(rival)
  } else {
    live.has(rival) or choices.pinned.has(rival)
  }
}

// No candidate that's left out could be added.
spec fn misses_none(pages: [Page], candidates: [Page], choices: Choices, policy: Policy) -> Bool {
  is_full(pages, policy) or every page in candidates {
    pages.has(page) or choices.is_ruled_out(page.search) or not qualifies(page, pages, policy.entry)
  }
}

spec fn is_full(pages: [Page], policy: Policy) -> Bool {
  policy.max_pages is some(most) and pages.size == most
}

// The chosen pages are in order of rank, and no candidate has lost its place to one of lower rank.
spec fn goes_by_rank(
  chosen: [Page],
  candidates: [Page],
  live: Set<Search>,
  guidance: Guidance,
  policy: Policy,
) -> Bool {
  are_in_order(chosen, live, guidance)
    and every page in candidates { is_settled(page, chosen, live, guidance, policy) }
}

// The page is chosen, blocked or unfit, or pages that it doesn't outrank have filled the budget.
pub spec fn is_settled(
  page: Page,
  chosen: [Page],
  live: Set<Search>,
  guidance: Guidance,
  policy: Policy,
) -> Bool {
  chosen.has(page)
    or guidance.choices.is_ruled_out(page.search)
    or is_unfit(page, chosen, live, guidance, policy)
    or (is_full(chosen, policy)
      and every rival in chosen { not outranks(page, rival, live, guidance) })
}

spec fn are_in_order(pages: [Page], live: Set<Search>, guidance: Guidance) -> Bool {
  every j in 0..pages.size {
    every i in 0..j { not outranks(pages[j], pages[i], live, guidance) }
  }
}

// The page is too thin, or is a near duplicate of a chosen one that it doesn't outrank.
spec fn is_unfit(
  page: Page,
  chosen: [Page],
  live: Set<Search>,
  guidance: Guidance,
  policy: Policy,
) -> Bool {
  thresholds = if live.has(page.search) { policy.exit } else { policy.entry }
  page.hotels.size < thresholds.min_hotels or any rival in chosen {
    not outranks(page, rival, live, guidance)
      and rival.hotels.overlaps_over(page.hotels, thresholds.max_overlap)
  }
}

pub spec fn outranks(page: Page, other: Page, live: Set<Search>, guidance: Guidance) -> Bool {
  searches = guidance.demand.searches
  if group(page.search, live, guidance.choices) != group(other.search, live, guidance.choices) {
    group(page.search, live, guidance.choices) < group(other.search, live, guidance.choices)
  } else if (searches.get(page.search) else 0) != (searches.get(other.search) else 0) {
    (searches.get(page.search) else 0) > (searches.get(other.search) else 0)
  } else if page.hotels.size != other.hotels.size {
    page.hotels.size > other.hotels.size
  } else {
    page.search.conditions.size < other.search.conditions.size
  }
}

spec fn group(search: Search, live: Set<Search>, choices: Choices) -> Int {
  match (choices.pinned.has(search), live.has(search)) {
    (true, true) => 1
    (true, false) => 2
    (false, true) => 3
    (false, false) => 4
  }
}

// Each page meets its thresholds against those before it: exit if it's live, and entry if not.
pub spec fn qualify_in_turn(
  pages: [Page],
  candidates: [Page],
  live: Set<Search>,
  policy: Policy,
) -> Bool {
  every at, page in pages {
    page.is_one_of(candidates)
      and qualifies(
        page,
        pages[..at],
        if live.has(page.search) { policy.exit } else { policy.entry },
      )
  }
}

// Taking the candidates in order of rank, and each one that qualifies, keeps all of the rules.
pub proof fn follow_from_rank(
  pages: [Page],
  candidates: [Page],
  live: Set<Search>,
  guidance: Guidance,
  policy: Policy,
) {
  require goes_by_rank(pages, candidates, live, guidance, policy)
  require qualify_in_turn(pages, candidates, live, policy)
  require are_unblocked(pages, guidance.choices) and policy.allows_pages(pages.size)

  claim are_kept_by(pages, candidates, live, guidance, policy)
}
