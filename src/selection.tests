import ./guidance { Choices, Demand, MonthlySearches }
import ./hotel_set { span }
import ./policy { MaxPages, default_policy }

fn page(title: Str, start: Size, end: Size) -> Page {
  Page { search: Search { conditions: [:feature(title)] }, title, hotels: span(start, end) }
}

// The default policy asks for 8 hotels and 70% at entry, and 5 hotels and 80% at exit.
fn titles(
  incumbents: [Page],
  newcomers: [Page],
  max_pages: MaxPages? = none,
  guidance: Guidance = Guidance {},
) -> List<Text> {
  live = Set.of(incumbents.map(it => it.search))
  select(newcomers + incumbents, live, guidance, Policy { ..default_policy, max_pages }).pages
    .map(it => it.title)
}

test "a page needs more hotels to enter than to stay" {
  expect titles([], [page("a", 0, 7), page("b", 10, 18)]) == ["b"]
  expect titles([page("a", 0, 4), page("b", 10, 15)], []) == ["b"]
}

test "a page may overlap more once it's live" {
  all = page("all", 0, 100)
  expect titles([all], [page("a", 0, 71), page("b", 30, 100)]) == ["all", "b"]
  expect titles([page("a", 0, 81), page("b", 20, 100), all], []) == ["all", "b"]
}

test "of two near duplicates, the larger wins, and then the simpler" {
  expect titles([], [page("small", 0, 9), page("large", 0, 10)]) == ["large"]
  simple = Page { ..page("simple", 0, 10), search: Search { conditions: [] } }
  expect titles([], [page("fussy", 0, 10), simple]) == ["simple"]
}

test "a better newcomer doesn't push out a live page" {
  expect titles([page("live", 0, 9)], [page("better", 0, 10)]) == ["live"]
}

test "a page that was folded doesn't keep another out" {
  expect titles([], [page("a", 0, 20), page("b", 0, 16), page("c", 0, 13)]) == ["a", "c"]
}

test "the budget goes to live pages first, and none of it to a thin or a folded page" {
  newcomers = [page("large", 0, 20), page("copy", 0, 19), page("small", 20, 28)]
  incumbents = [page("thin", 30, 34), page("live", 40, 45)]
  expect titles(incumbents, newcomers, max_pages: 1) == ["live"]
  expect titles(incumbents, newcomers, max_pages: 2) == ["live", "large"]
  expect titles(incumbents, newcomers, max_pages: each(3, 4)) == ["live", "large", "small"]
}

fn in_demand(page: Page, searches: MonthlySearches) -> Guidance {
  Guidance { demand: Demand { searches: Map.of_pairs([(page.search, searches)]) } }
}

test "demand outranks size, but never lets a newcomer in before a live page" {
  (small, large) = (page("small", 0, 9), page("large", 0, 10))
  guidance = in_demand(small, each(1, 1_000_000_000))
  expect titles([], [large, small], guidance: guidance) == ["small"]
  expect titles([large, small], [], guidance: guidance) == ["small"]
  expect titles([large], [small], guidance: guidance) == ["large"]
  expect titles([page("other", 20, 25)], [small], 1, guidance) == ["other"]
  expect titles([], [small, large], guidance: in_demand(small, 0)) == ["large"]
}

fn pins(pages: [Page]) -> Guidance {
  Guidance { choices: Choices { pinned: Set.of(pages.map(it => it.search)) } }
}

test "a pinned newcomer pushes out a live page, unless that's pinned too" {
  (live, twin, other) = (page("live", 0, 10), page("twin", 0, 9), page("other", 20, 40))
  expect titles([live], [twin], guidance: pins([twin])) == ["twin"]
  expect titles([live], [twin], guidance: pins([live, twin])) == ["live"]
  expect titles([live], [other], 1, pins([other])) == ["other"]
  expect titles([live], [other], 1, pins([live, other])) == ["live"]
}

test "a pin doesn't loosen a page's thresholds" {
  (thin, all, most) = (page("thin", 0, 7), page("all", 0, 100), page("most", 0, 71))
  expect titles([], [thin], guidance: pins([thin])) == []
  expect titles([page("thin", 0, 4)], [], guidance: pins([thin])) == []
  expect titles([all], [most], guidance: pins([all, most])) == ["all"]
  expect titles([all, most], [], guidance: pins([all, most])) == ["all", "most"]
  expect titles([all, page("most", 0, 81)], [], guidance: pins([all, most])) == ["all"]
}

test "a blocked page folds nothing, and takes no room" {
  (large, twin) = (page("large", 0, 10), page("twin", 0, 9))
  guidance = Guidance { choices: Choices { blocked: [large.search] } }
  expect titles([large], [twin], 1, guidance) == ["twin"]
  expect titles([], [large, twin], 1, guidance) == ["twin"]
}
