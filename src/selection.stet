// Chooses which of one city's candidate pages are worth having.
import ./guidance { Choices, Guidance }
import ./hotel_set { HotelSet }
import ./policy { Policy, Thresholds }
import ./search { Search }
import ./selection_rules { are_in_order, is_unfit, outranks, qualify_in_turn }

pub data Page { search: Search, title: Text, hotels: HotelSet }

pub fn searches_of(pages: [Page]) -> Set<Search> {
  claim every search: Search {
    result.has(search) == any page in pages { page.search == search }
  }

  Set.of(pages.map(page => page.search))
}

// Unlike `has`, this lets a proof use the one page in place of the other.
pub spec fn Page.is_one_of(self, pages: [Page]) -> Bool {
  any page in pages { identical(page, self) }
}

// `live` has the searches that have a page now.
pub fn select(
  candidates: [Page],
  live: Set<Search>,
  guidance: Guidance,
  policy: Policy,
) -> List<Page> {
  claim selection_rules.are_kept_by(result, candidates, live, guidance, policy)

  var chosen = List<Page>()
  queue = ranked(candidates, live, guidance)
  for done, candidate in queue {
    invariant qualify_in_turn(chosen, candidates, live, policy)
    invariant every page in chosen {
      every later in done..queue.size { not outranks(queue[later], page, live, guidance) }
    }

    invariant every page in queue[..done] {
      chosen.has(page)
        or guidance.choices.rule_out(page.search)
        or is_unfit(page, chosen, live, guidance, policy)
    }

    if policy.max_pages is some(most) and chosen.size == most { break }
    thresholds = policy.thresholds(live.has(candidate.search))
    if candidate.hotels.size < thresholds.min_hotels { continue }
    if guidance.choices.is_blocked(candidate.search) { continue }
    if not is_near_duplicate(candidate.hotels, chosen, thresholds) { chosen.push(candidate) }
  }

  proof selection_rules.follow_from_rank(chosen, candidates, live, guidance, policy)
  chosen
}

// Pins go first, and then live pages, so that demand alone never lets a newcomer take the place of
// one. Where demand is the same, the page with more hotels is the more useful, and then the
// simpler.
pub fn ranked(candidates: [Page], live: Set<Search>, guidance: Guidance) -> List<Page> {
  claim are_in_order(result, live, guidance)
  claim every page in result { page.is_one_of(candidates) }
  claim every page in candidates { page.is_one_of(result) }

  candidates.sorted_by(
    page => (
      not guidance.choices.is_pinned(page.search),
      not live.has(page.search),
      -guidance.demand.searches_for(page.search),
      -page.hotels.size,
      page.search.conditions.size,
    )
  )
}

fn is_near_duplicate(hotels: HotelSet, pages: [Page], thresholds: Thresholds) -> Bool {
  pages.any(page => page.hotels.overlap(hotels).exceeds(thresholds.max_overlap))
}

// A page that's `withdrawn` isn't allowed by any template, or its city has been deleted.
pub type Reason = withdrawn | blocked | too_thin | near_duplicate | over_budget

// Says why a search has none of the selected pages. `hotels` is none if it wasn't a candidate.
pub fn reason_left_out(
  search: Search,
  hotels: HotelSet?,
  thresholds: Thresholds,
  selected: [Page],
  choices: Choices,
) -> Reason {
  found = hotels else return :withdrawn
  if choices.is_blocked(search) { return :blocked }
  if found.size < thresholds.min_hotels { return :too_thin }
  if is_near_duplicate(found, selected, thresholds) { :near_duplicate } else { :over_budget }
}
