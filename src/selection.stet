// Chooses which of one city's candidate pages are worth having.
import ./guidance { Guidance }
import ./hotel_set { HotelSet }
import ./policy { Policy, Thresholds }
import ./search { Search }
import ./selection_rules { is_settled, outranks, qualify_in_turn }

pub data Page { search: Search, title: Text, hotels: HotelSet }

pub fn positions(pages: [Page]) -> List<Size> { List.filled_by(pages.size, at => at) }

pub fn searches_of(pages: [Page]) -> Set<Search> {
  claim every search: Search {
    result.has(search) == any page in pages { page.search == search }
  }

  Set.of(pages.map(page => page.search))
}

// Unlike `has`, this lets a proof use the one page in place of the other.
pub spec fn Page.is_one_of(self, pages: [Page]) -> Bool {
  any page in pages { identical(page, self) }
}

// For each candidate, `pages_ahead` has how many of the pages had been chosen when its turn came.
pub data Selection { pages: List<Page>, pages_ahead: List<Size> }

// `live` has the searches that have a page now.
pub fn select(
  candidates: [Page],
  live: Set<Search>,
  guidance: Guidance,
  policy: Policy,
) -> Selection {
  claim selection_rules.are_kept_by(result.pages, candidates, live, guidance, policy)

  var chosen = List<Page>(), pages_ahead = List<Size>.filled(candidates.size, 0)
  queue = ranked(candidates, live, guidance)
  for done, at in queue {
    invariant qualify_in_turn(chosen, candidates, live, policy)
    invariant every page in chosen {
      every later in done..queue.size {
        not outranks(candidates[queue[later]], page, live, guidance)
      }
    }

    invariant every earlier in queue[..done] {
      is_settled(candidates[earlier], chosen, live, guidance, policy)
    }

    pages_ahead[at] = chosen.size
    if policy.max_pages is some(most) and chosen.size == most { continue }
    candidate = candidates[at]
    thresholds = policy.thresholds(live.has(candidate.search))
    if candidate.hotels.size < thresholds.min_hotels { continue }
    if guidance.choices.is_blocked(candidate.search) { continue }
    if not is_near_duplicate(candidate.hotels, chosen, thresholds) { chosen.push(candidate) }
  }

  proof selection_rules.follow_from_rank(chosen, candidates, live, guidance, policy)
  Selection { pages: chosen, pages_ahead }
}

// Returns the candidates' positions. Pins go first, and then live pages, so that demand alone never
// lets a newcomer take the place of one. Where demand is the same, the page with more hotels is the
// more useful, and then the simpler.
fn ranked(candidates: [Page], live: Set<Search>, guidance: Guidance) -> List<Size> {
  claim every at: Size { result.has(at) == (at < candidates.size) }
  claim every j in 0..result.size {
    every i in 0..j {
      not outranks(candidates[result[j]], candidates[result[i]], live, guidance)
    }
  }

  positions(candidates).sorted_by(at => {
    page = candidates[at]
    (
      not guidance.choices.is_pinned(page.search),
      not live.has(page.search),
      -guidance.demand.searches_for(page.search),
      -page.hotels.size,
      page.search.conditions.size,
    )
  })
}

pub fn is_near_duplicate(hotels: HotelSet, pages: [Page], thresholds: Thresholds) -> Bool {
  pages.any(page => page.hotels.overlap(hotels).exceeds(thresholds.max_overlap))
}
