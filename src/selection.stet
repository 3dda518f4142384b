// Chooses which of one city's candidate pages are worth having.
import ./hotel_set { HotelSet }
import ./policy { Policy, Thresholds }
import ./search { Search }

pub data Page { search: Search, title: Text, hotels: HotelSet }

// Unlike `has`, this lets a proof use the one page in place of the other.
pub spec fn Page.is_one_of(self, pages: [Page]) -> Bool {
  any page in pages { identical(page, self) }
}

pub spec fn are_distinct(pages: [Page], percent: Int) -> Bool {
  every j in 0..pages.size {
    every i in 0..j { not pages[i].hotels.overlaps_over(pages[j].hotels, percent) }
  }
}

pub spec fn qualifies(page: Page, others: [Page], thresholds: Thresholds) -> Bool {
  page.hotels.size >= thresholds.min_hotels and every other in others {
    not other.hotels.overlaps_over(page.hotels, thresholds.max_overlap)
  }
}

// `incumbents` are the candidates that are live now. They go first, so that a newcomer never takes
// the place of one.
pub fn select(incumbents: [Page], newcomers: [Page], policy: Policy) -> List<Page> {
  claim are_distinct(result, policy.exit.max_overlap)
  claim every page in result { page.is_one_of(incumbents) or page.is_one_of(newcomers) }

  // A newcomer is chosen only if it meets the entry thresholds, and an incumbent the exit
  // thresholds.
  claim every at, page in result {
    (incumbents.has(page) and page.hotels.size >= policy.exit.min_hotels)
      or (newcomers.has(page) and qualifies(page, result[..at], policy.entry))
  }

  // So that a newcomer is measured against every incumbent, none of those comes after it.
  claim every j in 0..result.size {
    every i in 0..j {
      result[i].is_one_of(incumbents) or result[j].is_one_of(newcomers)
    }
  }

  // A page that's large enough is left out only for a near duplicate, and an incumbent only for
  // another incumbent.
  claim every page in incumbents {
    result.has(page) or page.hotels.size < policy.exit.min_hotels or any rival in result {
      incumbents.has(rival) and rival.hotels.overlaps_over(page.hotels, policy.exit.max_overlap)
    }
  }

  claim every page in newcomers {
    result.has(page) or not qualifies(page, result, policy.entry)
  }

  var chosen = List<Page>()
  admit(edit chosen, ranked(incumbents), policy.exit)
  admit(edit chosen, ranked(newcomers), policy.entry)
  chosen
}

// Of two near duplicates, the one with more hotels is the more useful, and then the simpler one.
fn ranked(candidates: [Page]) -> List<Page> {
  candidates.sorted_by(page => (-page.hotels.size, page.search.conditions.size))
}

fn admit(edit chosen: List<Page>, candidates: [Page], thresholds: Thresholds) {
  claim chosen.size >= old chosen.size and identical(chosen[..old chosen.size], (old chosen)[..])
  claim every at in (old chosen.size)..chosen.size {
    chosen[at].is_one_of(candidates) and qualifies(chosen[at], chosen[..at], thresholds)
  }

  claim every page in candidates { chosen.has(page) or not qualifies(page, chosen, thresholds) }

  for candidate in candidates {
    if candidate.hotels.size < thresholds.min_hotels { continue }
    is_duplicate =
      chosen.any(page => page.hotels.overlap(candidate.hotels).exceeds(thresholds.max_overlap))
    if not is_duplicate { chosen.push(candidate) }
  }
}
