// Chooses which of one city's candidate pages are worth having.
import ./hotel_set { HotelSet }
import ./policy { Policy, Thresholds }
import ./search { Search }

pub data Page { search: Search, title: Text, hotels: HotelSet }

// `incumbents` are the candidates that are live now. They go first, so that a newcomer never takes
// the place of one.
pub fn select(incumbents: [Page], newcomers: [Page], policy: Policy) -> List<Page> {
  var chosen = List<Page>()
  admit(edit chosen, ranked(incumbents), policy.exit)
  admit(edit chosen, ranked(newcomers), policy.entry)
  chosen
}

// Of two near duplicates, the one with more hotels is the more useful, and then the simpler one.
fn ranked(candidates: [Page]) -> List<Page> {
  candidates.sorted_by(page => (-page.hotels.size, page.search.conditions.size))
}

fn admit(edit chosen: List<Page>, candidates: [Page], thresholds: Thresholds) {
  for candidate in candidates {
    if candidate.hotels.size < thresholds.min_hotels { continue }
    is_duplicate =
      chosen.any(page => page.hotels.overlap(candidate.hotels).exceeds(thresholds.max_overlap))
    if not is_duplicate { chosen.push(candidate) }
  }
}
