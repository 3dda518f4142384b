// Tells editors what would become of each combination in one city, and why.
import json { Json }
import ./edition
import ./plan { CityPlan }
import ./policy { Policy }

pub type Decision = selected | too_thin | folded

// `shared_hotels` is how many it has in common with the page that it's folded into.
pub data Fold { into: Text, shared_hotels: Int }

pub data Verdict is Json {
  address: Text,
  title: Text,
  hotels: Int,
  is_live: Bool,
  decision: Decision,
  folded: Fold?,
}

pub fn explain(planned: CityPlan, city: Str, policy: Policy) -> List<Verdict> {
  pages = planned.next.pages
  live = edition.searches_of(planned.current.pages)
  selected = edition.searches_of(pages)
  planned.candidates.map(candidate => {
    is_live = live.has(candidate.search)
    thresholds = if is_live { policy.exit } else { policy.entry }
    verdict = Verdict {
      address: candidate.search.address(city),
      title: candidate.title,
      hotels: candidate.hotels.size,
      is_live,
      decision: :selected,
      folded: none,
    }

    if selected.has(candidate.search) { return verdict }
    if candidate.hotels.size < thresholds.min_hotels {
      return Verdict { ..verdict, decision: :too_thin }
    }

    // Unlike a redirect, a fold goes by the hotels alone.
    at = edition.closest_beyond(thresholds.max_overlap, candidate.hotels, pages, _ => true)
      else panic("a page with enough hotels is left out only as a near duplicate")

    fold = Fold {
      into: pages[at].search.address(city),
      shared_hotels: pages[at].hotels.overlap(candidate.hotels).both,
    }

    Verdict { ..verdict, decision: :folded, folded: fold }
  })
}
