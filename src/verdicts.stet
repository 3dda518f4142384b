// Tells editors what would become of each combination in one city, and why.
import json { Json }
import ./guidance { Guidance }
import ./plan { CityPlan }
import ./policy { Policy, Thresholds }
import ./redirects
import ./search { Search }
import ./selection { Page }

pub type Decision = selected | blocked | too_thin | folded | over_budget

// `shared_hotels` is how many it has in common with the page that it's folded into.
pub data Fold { into: Text, shared_hotels: Int }

pub data Verdict is Json {
  address: Text,
  title: Text,
  hotels: Int,
  searches: Int,
  is_live: Bool,
  is_pinned: Bool,
  decision: Decision,
  folded: Fold?,
}

pub fn explain(planned: CityPlan, city: Str, policy: Policy) -> List<Verdict> {
  pages = planned.next.pages
  Guidance { demand, choices } = planned.guidance
  live = selection.searches_of(planned.current.pages)
  selected = selection.searches_of(pages)
  ahead = counts_ahead(selection.ranked(planned.candidates, live, planned.guidance), selected)
  planned.candidates.map(candidate => {
    is_live = live.has(candidate.search)
    thresholds = policy.thresholds(is_live)
    verdict = Verdict {
      address: candidate.search.address(city),
      title: candidate.title,
      hotels: candidate.hotels.size,
      searches: demand.searches_for(candidate.search),
      is_live,
      is_pinned: choices.is_pinned(candidate.search),
      decision: :selected,
      folded: none,
    }

    if selected.has(candidate.search) { return verdict }
    match selection.reason_left_out(
      candidate.search, candidate.hotels, thresholds, pages, choices,
    ) {
      :withdrawn => panic("a template gives each candidate")
      :blocked => Verdict { ..verdict, decision: :blocked }
      :too_thin => Verdict { ..verdict, decision: :too_thin }
      :near_duplicate => Verdict {
        ..verdict,
        decision: :folded,
        folded: fold(candidate, thresholds, pages[..ahead[candidate.search]], city),
      }
      :over_budget => Verdict { ..verdict, decision: :over_budget }
    }
  })
}

// For each candidate in the queue, how many pages had been selected when its turn came.
fn counts_ahead(queue: [Page], selected: Set<Search>) -> Map<Search, Size> {
  var counts = Map<Search, Size>(), count = 0
  for candidate in queue {
    counts[candidate.search] = count
    if selected.has(candidate.search) { count += 1 }
  }

  counts
}

// `pages` are those that were selected ahead of it, since a later one can't have kept it out.
// Unlike a redirect, a fold goes by the hotels alone.
fn fold(duplicate: Page, thresholds: Thresholds, pages: [Page], city: Str) -> Fold {
  at = redirects.closest_beyond(thresholds.max_overlap, duplicate.hotels, pages, _ => true)
    else panic("a near duplicate overlaps a page that was selected ahead of it")

  Fold {
    into: pages[at].search.address(city),
    shared_hotels: pages[at].hotels.overlap(duplicate.hotels).both,
  }
}
