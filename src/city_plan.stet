// What a release would do in one city, and why a search would get no page there.
import ./edition { Edition }
import ./guidance { Guidance }
import ./policy { Policy, Thresholds }
import ./redirects
import ./search { Search }
import ./selection { Page }

// This keeps what the pages were selected from. Reasons are worked out from that on request, since
// a release has up to a million candidates and needs few of their reasons.
pub data CityPlan {
  current: Edition,
  next: Edition,
  candidates: List<Page>,
  live: Set<Search>,
  guidance: Guidance,
  policy: Policy,
  pages_ahead: List<Size>,
}

// A search that's `withdrawn` isn't allowed by any template, or its city has been deleted.
pub type Reason = withdrawn | blocked | too_thin | near_duplicate | over_budget

// The first reason that applies to the candidate at this position, or none if it's selected.
pub fn CityPlan.reason_at(self, at: Size) -> Reason? {
  candidate = @candidates[at]

  // If it was selected, it came straight after the pages that were ahead of it.
  if @next.pages.get(@pages_ahead[at]) is some(page) and page.search == candidate.search {
    return none
  }

  if @guidance.choices.is_blocked(candidate.search) { return :blocked }
  thresholds = @thresholds_at(at)
  if candidate.hotels.size < thresholds.min_hotels { return :too_thin }
  if selection.is_near_duplicate(candidate.hotels, @rivals_at(at), thresholds) {
    return :near_duplicate
  }

  :over_budget
}

// Each of these searches that would have no page, with its reason.
pub fn CityPlan.left_out(self, searches: Set<Search>) -> Map<Search, Reason> {
  if searches.is_empty() { return Map() }
  var reasons = Map<Search, Reason>.of_pairs(searches.map(search => (search, :withdrawn)))
  for at, candidate in @candidates {
    if not searches.has(candidate.search) { continue }
    match @reason_at(at) {
      some(reason) => reasons[candidate.search] = reason
      none => _ = reasons.swap_remove(candidate.search)
    }
  }

  reasons
}

// The page that keeps out the near duplicate at this position. Unlike a redirect, a fold goes by
// the hotels alone.
pub fn CityPlan.folded_into(self, at: Size) -> read Page {
  (limit, rivals) = (@thresholds_at(at).max_overlap, @rivals_at(at))
  closest = redirects.closest_beyond(limit, @candidates[at].hotels, rivals, _ => true)
    else panic("a near duplicate overlaps one of its rivals")

  rivals[closest]
}

fn CityPlan.thresholds_at(self, at: Size) -> Thresholds {
  @policy.thresholds(@live.has(@candidates[at].search))
}

// The pages that were selected ahead of a candidate. A later one can't have kept it out.
fn CityPlan.rivals_at(self, at: Size) -> [Page] { @next.pages[..@pages_ahead[at]] }
