// Tells editors what would become of each combination in one city, and why.
import json { Json }
import ./city_plan { CityPlan, Reason }

// `shared_hotels` is how many it has in common with the page that it's folded into.
pub data Fold { into: Text, shared_hotels: Int }

pub data Verdict is Json {
  address: Text,
  title: Text,
  hotels: Int,
  searches: Int,
  is_live: Bool,
  is_pinned: Bool,
  decision: Text,
  folded: Fold?,
}

pub fn explain(planned: CityPlan, city: Str) -> List<Verdict> {
  List.filled_by(planned.candidates.size, at => {
    candidate = planned.candidates[at]
    reason = planned.reason_at(at)
    Verdict {
      address: candidate.search.address(city),
      title: candidate.title,
      hotels: candidate.hotels.size,
      searches: planned.guidance.demand.searches_for(candidate.search),
      is_live: planned.live.has(candidate.search),
      is_pinned: planned.guidance.choices.is_pinned(candidate.search),
      decision: decision(reason),
      folded: if reason == :near_duplicate { fold(planned, at, city) } else { none },
    }
  })
}

// A city's preview has words of its own for the reasons.
fn decision(reason: Reason?) -> Text {
  match reason {
    none => "selected"
    some(:near_duplicate) => "folded"
    some(other) => other.name
  }
}

fn fold(planned: CityPlan, at: Size, city: Str) -> Fold {
  page = planned.folded_into(at)
  Fold {
    into: page.search.address(city),
    shared_hotels: page.hotels.overlap(planned.candidates[at].hotels).both,
  }
}
