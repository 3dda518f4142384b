// What the publisher asks of a page.
import json { Json }
import ./hotel_set { Percent }

pub type MinHotels = Int where it >= 1

pub type MaxPages = Int where 1 <= it <= 1_000

pub data Thresholds { min_hotels: MinHotels, max_overlap: Percent }

// A page has to meet `entry` to be added, and `exit` to stay. The gap between them keeps a page
// from coming and going with every change to a listing. `max_pages` is each city's budget.
pub data Policy is Json { entry: Thresholds, exit: Thresholds, max_pages: MaxPages? = none }
  where entry.min_hotels > exit.min_hotels and entry.max_overlap <= exit.max_overlap,
    "must ask for more hotels at entry than at exit, and allow no more overlap"

pub fn Policy.thresholds(self, is_live: Bool) -> Thresholds {
  if is_live { @exit } else { @entry }
}

pub spec fn Policy.allows_pages(self, count: Int) -> Bool {
  @max_pages is not some(most) or count <= most
}

// The type sees to the gap for size. The one for overlap is asked only of a new policy, since a
// stored one may lack it.
pub fn Policy.has_gaps(self) -> Bool {
  // Where two pages have 100 hotels between them, one hotel can't take their overlap from what may
  // enter to what has to leave, whether it joins the second page or leaves its only one.
  claim if result {
    every either: Int {
      every both in 0..either {
        if either >= 100 and 100 * both <= @entry.max_overlap * either {
          100 * (both + 1) <= @exit.max_overlap * either
            and 100 * both <= @exit.max_overlap * (either - 1)
        }
      }
    }
  }

  folds_nothing = @entry.max_overlap == 100 and @exit.max_overlap == 100
  @entry.max_overlap < @exit.max_overlap or folds_nothing
}

pub const default_policy = Policy {
  entry: Thresholds { min_hotels: 8, max_overlap: 70 },
  exit: Thresholds { min_hotels: 5, max_overlap: 80 },
}
