// What the publisher asks of a page.
import json { Json }
import ./hotel_set { Percent }

pub type MinHotels = Int where it >= 1

pub data Thresholds { min_hotels: MinHotels, max_overlap: Percent }

// A page has to meet `entry` to be added, and `exit` to stay. The gap between them keeps a page
// from coming and going with every change to a listing.
pub data Policy is Json { entry: Thresholds, exit: Thresholds }
  where entry.min_hotels > exit.min_hotels and entry.max_overlap <= exit.max_overlap,
    "must ask for more hotels at entry than at exit, and allow no more overlap"

pub const default_policy = Policy {
  entry: Thresholds { min_hotels: 8, max_overlap: 70 },
  exit: Thresholds { min_hotels: 5, max_overlap: 80 },
}
