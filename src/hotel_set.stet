// The hotels that a search finds in one city, and how much two such sets overlap.
import bitset { BitSet }
import server/store
import ./hotel { Hotel }
import ./search { Condition, Search }

// Positions in a list of one city's hotels.
pub type HotelSet { positions: BitSet, pub readonly size: Size }
pub HotelSet is store.Row

pub fn HotelSet.of(take positions: BitSet) -> HotelSet {
  size = positions.count()
  HotelSet { positions, size }
}

pub fn HotelSet.has(self, position: Int) -> Bool { @positions.has(position) }

// In ascending order.
pub fn HotelSet.list(self, without: [Size] = []) -> List<Size> {
  claim every at: Size { result.has(at) == (@has(at) and not without.has(at)) }
  claim every j in 0..result.size {
    every i in 0..j { result[i] < result[j] }
  }

  var rest = copy @positions
  for done, position in without {
    invariant every at: Size { rest.has(at) == (@has(at) and not without[..done].has(at)) }

    rest.remove(position)
  }

  rest.list()
}

// How many hotels are in both of two sets, and how many are in either.
pub data Overlap { both: Int, either: Int }

pub fn HotelSet.overlap(self, other: HotelSet) -> Overlap {
  both = @positions.count_shared(other.positions)
  Overlap { both, either: @size + other.size - both }
}

pub type Percent = Int where 0 <= it <= 100

// Nothing is rounded, so 80.1% exceeds 80%.
pub fn Overlap.exceeds(self, limit: Percent) -> Bool { @both * 100 > limit * @either }

// From 0 to 1, for ranking sets that have something in common.
pub fn Overlap.share(self) -> F64 { F64(@both) / F64(@either) }

// The hotels in both sets are more than `percent` of those in either.
pub spec fn HotelSet.overlaps_over(self, other: HotelSet, percent: Int) -> Bool {
  both = @positions.count_shared(other.positions)
  100 * both > percent * (@size + other.size - both)
}

pub spec fn HotelSet.is_counted(self) -> Bool { @size == @positions.count() }

// The set has the hotels that match the search, and no others.
pub spec fn HotelSet.is_found_by(self, search: Search, hotels: [Hotel]) -> Bool {
  @is_counted() and every at: Int {
    @has(at) == (0 <= at < hotels.size and search.matches(hotels[at]))
  }
}

// The positions of the hotels that have each feature.
type FeatureIndex = Map<Text, List<Size>>

spec fn is_listed(index: FeatureIndex, feature: Str, at: Int) -> Bool {
  index.get(feature) is some(positions) and any it in positions { it == at }
}

spec fn is_index_of(index: FeatureIndex, hotels: [Hotel]) -> Bool {
  every feature: Text {
    every at: Int {
      is_listed(index, feature, at)
        == (0 <= at < hotels.size and any it in hotels[at].features { it == feature })
    }
  }
}

fn index_features(hotels: [Hotel]) -> FeatureIndex {
  claim is_index_of(result, hotels)

  var index = FeatureIndex()
  for at, hotel in hotels {
    spec earlier = index
    for done, feature in hotel.features {
      invariant every other: Text {
        every position: Int {
          is_listed(index, other, position)
            == (is_listed(earlier, other, position)
              or (position == at and any it in hotel.features[..done] { it == other }))
        }
      }

      index.get_or_insert(feature, []).push(at)
    }
  }

  index
}

// Runs searches on one city's hotels. A release runs every search that was ever published there, so
// the hotels' features are read only once, and each condition is worked out only once.
pub type Finder {
  pub readonly hotels: List<Hotel>,
  by_feature: FeatureIndex,
  meeting: Map<Condition, BitSet>,
}
  claim is_index_of(@by_feature, @hotels)
  claim every condition, positions in @meeting {
    every at: Int {
      positions.has(at) == (0 <= at < @hotels.size and condition.is_met_by(@hotels[at]))
    }
  }

pub fn Finder.new(take hotels: List<Hotel>) -> Finder {
  by_feature = index_features(hotels)
  Finder { hotels, by_feature, meeting: Map() }
}

pub fn Finder.find(edit self, search: Search) -> HotelSet {
  claim result.is_found_by(search, @hotels)
  claim identical(@hotels, old @hotels)

  var found = BitSet.new().complement(@hotels.size)
  for done, condition in search.conditions {
    invariant every at: Int {
      found.has(at)
        == (0 <= at < @hotels.size
          and search.conditions[..done].all(it => it.is_met_by(@hotels[at])))
    }

    if not @meeting.has(condition) { @meeting[condition] = @positions_meeting(condition) }
    found.retain_all(@meeting[condition])
  }

  HotelSet.of(found)
}

fn Finder.positions_meeting(self, condition: Condition) -> BitSet {
  claim every at: Int {
    result.has(at) == (0 <= at < @hotels.size and condition.is_met_by(@hotels[at]))
  }

  if condition is :feature(feature) {
    return BitSet.of(@by_feature.get(feature) else return BitSet.new())
  }

  var positions = BitSet.new()
  for at, hotel in @hotels {
    if condition.is_met_by(hotel) { positions.add(at) }
  }

  positions
}
