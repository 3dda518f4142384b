// What a page asks of its hotels, and the address that stands for that.
//
// An address is made from the conditions and not from the title. So it means the same for good,
// however the filters and templates are reworded.
import json { Json }
import ./hotel { Feature, Hotel, Price, Stars }

pub type MinStars = Stars where it >= 1

pub type Condition = feature(Feature) | min_stars(MinStars) | max_price(Price)
pub Condition is Json

// A hotel has to meet all of the conditions.
pub data Search { conditions: List<Condition> }

const stars_suffix = "-stars-or-more"
const price_suffix = "-or-less"

pub fn Condition.is_met_by(self, hotel: Hotel) -> Bool {
  match self {
    :feature(feature) => hotel.features.has(feature)
    :min_stars(stars) => hotel.stars >= stars
    :max_price(price) => hotel.price <= price
  }
}

pub fn Condition.implies(self, other: Condition) -> Bool {
  claim if result {
    every hotel: Hotel {
      if @is_met_by(hotel) { other.is_met_by(hotel) }
    }
  }

  match (self, other) {
    (:min_stars(mine), :min_stars(theirs)) => mine >= theirs
    (:max_price(mine), :max_price(theirs)) => mine <= theirs
    else => self == other
  }
}

fn Condition.segment(self) -> Text {
  match self {
    :feature(feature) => feature
    :min_stars(stars) => "{stars}{stars_suffix}"
    :max_price(price) => "{price}{price_suffix}"
  }
}

fn Condition.from_segment(segment: Str) -> Condition? {
  if Feature.of(segment) is some(feature) { return :feature(feature) }
  if segment.strip_suffix(stars_suffix) is some(stars) {
    return :min_stars(try MinStars.of(try stars.to_int()))
  }

  price = try segment.strip_suffix(price_suffix)
  :max_price(try Price.of(try price.to_int()))
}

// Puts the conditions in one order, so that a search has one address. Returns none if one condition
// makes another pointless, as in "with pools and pools" or "3-star 4-star".
pub fn Search.of(conditions: [Condition]) -> Search? {
  claim if result is some(search) { is_permutation(search.conditions, conditions) }

  for at, later in conditions {
    if conditions[..at].any(it => it.implies(later) or later.implies(it)) { return none }
  }

  Search { conditions: conditions.sorted_by(it => it.segment()) }
}

pub fn Search.matches(self, hotel: Hotel) -> Bool {
  claim result == every condition in @conditions {
    (if condition is :feature(feature) {
      any offered in hotel.features { offered == feature }
    })
      and (if condition is :min_stars(least) { least <= hotel.stars })
      and (if condition is :max_price(most) { most >= hotel.price })
  }

  @conditions.all(it => it.is_met_by(hotel))
}

// Whether this asks for all that `broader` does. It goes by the conditions, so it stays true
// whatever happens to the listings.
pub fn Search.is_within(self, broader: Search) -> Bool {
  claim if result {
    every hotel: Hotel {
      if @matches(hotel) { broader.matches(hotel) }
    }
  }

  // It misses none either, or an address could be called gone while a broader page is live.
  claim result == every wanted in broader.conditions {
    any asked in @conditions {
      match wanted {
        :feature(feature) => asked is :feature(same) and same == feature
        :min_stars(least) => asked is :min_stars(stars) and least <= stars
        :max_price(most) => asked is :max_price(price) and most >= price
      }
    }
  }

  broader.conditions.all(wanted => @conditions.any(it => it.implies(wanted)))
}

pub spec fn Search.asks_more_than(self, other: Search) -> Bool {
  @is_within(other) and not other.is_within(self)
}

pub fn Search.address(self, city: Str) -> Text {
  if @conditions.is_empty() { "/pages/{city}" } else { "/pages/{city}/{@path()}" }
}

// The part of an address after its city, such as "pool/quiet".
pub fn Search.path(self) -> Text { @conditions.map(it => it.segment()).join("/") }

// Takes only the spelling that `path` writes.
pub fn Search.from_path(path: Str) -> Search? {
  var conditions = List<Condition>()
  for segment in path.split('/') {
    condition = try Condition.from_segment(segment)
    if condition.segment() != segment { return none }
    conditions.push(condition)
  }

  Search { conditions }
}

// Takes only what `address` writes for a search that `Search.of` makes.
pub fn Search.from_address(address: Str, city: Str, max_conditions: Int) -> Search? {
  claim if result is some(search) {
    search.address(city) == address and search.conditions.size <= max_conditions
  }

  rest = try address.strip_prefix("/pages/{city}")
  listed = if rest.is_empty() {
    []
  } else {
    (try Search.from_path(try rest.strip_prefix("/"))).conditions
  }

  if listed.size > max_conditions { return none }
  search = try Search.of(listed)
  if search.address(city) == address { search } else { none }
}
