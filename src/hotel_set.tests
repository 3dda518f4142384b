import random

// The set of the positions from `start` up to `end`.
pub fn span(start: Size, end: Size) -> HotelSet {
  var positions = BitSet.new()
  _ = positions.add_range(start, end)
  HotelSet.of(positions)
}

test "sizes and overlaps agree with counting one by one" (first: List<u8>, second: List<u8>) {
  a = HotelSet.of(BitSet.of(first.map(n => Size(n))))
  b = HotelSet.of(BitSet.of(second.map(n => Size(n))))
  all = List.filled_by(256, n => u8(n))
  expect a.size == all.count(n => first.has(n))
  expect a.overlap(b) == Overlap {
    both: all.count(n => first.has(n) and second.has(n)),
    either: all.count(n => first.has(n) or second.has(n)),
  }
}

// The prover doesn't know what a BitSet counts, so the overlap limit rests on this and the above.
test "counts are right for sets of different lengths, up to the largest city" (seed: u32) {
  var rng = random.new(seed)
  (first, second) = (random_flags(edit rng), random_flags(edit rng))
  both = List.filled_by(first.size, at => first[at] and second.get(at) == true).count(it => it)
  either = first.count(it => it) + second.count(it => it) - both
  expect set_of(first).overlap(set_of(second)) == Overlap { both, either }
}

fn random_flags(edit rng: random.Rng) -> List<Bool> {
  percent = rng.below(101)
  List.filled_by(rng.below(10_001), _ => rng.below(100) < percent)
}

fn set_of(flags: [Bool]) -> HotelSet {
  var positions = BitSet.new()
  for at, is_in in flags {
    if is_in { positions.add(at) }
  }

  HotelSet.of(positions)
}

test "an overlap that's exactly at the limit doesn't exceed it" {
  expect not span(0, 1000).overlap(span(0, 800)).exceeds(80)
  expect span(0, 1000).overlap(span(0, 801)).exceeds(80)
  expect not span(0, 0).overlap(span(0, 0)).exceeds(0)
}

test "a search finds the hotels that meet all of its conditions" {
  var finder = Finder(List.filled_by(100, n => {
    Hotel { name: "Inn", city: "lisbon", stars: n % 6, price: n + 1, features: [] }
  }))

  expect finder.find(Search { conditions: [] }).size == 100
  expect finder.find(Search { conditions: [:min_stars(5), :max_price(18)] }).list() == [5, 11, 17]
  expect finder.find(Search { conditions: [:max_price(18)] }).size == 18
  expect finder.find(Search { conditions: [:feature("pool")] }).size == 0
}
