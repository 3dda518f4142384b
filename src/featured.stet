// The hotels that editors want first on one city's pages.
import json { Json }
import ./names { Slug }

pub type FeaturedIds = List<Slug>
  where it.size <= 10 and it.all(id => it.count(other => other == id) == 1),
    "may list at most 10 hotels, and none twice"

// The feed may have moved or deleted any of these since they were chosen.
pub data Featured is Json { hotels: FeaturedIds }

pub fn Featured.has(self, id: Str) -> Bool { @hotels.any(it => it == id) }

// The order of a page's hotels. "" stands for the start, and an id has its place whether or not
// there's such a hotel.
pub spec fn Featured.puts_before(self, earlier: Str, later: Str) -> Bool {
  @rank(earlier) < @rank(later) or (@rank(earlier) == @rank(later) and earlier < later)
}

spec fn Featured.rank(self, id: Str) -> Int {
  if id == "" { -1 } else { @hotels.find_where(it => it == id) else @hotels.size }
}

// The hotels that a page has yet to list: those with greater ids than `after`, apart from the
// featured ones that it has `passed`. The other featured ones are `coming`.
pub type Remaining { passed: List<Slug>, coming: List<Slug>, after: Text }

// This is inline because a page may ask it of 10,000 hotels.
pub inline fn Remaining.has(self, id: Str) -> Bool {
  id > @after and not @passed.any(it => it == id)
}

pub fn Remaining.features(self, id: Str) -> Bool { @coming.any(it => it == id) }

// The cursor is the last id that was sent, or "" at the start.
pub fn Featured.after(self, cursor: Str) -> Remaining {
  claim every id: Text { result.has(id) == @puts_before(cursor, id) }
  claim every id: Text {
    if result.has(id) { result.features(id) == @has(id) }
  }

  if cursor == "" { return Remaining { passed: [], coming: @hotels, after: "" } }
  match @hotels.find_where(it => it == cursor) {
    some(at) => Remaining {
      passed: copy @hotels[..at + 1],
      coming: copy @hotels[at + 1..],
      after: "",
    }
    none => Remaining { passed: @hotels, coming: [], after: cursor }
  }
}
