// The hotels that editors want first on one city's pages.
import json { Json }
import ./names { Slug }

pub type FeaturedIds = List<Slug>
  where it.size <= 10 and it.all(id => it.count(other => other == id) == 1),
    "may list at most 10 hotels, and none twice"

// The feed may have moved or deleted any of these since they were chosen.
pub data Featured is Json { hotels: FeaturedIds }

pub fn Featured.has(self, id: Str) -> Bool { @hotels.any(it => it == id) }

// The order of a page's hotels. "" stands for the start, and an id has its place whether or not
// there's such a hotel.
pub spec fn Featured.puts_before(self, earlier: Str, later: Str) -> Bool {
  @rank(earlier) < @rank(later) or (@rank(earlier) == @rank(later) and earlier < later)
}

spec fn Featured.rank(self, id: Str) -> Int {
  if id == "" { -1 } else { @hotels.find_where(it => it == id) else @hotels.size }
}

// What a page has yet to list: these featured hotels, and then the others whose ids are greater
// than `others_after`.
pub data Remaining { featured: List<Slug>, others_after: Text }

// The cursor is the last id that was sent, or "" at the start.
pub fn Featured.after(self, cursor: Str) -> Remaining {
  claim every id in result.featured { @has(id) and @puts_before(cursor, id) }
  claim every id in @hotels {
    if @puts_before(cursor, id) { result.featured.has(id) }
  }

  claim every j in 0..result.featured.size {
    every i in 0..j { @puts_before(result.featured[i], result.featured[j]) }
  }

  claim every id: Text {
    if not @has(id) { @puts_before(cursor, id) == (id > result.others_after) }
  }

  if cursor == "" { return Remaining { featured: @hotels, others_after: "" } }
  match @hotels.find_where(it => it == cursor) {
    some(at) => Remaining { featured: copy @hotels[at + 1..], others_after: "" }
    none => Remaining { featured: [], others_after: cursor }
  }
}
