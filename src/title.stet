// What it means for a title to name just the conditions of a search. Only claims use this, and it
// shares no code with the filling of templates, which it checks.
import unicode
import ./search { Search }
import ./template { Filter }

// The title is the pattern with a chosen filter's wording in each slot, and the search has those
// filters' conditions and no others.
pub spec fn names(title: [u8], search: Search, city: Str, pattern: Str, chosen: [Filter]) -> Bool {
  is_permutation(search.conditions, chosen.map(it => it.condition))
    and spells(title, pattern.parts(' '), chosen, city)
}

pub spec fn are_permitted(chosen: [Filter], filters: Map<Text, Filter>) -> Bool {
  every filter in chosen {
    any _, permitted in filters { permitted == filter }
  }
}

pub spec fn spells(title: [u8], words: [[u8]], chosen: [Filter], city: Str) -> Bool {
  chosen.size == slot_count(words) and title == with_capital(filled_in(words, chosen, city))
}

// The first character is a capital, if it has one, and the rest is as it was.
pub spec fn with_capital(text: [u8]) -> [u8] {
  if text.is_empty() or not utf8_whole(text, 0) { return text }
  utf8_of(unicode.title_char_spec(utf8_point(text, 0))) + text[utf8_width(text[0])..]
}

pub spec fn filled_in(words: [[u8]], chosen: [Filter], city: Str) -> [u8] {
  word = words.last() else return []
  earlier = words[..words.size - 1]
  slot = slot_count(earlier)
  phrase: [u8] = if is_city(word) {
    city
  } else if is_filter_slot(word) and slot < chosen.size {
    chosen[slot].wording
  } else {
    without_comma(word)
  }

  filled_in(earlier, chosen, city)
    + (if earlier.is_empty() { [] } else { [' '] })
    + phrase
    + (if word.ends_with(",") { [','] } else { [] })
}

pub spec fn slot_count(words: [[u8]]) -> Int { words.count(word => is_filter_slot(word)) }

pub spec fn is_city(word: [u8]) -> Bool { without_comma(word) == `{city}` }

pub spec fn is_filter_slot(word: [u8]) -> Bool {
  bare = without_comma(word)
  bare.size >= 2 and bare[0] == '{' and bare[bare.size - 1] == '}' and not is_city(word)
}

spec fn without_comma(word: [u8]) -> [u8] {
  if word.ends_with(",") { word[..word.size - 1] } else { word }
}
