// What editors draft, and the combinations of filters that it allows.
import json { Json }
import unicode
import ./names { Slug, is_phrase, is_slug }
import ./search { Condition, Search }
import ./title

pub type Wording = Text where is_phrase(it, 40), "must be one trimmed line of 1 to 40 bytes"

// A condition that titles may use, and the words that say it there.
pub data Filter is Json { wording: Wording, condition: Condition }

// The only words that a pattern may have of its own. Any other, such as "cheap" or "without", could
// put a promise in a title that no condition checks.
const neutral_words: List<Text> = [
  "a", "an", "and", "at", "for", "hotel", "hotels", "in", "offering", "places", "stay", "stays",
  "the", "to", "where", "with",
]

pub const max_slots = 4

// A title with slots, such as "{mood} hotels with {amenity} in {city}".
pub type Pattern = Text
  where is_pattern(it),
    "must be at most 100 bytes of neutral words, one \{city} and up to 4 other slots"

// The ids of the filters that may fill one slot.
pub type SlotFilters = List<Slug> where 1 <= it.size <= 200, "must list 1 to 200 filters"

pub data Template is Json { pattern: Pattern, slots: Map<Text, SlotFilters> = Map() }
  where fills_pattern(slots, pattern), "must list filters for just the slots in its pattern"

// One way to fill a template, which can be tried in any city.
pub data Combination { search: Search, before_city: Text, after_city: Text }

fn slot_name(word: Str) -> Str? {
  claim (result == "city") == title.is_city(word)
  claim (result is not none) == (title.is_city(word) or title.is_filter_slot(word))

  (try word.trim_suffix(",").strip_prefix("\{")).strip_suffix("}")
}

// The pattern's slots in order, apart from the city.
fn filter_slots(pattern: Str) -> List<Str> {
  pattern.split(' ').filter_map(word => slot_name(word)).filter(name => name != "city")
}

fn is_pattern(text: Str) -> Bool {
  if text.size > 100 or text.count("\{city}") != 1 { return false }
  slots = filter_slots(text)
  slots.size <= max_slots
    and slots.all(name => is_slug(name) and slots.count(other => other == name) == 1)
    and text.split(' ').all(word => {
      slot_name(word) is not none or neutral_words.has(word.trim_suffix(",").lower_ascii())
    })
}

fn fills_pattern(slots: Map<Text, SlotFilters>, pattern: Str) -> Bool {
  names = filter_slots(pattern)
  slots.size == names.size and names.all(name => slots.has(name))
}

pub fn Template.filter_ids(self) -> List<Text> {
  @slots.values().flat_map(ids => ids.map(id => Text(id)))
}

// This includes any that `combinations` goes on to leave out.
pub fn Template.combination_count(self) -> Int {
  var count = 1
  for _, ids in @slots { count *= ids.size }
  count
}

// Returns each search that the templates allow, once. It gets the first title that's found for it.
// `filters` has to have every filter that they name.
pub fn combinations(templates: [Template], filters: Map<Text, Filter>) -> List<Combination> {
  claim every it in result {
    any template in templates {
      any chosen: List<Filter> {
        title.are_permitted(chosen, filters) and every city: Text {
          title.names(it.title_spec(city), it.search, city, template.pattern, chosen)
        }
      }
    }
  }

  var found = List<Combination>(), seen = Set<Search>()
  for template in templates {
    for chosen in template.fillings(filters) {
      search = Search.of(chosen.map(filter => filter.condition)) else continue
      if seen.add(search) { found.push(fill(template.pattern, chosen, search)) }
    }
  }

  found
}

// Every way to pick one filter for each slot, in the order of the pattern.
fn Template.fillings(self, filters: Map<Text, Filter>) -> List<List<Filter>> {
  claim every chosen in result {
    title.are_permitted(chosen, filters) and chosen.size == title.slot_count(@pattern.parts(' '))
  }

  var fillings: List<List<Filter>> = [[]]
  for at, word in @pattern.split(' ').list() {
    invariant every chosen in fillings {
      title.are_permitted(chosen, filters)
        and chosen.size == title.slot_count(@pattern.parts(' ')[..at])
    }

    name = slot_name(word) else continue
    if name == "city" { continue }
    options = @slots[name].map(id => filters.get(id) else panic("a template's filters exist"))
    fillings = fillings.flat_map(earlier => options.map(filter => earlier + [filter]))
  }

  fillings
}

// Goes word by word, so that a wording with braces in it isn't taken for a slot.
fn fill(pattern: Str, chosen: [Filter], take search: Search) -> Combination {
  // Every Pattern has one city, though that isn't proved.
  require pattern.split(' ').list().count(word => slot_name(word) == "city") == 1
  proved require chosen.size == title.slot_count(pattern.parts(' '))
  claim result.search == old search
  claim every city: Text {
    title.spells(result.title_spec(city), pattern.parts(' '), chosen, city)
  }

  spec words = pattern.parts(' ')
  var text = "", before_city = "", filled = 0
  for at, word in pattern.split(' ').list() {
    invariant filled == title.slot_count(words[..at])
    invariant if words[..at].count(it => title.is_city(it)) == 0 {
      every city: Text { text == title.filled_in(words[..at], chosen, city) }
    }

    invariant if words[..at].count(it => title.is_city(it)) == 1 {
      every city: Text {
        before_city + city + text == title.filled_in(words[..at], chosen, city)
      }
    }

    if at > 0 { text.add(" ") }
    match slot_name(word) {
      none => text.add(word.trim_suffix(","))
      some("city") => before_city = replace(edit text, "")
      some(_) => {
        text.add(chosen[filled].wording)
        filled += 1
      }
    }

    if word.ends_with(",") { text.add(",") }
  }

  prove words[..words.size].count(it => title.is_city(it)) == 1
  prove every city: Text {
    before_city + city + text == title.filled_in(words, chosen, city)
  }

  Combination { search, before_city, after_city: text }
}

// What `title` has to return, for claims to use.
pub spec fn Combination.title_spec(self, city_name: Str) -> [u8] {
  title.with_capital(@before_city + city_name + @after_city)
}

pub fn Combination.title(self, city_name: Str) -> Text {
  claim result == @title_spec(city_name)

  capitalized("{@before_city}{city_name}{@after_city}")
}

fn capitalized(text: Str) -> Text {
  claim result == title.with_capital(text)

  (first, size) = text.decode_char(0) else return ""
  prove Int(first) == utf8_point(text, 0)
  "{unicode.title_char(first)}{text[size..]}"
}
