// Returns the address and title of each combination in Lisbon.
fn pages_of(templates: [Str]) -> List<Text> {
  filters = json.decode<Map<Text, Filter>>(`
    {
      "quiet": {"wording": "quiet", "condition": {"feature": "quiet"}},
      "eco": {"wording": "écolo", "condition": {"feature": "eco"}},
      "pool": {"wording": "pools", "condition": {"feature": "pool"}},
      "odd": {"wording": "{city} {b}", "condition": {"min_stars": 4}}
    }
    `)

  combinations(templates.map(text => json.decode<Template>(text)), filters)
    .map(it => "{it.search.address("lisbon")} {it.title("Lisbon")}")
}

test "each slot takes each of its filters, and the title names just those" {
  template =
    `{"pattern":"{b} hotels with {a} in {city}","slots":{"a":["pool"],"b":["quiet","eco"]}}`
  expect pages_of([template]) == [
    "/pages/lisbon/pool/quiet Quiet hotels with pools in Lisbon",
    "/pages/lisbon/eco/pool Écolo hotels with pools in Lisbon",
  ]
}

test "a title gets the same capital from a city as from a wording, and no other" {
  (name, capital) = each(
    ("el Porto", "El Porto"),
    ("évora", "Évora"),
    ("ǆep", "ǅep"),
    ("ırmak", "Irmak"),
    ("'s-Hertogenbosch", "'s-Hertogenbosch"),
    ("\u{200F}jaffa", "\u{200F}jaffa"),
    ("東京", "東京"),
  )

  filters = Map<Text, Filter>.of_pairs([("f", Filter { wording: name, condition: :feature("f") })])
  slots = Map<Text, SlotFilters>.of_pairs([("a", ["f"])])
  pattern: Pattern = each(`{city}, {a}`, `{a}, {city}`)
  expect combinations([Template { pattern, slots }], filters).map(it => it.title(name))
    == ["{capital}, {name}"]
}

test "a search comes once, under its first title, and never repeats a condition" {
  pair = `{"pattern":"{a}, {b} hotels in {city}","slots":{"a":["quiet","eco"],"b":["quiet","eco"]}}`
  expect pages_of([pair, `{"pattern":"{city} hotels"}`, `{"pattern":"Hotels in {city}"}`])
    == ["/pages/lisbon/eco/quiet Quiet, écolo hotels in Lisbon", "/pages/lisbon Lisbon hotels"]
}

test "a wording is never read as a slot" {
  template = `{"pattern":"{a} hotels in {city}, with {b}","slots":{"a":["odd"],"b":["pool"]}}`
  expect pages_of([template])
    == [`/pages/lisbon/4-stars-or-more/pool {city} {b} hotels in Lisbon, with pools`]
}

test "a pattern can't make a promise of its own, or lose track of a slot" {
  expect not is_pattern(
    each(
      "",
      "Hotels",
      `Cheap hotels in {city}`,
      `Hotels without {a} in {city}`,
      `Hotels with {a} or {b} in {city}`,
      `non-{a} hotels in {city}`,
      `{{city}} hotels`,
      `{city} {city}`,
      `{a} {a} {city}`,
      `{} {city}`,
      `{a}  {city}`,
      `{a} {b} {c} {d} {e} {city}`,
    )
  )
}

test "a template fills its slots, and no others" {
  slots = each(`{}`, `{"a":[]}`, `{"b":["pool"]}`, `{"a":["pool"],"city":["pool"]}`)
  expect json.try_decode<Template>(`{"pattern":"{a} hotels in {city}","slots":` + slots + "}")
    is none
}

// No test can tell whether a word is neutral. This one stops a word from being added unnoticed,
// since a title can make any promise that the list allows.
test "a pattern's own words are just those that README.md lists" {
  expect neutral_words.join(" ")
    == "a an and at for hotel hotels in offering places stay stays the to where with"
}
