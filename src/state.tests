// These tests break the rules in `State.rules` on purpose, so that it's noticed if one is weakened.
import ./edition { after_releases }
import ./policy { Thresholds }
import ./search { Search }

// The page for p is live, and the one for q is retired.
fn in_faro() -> Edition { after_releases([["p", "q"], ["p"]]) }

// Returns whether the rules allow this edit of a state that has one hotel in Lisbon, and one
// release.
fn is_allowed(make_edit: fn(edit State), role: Int = access.editor_role) -> Bool {
  var before = State {}
  add_hotels(edit before, "lisbon", 1)
  add_release(edit before, 1, "faro", in_faro())
  is_allowed_from(before, make_edit, role)
}

fn is_allowed_from(
  before: State,
  make_edit: fn(edit State),
  role: Int = access.editor_role,
) -> Bool {
  var after = copy before, tx = saved_state.fake_tx("someone", Moment.epoch(), role)
  make_edit(edit after)
  saved_state.run_rules(before, after, edit tx)
  tx.broken_rule is none
}

fn add_hotels(edit state: State, city: Str, count: Int) {
  state.cities.put(city, City { name: "Somewhere" })
  for n in 0..count {
    state.hotels.put("{city}-{n}", Hotel { name: "Inn", city, stars: 3, price: 90, features: [] })
  }
}

test "a hotel is always in a known city" {
  expect not is_allowed(state => state.cities.remove("lisbon"))
  expect not is_allowed(state => { _ = state.hotels.update("lisbon-0", it => it.city = "porto") })
}

test "cities and hotels have quotas" {
  expect is_allowed(state => for n in 1..1_000 { add_hotels(edit state, "c{n}", 0) })
  expect not is_allowed(state => for n in 0..1_000 { add_hotels(edit state, "c{n}", 0) })
  expect is_allowed(state => add_hotels(edit state, "lisbon", 10_000))
  expect not is_allowed(state => add_hotels(edit state, "lisbon", 10_001))
  expect not is_allowed(state => for n in 0..10 { add_hotels(edit state, "c{n}", 10_000) })
}

test "no new name or wording is invisible" {
  (text, kind) = (each("Inn", "\u{A0}"), each(0..3))
  expect is_allowed(state => match kind {
    0 => state.cities.put("lisbon", City { name: text })
    1 => _ = state.hotels.update("lisbon-0", it => it.name = text)
    else => state.filters.put("spa", Filter { wording: text, condition: :feature("spa") })
  }) == (text == "Inn")
}

fn add_filters(edit state: State, count: Int) {
  for n in 0..count {
    state.filters.put("f{n}", Filter { wording: "x", condition: :feature("x") })
  }
}

// Adds templates that each allow 100 combinations of the filter f0.
fn add_templates(edit state: State, count: Int) {
  slots = Map<Text, template.SlotFilters>.of_pairs([("a", List.filled(100, "f0"))])
  for n in 0..count {
    state.templates.put("t{n}", Template { pattern: `{a} {city}`, slots })
  }
}

test "a template's filters exist" { expect not is_allowed(state => add_templates(edit state, 1)) }

test "filters and combinations have quotas" {
  expect is_allowed(state => {
    add_filters(edit state, 200)
    add_templates(edit state, 10)
  })

  expect not is_allowed(state => add_filters(edit state, 201))
  expect not is_allowed(state => {
    add_filters(edit state, 1)
    add_templates(edit state, 11)
  })
}

fn add_demand(edit state: State, city: Str, count: Int) {
  searches = List.filled_by(count, n => Search { conditions: [:max_price(n + 1)] })
  state.demand.put(city, Demand { searches: Map.of(searches, it => (it, 0)) })
}

test "demand and choices are always those of a known city" {
  city = each("lisbon", "porto")
  choices = Choices { blocked: [Search { conditions: [] }] }
  expect is_allowed(state => add_demand(edit state, city, 1)) == (city == "lisbon")
  expect is_allowed(state => state.choices.put(city, choices)) == (city == "lisbon")
}

test "a deleted city leaves no demand, choices or featured list behind" {
  var before = State {}
  add_hotels(edit before, "porto", 0)
  add_demand(edit before, "porto", 1)
  before.choices.put("porto", Choices { blocked: [Search { conditions: [] }] })
  before.featured.put("porto", Featured { hotels: [] })

  left = each("nothing", "demand", "choices", "featured")
  expect is_allowed_from(before, state => {
    state.cities.remove("porto")
    if left != "demand" { state.demand.remove("porto") }
    if left != "choices" { state.choices.remove("porto") }
    if left != "featured" { state.featured.remove("porto") }
  }) == (left == "nothing")
}

test "a featured list is that of a known city, and is saved with only that city's hotels" {
  (empty, inn) = (Featured { hotels: [] }, Featured { hotels: ["lisbon-0"] })
  expect is_allowed(state => state.featured.put("lisbon", inn))
  expect not is_allowed(state => state.featured.put("lisbon", Featured { hotels: ["lisbon-1"] }))
  expect not is_allowed(state => state.featured.put("porto", empty))
  expect not is_allowed(state => {
    add_hotels(edit state, "porto", 0)
    state.featured.put("porto", inn)
  })
}

test "the site's demand has a quota" {
  extra = each(0, 1)
  expect is_allowed(state => {
    add_demand(edit state, "lisbon", extra)
    for n in 0..100 {
      add_hotels(edit state, "c{n}", 0)
      add_demand(edit state, "c{n}", 1_000)
    }
  }) == (extra == 0)
}

fn add_release(edit state: State, number: Int, city: Str, edition: Edition = Edition.empty()) {
  row = Release { at: Moment.epoch(), publisher: "someone", policy: default_policy, live_pages: 0 }
  state.releases.insert(number, row)
  state.editions.put(city, edition)
}

test "an editor changes nothing that's published" {
  expect not is_allowed(state => add_release(edit state, 2, "porto"))
  expect not is_allowed(state => state.editions.put("porto", Edition.empty()))
  expect not is_allowed(state => state.policy.entry.min_hotels = 9)
}

test "a new policy's overlaps have a gap, or are both 100" {
  (entry, exit) = (each(0, 1, 70, 71, 99, 100), each(0, 1, 70, 71, 99, 100))
  if entry > exit { return }  // No Policy has these.
  expect is_allowed(state => {
    state.policy = Policy {
      entry: Thresholds { min_hotels: 8, max_overlap: entry },
      exit: Thresholds { min_hotels: 5, max_overlap: exit },
    }
  }, role: access.publisher_role) == (entry != exit or exit == 100)
}

test "a publisher can release, but can't erase a past release or a city's addresses" {
  expect is_allowed(state => add_release(edit state, 2, "porto"), role: access.publisher_role)
  expect not is_allowed(state => state.releases.remove(1), role: access.publisher_role)
  expect not is_allowed(state => {
    _ = state.releases.update(1, it => it.publisher = "another")
  }, role: access.publisher_role)

  expect not is_allowed(state => {
    add_release(edit state, 2, "porto")
    state.editions.remove("faro")
  }, role: access.publisher_role)
}

fn can_release_in_faro(edition: Edition) -> Bool {
  is_allowed(state => add_release(edit state, 2, "faro", edition), role: access.publisher_role)
}

test "a release may add, retire and revive addresses, but can't forget one" {
  expect can_release_in_faro(after_releases([["p", "q"], ["q", "r"]]))
  expect can_release_in_faro(after_releases([["p", "q"], []]))

  expect not can_release_in_faro(Edition.empty())
  expect not can_release_in_faro(after_releases([[each("p", "q"), "r"]]))
}
