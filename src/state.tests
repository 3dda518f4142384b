// These tests break the rules in `State.rules` on purpose, so that it's noticed if one is weakened.

// Returns whether the rules allow this edit of a state that has Lisbon, and one hotel there.
fn is_allowed(make_edit: fn(edit State)) -> Bool {
  var before = State {}
  add_hotels(edit before, "lisbon", 1)
  var after = copy before, tx = saved_state.fake_tx("someone", Moment.epoch())
  make_edit(edit after)
  saved_state.run_rules(before, after, edit tx)
  tx.broken_rule is none
}

fn add_hotels(edit state: State, city: Str, count: Int) {
  state.cities.put(city, City { name: "Somewhere" })
  for n in 0..count {
    state.hotels.put("{city}-{n}", Hotel { name: "Inn", city, stars: 3, price: 90, features: [] })
  }
}

test "a hotel is always in a known city" {
  expect not is_allowed(state => state.cities.remove("lisbon"))
  expect not is_allowed(state => { _ = state.hotels.update("lisbon-0", it => it.city = "porto") })
}

test "cities and hotels have quotas" {
  expect is_allowed(state => for n in 1..1_000 { add_hotels(edit state, "c{n}", 0) })
  expect not is_allowed(state => for n in 0..1_000 { add_hotels(edit state, "c{n}", 0) })
  expect is_allowed(state => add_hotels(edit state, "lisbon", 10_000))
  expect not is_allowed(state => add_hotels(edit state, "lisbon", 10_001))
}

fn add_filters(edit state: State, count: Int) {
  for n in 0..count {
    state.filters.put("f{n}", Filter { wording: "x", condition: :feature("x") })
  }
}

// Adds templates that each allow 100 combinations of the filter f0.
fn add_templates(edit state: State, count: Int) {
  slots = Map<Text, template.Choices>.of_pairs([("a", List.filled(100, "f0"))])
  for n in 0..count {
    state.templates.put("t{n}", Template { pattern: `{a} {city}`, slots })
  }
}

test "a template's filters exist" { expect not is_allowed(state => add_templates(edit state, 1)) }

test "filters and combinations have quotas" {
  expect is_allowed(state => {
    add_filters(edit state, 200)
    add_templates(edit state, 10)
  })

  expect not is_allowed(state => add_filters(edit state, 201))
  expect not is_allowed(state => {
    add_filters(edit state, 1)
    add_templates(edit state, 11)
  })
}
