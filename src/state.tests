// These tests break the rules in `State.rules` on purpose, so that it's noticed if one is weakened.

// Returns whether the rules allow this edit of a state that has Lisbon, and one hotel there.
fn is_allowed(make_edit: fn(edit State)) -> Bool {
  var before = State {}
  add_hotels(edit before, "lisbon", 1)
  var after = copy before, tx = saved_state.fake_tx("someone", Moment.epoch())
  make_edit(edit after)
  saved_state.run_rules(before, after, edit tx)
  tx.broken_rule is none
}

fn add_hotels(edit state: State, city: Str, count: Int) {
  state.cities.put(city, City { name: "Somewhere" })
  for n in 0..count {
    state.hotels.put("{city}-{n}", Hotel { name: "Inn", city, stars: 3, price: 90, features: [] })
  }
}

test "a hotel is always in a known city" {
  expect not is_allowed(state => state.cities.remove("lisbon"))
  expect not is_allowed(state => { _ = state.hotels.update("lisbon-0", it => it.city = "porto") })
}

test "cities and hotels have quotas" {
  expect is_allowed(state => for n in 1..1_000 { add_hotels(edit state, "c{n}", 0) })
  expect not is_allowed(state => for n in 0..1_000 { add_hotels(edit state, "c{n}", 0) })
  expect is_allowed(state => add_hotels(edit state, "lisbon", 10_000))
  expect not is_allowed(state => add_hotels(edit state, "lisbon", 10_001))
}
