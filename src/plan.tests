import random
import server/saved_state
import ./access
import ./changes { Outcome }
import ./featured { Featured }
import ./guidance { Choices, Demand }
import ./hotel { Hotel }
import ./policy { Thresholds }
import ./search { Condition }
import ./state { City }
import ./template { SlotFilters, Template }
import ./verdicts

fn add_city_of_eight(edit state: State, city: Str) {
  state.cities.put(city, City { name: city })
  for n in 0..8 {
    state.hotels.put("{city}-{n}", Hotel { name: "Inn", city, stars: 3, price: 90, features: [] })
  }
}

test "a plan is refused if it has more addresses than the quota" {
  var state = State {}
  state.templates.put("all", Template { pattern: `Hotels in {city}` })
  for city in ["faro", "porto"] { add_city_of_eight(edit state, city) }

  expect for_site(state, address_quota: 2).editions.size == 2
  expect for_site(state, address_quota: 1) fails error.Error { status: 409, .. }

  // Retired addresses count too.
  _ = for_site(state).save(edit state, "ann", Moment.epoch())
  state.templates.remove("all")
  expect for_site(state, address_quota: 2).live_pages() == 0
  expect for_site(state, address_quota: 1) fails error.Error { status: 409, .. }
}

test "at the quota, raising the entry threshold lets the retirements through" {
  var state = State {}
  state.templates.put("all", Template { pattern: `Hotels in {city}` })
  for city in ["faro", "porto"] { add_city_of_eight(edit state, city) }
  _ = for_site(state, address_quota: 2).save(edit state, "ann", Moment.epoch())

  for n in 0..4 { state.hotels.remove("faro-{n}") }
  add_city_of_eight(edit state, "braga")
  expect for_site(state, address_quota: 2) fails error.Error { status: 409, .. }

  state.policy.entry.min_hotels = 9
  changes = for_site(state, address_quota: 2).changes
  expect changes.added.is_empty() and changes.retired.map(it => it.address) == ["/pages/faro"]
}

test "a plan can't be saved after another release" {
  var state = State {}
  (first, second) = (for_site(state), for_site(state))
  _ = first.save(edit state, "ann", Moment.epoch())
  expect second.save(edit state, "bo", Moment.epoch()) fails error.Error { status: 409, .. }
  expect state.releases.all().values().map(it => it.publisher) == ["ann"]
}

// The rest of this file checks long random histories against the rules, as a visitor would see
// them. It knows a page only by its address, its title and its hotels' ids, and calls none of the
// code that matches, counts, compares or fills in a template.

// Each live address with its hotels and its title, and each retired one with where it leads.
data Site {
  live: Map<Text, List<Text>> = Map(),
  titles: Map<Text, Text> = Map(),
  retired: Map<Text, Text?> = Map(),
}

const city_ids: List<Text> = ["faro", "porto"]
const mood_ids: List<Text> = ["pool", "quiet", "spa"]
const class_ids: List<Text> = ["good", "fine", "budget"]

const conditions: List<Condition> = [
  :feature("pool"),
  :feature("quiet"),
  :feature("spa"),
  :min_stars(3),
  :min_stars(4),
  :max_price(70),
  :max_price(69),
]

// How an address spells each of the conditions.
const segments: List<Text> = [
  "pool", "quiet", "spa", "3-stars-or-more", "4-stars-or-more", "70-or-less", "69-or-less",
]

fn fits(address: Str, hotel: Hotel) -> Bool {
  parts = address.split('/').list()
  parts[2] == hotel.city and parts[3..].all(part => match part {
    "3-stars-or-more" => hotel.stars >= 3
    "4-stars-or-more" => hotel.stars >= 4
    "70-or-less" => hotel.price <= 70
    "69-or-less" => hotel.price <= 69
    else => hotel.features.has(part)
  })
}

fn hotels_at(address: Str, state: State) -> List<Text> {
  state.hotels.all().to_list().filter(((_, hotel)) => fits(address, hotel)).map(((id, _)) => id)
}

fn implies(strict: Str, loose: Str) -> Bool {
  strict == loose
    or (strict == "4-stars-or-more" and loose == "3-stars-or-more")
    or (strict == "69-or-less" and loose == "70-or-less")
}

fn is_broader(broad: Str, narrow: Str) -> Bool {
  broad.split('/').all(loose => narrow.split('/').any(strict => implies(strict, loose)))
}

fn overlap_is_over(percent: Int, a: [Text], b: [Text]) -> Bool {
  both = a.count(id => b.has(id))
  100 * both > percent * (a.size + b.count(id => not a.has(id)))
}

// Each address that the templates allow, with its title.
fn allowed_pages(state: State) -> Map<Text, Text> {
  var pages = Map<Text, Text>()
  for (city, known) in state.cities.all().to_list() {
    (root, name) = ("/pages/{city}", known.name)
    if state.templates.has("all") { pages[root] = with_ascii_capital("{name} hotels") }
    if state.templates.has("one") {
      for id in mood_ids + class_ids {
        (segment, wording) = drafted_filter(state, id)
        _ = pages.get_or_insert("{root}/{segment}", "Hotels with {wording} in {name}")
      }
    }

    if not state.templates.has("two") { continue }
    for class_id in class_ids {
      for mood_id in mood_ids {
        (a, mood) = drafted_filter(state, mood_id)
        (b, class) = drafted_filter(state, class_id)
        if implies(a, b) or implies(b, a) { continue }
        address = if a < b { "{root}/{a}/{b}" } else { "{root}/{b}/{a}" }
        title = with_ascii_capital("{class} hotels in {name}, with {mood}")
        _ = pages.get_or_insert(address, title)
      }
    }
  }

  pages
}

fn with_ascii_capital(text: Str) -> Text { text[..1].upper_ascii() + text[1..] }

// Returns the filter's part of an address, and its wording.
fn drafted_filter(state: State, id: Str) -> (Text, Text) {
  filter = state.filters.get(id) else panic("no filter is removed")
  (segments[conditions.find(filter.condition) else panic("not a listed condition")], filter.wording)
}

fn new_state() -> State {
  var state = State {}
  for city in city_ids { state.cities.put(city, City { name: city }) }
  for at, id in mood_ids + class_ids {
    state.filters.put(id, Filter { wording: id, condition: conditions[at] })
  }

  state
}

fn edit_at_random(edit state: State, edit rng: random.Rng) {
  for _ in 0..rng.below(20) { edit_hotel(edit state, edit rng) }
  for _ in 0..rng.below(3) { edit_filter_or_city(edit state, edit rng) }
  edit_templates(edit state, edit rng)
  if rng.below(4) == 0 { edit_policy(edit state, edit rng) }
}

fn edit_hotel(edit state: State, edit rng: random.Rng) {
  id = "h{rng.below(30)}"
  hotel = Hotel {
    name: "Inn",
    city: city_ids[rng.below(2)],
    stars: 2 + rng.below(4),
    price: 69 + rng.below(3),
    features: mood_ids.filter(_ => rng.below(3) > 0).map(it => it),
  }

  if rng.below(5) == 0 { return state.hotels.remove(id) }

  // A deleted city stays away for a few releases.
  if not state.cities.has(hotel.city) {
    if rng.below(6) > 0 { return }
    state.cities.put(hotel.city, City { name: hotel.city })
  }

  state.hotels.put(id, hotel)
}

fn edit_filter_or_city(edit state: State, edit rng: random.Rng) {
  (filter_id, city) = ((mood_ids + class_ids)[rng.below(6)], city_ids[rng.below(2)])
  (number, condition) = (rng.below(3), conditions[rng.below(conditions.size)])
  match rng.below(16) {
    0..=5 => _ = state.filters.update(filter_id, it => it.wording = "{filter_id} {number}")
    6..=10 => _ = state.filters.update(filter_id, it => it.condition = condition)
    11..=14 => state.cities.put(city, City { name: "{city} {number}" })
    else => {
      for id in hotels_at("/pages/{city}", state) { state.hotels.remove(id) }
      state.cities.remove(city)
      state.demand.remove(city)
      state.choices.remove(city)
      state.featured.remove(city)
    }
  }
}

fn edit_templates(edit state: State, edit rng: random.Rng) {
  (moods, classes): (SlotFilters, SlotFilters) = (mood_ids.map(it => it), class_ids.map(it => it))
  templates = [
    ("all", Template { pattern: `{city} hotels` }),
    (
      "one",
      Template {
        pattern: `hotels with {a} in {city}`,
        slots: Map.of_pairs([("a", moods + classes)]),
      },
    ),
    (
      "two",
      Template {
        pattern: `{b} hotels in {city}, with {a}`,
        slots: Map.of_pairs([("a", moods), ("b", classes)]),
      },
    ),
  ]

  for (id, drafted) in templates {
    if rng.below(6) == 0 { state.templates.remove(id) } else { state.templates.put(id, drafted) }
  }
}

fn edit_policy(edit state: State, edit rng: random.Rng) {
  exit = Thresholds { min_hotels: 1 + rng.below(3), max_overlap: 40 + 10 * rng.below(7) }
  entry = Thresholds {
    min_hotels: exit.min_hotels + 1 + rng.below(2),
    max_overlap: exit.max_overlap - 10 * rng.below(3),
  }

  state.policy = Policy { entry, exit, max_pages: state.policy.max_pages }
}

fn random_search(edit rng: random.Rng) -> Search {
  count = [0, 1, 1, 1, 1, 2, 2, 2][rng.below(8)]
  Search.of(List.filled_by(count, _ => conditions[rng.below(conditions.size)]))
    else random_search(edit rng)
}

// Replaces the budget, or a city's demand or choices.
fn edit_guidance(edit state: State, edit rng: random.Rng) {
  city = city_ids[rng.below(2)]
  if not state.cities.has(city) { return }
  searches = Set.of(List.filled_by(rng.below(10), _ => random_search(edit rng))).keys()
  match rng.below(5) {
    0 => state.policy.max_pages = if rng.below(3) == 0 { none } else { 1 + rng.below(5) }
    1 | 2 => state.demand.put(city, Demand { searches: Map.of(searches, it => (it, rng.below(3))) })
    else => {
      blocks = min(rng.below(3), searches.size)
      state.choices.put(city, Choices {
        pinned: Set.of(searches[blocks..]),
        blocked: searches[..blocks],
      })
    }
  }
}

// The checks here never read these lists, so no release may depend on them.
fn edit_featured(edit state: State, edit rng: random.Rng) {
  city = city_ids[rng.below(2)]
  if not state.cities.has(city) { return }
  var ids = hotels_at("/pages/{city}", state)
  rng.shuffle(edit ids)
  state.featured.put(city, Featured { hotels: ids.first_items(rng.below(11)).map(it => it) })
}

fn pins(state: State) -> List<Text> {
  city_ids.flat_map(city => state.choices_in(city).pinned.map(it => it.address(city)))
}

fn is_blocked(address: Str, state: State) -> Bool {
  blocks = city_ids.flat_map(city => state.choices_in(city).blocked.map(it => it.address(city)))
  blocks.any(it => is_broader(it, address)) and not pins(state).has(address)
}

fn searches_at(address: Str, state: State) -> Int {
  city = city_of(address)
  state.demand_in(city).searches
    .map((it, count) => if it.address(city) == address { Int(count) } else { 0 })
    .sum()
}

fn city_of(address: Str) -> Text { address.split('/').list()[2] }

fn site_of(state: State) -> Site {
  var site = Site {}
  for (city, edition) in state.editions.all().to_list() {
    for page in edition.pages {
      site.live[page.search.address(city)] = page.hotels.list().map(at => edition.hotel_ids[at])
      site.titles[page.search.address(city)] = page.title
    }

    for it in edition.retired {
      site.retired[it.search.address(city)] = edition.address_of(it.destination, city)
    }
  }

  // No address comes twice.
  expect Set.of(site.live.keys() + site.retired.keys()).size
    == state.editions.all().values().sum(it => it.pages.size + it.retired.size)
  site
}

fn expect_right_pages(was: Site, now: Site, state: State) {
  allowed = allowed_pages(state)
  for address, hotels in now.live {
    expect allowed.get(address) == now.titles[address] and hotels == hotels_at(address, state)
  }

  expect Set.of(now.live.keys()) == Set.of(plain_selection(was, state).keys())
}

fn limits_at(address: Str, was: Site, state: State) -> Thresholds {
  if was.live.has(address) { state.policy.exit } else { state.policy.entry }
}

// The first reason that applies against these pages, or none if the address may join them.
fn objection(address: Str, pages: Map<Text, List<Text>>, was: Site, state: State) -> Reason? {
  (hotels, limits) = (hotels_at(address, state), limits_at(address, was, state))
  if is_blocked(address, state) { return :blocked }
  if hotels.size < limits.min_hotels { return :too_thin }
  if pages.any((_, theirs) => overlap_is_over(limits.max_overlap, hotels, theirs)) {
    return :near_duplicate
  }

  neighbors = pages.count((other, _) => city_of(other) == city_of(address))
  if state.policy.max_pages is some(most) and neighbors >= most { :over_budget } else { none }
}

// With `until`, it returns just the pages that were selected ahead of that address.
fn plain_selection(was: Site, state: State, until: Str? = none) -> Map<Text, List<Text>> {
  var selected = Map<Text, List<Text>>()
  (allowed, pinned) = (allowed_pages(state).keys(), pins(state))
  for wanted in [(true, true), (true, false), (false, true), (false, false)] {
    group = allowed
      .filter(it => (pinned.has(it), was.live.has(it)) == wanted)
      .sorted_by(it => (-searches_at(it, state), -hotels_at(it, state).size, it.count("/")))

    for address in group {
      if until == address { return selected }
      if objection(address, selected, was, state) is none {
        selected[address] = hotels_at(address, state)
      }
    }
  }

  selected
}

// With no demand, choices or budget, the pages can be checked without regard to their order.
fn expect_right_unguided_pages(was: Site, now: Site, state: State) {
  for address, _ in allowed_pages(state) {
    hotels = hotels_at(address, state)
    was_live = was.live.has(address)
    limits = limits_at(address, was, state)
    has_rival = now.live.any((other, theirs) => {
      other != address
        and (was.live.has(other) or not was_live)
        and overlap_is_over(limits.max_overlap, hotels, theirs)
    })

    expect now.live.has(address) == (hotels.size >= limits.min_hotels and not has_rival)
  }
}

// Of these live addresses, the one that overlaps the hotels most. A tie goes by address.
fn closest(addresses: [Text], hotels: [Text], now: Site) -> Text? {
  addresses.max_by(it => {
    both = hotels.count(id => now.live[it].has(id))
    either = hotels.size + now.live[it].size - both
    (1_000_000 * both / either, -addresses.count(other => other < it))
  })
}

// Of the equivalent pages, it's the closest. Of the broader ones, it's the smallest.
fn right_destination(address: Str, now: Site, state: State) -> (Outcome, Text?) {
  (hotels, limit) = (hotels_at(address, state), min(max(state.policy.entry.max_overlap, 50), 99))
  live = now.live.keys().sorted()
  equivalents = live
    .filter(it => is_broader(it, address) or is_broader(address, it))
    .filter(it => overlap_is_over(limit, hotels, now.live[it]))

  if closest(equivalents, hotels, now) is some(found) { return (:equivalent, found) }
  broader = live.filter(it => is_broader(it, address))
  (:broader, broader.min_by(it => (now.live[it].size, it[..])) else return (:gone, none))
}

fn expect_right_redirects(was: Site, now: Site, state: State) {
  expect Set.of(now.retired.keys())
    == Set.of((was.live.keys() + was.retired.keys()).filter(it => not now.live.has(it)))
  for address, target in now.retired { expect target == right_destination(address, now, state).1 }
}

fn expect_right_preview(was: Site, now: Site, state: State, changes: Changes) {
  (live, retired) = (now.live.keys(), now.retired.keys())
  expect changes.added.map(it => (it.address, it.title, it.hotels))
    == live.filter(it => not was.live.has(it)).map(it => (it, now.titles[it], now.live[it].size))

  expect changes.retitled.map(it => (it.address, it.title, it.was))
    == live
      .filter(it => was.live.has(it) and was.titles[it] != now.titles[it])
      .map(it => (it, now.titles[it], was.titles[it]))

  expect changes.retired.map(it => (it.address, it.title, it.leads_to))
    == retired.filter(it => was.live.has(it)).map(it => (it, was.titles[it], now.retired[it]))

  expect changes.redirected.map(it => (it.address, it.leads_to))
    == retired
      .filter(it => was.retired.has(it) and was.retired[it] != now.retired[it])
      .map(it => (it, now.retired[it]))

  for it in changes.redirected {
    expect it.outcome == right_destination(it.address, now, state).0
  }

  for it in changes.retired {
    expect it.outcome == right_destination(it.address, now, state).0
    expect it.reason == right_reason(it.address, was, now, state)
  }
}

fn right_reason(address: Str, was: Site, now: Site, state: State) -> Reason {
  if not allowed_pages(state).has(address) { return :withdrawn }
  objection(address, now.live, was, state) else panic("the page is left out for no reason")
}

fn expect_right_unmet_pins(was: Site, now: Site, state: State, unmet: [UnmetPin]) {
  expect unmet.map(it => (it.address, it.reason))
    == pins(state)
      .sorted()
      .filter(it => not now.live.has(it))
      .map(it => (it, right_reason(it, was, now, state)))
}

fn expect_right_verdicts(was: Site, now: Site, state: State, city: Str) {
  explained = verdicts.explain(for_city(state, drafted(state), city), city)
  expect explained.map(it => it.address)
    == allowed_pages(state).keys().filter(it => city_of(it) == city)
  for it in explained {
    expect it.searches == searches_at(it.address, state)
      and it.is_pinned == pins(state).has(it.address)
    expect now.live.has(it.address) == (it.decision == "selected")
    expect (it.folded is not none) == (it.decision == "folded")
    if it.folded is some(fold) { expect_right_fold(it.address, fold, was, now, state) }
    if it.decision == "selected" { continue }
    expect objection(it.address, now.live, was, state)?.name
      == it.decision.replace("folded", "near_duplicate")
  }
}

fn expect_right_fold(address: Str, fold: verdicts.Fold, was: Site, now: Site, state: State) {
  // README.md tells an editor to unpin that page, so there has to be a pin to remove.
  if pins(state).has(address) { expect pins(state).has(fold.into) }

  (hotels, limit) = (hotels_at(address, state), limits_at(address, was, state).max_overlap)
  ahead = plain_selection(was, state, until: address).keys()
  rivals = ahead.filter(it => overlap_is_over(limit, hotels, now.live[it]))
  expect closest(rivals, hotels, now) == fold.into
  expect fold.shared_hotels == hotels.count(id => now.live[fold.into].has(id))
}

// Returns the state after a release, which the rules for stored data have to accept.
fn released(state: State, planned: Plan) -> State {
  var after = copy state
  var tx = saved_state.fake_tx("someone", Moment.epoch(), access.publisher_role)
  _ = planned.save(edit after, tx.user_id, tx.now)
  saved_state.run_rules(state, after, edit tx)
  expect tx.broken_rule is none
  after
}

// After one more edit, the preview's fingerprint has to match just if the outcome would be the
// same.
fn expect_right_fingerprint(
  state: State,
  previewed: Plan,
  shown: Site,
  is_guided: Bool,
  edit rng: random.Rng,
) {
  var edited = copy state
  if is_guided { edit_featured(edit edited, edit rng) }
  match rng.below(if is_guided { 12 } else { 6 }) {
    0 => edit_policy(edit edited, edit rng)
    1 | 2 => edit_filter_or_city(edit edited, edit rng)
    6..=11 => edit_guidance(edit edited, edit rng)
    else => edit_hotel(edit edited, edit rng)
  }

  planned = for_site(edited)
  made = site_of(released(edited, planned))
  expect (planned.fingerprint() == previewed.fingerprint())
    == (made.titles == shown.titles
      and made.retired == shown.retired
      and edited.policy == state.policy)
}

test "every release in a random history keeps the rules, and releasing again changes nothing" (
  seed: u32,
) {
  set_time_limit(120s)
  check_history(seed, is_guided: false)
}

test "so does every release in one with demand, pins, blocks, budgets and featured hotels" (
  seed: u32,
) {
  set_time_limit(120s)
  check_history(seed, is_guided: true)
}

fn check_history(seed: u32, is_guided: Bool) {
  var state = new_state(), rng = random.new(seed), was = Site {}
  for _ in 0..15 {
    edit_at_random(edit state, edit rng)
    if is_guided {
      for _ in 0..rng.below(4) { edit_guidance(edit state, edit rng) }
      edit_featured(edit state, edit rng)
    }

    planned = for_site(state)
    after = released(state, planned)
    now = site_of(after)
    expect_right_pages(was, now, state)
    if not is_guided { expect_right_unguided_pages(was, now, state) }
    expect_right_redirects(was, now, state)
    expect_right_preview(was, now, state, planned.changes)
    expect_right_unmet_pins(was, now, state, planned.unmet_pins)
    for city in city_ids { expect_right_verdicts(was, now, state, city) }
    expect_right_fingerprint(state, planned, now, is_guided, edit rng)
    expect planned.live_pages() == now.live.size

    state = after
    expect for_site(state).changes == Changes {}
    was = now
  }
}
