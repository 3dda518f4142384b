import random
import ./hotel { Hotel }
import ./policy { Thresholds }
import ./state { City }
import ./template { Choices, Filter, Template }

test "a plan is refused if it has more addresses than the quota" {
  var state = State {}
  state.templates.put("all", Template { pattern: `Hotels in {city}` })
  for city in ["faro", "porto"] {
    state.cities.put(city, City { name: city })
    for n in 0..8 {
      state.hotels.put("{city}-{n}", Hotel { name: "Inn", city, stars: 3, price: 90, features: [] })
    }
  }

  expect for_site(state, address_quota: 2).editions.size == 2
  expect for_site(state, address_quota: 1) fails error.Error { status: 409, .. }
}

test "a plan can't be saved after another release" {
  var state = State {}
  (first, second) = (for_site(state), for_site(state))
  _ = first.save(edit state, "ann", Moment.epoch())
  expect second.save(edit state, "bo", Moment.epoch()) fails error.Error { status: 409, .. }
  expect state.releases.all().values().map(it => it.publisher) == ["ann"]
}

// The rest of this file checks long random histories against the rules, as a visitor would see
// them. It knows a page only by its address and its hotels' ids, and calls none of the code that
// matches, counts or compares.

// Each live address with its hotels, and each retired one with where it leads.
data Site { live: Map<Text, List<Text>> = Map(), retired: Map<Text, Text?> = Map() }

const city_ids: List<Text> = ["faro", "porto"]
const mood_ids: List<Text> = ["pool", "quiet", "spa"]
const class_ids: List<Text> = ["3-stars-or-more", "4-stars-or-more", "70-or-less"]

fn fits(address: Str, hotel: Hotel) -> Bool {
  parts = address.split('/').list()
  parts[2] == hotel.city and parts[3..].all(part => match part {
    "3-stars-or-more" => hotel.stars >= 3
    "4-stars-or-more" => hotel.stars >= 4
    "70-or-less" => hotel.price <= 70
    else => hotel.features.has(part)
  })
}

fn hotels_at(address: Str, state: State) -> List<Text> {
  state.hotels.all().to_list().filter(((_, hotel)) => fits(address, hotel)).map(((id, _)) => id)
}

fn is_broader(broad: Str, narrow: Str) -> Bool {
  parts = narrow.split('/').list()
  broad.split('/')
    .all(part => parts.has(part) or (part == "3-stars-or-more" and parts.has("4-stars-or-more")))
}

fn overlap_is_over(percent: Int, a: [Text], b: [Text]) -> Bool {
  both = a.count(id => b.has(id))
  100 * both > percent * (a.size + b.count(id => not a.has(id)))
}

fn allowed_addresses(state: State) -> List<Text> {
  var tails = List<Text>()
  if state.templates.has("all") { tails.push("") }
  if state.templates.has("one") { tails.append((mood_ids + class_ids).map(id => "/{id}")) }
  if state.templates.has("two") {
    tails.append(class_ids.flat_map(class => mood_ids.map(mood => "/{class}/{mood}")))
  }

  city_ids.flat_map(city => tails.map(tail => "/pages/{city}{tail}"))
}

fn new_state() -> State {
  var state = State {}
  for city in city_ids { state.cities.put(city, City { name: city }) }
  for id in mood_ids {
    state.filters.put(id, Filter { wording: id, condition: :feature(id) })
  }

  state.filters.put(class_ids[0], Filter { wording: "good", condition: :min_stars(3) })
  state.filters.put(class_ids[1], Filter { wording: "fine", condition: :min_stars(4) })
  state.filters.put(class_ids[2], Filter { wording: "budget", condition: :max_price(70) })
  state
}

fn edit_at_random(edit state: State, edit rng: random.Rng) {
  for _ in 0..rng.below(20) {
    id = "h{rng.below(30)}"
    hotel = Hotel {
      name: "Inn",
      city: city_ids[rng.below(2)],
      stars: 2 + rng.below(4),
      price: 69 + rng.below(3),
      features: mood_ids.filter(_ => rng.below(3) > 0).map(it => it),
    }

    if rng.below(5) == 0 { state.hotels.remove(id) } else { state.hotels.put(id, hotel) }
  }

  (moods, classes): (Choices, Choices) = (mood_ids.map(it => it), class_ids.map(it => it))
  templates = [
    ("all", Template { pattern: `{city}` }),
    ("one", Template { pattern: `{a} {city}`, slots: Map.of_pairs([("a", moods + classes)]) }),
    (
      "two",
      Template { pattern: `{a} {b} {city}`, slots: Map.of_pairs([("a", moods), ("b", classes)]) },
    ),
  ]

  for (id, drafted) in templates {
    if rng.below(6) == 0 { state.templates.remove(id) } else { state.templates.put(id, drafted) }
  }

  if rng.below(4) == 0 {
    exit = Thresholds { min_hotels: 1 + rng.below(3), max_overlap: 40 + 10 * rng.below(7) }
    entry = Thresholds {
      min_hotels: exit.min_hotels + 1 + rng.below(2),
      max_overlap: exit.max_overlap - 10 * rng.below(3),
    }

    state.policy = Policy { entry, exit }
  }
}

fn site_of(planned: Plan) -> Site {
  var site = Site {}
  for city, edition in planned.editions {
    for page in edition.pages {
      site.live[page.search.address(city)] = page.hotels.list().map(at => edition.hotel_ids[at])
    }

    for it in edition.retired {
      site.retired[it.search.address(city)] = edition.address_of(it.destination, city)
    }
  }

  // No address comes twice.
  expect Set.of(site.live.keys() + site.retired.keys()).size
    == planned.editions.values().sum(it => it.pages.size + it.retired.size)
  site
}

fn expect_right_pages(was: Site, now: Site, state: State) {
  allowed = allowed_addresses(state)
  for address, hotels in now.live {
    expect allowed.has(address) and hotels == hotels_at(address, state)
  }

  for address in allowed {
    hotels = hotels_at(address, state)
    was_live = was.live.has(address)
    limits = if was_live { state.policy.exit } else { state.policy.entry }
    has_rival = now.live.any((other, theirs) => {
      other != address
        and (was.live.has(other) or not was_live)
        and overlap_is_over(limits.max_overlap, hotels, theirs)
    })

    expect now.live.has(address) == (hotels.size >= limits.min_hotels and not has_rival)
  }
}

fn expect_right_redirects(was: Site, now: Site, state: State) {
  expect Set.of(now.retired.keys())
    == Set.of((was.live.keys() + was.retired.keys()).filter(it => not now.live.has(it)))
  for address, target in now.retired {
    (hotels, limit) = (hotels_at(address, state), min(max(state.policy.entry.max_overlap, 50), 99))
    equivalents = now.live.keys().filter(it => overlap_is_over(limit, hotels, now.live[it]))
    choices = if equivalents.is_empty() {
      now.live.keys().filter(it => is_broader(it, address))
    } else {
      equivalents
    }

    expect if target is some(live) { choices.has(live) } else { choices.is_empty() }
  }
}

fn expect_right_preview(was: Site, now: Site, changes: Changes) {
  expect changes.added.map(it => it.address) == now.live.keys().filter(it => not was.live.has(it))
  expect changes.retired.map(it => (it.address, it.leads_to))
    == now.retired.keys().filter(it => was.live.has(it)).map(it => (it, now.retired[it]))

  expect changes.redirected.map(it => it.address)
    == now.retired.keys().filter(it => was.retired.has(it) and was.retired[it] != now.retired[it])
}

test "every release in a random history keeps the rules, and releasing again changes nothing" (
  seed: u32,
) {
  set_time_limit(120s)
  var state = new_state(), rng = random.new(seed), was = Site {}
  for _ in 0..15 {
    edit_at_random(edit state, edit rng)
    planned = for_site(state)
    now = site_of(planned)
    expect_right_pages(was, now, state)
    expect_right_redirects(was, now, state)
    expect_right_preview(was, now, planned.changes)

    _ = planned.save(edit state, "someone", Moment.epoch())
    expect for_site(state).changes == Changes {}
    was = now
  }
}
