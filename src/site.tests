// These check a page's batches against a plain reading of the rules, while hotels change and
// releases are made. The model calls none of the code that matches or orders hotels.
import random
import ./featured { Featured }
import ./hotel { Hotel }
import ./plan
import ./policy { Policy, Thresholds }
import ./state { City }
import ./template { Filter, Template }

const hotel_count = 16

// `released` has the ids that the page for Faro's pools had at the last release.
data World { state: State, released: List<Text> = [] }

fn World.new(edit rng: random.Rng) -> World {
  var state = State {}
  for city in ["faro", "porto"] { state.cities.put(city, City { name: city }) }
  state.filters.put("pool", Filter { wording: "pools", condition: :feature("pool") })
  slots = Map<Text, template.SlotFilters>.of_pairs([("a", ["pool"])])
  state.templates.put("with", Template { pattern: `{a} in {city}`, slots })
  state.policy = Policy {
    entry: Thresholds { min_hotels: 2, max_overlap: 100 },
    exit: Thresholds { min_hotels: 1, max_overlap: 100 },
  }

  // These two are never edited, which keeps the page live.
  for id in ["a", "z"] { state.hotels.put(id, inn("faro", has_pool: true)) }
  var world = World { state }
  for _ in 0..2 * hotel_count { world.edit_hotel(edit rng) }
  world.release()
  world
}

fn inn(city: Str, has_pool: Bool) -> Hotel {
  Hotel { name: "Inn", city, stars: 3, price: 90, features: if has_pool { ["pool"] } else { [] } }
}

fn World.edit_hotel(edit self, edit rng: random.Rng) {
  id = "h{rng.below(hotel_count)}"
  match rng.below(8) {
    0 => @state.hotels.remove(id)
    1 => @state.hotels.put(id, inn("porto", has_pool: true))
    2 => @state.hotels.put(id, inn("faro", has_pool: false))
    else => @state.hotels.put(id, inn("faro", has_pool: true))
  }
}

fn World.release(edit self) {
  _ = plan.for_site(@state).save(edit @state, "ann", Moment.epoch())
  @released = @fitting()
}

fn World.fitting(self) -> List<Text> {
  @state.hotels.all()
    .to_list()
    .filter(((_, hotel)) => hotel.city == "faro" and hotel.features.has("pool"))
    .map(((id, _)) => id)
}

// Returns the new list.
fn World.feature(edit self, edit rng: random.Rng) -> List<Text> {
  var ids = @state.hotels.all_with_key(it => it.city, "faro").keys()
  rng.shuffle(edit ids)
  ids.truncate(rng.below(11))
  @state.featured.put("faro", Featured { hotels: ids.map(it => it) })
  ids
}

// The whole page, in order.
fn World.plain_page(self, list: [Text]) -> List<Text> {
  shown = @fitting().filter(id => @released.has(id))
  list.filter(id => shown.has(id)) + shown.filter(id => not list.has(id)).sorted()
}

fn World.batch(self, from: Str, limit: paging.PageSize) -> Batch<PageHotel> {
  pools = Search { conditions: [:feature("pool")] }
  found = answer(@state, "faro", @state.edition_of("faro"), pools, Wanted { from, limit })
  :live(reply) = found else panic("the page is live")
  reply.hotels
}

test "a page's batches are the featured hotels and then the others, at any limit" (seed: u32) {
  var rng = random.new(seed), world = World(edit rng)
  for _ in 0..rng.below(6) { world.edit_hotel(edit rng) }
  list = world.feature(edit rng)
  for _ in 0..rng.below(6) { world.edit_hotel(edit rng) }

  whole = world.plain_page(list)
  for limit in 1..=whole.size + 1 {
    var from: Text? = ""
    for expected in whole.chunks(limit) {
      batch = world.batch(from else panic("`next` ran out early"), limit)
      expect batch.items.map(it => (Text(it.id), it.is_featured))
        == expected.map(id => (id, list.has(id)))
      from = batch.next
    }

    expect from is none
  }
}

test "through edits and releases, `next` repeats no hotel and misses none that stays" (seed: u32) {
  var rng = random.new(seed), world = World(edit rng)
  list = world.feature(edit rng)
  var seen = List<Text>(), staying = world.plain_page(list), from = ""
  loop {
    batch = world.batch(from, 1 + rng.below(3))
    for it in batch.items {
      expect not seen.has(it.id) and world.plain_page(list).has(it.id)
      seen.push(it.id)
    }

    from = batch.next else break
    for _ in 0..rng.below(4) { world.edit_hotel(edit rng) }
    if rng.below(3) == 0 { world.release() }
    staying.retain(id => world.plain_page(list).has(id))
  }

  expect seen.filter(id => staying.has(id)) == staying
}
