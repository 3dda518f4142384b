// The stored data, and the rules that every change to it has to pass.
import server/saved_state { Tx }
import server/store
import ./access
import ./edition { Edition }
import ./featured { Featured }
import ./guidance { Choices, Demand, Guidance }
import ./hotel { Hotel }
import ./names { CityName, is_visible }
import ./policy { Policy, default_policy }
import ./selection_rules
import ./template { Filter, Template }

const max_cities = 1_000
const max_hotels = 100_000
const max_hotels_in_city = 10_000
const max_filters = 200
const max_combinations = 1_000
const max_addresses_in_demand = 100_000

pub data City { name: CityName }

pub data Release { at: Moment, publisher: Text, policy: Policy, live_pages: Int }

pub type State {
  pub cities: store.Table<Text, City> = store.Table(),
  pub hotels: store.Table<Text, Hotel, store.InMemory, HotelIndexes> = store.Table(),
  pub filters: store.Table<Text, Filter> = store.Table(),
  pub templates: store.Table<Text, Template> = store.Table(),
  pub policy: Policy = default_policy,

  // By city.
  pub demand: store.Table<Text, Demand> = store.Table(),
  pub choices: store.Table<Text, Choices> = store.Table(),
  pub featured: store.Table<Text, Featured> = store.Table(),

  // Releases are numbered from 1. The editions are those of the latest, by city.
  pub releases: store.Table<Int, Release> = store.Table(),
  pub editions: store.Table<Text, Edition> = store.Table(),
}

pub State is store.Tables

pub fn State.next_release(self) -> Int { @releases.size() + 1 }

pub fn State.edition_of(self, city: Str) -> Edition { @editions.get(city) else Edition.empty() }

pub fn State.demand_in(self, city: Str) -> Demand { @demand.get(city) else Demand {} }
pub fn State.choices_in(self, city: Str) -> Choices { @choices.get(city) else Choices {} }

pub fn State.guidance_in(self, city: Str) -> Guidance {
  Guidance { demand: @demand_in(city), choices: @choices_in(city) }
}

pub fn State.featured_in(self, city: Str) -> Featured {
  @featured.get(city) else Featured { hotels: [] }
}

pub fn State.is_hotel_in(self, id: Str, city: Str) -> Bool {
  @hotels.get(id) is some(hotel) and hotel.city == city
}

pub data HotelIndexes { pub city: store.Index<Text> }

HotelIndexes is store.Indexes<Text, Hotel> {
  fn add_keys(edit self, _id: Text, hotel: Hotel) { @city.add(hotel.city) }
}

pub const database = saved_state.Database<State>.new()

pub State is saved_state.Stored {
  // Breaking a rule that has a message gets 409. Routes rely on those, and don't test them again.
  fn rules(before: State, after: State, edit tx: Tx) {
    // A new table won't compile until it's listed here.
    State {
      cities: _,
      hotels: _,
      filters: _,
      templates: _,
      policy: _,
      demand: _,
      choices: _,
      featured: _,
      releases: _,
      editions: _,
    } = after

    guard_listings(before, after, edit tx)
    guard_drafts(before, after, edit tx)
    guard_rows_by_city(before, after, edit tx)
    guard_demand(before, after, edit tx)
    guard_featured(before, after, edit tx)
    guard_names(before, after, edit tx)
    guard_publishing(before, after, edit tx)

    // These are only proved, since going through a release's pages would keep other writers
    // waiting.
    if not tx.skips_proof {
      proved require saves_pages_by_policy(before, after)
      proved require saves_redirects_on_topic(before, after)
    }
  }
}

fn guard_listings(before: State, after: State, edit tx: Tx) {
  city_exists =
    after.hotels.all_new_values(before.hotels, hotel => hotel.city, city => after.cities.has(city))
  kept_city_exists = tx.keeps_rule("a hotel's city exists", city_exists)
  proved require kept_city_exists

  none_stranded = after.cities.all_changes(before.cities, (id, _, city) => {
    city is not none or after.hotels.count_by(it => it.city, id) == 0
  })

  tx.guard_rule("a city with hotels stays", none_stranded, message: "The city still has hotels.")

  cities_fit = after.cities.size() <= max_cities
  tx.guard_rule("the quota of cities", cities_fit, message: "There are too many cities.")

  hotels_fit = after.hotels.size() <= max_hotels
    and after.hotels.all_new_values(
      before.hotels,
      hotel => hotel.city,
      city => after.hotels.count_by(it => it.city, city) <= max_hotels_in_city,
    )

  tx.guard_rule("the quotas of hotels", hotels_fit, message: "There are too many hotels.")
}

fn guard_drafts(before: State, after: State, edit tx: Tx) {
  filters_fit = after.filters.size() <= max_filters
  tx.guard_rule("the quota of filters", filters_fit, message: "There are too many filters.")

  filters_exist = after.templates.all_new_values(
    before.templates,
    template => template.filter_ids(),
    ids => ids.all(id => after.filters.has(id)),
  )
  tx.guard_rule("a template's filters exist", filters_exist)

  none_in_use = after.filters.all_changes(before.filters, (id, _, filter) => {
    filter is not none or after.templates.all().values().all(it => not it.filter_ids().has(id))
  })

  tx.guard_rule("a filter in use stays", none_in_use, message: "A template uses the filter.")

  combinations_fit = after.templates.all_changes(before.templates, (_, _, _) => {
    after.templates.all().values().sum(it => it.combination_count()) <= max_combinations
  })

  tx.guard_rule(
    "the quota of combinations",
    combinations_fit,
    message: "The templates allow too many combinations.",
  )
}

// A city's row needs its city. Deleting a city drops its demand and its featured list, so no
// request can strand those. It doesn't drop its choices, and so it's refused while there are any.
fn guard_rows_by_city(before: State, after: State, edit tx: Tx) {
  cities_exist = are_saved_for_cities(before.demand, after.demand, after)
    and are_saved_for_cities(before.choices, after.choices, after)
    and are_saved_for_cities(before.featured, after.featured, after)

  kept_cities_exist = tx.keeps_rule("a city's row is saved only if the city exists", cities_exist)
  proved require kept_cities_exist

  are_dropped =
    not strands(after.demand, before, after) and not strands(after.featured, before, after)
  kept_are_dropped = tx.keeps_rule("a city's demand and featured list go with it", are_dropped)
  proved require kept_are_dropped

  tx.guard_rule(
    "a city with choices stays",
    not strands(after.choices, before, after),
    message: "The city still has pins or blocks.",
  )
}

fn are_saved_for_cities<V: Copy + Equal + Owned>(
  was: store.Table<Text, V>,
  rows: store.Table<Text, V>,
  after: State,
) -> Bool {
  rows.all_changes(was, (city, _, row) => row is none or after.cities.has(city))
}

// Whether a city was deleted that still has one of these rows.
fn strands<V: Copy + Owned>(rows: store.Table<Text, V>, before: State, after: State) -> Bool {
  not after.cities.all_changes(
    before.cities,
    (city, _, now) => now is not none or not rows.has(city),
  )
}

fn guard_demand(before: State, after: State, edit tx: Tx) {
  demand_fits = after.demand.total_change(before.demand, it => it.searches.size) <= 0
    or after.demand.all().map(row => row.read(it => it.searches.size)).sum()
      <= max_addresses_in_demand

  tx.guard_rule(
    "the quota of demand",
    demand_fits,
    message: "Demand is listed for too many addresses.",
  )
}

fn guard_featured(before: State, after: State, edit tx: Tx) {
  are_local = after.featured.all_changes(before.featured, (city, _, now) => {
    now is not some(list) or list.hotels.all(id => after.is_hotel_in(id, city))
  })

  kept_are_local = tx.keeps_rule("a new featured list has only its city's hotels", are_local)
  proved require kept_are_local
}

fn guard_names(before: State, after: State, edit tx: Tx) {
  are_visible = after.cities.all_new_values(before.cities, city => city.name, it => is_visible(it))
    and after.hotels.all_new_values(before.hotels, hotel => hotel.name, it => is_visible(it))
    and after.filters.all_new_values(before.filters, filter => filter.wording, it => is_visible(it))

  kept_are_visible = tx.keeps_rule("a new name or wording is visible", are_visible)
  proved require kept_are_visible
}

fn guard_publishing(before: State, after: State, edit tx: Tx) {
  is_release = after.releases.size() > before.releases.size()
  by_publisher =
    tx.role >= access.publisher_role or (not is_release and after.policy == before.policy)
  tx.guard_rule("only a publisher releases, or sets the policy", by_publisher)

  policy_has_gaps = after.policy == before.policy or after.policy.has_gaps()
  kept_policy_has_gaps = tx.keeps_rule("a new policy has gaps", policy_has_gaps)
  proved require kept_policy_has_gaps

  only_released = after.editions.all_changes(
    before.editions,
    (_, _, edition) => is_release and edition is not none,
  )
  kept_only_released =
    tx.keeps_rule("an edition changes only in a release, and is never removed", only_released)
  proved require kept_only_released

  none_forgotten = after.editions.all_changes(before.editions, (_, was, now) => {
    was is not some(earlier) or (now is some(later) and later.has_addresses_of(earlier))
  })

  tx.guard_rule("a published address is never forgotten", none_forgotten)

  history_is_fixed = after.releases.all_old_rows(before.releases, _ => false)
  kept_history_is_fixed = tx.keeps_rule("a past release never changes", history_is_fixed)
  proved require kept_history_is_fixed
}

// An edition that's saved keeps to the overlap limit and the budget that are recorded with its
// release.
spec fn saves_pages_by_policy(before: State, after: State) -> Bool {
  every city: Text {
    identical(after.editions.row(city), before.editions.row(city))
      or (after.editions.row(city) is some(edition)
        and after.releases.row(before.releases.size() + 1) is some(release)
        and selection_rules.are_distinct(edition.pages, release.policy.exit.max_overlap)
        and release.policy.allows_pages(edition.pages.size))
  }
}

// An edition that's left as it was may be older than this rule.
spec fn saves_redirects_on_topic(before: State, after: State) -> Bool {
  every city: Text {
    identical(after.editions.row(city), before.editions.row(city))
      or (after.editions.row(city) is some(edition) and edition.redirects_stay_on_topic())
  }
}
