// The routes by which editors guide a city's selection. The public sees nothing until a release.
import error
import json { Json }
import server/http { Request, Response }
import server/verbs { Verbs }
import ./access { Editor }
import ./etags
import ./guidance { Choices, Demand, MonthlySearches }
import ./names { Slug }
import ./search { Search }
import ./state { database }
import ./template { max_slots }

pub fn add_routes(edit router: http.Router<Text>) {
  router.read("GET /demand/:id", show_demand)

  // The longest addresses come to 225 KB, and a client may escape any of their characters.
  router.with(http.Options { max_body: 2_000_000 }, group => {
    group.write("PUT /demand/:id", put_demand)
  })

  router.read("GET /choices/:id", show_choices)
  router.write("PUT /choices/:id", put_choices)
}

// Fails unless a page of the city could have this address.
fn search_at(address: Str, city: Str, field: Str) -> Search {
  Search.from_address(address, city, max_conditions: max_slots) else fail error.with_field(
    error.bad_request("has an address that no page of the city could have"),
    field,
  )
}

type SearchesByAddress = Map<Text, MonthlySearches> where it.size <= 1_000, "may list at most 1,000"
data DemandBody is Json { searches: SearchesByAddress }

fn DemandBody.of(demand: Demand, city: Str) -> DemandBody {
  pairs = demand.searches.map((search, count) => (search.address(city), count))
  DemandBody { searches: Map.of_pairs(pairs.sorted()) }
}

fn show_demand(_: Editor, request: Request, id: Slug) -> DemandBody {
  database.read(request, state => {
    if not state.cities.has(id) { fail error.not_found() }
    DemandBody.of(state.demand_in(id), id)
  })
}

fn put_demand(editor: Editor, request: Request, id: Slug, body: DemandBody) -> Response {
  database.write(request, editor.caller, (state, _) => {
    if not state.cities.has(id) { fail error.not_found() }
    pairs = body.searches.map((address, count) => (search_at(address, id, "searches"), count))
    demand = Demand { searches: Map.of_pairs(pairs) }
    state.demand.put(id, demand)
    http.json_of(200, DemandBody.of(demand, id))
  })
}

data ChoicesBody is Json { pinned: List<Text>, blocked: List<Text> }
  where pinned.size + blocked.size <= 100
      and Set.of(pinned + blocked).size == pinned.size + blocked.size,
    "may list at most 100 addresses in all, and none twice"

fn ChoicesBody.of(choices: Choices, city: Str) -> ChoicesBody {
  ChoicesBody {
    pinned: choices.pinned.map(it => it.address(city)).sorted(),
    blocked: choices.blocked.map(it => it.address(city)).sorted(),
  }
}

fn show_choices(_: Editor, request: Request, id: Slug) -> Response {
  database.read(request, state => {
    if not state.cities.has(id) { fail error.not_found() }
    etags.tagged_reply(ChoicesBody.of(state.choices_in(id), id))
  })
}

fn put_choices(editor: Editor, request: Request, id: Slug, body: ChoicesBody) -> Response {
  database.write(request, editor.caller, (state, _) => {
    if not state.cities.has(id) { fail error.not_found() }
    etags.check_if_match(request, ChoicesBody.of(state.choices_in(id), id))
    choices = Choices {
      pinned: Set.of(body.pinned.map(address => search_at(address, id, "pinned"))),
      blocked: body.blocked.map(address => search_at(address, id, "blocked")),
    }

    // A city can be deleted only while it has no row here.
    if choices.is_empty() { state.choices.remove(id) } else { state.choices.put(id, choices) }
    http.json_of(200, ChoicesBody.of(choices, id))
  })
}
