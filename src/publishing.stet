// The routes for deciding what goes live.
import error
import format { Flat }
import json { Json }
import server/http { Attempt, Request, Response }
import server/verbs { Verbs }
import ./access { Editor, Publisher }
import ./changes { Changes }
import ./names { Slug }
import ./paging { Batch, Wanted }
import ./plan { Plan, UnmetPin }
import ./policy { Policy }
import ./state { database, Release, State }
import ./verdicts { Verdict }

pub fn add_routes(edit router: http.Router<Text>) {
  router.read("GET /policy", show_policy)

  // allow(mass-assignment): a publisher may set all of the policy.
  router.write("PUT /policy", put_policy)
  router.read("GET /releases", list_releases)

  // These work out a selection, which takes seconds on a large site.
  router.with(http.Options { time_limit: 120s, cpu: 5s, memory: 1 << 30, slow: :finish }, group => {
    group.read("GET /preview", preview)
    group.read("GET /preview/:city", preview_city)
    group.write("POST /releases", release)
  })
}

fn show_policy(_: Editor) -> Policy { database.state().policy }

// Leaving out `max_pages` keeps the budget, and a null removes it. A Policy has none for both, so
// this looks at the body's JSON too.
fn put_policy(
  publisher: Publisher,
  request: Request,
  body: http.Later<json.Doc>,
  sent: Policy,
) -> Response {
  sets_budget = body.read().root().get("max_pages") is not none
  database.write(request, publisher.caller, (state, _) => {
    policy = if sets_budget { sent } else { Policy { ..sent, max_pages: state.policy.max_pages } }
    if not policy.has_gaps() {
      fail error.bad_request("must allow less overlap at entry than at exit, unless both are 100")
    }

    state.policy = policy
    http.json_of(200, policy)
  })
}

data Preview is Json {
  fingerprint: Text,
  release: Int,
  live_pages: Int,
  unmet_pins: List<UnmetPin>,
  changes: Flat<Changes>,
}

fn preview(_: Editor, request: Request) -> Response {
  database.read(request, state => {
    planned = plan.for_site(state)
    http.json_of(200, Preview {
      fingerprint: planned.fingerprint(),
      release: planned.number,
      live_pages: planned.live_pages(),
      unmet_pins: planned.unmet_pins,
      changes: Flat(planned.changes),
    })
  })
}

data CityPreview is Json { combinations: List<Verdict> }

fn preview_city(_: Editor, request: Request, city: Slug) -> CityPreview {
  database.read(request, state => {
    if not state.cities.has(city) { fail error.not_found() }
    planned = plan.for_city(state, plan.drafted(state), city)
    CityPreview { combinations: verdicts.explain(planned, city) }
  })
}

data ReleaseReply is Json {
  number: Int,
  at: Moment,
  publisher: Text,
  policy: Policy,
  live_pages: Int,
}

fn ReleaseReply.of(number: Int, row: Release) -> ReleaseReply {
  ReleaseReply {
    number,
    at: row.at,
    publisher: row.publisher,
    policy: row.policy,
    live_pages: row.live_pages,
  }
}

fn list_releases(_: Editor, request: Request, wanted: Wanted) -> Batch<ReleaseReply> {
  database.read(request, state => {
    page = state.releases.all()
      .reversed()
      .page(wanted.from, wanted.limit, (number, row) => ReleaseReply.of(number, row))
    Batch { items: page.items, next: page.next }
  })
}

// With a preview's fingerprint, the release is refused unless it would make just those changes.
data Approval { fingerprint: Text? }
Approval is Json { null_is_none = false }

fn approved_plan(state: State, approval: Approval) -> Plan {
  claim if succeeds and approval.fingerprint is some(previewed) {
    previewed == result.changes.fingerprint(state.next_release(), state.policy)
  }

  planned = plan.for_site(state)
  if approval.fingerprint is some(previewed) and previewed != planned.fingerprint() {
    fail error.conflict("the selection has changed since that preview", code: "stale_preview")
  }

  planned
}

// Planning is slow, so it's done before the change, while other writes go on. A listing or a draft
// that's edited meanwhile counts as edited just after the release.
fn release(publisher: Publisher, request: Request, approval: Approval) -> Response {
  attempt: Attempt<Frozen<Plan>> = database.read(request, state => {
    Attempt.passed(Frozen.of(approved_plan(state, approval))) catch refusal { :refused(refusal) }
  })

  database.write(request, publisher.caller, (state, tx) => {
    // Refusing only in here lets a retry with the same idempotency key get its first reply.
    planned = attempt.to_response()
    row = planned.save(edit state, tx.user_id, tx.now)
    http.json_of(201, ReleaseReply.of(planned.number, row))
  })
}
