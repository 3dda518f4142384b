// The routes for deciding what goes live.
import server/http { Request, Response }
import server/verbs { Verbs }
import ./access { Editor, Publisher }
import ./policy { Policy }
import ./state { database }

pub fn add_routes(edit router: http.Router<Text>) {
  router.read("GET /policy", show_policy)

  // allow(mass-assignment): a publisher sets all of the policy.
  router.write("PUT /policy", put_policy)
}

fn show_policy(_: Editor) -> Policy { database.state().policy }

fn put_policy(publisher: Publisher, request: Request, policy: Policy) -> Response {
  database.write(request, publisher.caller, (state, _) => {
    state.policy = policy
    http.json_of(200, policy)
  })
}
