// Who may call each route, and that no caller can break the server.
import server/access_test { Customer }
import server/request_search
import server/scenarios { TestClient, anonymous }
import /src/main { with_server }
import ./helpers/requests { choices_of, demand_of, editor, feature, feed, publisher, release }
import ./sites/lisbon

with scenarios

fn status_of(client: TestClient, route: Str) -> Int {
  (method, path) = route.cut(' ')
  client.call(method, path else panic("a route has a path"), "").status()
}

// Everyone works on the same site, so each "customer" is the same three people.
fn set_up_team(_name: Str) -> Customer {
  lisbon.set_up()
  _ = release()
  expect editor().put("/demand/lisbon", demand_of([(lisbon.pool_page, 50)])).status() == 200
  choices = choices_of(["/pages/lisbon/spa"], [lisbon.quiet_pool_page])
  expect editor().put("/choices/lisbon", choices).status() == 200
  feature("lisbon", ["d", "b"])
  Customer { people: [publisher(), editor(), feed()] }
}

test "each route is closed to strangers and to lower roles" {
  with_server(() => {
    feeds = [
      "GET /cities",
      "PUT /cities/x",
      "DELETE /cities/x",
      "GET /cities/x/hotels",
      "POST /hotels",
      "GET /hotels/x",
      "PUT /hotels/x",
      "DELETE /hotels/x",
    ]
    editors = [
      "GET /filters",
      "PUT /filters/x",
      "DELETE /filters/x",
      "GET /templates",
      "PUT /templates/x",
      "DELETE /templates/x",
      "GET /demand/x",
      "PUT /demand/x",
      "GET /choices/x",
      "PUT /choices/x",
      "GET /featured/x",
      "PUT /featured/x",
      "GET /policy",
      "GET /preview",
      "GET /preview/x",
      "GET /releases",
    ]
    publishers = ["PUT /policy", "POST /releases"]
    for route in feeds[..] + editors[..] + publishers[..] {
      expect status_of(anonymous(), route) == 401
    }

    for route in editors[..] + publishers[..] { expect status_of(feed(), route) == 403 }
    for route in publishers { expect status_of(editor(), route) == 403 }
  })
}

test "no sequence of requests breaks a rule or gets a 500" (seed: request_search.Seed) {
  set_time_limit(5m)
  request_search.run(with_server, seed, set_up_team)
}
