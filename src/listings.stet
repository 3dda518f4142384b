// The routes for cities and their hotels.
import json { Json }
import server/http { Request, Response }
import server/verbs { Verbs }
import ./access { Feed }
import ./names { CityName, Slug }
import ./state { database, City }

pub fn add_routes(edit router: http.Router<Text>) { router.write("PUT /cities/:id", put_city) }

data CityBody is Json { name: CityName }
data CityReply is Json { id: Text, name: Text }

fn put_city(feed: Feed, request: Request, id: Slug, body: CityBody) -> Response {
  database.write(request, feed.caller, (state, _) => {
    state.cities.put(id, City { name: body.name })
    http.json_of(200, CityReply { id, name: body.name })
  })
}
