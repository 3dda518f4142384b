// The routes by which editors feature a city's hotels. A new list needs no release.
import error
import server/http { Request, Response }
import server/verbs { Verbs }
import ./access { Editor }
import ./etags
import ./featured { Featured }
import ./names { Slug }
import ./state { database }

pub fn add_routes(edit router: http.Router<Text>) {
  router.read("GET /featured/:id", show_featured)

  // allow(mass-assignment): an editor sets the whole list.
  router.write("PUT /featured/:id", put_featured)
}

fn show_featured(_: Editor, request: Request, id: Slug) -> Response {
  database.read(request, state => {
    if not state.cities.has(id) { fail error.not_found() }
    etags.tagged_reply(state.featured_in(id))
  })
}

fn put_featured(editor: Editor, request: Request, id: Slug, featured: Featured) -> Response {
  database.write(request, editor.caller, (state, _) => {
    if not state.cities.has(id) { fail error.not_found() }
    etags.check_if_match(request, state.featured_in(id))
    if featured.hotels.find_where(hotel_id => not state.is_hotel_in(hotel_id, id)) is some(at) {
      unknown = error.new(422, "isn't a hotel in this city", code: "unknown_hotel")
      fail error.with_field(unknown, "hotels[{at}]")
    }

    state.featured.put(id, featured)
    http.json_of(200, featured)
  })
}
