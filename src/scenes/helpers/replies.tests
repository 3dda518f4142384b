// What the server shows in a scene, as short text that a test can compare.
import server/scenarios { Reply, anonymous }
import ./requests { editor }

// Returns a row for each item of one of the reply's lists: these fields, with spaces between.
pub fn rows(reply: Reply, list: Str, fields: [Str]) -> List<Text> {
  List.filled_by(reply.int_at("{list}.size"), n => {
    fields.map(field => reply.text_at("{list}.{n}.{field}")).join(" ")
  })
}

// Returns one field of each item of a list, with spaces between.
pub fn column(reply: Reply, list: Str, field: Str) -> Text { rows(reply, list, [field]).join(" ") }

// A page's hotels, with a star after each that's featured.
pub fn hotels_of(page: Reply) -> Text {
  rows(page, "hotels.items", ["id", "is_featured"])
    .map(row => row.replace(" true", "*").replace(" false", ""))
    .join(" ")
}

// What a visitor gets: the page's hotels, a redirect, or another status.
pub fn visit(address: Str) -> Text {
  reply = anonymous().get(address)
  match reply.status() {
    200 => hotels_of(reply)
    301 => "-> {reply.header("location")}"
    else => "{reply.status()}"
  }
}

// What a visitor gets who follows a redirect, if there is one.
pub fn followed(target: Str) -> Reply {
  reply = anonymous().get(target)
  if reply.status() == 301 { anonymous().get(reply.header("location")) } else { reply }
}

pub fn live_addresses() -> Text {
  column(anonymous().get("/pages"), "items.0.pages", "address")
}

pub fn preview() -> Reply { editor().get("/preview") }

pub fn additions() -> Text { column(preview(), "added", "address") }

pub fn retirements() -> List<Text> {
  rows(preview(), "retired", ["address", "reason", "outcome", "leads_to"])
}

pub fn unmet_pins() -> List<Text> { rows(preview(), "unmet_pins", ["address", "reason"]) }

pub fn has_no_changes() -> Bool {
  preview().body.ends_with(`"added":[],"retitled":[],"retired":[],"redirected":[]}`)
}

// One field of each combination in a city's preview.
pub fn combinations(city: Str, field: Str) -> Text {
  column(editor().get("/preview/{city}"), "combinations", field)
}

pub fn folded_into(city: Str, combination: Int) -> Text {
  editor().get("/preview/{city}").text_at("combinations.{combination}.folded.into")
}

pub fn featured_list(city: Str) -> Text { editor().get("/featured/{city}").body }

pub fn tag_of(path: Str) -> Text { editor().get(path).header("etag") }
