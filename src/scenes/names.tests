// Which characters a name or a wording may have.
import json
import server/scenarios { Reply, anonymous, power_loss, start }
import /src/main { with_server }
import ./helpers/requests { editor, feed, put_city, put_with_template, release }

with scenarios

fn send_city_name(name: Str) -> Reply {
  feed().put("/cities/named", json.object().put("name", name).finish())
}

fn send_hotel_name(name: Str) -> Reply {
  put_city("haifa", "Haifa")
  hotel = `{"name":` + json.quote(name) + `,"city":"haifa","stars":3,"price":90,"features":[]}`
  feed().put("/hotels/named", hotel)
}

fn send_wording(wording: Str) -> Reply {
  filter = `{"wording":` + json.quote(wording) + `,"condition":{"min_stars":3}}`
  editor().put("/filters/named", filter)
}

// Imports the hotel "first", which is in order, and the hotel "second" with this name.
fn import_with_name(name: Str) -> Reply {
  put_city("haifa", "Haifa")
  rest = `,"city":"haifa","stars":3,"price":90,"features":[]}`
  (first, second) = (`{"id":"first","name":"Inn"`, `{"id":"second","name":` + json.quote(name))
  feed().post("/hotels", `{"hotels":[` + first + rest + "," + second + rest + "]}")
}

// A text of this many bytes, which starts and ends with the mark.
fn between(mark: Str, size: Int) -> Text { mark + "x".repeat(size - 2 * mark.size) + mark }

test "an import may have a name with a direction mark, but not one that overrides direction" {
  with_server(() => {
    expect import_with_name("מלון דן\u{202E}").status() == 400
    for id in ["first", "second"] { expect feed().get("/hotels/{id}").status() == 404 }

    expect import_with_name("מלון דן\u{200F}").status() == 204
    expect feed().get("/hotels/first").status() == 200
    expect feed().get("/hotels/second").text_at("name") == "מלון דן\u{200F}"
  })
}

test "direction marks count toward the limits, and reach the public as they were sent" {
  with_server(() => {
    for mark in ["\u{200E}", "\u{200F}", "\u{61C}"] {
      (city, hotel, wording) = (between(mark, 60), between(mark, 120), between(mark, 40))
      expect send_city_name(between(mark, 61)).status() == 400
      expect send_hotel_name(between(mark, 121)).status() == 400
      expect send_wording(between(mark, 41)).status() == 400
      expect send_city_name(city).text_at("name") == city
      expect send_hotel_name(hotel).text_at("name") == hotel
      expect send_wording(wording).text_at("wording") == wording

      listing =
        feed().get("/hotels/named").body.replace(`"id":"named",`, "").replace("haifa", "named")
      for n in 0..8 { expect feed().put("/hotels/h{n}", listing).status() == 200 }
      put_with_template(["named"])
      _ = release()
      power_loss()
      start([])
      page = anonymous().get("/pages/named/3-stars-or-more")
      expect page.text_at("title") == "Hotels with {wording} in {city}"
      expect page.text_at("hotels.items.0.name") == hotel
    }
  })
}

test "a name or a wording has to show something" {
  with_server(() => {
    for text in ["\u{A0}", "\u{3000}", "\u{200B}\u{200F}"] {
      replies = [
        send_city_name(text),
        send_hotel_name(text),
        send_wording(text),
        import_with_name(text),
      ]
      expect replies.map(it => it.status()) == [400, 400, 400, 400]
      expect replies.map(it => it.text_at("field")) == ["name", "name", "wording", "hotels[1].name"]
      expect feed().get("/hotels/first").status() == 404
    }

    for text in ["sea\u{A0}view", "★★★★"] {
      expect send_city_name(text).text_at("name") == text
      expect send_hotel_name(text).text_at("name") == text
      expect send_wording(text).text_at("wording") == text
      expect import_with_name(text).status() == 204
    }
  })
}
