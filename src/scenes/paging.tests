// Reading a long list in batches, by `limit` and `next`.
import random
import server/scenarios { anonymous }
import /src/main { with_server }
import ./helpers/replies { column, featured_list, followed, hotels_of, visit }
import ./helpers/requests {
  choose, editor, feature, feed, list_of, put_city, put_hotel, put_hotels, release,
}
import ./sites/faro
import ./sites/lisbon

with scenarios

// Follows `next` until it's null.
fn batches(address: Str, limit: Int, from: Str = "") -> List<Text> {
  reply = followed("{address}?limit={limit}&from={from}")
  if reply.json_at("hotels.next") == "null" { return [hotels_of(reply)] }
  [hotels_of(reply)] + batches(address, limit, reply.text_at("hotels.next"))
}

fn in_pairs(ids: [Text]) -> List<Text> { ids.chunks(2).map(pair => pair.join(" ")) }

test "a page's hotels come in batches" {
  with_server(() => {
    lisbon.set_up()
    _ = release()
    expect visit("{lisbon.pool_page}?limit=2") == "a b"
      and visit("{lisbon.pool_page}?from=b&limit=2") == "c d"
    expect anonymous().get("{lisbon.pool_page}?limit=2").text_at("hotels.next") == "b"
    expect anonymous().get("{lisbon.pool_page}?from=b&limit=3").json_at("hotels.next") == "null"
  })
}

test "the list of pages and the list of releases come in batches" {
  with_server(() => {
    lisbon.set_up()
    _ = release()
    put_city("porto", "Porto")
    for id in ["x", "y", "z"] { put_hotel("porto", id, []) }
    _ = release()

    first = anonymous().get("/pages?limit=1")
    expect column(first, "items", "city") == "lisbon"
    expect anonymous().get("/pages?from={first.text_at("next")}").body
      == `{"items":[{"city":"porto","pages":[{"address":"/pages/porto","title":"Hotels in Porto"}]}],`
        + `"next":null}`

    latest = editor().get("/releases?limit=1")
    expect column(latest, "items", "number") == "2"
    expect column(editor().get("/releases?from={latest.text_at("next")}"), "items", "number") == "1"
  })
}

test "featured hotels count toward the limit, and `next` leads on from them" {
  with_server(() => {
    faro.set_up_and_release()
    feature("faro", ["h10", "h02", "h07"])
    expect batches(faro.pool_page, 2) == ["h10* h02*", "h07* h01", "h03 h04", "h05 h06", "h08 h09"]
    expect batches(faro.pool_page, 3) == ["h10* h02* h07*", "h01 h03 h04", "h05 h06 h08", "h09"]

    feature("faro", "h10 h09 h08 h07 h06 h05 h04 h03 h02 h01".words().list())
    expect batches(faro.pool_page, 5) == ["h10* h09* h08* h07* h06*", "h05* h04* h03* h02* h01*"]
  })
}

test "`next` still leads on from a featured hotel that's deleted" {
  with_server(() => {
    faro.set_up_and_release()
    feature("faro", ["h10", "h02", "h07"])
    next = anonymous().get("{faro.pool_page}?limit=2").text_at("hotels.next")
    expect feed().delete("/hotels/h02").status() == 204

    // A release forgets the hotel, but the list doesn't.
    for _ in 0..2 {
      expect batches(faro.pool_page, 2, next) == ["h07* h01", "h03 h04", "h05 h06", "h08 h09"]
      expect visit("{faro.pool_page}?limit=2") == "h10* h07*"
      expect featured_list("faro") == list_of(["h10", "h02", "h07"])
      _ = release()
    }
  })
}

test "`next` leads on from where its hotel now stands, if the featured list changes" {
  with_server(() => {
    faro.set_up_and_release()
    feature("faro", ["h09"])
    first = anonymous().get("{faro.pool_page}?limit=1")
    expect hotels_of(first) == "h09*" and first.text_at("hotels.next") == "h09"
    expect visit("{faro.pool_page}?from=h09") == "h01 h02 h03 h04 h05 h06 h07 h08 h10"

    feature("faro", [])
    rest = anonymous().get("{faro.pool_page}?from=h09")
    expect hotels_of(rest) == "h10" and rest.json_at("hotels.next") == "null"
  })
}

test "paging carries on at an address that has come to redirect" {
  with_server(() => {
    faro.set_up_and_release()
    put_hotels("faro", 60, [("pool", 1, 10)])
    _ = release()
    expect visit("{faro.pool_page}?limit=2") == "h01 h02"

    faro.retire_pool_page()
    ids = List.filled_by(60, n => "h{(n + 1).zero_pad(2)}")
    expect visit("{faro.pool_page}?limit=2&from=h02") == "-> {faro.city_page}?limit=2&from=h02"
    expect batches(faro.pool_page, 2, "h02") == in_pairs(ids[2..])

    feature("faro", ["h09", "h03"])
    expect batches(faro.pool_page, 2)
      == ["h09* h03*"] + in_pairs(ids.filter(id => id != "h09" and id != "h03"))
  })
}

// Both pages come to list just h01 to h10, so pinning either one retires the other.
test "`next` lists each hotel once and ends, while its address retires and comes back" (seed: u32) {
  with_server(() => {
    var rng = random.new(seed), seen = List<Text>(), from = ""
    faro.set_up_and_release()
    ids = faro.hotels_with_pools.words().map(it => Text(it))
    featured = ids.reversed().filter(_ => rng.below(3) == 0)
    feature("faro", featured.map(it => it[..]))
    for n in 11..=20 { expect feed().delete("/hotels/h{n}").status() == 204 }

    loop {
      is_live = rng.below(2) == 0
      choose("faro", if is_live { [faro.pool_page] } else { [faro.city_page] })
      _ = release()
      expect anonymous().get(faro.pool_page).status() == if is_live { 200 } else { 301 }

      limit = 1 + rng.below(4)
      reply = followed("{faro.pool_page}?from={from}&limit={limit}")
      expected = (featured + ids.filter(id => not featured.has(id)))[seen.size..].first_items(limit)
      expect column(reply, "hotels.items", "id") == expected.join(" ")
      seen.extend(expected)
      if reply.json_at("hotels.next") == "null" { break }
      from = reply.text_at("hotels.next")
    }

    expect seen.size == ids.size
  })
}
