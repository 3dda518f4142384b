// The ETag and If-Match that keep an editor from undoing what another has saved.
import json
import random
import tasks
import server/scenarios { power_loss, start }
import /src/main { with_server }
import ./helpers/replies { featured_list, tag_of, visit }
import ./helpers/requests { choices_of, choose, editor, list_of, no_demand, put_if, release }
import ./sites/faro
import ./sites/lisbon

with scenarios

const faro_choices = "/choices/faro"

const faro_featured = "/featured/faro"

// Some of these differ only in their order, or in whether an address is pinned or blocked.
fn contents_for(path: Str) -> List<Text> {
  if path == faro_featured {
    return [list_of([]), list_of(["h01"]), list_of(["h01", "h02"]), list_of(["h02", "h01"])]
  }

  [
    choices_of(),
    choices_of([faro.city_page]),
    choices_of([], [faro.city_page]),
    choices_of([faro.city_page], [faro.pool_page]),
  ]
}

// Adds an item to one of the reply's lists as README.md says to, and starts again on a 412.
fn add_to_list(path: Str, list: Str, item: Str) {
  read = editor().get(path)
  items = json.decode<List<Text>>(read.json_at(list)) + [item]
  body = read.body.replace(
    `"` + list + `":` + read.json_at(list),
    `"` + list + `":` + json.encode(items),
  )
  status = put_if(read.header("etag"), path, body)
  if status == 412 { add_to_list(path, list, item) } else { expect status == 200 }
}

test "choices that are sent with a tag that matches nothing don't undo a block" {
  with_server(() => {
    faro.set_up_and_release()
    choose("faro", blocked: [faro.pool_page])
    expect put_if(`"nothing"`, faro_choices, choices_of([faro.city_page])) == 412
    _ = release()
    expect visit(faro.pool_page) == "-> {faro.city_page}"
  })
}

test "of two editors who read the same choices, the second has to read them again" {
  with_server(() => {
    faro.set_up_and_release()
    (first, block) = (tag_of(faro_choices), choices_of(blocked: [faro.pool_page]))
    expect put_if(first, faro_choices, block) == 200
    expect put_if(first, faro_choices, choices_of([faro.city_page])) == 412
    expect editor().get(faro_choices).body == block

    second = tag_of(faro_choices)
    expect second != first
    _ = release()
    expect editor().put("/choices/porto", choices_of([faro.porto_page])).status() == 200
    power_loss()
    start([])
    expect tag_of(faro_choices) == second

    expect put_if(second, faro_choices, choices_of([faro.city_page], [faro.pool_page])) == 200
    expect put_if("*", faro_choices, block) == 200
    choose("faro")
  })
}

test "of ten featured lists that are sent at once with one tag, one is saved and can be retried" {
  with_server(() => {
    faro.set_up_and_release()
    (tag, lists) = (tag_of(faro_featured), faro.hotels_with_pools.words().map(id => list_of([id])))
    clients = List.filled_by(10, n => editor().with_header("idempotency-key", "k{n}"))
    statuses = tasks.map_index(10, n => put_if(tag, faro_featured, lists[n], clients[n]))
    expect statuses.sorted() == [200] + List.filled(9, 412)

    winner = statuses.find(200) else panic("one was saved")
    expect featured_list("faro") == lists[winner]
    expect put_if(tag, faro_featured, lists[winner], clients[winner]) == 200
  })
}

test "a write with a tag replaces just the contents that were read with it" (seed: u32) {
  with_server(() => {
    faro.set_up_and_release()
    paths = [faro_choices, faro_featured]
    var rng = random.new(seed), saved = paths.map(path => contents_for(path)[0])
    var reads = paths.map(path => List.filled(1, editor().get(path)))
    for _ in 0..30 {
      at = rng.below(2)
      (earlier, sent) =
        (reads[at][rng.below(reads[at].size)], contents_for(paths[at])[rng.below(4)])
      is_current = earlier.body == saved[at]
      expect put_if(earlier.header("etag"), paths[at], sent) == if is_current { 200 } else { 412 }
      if is_current { saved[at] = sent }
      if rng.below(3) == 0 { faro.edit_something_else(edit rng) }

      now = editor().get(paths[at])
      expect now.body == saved[at]
      expect reads[at].all(it => (it.header("etag") == now.header("etag")) == (it.body == now.body))
      reads[at].push(now)
    }
  })
}

test "when editors add to the same list at once with its tag, no addition is lost" {
  with_server(() => {
    lisbon.set_up()
    (path, list, items) = each(
      ("/choices/lisbon", "blocked", [lisbon.city_page, lisbon.pool_page, lisbon.quiet_pool_page]),
      ("/featured/lisbon", "hotels", ["a", "b", "c"]),
    )

    simulate(only: [], () => {
      _ = tasks.map_index(3, n => add_to_list(path, list, items[n]))
    })

    expect json.decode<List<Text>>(editor().get(path).json_at(list)).sorted()
      == items.map(it => Text(it))
  })
}

test "If-Match has to name the whole current tag, and no other condition stops a write" {
  with_server(() => {
    faro.set_up_and_release()
    for path in [faro_choices, faro_featured] {
      (tag, empty, other) = (tag_of(path), contents_for(path)[0], contents_for(path)[1])
      for wrong in [" ", `""`, `"*"`, "W/{tag}", tag.replace(`"`, ""), tag[..9] + `"`, `"a", "b"`] {
        expect put_if(wrong, path, other) == 412 and editor().get(path).body == empty
      }

      expect put_if(`"a", ` + tag, path, empty) == 200
      for (name, value) in [("if-none-match", "*"), ("if-unmodified-since", "never")] {
        expect editor().with_header(name, value).put(path, other).status() == 200
      }

      expect put_if(tag, path.replace("faro", "braga"), empty) == 404
    }

    expect put_if(`"stale"`, faro_featured, list_of(["p01"])) == 412
    expect put_if(`"stale"`, "/demand/faro", no_demand) == 200
  })
}

test "a stale tag is refused after a bad body and before a bad address, until it's good again" {
  with_server(() => {
    faro.set_up_and_release()
    old_tag = tag_of(faro_choices)
    reply = editor().put(faro_choices, choices_of(blocked: [faro.pool_page]))
    expect reply.status() == 200 and not reply.header_text.lower_ascii().contains("etag")

    foreign = `{"pinned":["/pages/porto"],"blocked":[]}`
    expect put_if(old_tag, faro_choices, `{"pinned":[]}`) == 400
    expect put_if(old_tag, faro_choices, foreign) == 412
    expect put_if(tag_of(faro_choices), faro_choices, foreign) == 400

    choose("faro")
    expect put_if(old_tag, faro_choices, choices_of([faro.city_page])) == 200
  })
}
