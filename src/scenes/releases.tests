// Making a release, through failures and races.
import tasks
import server/scenarios { power_loss, start }
import /src/main { with_server }
import ./helpers/replies { column, preview, visit }
import ./helpers/requests { approval_of, editor, feed, publisher, put_city, put_hotel, release }
import ./sites/lisbon

with scenarios

test "only a publisher releases, and each release is recorded" {
  with_server(() => {
    expect release().int_at("live_pages") == 0
    lisbon.set_up()
    expect each(feed(), editor()).post("/releases", `{}`).status() == 403
    expect release().int_at("live_pages") == 3

    history = editor().get("/releases")
    expect history.int_at("items.size") == 2 and history.int_at("items.0.number") == 2
    expect history.text_at("items.0.publisher") == "publisher"
    expect history.text_at("items.0.at").starts_with("2027-03-01T09:")
    expect history.int_at("items.0.policy.entry.min_hotels") == 3
  })
}

test "pages and redirects outlast a power failure" {
  with_server(() => {
    lisbon.set_up()
    _ = release()
    for id in ["a", "b"] { put_hotel("lisbon", id, ["pool"]) }
    _ = release()
    before = preview().body

    power_loss()
    start([])
    expect visit(lisbon.pool_page) == "a b c d e"
      and visit(lisbon.quiet_pool_page) == "-> {lisbon.pool_page}"
    expect preview().body == before
  })
}

test "whatever fails, a release is whole or absent, and a retry doesn't make a second" {
  set_time_limit(120s)
  with_server(() => {
    lisbon.set_up()
    put_city("porto", "Porto")
    for id in ["x", "y", "z"] { put_hotel("porto", id, []) }
    (client, approval) = (publisher().with_header("idempotency-key", "k"), approval_of(preview()))

    reply = simulate(() => client.post("/releases", approval))
    is_saved = editor().get("/releases").int_at("items.size") == 1
    if reply.end is :status(201) { expect is_saved }
    expect [visit(lisbon.quiet_pool_page), visit("/pages/porto")]
      == if is_saved { ["a b c", "x y z"] } else { ["404", "404"] }

    expect client.post("/releases", approval).int_at("number") == 1
    expect editor().get("/releases").int_at("items.size") == 1
  })
}

test "when two publishers release the same preview at once, only one does" {
  with_server(() => {
    lisbon.set_up()
    approval = approval_of(preview())
    statuses = simulate(
      only: [],
      () => tasks.map_index(2, _ => publisher().post("/releases", approval).status()),
    )
    expect statuses.sorted() == [201, 409]
  })
}

test "releases that race with each other and with the feed lose no address and break no title" {
  with_server(() => {
    lisbon.set_up()
    statuses = simulate(only: [], () => tasks.map_index(2, task => {
      if task == 1 { put_hotel("lisbon", "a", []) }
      publisher().post("/releases", `{}`).status()
    }))

    expect statuses.sorted() is [201, 201] | [201, 409]
    history = editor().get("/releases")
    expect history.int_at("items.size") == statuses.count(status => status == 201)
    expect visit(lisbon.pool_page) == "b c d e"

    // The quiet page can enter only in a release that was planned before the feed's edit.
    had_quiet_page = column(history, "items", "live_pages").contains("3")
    expect visit(lisbon.quiet_pool_page) == if had_quiet_page { "b c" } else { "404" }
  })
}
