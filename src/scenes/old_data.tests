// What earlier builds stored still opens. The oldest data comes first.
import server/scenarios { anonymous, power_loss, start }
import /src/main { with_server_on }
import ./helpers/replies {
  column, featured_list, has_no_changes, live_addresses, preview, tag_of, visit,
}
import ./helpers/requests {
  approval_of, choices_of, choose, demand_of, editor, feature, feed, list_of, policy_with_budget,
  policy_with_overlaps, publisher, put_city, put_feature_filter, put_hotel, put_hotels, put_if,
  put_with_template, release, set_budget, set_demand,
}
import ./previews { expect_spoils_preview }
import ./sites/faro

with scenarios

// The program wrote these when its only saved types were those of saved/0001. It folded Faro's page
// for pets into the one for pools. It then stored overlaps of 70 and 70, an invisible wording for
// "spa", and a city and a hotel with invisible names, both "blank", and made a third release.
const earliest_data = embed "old_data/earliest/"

// The program wrote these before it knew of demand, choices and budgets. They have what
// `lagos.set_up` sends, though the city is called Faro, and one release.
const plain_data = embed "old_data/plain/"

// The program wrote these before it knew of featured hotels. They have what
// `faro.set_up_and_release` sends, and some demand and a block that change no page.
const guided_data = embed "old_data/guided/"

// The program wrote these while a title that starts with the city got no capital. They have what
// `faro.set_up_and_release` sends, and a block, a featured hotel and a budget that change no page.
// The cities were then named "évora" and "el Porto", and "{city} hotels" was released.
const featured_data = embed "old_data/featured/"

// Starts the server on the files of one of the folders in old_data/.
fn with_old_data(folder: [(Str, [u8])], scene: fn()) {
  paths = folder.map(((name, _)) => "data/{name}")
  with_server_on(List.filled_by(folder.size, at => (paths[at][..], folder[at].1)), scene)
}

fn live_titles() -> List<Text> {
  [faro.city_page, faro.pool_page, faro.porto_page].map(
    address => anonymous().get(address).text_at("title")
  )
}

test "old data opens with its releases, and keeps its redirects until the next one" {
  with_old_data(earliest_data, () => {
    history = editor().get("/releases")
    expect column(history, "items", "number") == "3 2 1"
    expect history.json_at("items.0.policy") == policy_with_overlaps(70, 70)
    expect editor().get("/policy").body == policy_with_overlaps(70, 70)
    expect visit("/pages/faro/pets") == "-> /pages/faro/pool"

    expect preview().json_at("redirected")
      == `[{"address":"/pages/faro/pets","outcome":"broader","leads_to":"/pages/faro"}]`
    expect release().json_at("policy") == policy_with_overlaps(70, 70)
    expect visit("/pages/faro/pets") == "-> /pages/faro"
  })
}

test "an old policy, name or wording that would now be refused is used until it's replaced" {
  with_old_data(earliest_data, () => {
    expect publisher().put("/policy", policy_with_overlaps(70, 70)).status() == 400
    unchanged = feed().get("/hotels/blank").body.replace(`"id":"blank",`, "")
    expect feed().put("/hotels/blank", unchanged).text_at("field") == "name"
    for n in 1..8 { put_hotel("blank", "x{n}", ["spa"]) }
    put_hotels("faro", 30, [("spa", 1, 9)])
    put_with_template(["spa"])
    _ = release()

    power_loss()
    start([])
    expect anonymous().get("/pages/faro/spa").text_at("title") == "Hotels with \u{A0} in Faro"
    blank = anonymous().get("/pages/blank")
    expect blank.text_at("title") == "Hotels in \u{3000}"
    expect blank.text_at("hotels.items.0.name") == "\u{200B}"

    expect publisher().put("/policy", policy_with_overlaps(70, 80)).status() == 200
    put_city("blank", "Beja")
    put_hotel("blank", "blank", [])
    put_feature_filter("spa", "spas")
    expect column(preview(), "retitled", "title") == "Hotels in Beja Hotels with spas in Faro"
  })
}

test "old data previews no changes, and guidance spoils a preview only by altering its changes" {
  with_old_data(plain_data, () => {
    policy = policy_with_overlaps(70, 80)
    expect editor().get("/policy").body == policy
    expect editor().get("/releases").json_at("items")
      == `[{"number":1,"at":"2027-01-09T13:50:05.229Z","publisher":"publisher","policy":`
        + policy
        + `,"live_pages":4}]`
    expect live_addresses() == "/pages/faro /pages/faro/pool /pages/faro/spa /pages/faro/pets"
      and has_no_changes()

    // That program gave this one too.
    expect preview().text_at("fingerprint")
      == "75cb5822cfb1d331893aab8d0ef27ea36dcdaaa59ef9233bbfe40caf015cb150"

    stale = approval_of(preview())
    set_budget(10)
    expect publisher().post("/releases", stale).status() == 409

    fresh = approval_of(preview())
    set_demand("faro", [("/pages/faro/spa", 50)])
    choose("faro", ["/pages/faro/sauna"])
    expect publisher().post("/releases", fresh).status() == 201

    expect_spoils_preview(() => choose("faro", ["/pages/faro/gym/pool"]))
    expect_spoils_preview(() => choose("faro", blocked: ["/pages/faro/pets"]))
    set_budget(1)
    expect_spoils_preview(() => set_demand("faro", [("/pages/faro", 60)]))
  })
}

test "old data lists its hotels as before, and one can be featured with no release" {
  with_old_data(guided_data, () => {
    expect has_no_changes() and featured_list("faro") == `{"hotels":[]}`
    expect editor().get("/demand/faro").body == demand_of([(faro.city_page, 900)])
    expect editor().get("/choices/faro").body == choices_of(blocked: ["/pages/faro/spa"])
    expect visit(faro.pool_page) == faro.hotels_with_pools
      and visit(faro.city_page) == "{faro.hotels_with_pools} {faro.hotels_without_pools}"
    expect visit(faro.porto_page) == faro.hotels_in_porto

    feature("faro", ["h09"])
    expect visit(faro.pool_page) == "h09* h01 h02 h03 h04 h05 h06 h07 h08 h10"
    expect visit(faro.city_page) == "{visit(faro.pool_page)} {faro.hotels_without_pools}"
  })
}

test "an old title that starts with its city gets a capital with the next release" {
  with_old_data(featured_data, () => {
    expect live_titles() == ["évora hotels", "Hotels with pools in évora", "el Porto hotels"]
    expect editor().get("/policy").body == policy_with_budget(5)
    block = choices_of(blocked: ["/pages/faro/spa"])
    expect put_if(tag_of("/choices/faro"), "/choices/faro", block) == 200
    expect featured_list("faro") == list_of(["h09"])

    expect preview().json_at("retitled")
      == `[{"address":"/pages/faro","title":"Évora hotels","was":"évora hotels"},`
        + `{"address":"/pages/porto","title":"El Porto hotels","was":"el Porto hotels"}]`
    for list in ["added", "retired", "redirected"] { expect preview().json_at(list) == "[]" }

    _ = release()
    expect live_titles() == ["Évora hotels", "Hotels with pools in évora", "El Porto hotels"]
  })
}
