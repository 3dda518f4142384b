import ./guidance { Guidance }
import ./hotel { Hotel }
import ./policy { Thresholds }
import ./search { Condition }

const small_town = Policy {
  entry: Thresholds { min_hotels: 3, max_overlap: 70 },
  exit: Thresholds { min_hotels: 2, max_overlap: 80 },
}

// In these tests a feature is one letter. So "pq" is a hotel that has p and q, or a search for
// both, and "" is the search for all hotels.
fn letters(text: Str) -> List<Text> { text.char_list().map(char => "{char}") }

fn search_for(text: Str) -> Search { Search { conditions: letters(text).map(it => :feature(it)) } }

fn Edition.after(self, hotels: [Str], searches: [Str], policy: Policy = small_town) -> Edition {
  var finder = Finder(hotels.map(text => {
    Hotel { name: "Inn", city: "x", stars: 3, price: 90, features: letters(text).map(it => it) }
  }))

  candidates = searches.map(text => Page {
    search: search_for(text),
    title: text,
    hotels: finder.find(search_for(text)),
  })

  pages = selection.select(candidates, selection.searches_of(@pages), Guidance {}, policy).pages
  @next(List.filled_by(hotels.size, n => "h{n}"), edit finder, pages, policy)
}

// The edition that's left by a release for each list of searches, in a city with p, q and r hotels.
pub fn after_releases(releases: [List<Str>]) -> Edition {
  var edition = Edition.empty()
  for searches in releases {
    edition = edition.after(["p", "p", "p", "q", "q", "q", "r", "r", "r"], searches)
  }

  edition
}

fn Edition.fate_of(self, text: Str) -> Text {
  if @pages.any(it => it.search == search_for(text)) { return "live" }
  retired = @retired.first_where(it => it.search == search_for(text)) else return "unknown"
  match retired.destination {
    :equivalent(at) => "like {@pages[at].title}"
    :broader(at) => "within {@pages[at].title}"
    :gone => "gone"
  }
}

const nested: List<Str> = ["", "p", "pq"]

fn first_edition() -> Edition {
  Edition.empty().after(["pq", "pq", "pq", "p", "p", "", "", ""], nested)
}

test "a thin page leads to the narrowest broader page, and comes back only at the entry threshold" {
  expect first_edition().after(["pq", "pq", "p", "p", "", ""], nested).fate_of("pq") == "live"
  thin = first_edition().after(["pq", "p", "p", "", ""], nested)
  expect thin.fate_of("pq") == "within p"
  expect thin.after(["pq", "pq", "p", "p", "", ""], nested).fate_of("pq") == "within p"
  back = thin.after(["pq", "pq", "pq", "p", "p", "", "", ""], nested)
  expect back.fate_of("pq") == "live" and back.retired.is_empty()
}

test "an address moves on when its destination retires, until nothing is left" {
  second = first_edition().after(["pq", "p", "p", "", ""], nested)
  third = second.after(["pq", "", ""], nested)
  expect third.fate_of("pq") == "within " and third.fate_of("p") == "within "
  last = third.after([], nested)
  expect nested.all(text => last.fate_of(text) == "gone") and last.fate_of("q") == "unknown"
}

test "a page that becomes a near duplicate is folded into the other" {
  expect first_edition().after(["pq", "pq", "pq", "", ""], nested).fate_of("pq") == "like p"
}

test "a withdrawn page leads to the page with most nearly its hotels, but never to an unrelated one" {
  hotels: List<Str> = List.filled(8, "pqs") + ["p", "q", "q", "q", "r", "r", "r"]
  first = Edition.empty().after(hotels, ["pq"])
  expect first.after(hotels, ["q", "r"]).fate_of("pq") == "like q"
  expect first.after(hotels, ["p", "r"]).fate_of("pq") == "like p"
  expect first.after(hotels, ["r"]).fate_of("pq") == "gone"

  // These have the very same hotels, but drop a condition and add another.
  expect first.after(hotels, [each("s", "ps")]).fate_of("pq") == "gone"

  both = first.after(hotels, ["q", "p"])
  expect both.fate_of("q") == "live" and both.fate_of("pq") == "like p"
}

test "the closest page is the one with the largest share in common, not the most hotels" {
  hotels: List<Str> = ["qs", "qs", "qs", "qs", "qs", "qs", "qs", "q", "", "", ""]
  next = Edition.empty().after(hotels, ["q"]).after(hotels, ["", "qs"])
  expect next.fate_of("") == "live" and next.fate_of("q") == "like qs"
}

test "under a strict policy, a page that shares only half of the hotels isn't equivalent" {
  strict = Policy { ..small_town, entry: Thresholds { min_hotels: 3, max_overlap: 10 } }
  hotels: List<Str> = ["pq", "pq", "pq", "q", "q", "q"]
  first = Edition.empty().after(hotels, ["q"])
  expect first.after(hotels, ["pq"], strict).fate_of("q") == "gone"
  expect first.after(hotels[..5], ["pq"], strict).fate_of("q") == "like pq"
}

test "a tie between equivalent pages goes by address" {
  hotels: List<Str> = List.filled(6, "pqs") + ["pq", "pq", "qs", "qs"]
  second = Edition.empty().after(hotels, ["q"]).after(hotels, [each("pq", "qs")])
  third = second.after(hotels, ["qs", "pq"])
  expect third.fate_of("qs") == "live" and third.fate_of("q") == "like pq"
}

test "a tie between destinations doesn't depend on which page went live first" {
  hotels: List<Str> = ["pq", "pq", "pq", "p", "p", "q", "q"]
  first = Edition.empty().after(hotels, ["pq", each("p", "q")])
  expect first.after(hotels, ["p", "q"]).fate_of("pq") == "within p"
}

test "under a policy that folds nothing, a page with the same hotels is still equivalent" {
  lax = Policy {
    entry: Thresholds { min_hotels: 3, max_overlap: 100 },
    exit: Thresholds { min_hotels: 2, max_overlap: 100 },
  }

  hotels: List<Str> = ["pq", "pq", "pq"]
  expect Edition.empty().after(hotels, ["q"]).after(hotels, ["pq"], lax).fate_of("q") == "like pq"
}

// Names that differ only at the end are the slowest to compare.
fn long_feature(number: Int) -> Text { "f{number.zero_pad(39)}" }

// A search that no other number gives. The shapes are those whose conditions can be endless.
fn numbered_search(shape: Int, number: Int) -> Search {
  features = List<Condition>.filled_by(4, n => :feature(long_feature(4 * number + n)))
  price: Condition = :max_price(number + 1)
  conditions: List<Condition> = match shape {
    0 => [features[0]]
    1 => features
    2 => [price]
    else => [price, :min_stars(1 + number % 5), features[0], :feature("common")]
  }

  Search.of(conditions) else panic("no condition implies another")
}

// Every release goes over all that was ever retired, so one that's slow at it would shut the site
// for good. This is the largest city, with its share of the quota of addresses. Its hotels have the
// most features, of which they share either all or just one.
test "a release is in time, whatever has been retired and whatever the hotels have" {
  set_time_limit(30s)
  (shape, stride) = (each(0..4), each(0, 49))
  var finder = Finder(List.filled_by(10_000, n => {
    features = List<hotel.Feature>.filled_by(50, f => {
      if f == 0 { "common" } else { long_feature(n * stride + f) }
    })

    Hotel { name: "Inn", city: "x", stars: n % 6, price: n + 1, features }
  }))

  retired =
    List.filled_by(7_500, n => Retired { search: numbered_search(shape, n), destination: :gone })

  all = Page { search: search_for(""), title: "", hotels: finder.find(search_for("")) }
  ids = List.filled_by(10_000, n => "h{n.zero_pad(4)}")
  next = Edition { ..Edition.empty(), retired }.next(ids, edit finder, [all], small_town)
  expect next.retired.size == 7_500 and next.retired.all(it => it.destination is not :gone)
}
