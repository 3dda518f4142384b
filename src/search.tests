fn search(path: Str) -> Search { Search.from_path(path) else panic("not a search") }

test "a hotel that's exactly at a limit meets it" {
  hotel = Hotel { name: "Inn", city: "lisbon", stars: 3, price: 90, features: ["quiet", "pool"] }
  expect search("3-stars-or-more/90-or-less/pool").matches(hotel)
  expect not search(each("4-stars-or-more", "89-or-less", "pool/spa")).matches(hotel)
}

test "the order of conditions doesn't change the address" {
  (pool, cheap): (Condition, Condition) = (:feature("pool"), :max_price(90))
  expect Search.of([pool, cheap])?.address("lisbon") == "/pages/lisbon/90-or-less/pool"
  expect Search.of([cheap, pool]) == Search.of([pool, cheap])
  expect Search.of([])?.address("lisbon") == "/pages/lisbon"
}

test "a search has no pointless condition" {
  expect Search.of([:feature("pool"), :feature("pool")]) is none
  expect Search.of([:min_stars(3), :feature("pool"), :min_stars(4)]) is none
  expect Search.of([:max_price(50), :max_price(90)]) is none
}

test "a search is within those that ask for less" {
  narrow = search("4-stars-or-more/90-or-less/pool")
  expect narrow.is_within(search(each("pool", "3-stars-or-more", "100-or-less/pool")))
  expect not narrow.is_within(search(each("spa", "5-stars-or-more", "80-or-less/pool")))
  expect narrow.is_within(narrow) and narrow.is_within(Search { conditions: [] })
}

test "an address reads back as its search" (stars: MinStars, price: Price) {
  // The feature looks as much like a price as it can.
  wanted = Search {
    conditions: [:min_stars(stars), :max_price(price), :feature("a{price}-or-less")],
  }

  expect Search.from_path(wanted.address("lisbon").trim_prefix("/pages/lisbon/")) == wanted
}

test "no other spelling is an address" {
  path =
    each("", "pool/", "Pool", "090-or-less", "+90-or-less", "0-or-less", "6-stars-or-more", "90")
  expect Search.from_path(path) is none
}

test "a whole address is read only in its own city, and only as the service spells it" {
  for path in ["", "/pool", "/gym/pool", "/100-or-less/3-stars-or-more/a/b", "/a/a-b"] {
    address = "/pages/faro{path}"
    expect Search.from_address(address, "faro", 4)?.address("faro") == address
    expect Search.from_address(address, each("far", "faro-2", "porto"), 4) is none
    expect Search.from_address(address[1..], "faro", 4) is none
  }

  misspelled = ["/", "//pool", "/pool/", "/Pool", "/p%6Fol", "/pool?limit=1", "/090-or-less"]
  impossible = ["/pool/gym", "/pool/pool", "/50-or-less/90-or-less", "/a/b/c/d/e"]
  for path in misspelled[..] + impossible[..] {
    expect Search.from_address("/pages/faro{path}", "faro", 4) is none
  }
}

test "any search's address is read back" (conditions: List<Condition>) {
  wanted = Search.of(conditions.first_items(4)) else return
  expect Search.from_address(wanted.address("faro"), "faro", 4) == wanted
}
