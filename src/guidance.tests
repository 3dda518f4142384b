fn search(path: Str) -> Search { Search.from_path(path) else panic("not a search") }

test "a block covers its address and each narrower one that isn't pinned" {
  choices = Choices {
    pinned: Set.of([search("gym/pool")]),
    blocked: ["pool", "3-stars-or-more/spa", "90-or-less"].map(it => search(it)),
  }

  for path in ["pool", "pool/spa", "gym/pool/spa", "4-stars-or-more/spa", "89-or-less"] {
    expect choices.is_blocked(search(path))
  }

  for path in ["gym/pool", "pools", "spa", "2-stars-or-more/spa", "91-or-less"] {
    expect not choices.is_blocked(search(path))
  }

  expect not choices.is_blocked(Search { conditions: [] })
}
