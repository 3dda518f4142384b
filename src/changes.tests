import ./policy { default_policy }

fn one_of_each() -> Changes {
  Changes {
    added: [Addition { address: "/a", title: "A", hotels: 9 }],
    retitled: [Retitling { address: "/b", title: "B", was: "Old" }],
    retired: [
      Retirement {
        address: "/c",
        title: "C",
        reason: :too_thin,
        outcome: :broader,
        leads_to: "/a",
      },
    ],
    redirected: [Redirection { address: "/d", outcome: :broader, leads_to: "/a" }],
  }
}

fn is_noticed(make_edit: fn(edit Changes)) -> Bool {
  var edited = one_of_each()
  make_edit(edit edited)
  edited.fingerprint(1, default_policy) != one_of_each().fingerprint(1, default_policy)
}

test "a fingerprint covers each change's address, and its new title or where it leads" {
  expect is_noticed(it => it.added[0].address = "/x")
  expect is_noticed(it => it.added[0].title = "X")
  expect is_noticed(it => it.retitled[0].address = "/x")
  expect is_noticed(it => it.retitled[0].title = "X")
  expect is_noticed(it => it.retired[0].address = "/x")
  expect is_noticed(it => it.retired[0].leads_to = each(some("/x"), none))
  expect is_noticed(it => it.redirected[0].address = "/x")
  expect is_noticed(it => it.redirected[0].leads_to = each(some("/x"), none))
}

test "a fingerprint covers the release's number, each threshold and the budget" {
  var policy = default_policy, release = 1
  match each(0..6) {
    0 => policy.entry.min_hotels = 9
    1 => policy.entry.max_overlap = 71
    2 => policy.exit.min_hotels = 6
    3 => policy.exit.max_overlap = 81
    4 => policy.max_pages = 1_000
    else => release = 2
  }

  expect Changes {}.fingerprint(release, policy) != Changes {}.fingerprint(1, default_policy)
}

test "a fingerprint leaves out the pages' sizes and order" {
  expect not is_noticed(it => it.added[0].hotels = 10)

  var changes = one_of_each()
  changes.added.push(Addition { address: "/e", title: "E", hotels: 8 })
  reordered = Changes { ..changes, added: changes.added.reversed() }
  expect reordered.fingerprint(1, default_policy) == changes.fingerprint(1, default_policy)
}
