import ./hotel_set { span }

const paths: List<Str> = [
  "pool", "quiet", "pool/quiet", "pool/quiet/spa", "3-stars-or-more", "4-stars-or-more",
  "4-stars-or-more/pool", "90-or-less", "50-or-less",
]

type PathNumber = Int where 0 <= it < 9

fn page(path: Str) -> Page {
  Page {
    search: Search.from_path(path) else panic("not a search"),
    title: path,
    hotels: span(0, 0),
  }
}

test "links go one step at a time, and skip a step that has no page" {
  pages = paths.map(path => page(path))
  all = Search { conditions: [] }
  expect narrower(all, pages).map(at => paths[at])
    == ["pool", "quiet", "3-stars-or-more", "90-or-less"]
  expect broader(page("4-stars-or-more/pool").search, pages).map(at => paths[at])
    == ["pool", "4-stars-or-more"]
  expect narrower(page("pool").search, [page("pool"), page("pool/quiet/spa")]) == [1]
}

test "two pages are linked both ways just when no page lies between them" (
  numbers: List<PathNumber>,
) {
  pages = Set.of(numbers).keys().map(n => page(paths[n]))
  for i, broad in pages {
    for j, narrow in pages {
      between =
        pages.count(it => narrow.search.is_within(it.search) and it.search.is_within(broad.search))

      // That count includes both ends.
      expect narrower(broad.search, pages).has(j) == (between == 2)
      expect broader(narrow.search, pages).has(i) == (between == 2)
    }
  }
}
