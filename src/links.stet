// The links between one city's live pages. A link skips no page that lies between its ends, so a
// visitor narrows a search a step at a time.
import ./search { Search }
import ./selection { Page }

// Returns positions in `pages`, in their order.
pub fn narrower(search: Search, pages: [Page]) -> List<Size> {
  claim every at in result {
    at < pages.size
      and pages[at].search.is_within(search)
      and not search.is_within(pages[at].search)
  }

  var nearest = List<Size>()
  for at, page in pages {
    if not is_narrower(page.search, search) { continue }
    if nearest.any(other => is_narrower(page.search, pages[other].search)) { continue }
    nearest.retain(other => not is_narrower(pages[other].search, page.search))
    nearest.push(at)
  }

  nearest
}

// The pages that link to this search as narrower.
pub fn broader(search: Search, pages: [Page]) -> List<Size> {
  claim every at in result {
    at < pages.size
      and search.is_within(pages[at].search)
      and not pages[at].search.is_within(search)
  }

  var nearest = List<Size>()
  for at, page in pages {
    if not is_narrower(search, page.search) { continue }
    if nearest.any(other => is_narrower(pages[other].search, page.search)) { continue }
    nearest.retain(other => not is_narrower(page.search, pages[other].search))
    nearest.push(at)
  }

  nearest
}

pub fn is_narrower(a: Search, b: Search) -> Bool { a.is_within(b) and not b.is_within(a) }
