// One city's part of a release: its live pages, and where each of its retired addresses leads.
import server/store
import ./hotel_set { Finder, HotelSet, Percent }
import ./policy { Policy }
import ./search { Search }
import ./selection { Page }

// The numbers are positions in the edition's live pages, so one redirect can't lead to another.
pub type Destination = equivalent(Size) | broader(Size) | gone

pub data Retired { search: Search, destination: Destination }

// The pages' sets are of positions in `hotel_ids`, which is in ascending order.
pub type Edition {
  pub readonly hotel_ids: List<Text>,
  pub readonly pages: List<Page>,
  pub readonly retired: List<Retired>,
}

pub Edition is store.Row

pub fn Edition.empty() -> Edition { Edition { hotel_ids: [], pages: [], retired: [] } }

// Returns the edition that would follow this one. `hotel_ids` are those of the finder's hotels.
// Every retired address is given its destination afresh, since the old one may be retiring too.
pub fn Edition.next(
  self,
  take hotel_ids: List<Text>,
  edit finder: Finder,
  candidates: [Page],
  policy: Policy,
) -> Edition {
  was_live = Set.of(@pages.map(page => page.search))
  incumbents = candidates.filter(page => was_live.has(page.search))
  newcomers = candidates.filter(page => not was_live.has(page.search))
  pages = selection.select(incumbents, newcomers, policy)

  live = Set.of(pages.map(page => page.search))
  var retired = List<Retired>()
  for search in @published() {
    if live.has(search) { continue }
    retired.push(Retired {
      search,
      destination: destination(search, finder.find(search), pages, policy),
    })
  }

  Edition { hotel_ids, pages, retired }
}

pub fn Edition.address_count(self) -> Int { @pages.size + @retired.size }

// Every search that has ever had a page in this city.
fn Edition.published(self) -> List<Search> {
  @pages.map(it => it.search) + @retired.map(it => it.search)
}

// Pages are equivalent if they overlap by more than this. A strict policy may keep out pages that
// have only a few hotels in common, and a lax one may let in pages with the very same hotels, so
// the policy has its say only between those extremes.
fn equivalence_limit(policy: Policy) -> Percent { policy.entry.max_overlap.clamp(50, 99) }

// `hotels` are those that the retired search finds now.
fn destination(search: Search, hotels: HotelSet, pages: [Page], policy: Policy) -> Destination {
  limit = equivalence_limit(policy)
  if closest_beyond(limit, hotels, pages) is some(at) { return :equivalent(at) }
  if narrowest_broader(search, pages) is some(at) { return :broader(at) }
  :gone
}

// Finds the page that overlaps `hotels` the most, if that's more than the limit.
//
// Here and below, a tie goes by address. The order of the pages depends on which were live before,
// so going by that would move a redirect in a release that changes nothing.
pub fn closest_beyond(limit: Percent, hotels: HotelSet, pages: [Page]) -> Size? {
  positions(pages)
    .filter(at => pages[at].hotels.overlap(hotels).exceeds(limit))
    .min_by(at => (-pages[at].hotels.overlap(hotels).share(), pages[at].search.path()))
}

fn narrowest_broader(search: Search, pages: [Page]) -> Size? {
  positions(pages)
    .filter(at => search.is_within(pages[at].search))
    .min_by(at => (pages[at].hotels.size, pages[at].search.path()))
}

fn positions(pages: [Page]) -> List<Size> { List.filled_by(pages.size, at => at) }

// Returns none if the address is gone.
pub fn Edition.address_of(self, destination: Destination, city: Str) -> Text? {
  match destination {
    :equivalent(at) | :broader(at) => @pages[at].search.address(city)
    :gone => none
  }
}
