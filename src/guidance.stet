// What editors know and want of one city's pages. No template need give the searches that it names.
import ./search { Search }

pub type MonthlySearches = Int where 0 <= it <= 1_000_000_000

pub data Demand { searches: Map<Search, MonthlySearches> = Map() }

pub fn Demand.searches_for(self, search: Search) -> MonthlySearches { @searches.get(search) else 0 }

pub data Choices { pinned: Set<Search> = Set(), blocked: List<Search> = [] }

pub fn Choices.is_pinned(self, search: Search) -> Bool { @pinned.has(search) }

// A block covers the narrower searches too, so that a near copy can't take the page's place.
pub fn Choices.is_blocked(self, search: Search) -> Bool {
  claim result == @is_ruled_out(search)

  @blocked.any(it => search.is_within(it)) and not @is_pinned(search)
}

// What `is_blocked` has to return, for claims to use.
pub spec fn Choices.is_ruled_out(self, search: Search) -> Bool {
  not @pinned.has(search) and any it in @blocked { it == search or search.is_within(it) }
}

pub fn Choices.is_empty(self) -> Bool { @pinned.is_empty() and @blocked.is_empty() }

pub data Guidance { demand: Demand = Demand {}, choices: Choices = Choices {} }
