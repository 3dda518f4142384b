// What editors know and want of one city's pages. No template need give the searches that it names.
import ./search { Search }

pub type MonthlySearches = Int where 0 <= it <= 1_000_000_000

pub data Demand { searches: Map<Search, MonthlySearches> = Map() }

pub fn Demand.searches_for(self, search: Search) -> MonthlySearches { @searches.get(search) else 0 }

pub data Choices { pinned: Set<Search> = Set(), blocked: List<Search> = [] }

pub fn Choices.is_pinned(self, search: Search) -> Bool { @pinned.has(search) }

pub fn Choices.is_empty(self) -> Bool { @pinned.is_empty() and @blocked.is_empty() }

pub data Guidance { demand: Demand = Demand {}, choices: Choices = Choices {} }
