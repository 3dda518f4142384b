// How a planned release differs from what's live, as a preview shows it.
import codec
import json { Json }
import sha256
import ./city_plan { Reason }
import ./edition { Edition, Retired }
import ./policy { Policy }
import ./search { Search }
import ./selection { Page }

pub type Outcome = equivalent | broader | gone

// `hotels` is how many the page would have.
pub data Addition { address: Text, title: Text, hotels: Int }
pub data Retitling { address: Text, title: Text, was: Text }

pub data Retirement {
  address: Text,
  title: Text,
  reason: Reason,
  outcome: Outcome,
  leads_to: Text?,
}

// An address that was already retired, and would lead somewhere else.
pub data Redirection { address: Text, outcome: Outcome, leads_to: Text? }

pub data Changes is Json {
  added: List<Addition> = [],
  retitled: List<Retitling> = [],
  retired: List<Retirement> = [],
  redirected: List<Redirection> = [],
}

// Whether these changes have each difference that a visitor could see between two editions of a
// city, apart from which hotels a page has.
pub spec fn Changes.cover(self, city: Str, current: Edition, next: Edition) -> Bool {
  (every page in next.pages { @covers_page(city, current, page) })
    and every retired in next.retired { @covers_retired(city, current, next, retired) }
}

spec fn Changes.covers_page(self, city: Str, current: Edition, page: Page) -> Bool {
  address = page.search.address(city)
  if current.is_live(page.search) {
    (any was in current.pages { was.search == page.search and was.title == page.title })
      or any it in @retitled { it.address == address and it.title == page.title }
  } else {
    any it in @added { it.address == address and it.title == page.title }
  }
}

spec fn Changes.covers_retired(
  self,
  city: Str,
  current: Edition,
  next: Edition,
  retired: Retired,
) -> Bool {
  address = retired.search.address(city)
  leads_to = next.address_of(retired.destination, city)
  if current.is_live(retired.search) {
    any it in @retired { it.address == address and it.leads_to == leads_to }
  } else {
    (any was in current.retired {
      was.search == retired.search and current.address_of(was.destination, city) == leads_to
    }) or any it in @redirected { it.address == address and it.leads_to == leads_to }
  }
}

// `reasons` has one for each page that would retire.
pub fn Changes.add_city(
  edit self,
  city: Str,
  current: Edition,
  next: Edition,
  reasons: Map<Search, Reason>,
) {
  claim @cover(city, current, next)
  claim (old @added).is_prefix_of(@added) and (old @retitled).is_prefix_of(@retitled)
  claim (old @retired).is_prefix_of(@retired) and (old @redirected).is_prefix_of(@redirected)

  titles = Map.of(current.pages, page => (page.search, page.title))
  for page in next.pages {
    address = page.search.address(city)
    match titles.get(page.search) {
      none => @added.push(Addition { address, title: page.title, hotels: page.hotels.size })
      some(was) => if was != page.title {
        @retitled.push(Retitling { address, title: page.title, was })
      }
    }
  }

  targets = Map.of(current.retired, it => (it.search, current.address_of(it.destination, city)))
  for retired in next.retired {
    address = retired.search.address(city)
    leads_to = next.address_of(retired.destination, city)
    outcome = outcome_of(retired)
    if titles.get(retired.search) is some(title) {
      reason = reasons[retired.search]
      @retired.push(Retirement { address, title, reason, outcome, leads_to })
    } else if targets[retired.search] != leads_to {
      @redirected.push(Redirection { address, outcome, leads_to })
    }
  }
}

fn outcome_of(retired: Retired) -> Outcome {
  match retired.destination {
    :equivalent(_) => :equivalent
    :broader(_) => :broader
    :gone => :gone
  }
}

// Identifies what the publisher is agreeing to.
pub fn Changes.fingerprint(self, release: Int, policy: Policy) -> Text {
  claim result == codec.hex(sha256.sha256(@agreement(release, policy)))

  codec.hex(sha256.sha256(@agreement(release, policy)))
}

type Action = add | retitle | retire | redirect

// `to` is the address's new title, or where it would lead.
data Term { address: Text, action: Action, to: Text? }
data Agreement is Json { release: Int, policy: Policy, terms: List<Term> }

// This leaves out the pages' sizes and order, so that the steady edits to listings don't spoil a
// preview unless they change the selection.
fn Changes.agreement(self, release: Int, policy: Policy) -> Text {
  // The text reads back whole, so two different agreements are never written alike.
  claim json.spells(result, Agreement { release, policy, terms: @terms() })

  json.encode(Agreement { release, policy, terms: @terms() })
}

fn Changes.terms(self) -> List<Term> {
  claim every term: Term {
    result.has(term) == match term.action {
      :add => any it in @added { it.address == term.address and term.to == some(it.title) }
      :retitle => any it in @retitled { it.address == term.address and term.to == some(it.title) }
      :retire => any it in @retired { it.address == term.address and term.to == it.leads_to }
      :redirect => any it in @redirected { it.address == term.address and term.to == it.leads_to }
    }
  }

  var terms = @added.map(it => Term { address: it.address, action: :add, to: it.title })
    + @retitled.map(it => Term { address: it.address, action: :retitle, to: it.title })
    + @retired.map(it => Term { address: it.address, action: :retire, to: it.leads_to })
    + @redirected.map(it => Term { address: it.address, action: :redirect, to: it.leads_to })

  terms.sort_by(it => it.address[..])
  terms
}
