// How a planned release differs from what's live, as a preview shows it.
import codec
import json { Json }
import sha256
import ./edition { Edition, Retired }
import ./policy { Policy }
import ./selection { Page }

// A page that's `withdrawn` is no longer allowed by any template, or its city has been deleted.
pub type Reason = too_thin | near_duplicate | withdrawn

pub type Outcome = equivalent | broader | gone

// `hotels` is how many the page would have.
pub data Addition { address: Text, title: Text, hotels: Int }
pub data Retitling { address: Text, title: Text, was: Text }

pub data Retirement {
  address: Text,
  title: Text,
  reason: Reason,
  outcome: Outcome,
  leads_to: Text?,
}

// An address that was already retired, and would lead somewhere else.
pub data Redirection { address: Text, outcome: Outcome, leads_to: Text? }

pub data Changes is Json {
  added: List<Addition> = [],
  retitled: List<Retitling> = [],
  retired: List<Retirement> = [],
  redirected: List<Redirection> = [],
}

pub fn Changes.add_city(
  edit self,
  city: Str,
  current: Edition,
  next: Edition,
  candidates: [Page],
  policy: Policy,
) {
  titles = Map.of(current.pages, page => (page.search, page.title))
  for page in next.pages {
    address = page.search.address(city)
    match titles.get(page.search) {
      none => @added.push(Addition { address, title: page.title, hotels: page.hotels.size })
      some(was) => if was != page.title {
        @retitled.push(Retitling { address, title: page.title, was })
      }
    }
  }

  sizes = Map.of(candidates, page => (page.search, page.hotels.size))
  targets = Map.of(current.retired, it => (it.search, current.address_of(it.destination, city)))
  for retired in next.retired {
    address = retired.search.address(city)
    leads_to = next.address_of(retired.destination, city)
    outcome = outcome_of(retired)
    if titles.get(retired.search) is some(title) {
      reason = reason_to_retire(sizes.get(retired.search), policy)
      @retired.push(Retirement { address, title, reason, outcome, leads_to })
    } else if targets[retired.search] != leads_to {
      @redirected.push(Redirection { address, outcome, leads_to })
    }
  }
}

fn outcome_of(retired: Retired) -> Outcome {
  match retired.destination {
    :equivalent(_) => :equivalent
    :broader(_) => :broader
    :gone => :gone
  }
}

// `hotel_count` is none if the page isn't a candidate.
fn reason_to_retire(hotel_count: Int?, policy: Policy) -> Reason {
  count = hotel_count else return :withdrawn
  if count < policy.exit.min_hotels { :too_thin } else { :near_duplicate }
}

// Identifies what the publisher is agreeing to. It leaves out the pages' sizes and order, so that
// the steady edits to listings don't spoil a preview unless they change the selection.
pub fn Changes.fingerprint(self, release: Int, policy: Policy) -> Text {
  var lines = @added.map(it => "add {it.address} {it.title}")
    + @retitled.map(it => "retitle {it.address} {it.title}")
    + @retired.map(it => "retire {it.address} {it.leads_to else "gone"}")
    + @redirected.map(it => "redirect {it.address} {it.leads_to else "gone"}")

  lines.sort()
  codec.hex(sha256.sha256("{release} {json.encode(policy)}\n{lines.join("\n")}"))
}
