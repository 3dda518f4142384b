// What the public sees: the pages of the latest release.
import error
import json { Json }
import server/http { Anyone, Request, Response }
import server/verbs { Verbs }
import ./edition { Edition }
import ./links
import ./names { Slug }
import ./page_hotels { PageHotel, hotels_on }
import ./paging { Batch, Wanted }
import ./search { Condition, Search }
import ./selection { Page }
import ./state { database, State }

pub fn add_routes(edit router: http.Router<Text>) {
  router.read("GET /pages", list_pages)
  router.read("GET /pages/:city", show_city)
  router.read("GET /pages/:city/*", show_search)
}

data Link is Json { address: Text, title: Text }

fn Link.to(page: Page, city: Str) -> Link {
  Link { address: page.search.address(city), title: page.title }
}

spec fn Link.leads_to(self, page: Page, city: Str) -> Bool {
  @address == page.search.address(city) and @title == page.title
}

data CityPages is Json { city: Text, pages: List<Link> }

fn list_pages(_: Anyone, request: Request, wanted: Wanted) -> Batch<CityPages> {
  database.read(request, state => {
    batch = state.editions.all().page(wanted.from, wanted.limit, (city, edition) => {
      if edition.pages.is_empty() { return none }
      some(CityPages { city, pages: edition.pages.map(page => Link.to(page, city)) })
    })

    Batch { items: batch.items, next: batch.next }
  })
}

data PageReply is Json {
  address: Text,
  title: Text,
  release: Int,
  conditions: List<Condition>,
  broader: List<Link>,
  narrower: List<Link>,
  hotels: Batch<PageHotel>,
}

type Answer = live(PageReply) | moved(Text) | gone

fn show_city(_: Anyone, request: Request, city: Slug, wanted: Wanted) -> Response {
  show(request, city, Search { conditions: [] }, wanted)
}

fn show_search(
  _: Anyone,
  request: Request,
  city: Slug,
  path: http.Rest,
  wanted: Wanted,
) -> Response {
  show(request, city, error.found(Search.from_path(path.text)), wanted)
}

fn show(request: Request, city: Str, search: Search, wanted: Wanted) -> Response {
  found = database.read(request, state => {
    error.found(state.editions.read(city, edition => answer(state, city, edition, search, wanted)))
  })

  match found {
    :live(page) => http.json_of(200, page)
    :moved(address) => {
      target = Href.on_this_site(address) else panic("a page's address is on this site")

      // A retired page can come back. A browser that remembered this could then go round in
      // circles.
      http.redirect_with_query(target, request, 301).header("cache-control", "no-store")
    }
    :gone => fail error.new(410, "this page has been retired", code: "gone")
  }
}

fn answer(state: State, city: Str, edition: Edition, search: Search, wanted: Wanted) -> Answer {
  claim succeeds == (edition.is_live(search) or edition.is_retired(search))
  claim if succeeds { (result is :live(_)) == edition.is_live(search) }

  claim if succeeds and result is :live(reply) {
    reply.address == search.address(city)
      and reply.release == state.releases.size()
      and reply.conditions == search.conditions
      and any page in edition.pages {
        page.search == search
          and page.title == reply.title
          and identical(reply.hotels, hotels_on(state, city, edition, page, wanted))
      }
  }

  // Whatever the edition holds, no hotel is shown beside a condition that it doesn't meet.
  claim if succeeds and result is :live(reply) {
    every listing in reply.hotels.items {
      state.hotels.row(listing.id) is some(hotel)
        and identical(hotel, listing.hotel.value)
        and hotel.city == city
        and every condition in reply.conditions { condition.is_met_by(hotel) }
    }
  }

  claim if succeeds and result is :live(reply) {
    every link in reply.narrower {
      any page in edition.pages {
        link.leads_to(page, city) and page.search.asks_more_than(search)
      }
    }
  }

  claim if succeeds and result is :live(reply) {
    every link in reply.broader {
      any page in edition.pages {
        link.leads_to(page, city) and search.asks_more_than(page.search)
      }
    }
  }

  // A retired address gets the destination that the release gave it.
  claim if succeeds and result is not :live(_) {
    any it in edition.retired {
      it.search == search and match it.destination {
        :equivalent(at) | :broader(at) => at < edition.pages.size
          and result is :moved(address)
          and address == edition.pages[at].search.address(city)
        :gone => result is :gone
      }
    }
  }

  if edition.pages.first_where(it => it.search == search) is some(page) {
    return :live(PageReply {
      address: search.address(city),
      title: page.title,
      release: state.releases.size(),
      conditions: search.conditions,
      broader: links.broader(search, edition.pages).map(at => Link.to(edition.pages[at], city)),
      narrower: links.narrower(search, edition.pages).map(at => Link.to(edition.pages[at], city)),
      hotels: hotels_on(state, city, edition, page, wanted),
    })
  }

  retired = edition.retired.first_where(it => it.search == search) else fail error.not_found()
  :moved(edition.address_of(retired.destination, city) else return :gone)
}
