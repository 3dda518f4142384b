# Landing Pages Worth Having

An HTTP service that decides which hotel searches, such as "Quiet hotels with pools in Lisbon",
deserve a published page. Editors draft filters and templates. The service tries each combination in
each city, drops the thin ones, folds near duplicates together and links broader pages to narrower
ones. Editors can steer that with demand, pins and blocks. A publisher previews the changes and
releases them. Retired addresses redirect, or answer 410. Editors can also feature hotels at the top of
a city's pages.

## Running it

    stet build
    PUBLISHER_TOKENS=pat:[REDACTED] tmp/main

It listens on 127.0.0.1:8080 (`HOST`, `PORT`) and keeps its data in data/ (`DATA`). `FEED_TOKENS`,
`EDITOR_TOKENS` and `PUBLISHER_TOKENS` each list `name:token` pairs, with commas between. Only the
last is required, since each role may do all that the ones before it may. In another shell:

    api() { curl -s -X "$1" "127.0.0.1:8080$2" -H 'Authorization: Bearer [REDACTED]' ${3:+--json "$3"}; echo; }

    api PUT /cities/lisbon '{"name":"Lisbon"}'
    api PUT /hotels/alfama '{"name":"Alfama","city":"lisbon","stars":4,"price":140,"features":["pool","quiet"]}'
    api PUT /hotels/belem '{"name":"Belém","city":"lisbon","stars":3,"price":90,"features":["pool","quiet"]}'
    api PUT /hotels/chiado '{"name":"Chiado","city":"lisbon","stars":2,"price":60,"features":[]}'

    api PUT /filters/quiet '{"wording":"quiet","condition":{"feature":"quiet"}}'
    api PUT /filters/pool '{"wording":"pools","condition":{"feature":"pool"}}'
    api PUT /templates/all '{"pattern":"Hotels in {city}"}'
    api PUT /templates/mood '{"pattern":"{mood} hotels with {amenity} in {city}","slots":{"mood":["quiet"],"amenity":["pool"]}}'

    api PUT /policy '{"entry":{"min_hotels":2,"max_overlap":70},"exit":{"min_hotels":1,"max_overlap":80}}'
    api GET /preview
    api POST /releases '{}'
    curl -s 127.0.0.1:8080/pages/lisbon/pool/quiet     # Quiet hotels with pools in Lisbon

    api DELETE /templates/mood
    api POST /releases '{}'
    curl -si 127.0.0.1:8080/pages/lisbon/pool/quiet    # 301 to /pages/lisbon

## Getting a folded page published
Going on from there, publish a page for pools and then bring the quiet one back. It has the same hotels,
so it's folded. Pin it, check what that retires, and have a publisher release:

    api PUT /templates/amenity '{"pattern":"Hotels with {amenity} in {city}","slots":{"amenity":["pool"]}}'
    api POST /releases '{}'
    api PUT /templates/mood '{"pattern":"{mood} hotels with {amenity} in {city}","slots":{"mood":["quiet"],"amenity":["pool"]}}'
    api GET /preview/lisbon    # pool/quiet is folded into pool

    api GET /choices/lisbon    # The PUT replaces these, so send any that should stay.
    api PUT /choices/lisbon '{"pinned":["/pages/lisbon/pool/quiet"],"blocked":[]}'
    api GET /preview           # adds pool/quiet, and retires pool as a near_duplicate
    api POST /releases '{}'
    curl -si 127.0.0.1:8080/pages/lisbon/pool    # 301 to /pages/lisbon/pool/quiet

The other page stays too if the two are within the exit overlap and the budget has room. Demand is
enough only while neither page is live, since it never pushes a live page out:

    api PUT /demand/lisbon '{"searches":{"/pages/lisbon/pool/quiet":500,"/pages/lisbon/pool":100}}'

If a pin would get no page, the preview's `unmet_pins` has the first of these reasons that applies. A
retirement has the same ones, or `blocked`, which comes second.

| Reason | What to do |
|-|-|
| `withdrawn` | Add a template that gives the address |
| `too_thin` | Wait for more hotels, or ask for a lower threshold. No pin lets a thin page in |
| `near_duplicate` | Unpin the page that the city's preview has it `folded` into, and look again |
| `over_budget` | Unpin another page, or ask for a larger `max_pages` |

## Featuring a hotel
Going on from there, put Belém first on Lisbon's pages. It shows at once, with no release:

    api GET /featured/lisbon    # The PUT replaces the list, so send any that should stay.
    api PUT /featured/lisbon '{"hotels":["belem"]}'
    curl -s 127.0.0.1:8080/pages/lisbon    # belem, with "is_featured":true, then alfama and chiado

    api PUT /featured/lisbon '{"hotels":[]}'    # ends the campaign

Featuring moves a hotel up only on the pages that already list it. So one with no pool stays off the
page for pools, and one that was added since the last release waits for the next.

## Keeping another editor's changes
A `PUT` replaces all of a city's choices, or its whole featured list. So that it doesn't undo what
someone else has saved since you read them, send back the `ETag` that came with them, quotes and all:

    as_editor() { curl -s -H 'Authorization: Bearer [REDACTED]' "$@"; echo; }

    as_editor -D headers.txt 127.0.0.1:8080/choices/lisbon
    tag=$(grep -i '^etag:' headers.txt | grep -o '".*"')
    as_editor -X PUT 127.0.0.1:8080/choices/lisbon -H "If-Match: $tag" \
      --json '{"pinned":["/pages/lisbon/pool/quiet"],"blocked":["/pages/lisbon/spa"]}'    # 200
    as_editor -X PUT 127.0.0.1:8080/choices/lisbon -H "If-Match: $tag" \
      --json '{"pinned":[],"blocked":[]}'    # 412, and the block stays

After a 412, read them again, and make your change to what's there now. The tag changes when the
contents do, and at no other time. A `PUT` with `If-Match: *`, or with no such header, replaces whatever
is there. A retry with the same `idempotency-key` gets its first reply, though its tag is old by then.

Only `/choices/:city` and `/featured/:city` offer this. **Other routes have no `ETag` and ignore
`If-Match`,** so there the last write wins.

## Routes

| Who | Route | What it does |
|-|-|-|
| Anyone | `GET /pages` | Lists the live pages, by city |
| Anyone | `GET /pages/:city`, `GET /pages/:city/…` | A page with its hotels and links, or 301, 410 or 404 |
| Anyone | `GET /healthz` | Says whether the server is ready |
| Feed | `GET /cities`, `PUT` or `DELETE /cities/:id` | Keeps the cities |
| Feed | `GET /cities/:id/hotels`, `GET`, `PUT` or `DELETE /hotels/:id` | Keeps the hotels |
| Feed | `POST /hotels` | Saves `{"hotels":[…]}`, each with an `id`: all of them or none |
| Editor | `GET /filters`, `PUT` or `DELETE /filters/:id` | Keeps the permitted filters |
| Editor | `GET /templates`, `PUT` or `DELETE /templates/:id` | Keeps the templates |
| Editor | `GET` or `PUT /demand/:city` | Keeps a city's monthly `searches`, by address |
| Editor | `GET` or `PUT /choices/:city` | Keeps a city's `pinned` and `blocked` addresses, with an `ETag` |
| Editor | `GET` or `PUT /featured/:city` | Keeps the `hotels` that a city's pages open with, in order, with an `ETag` |
| Editor | `GET /preview` | What a release would add, retitle, retire and redirect, with `unmet_pins` and a `fingerprint` |
| Editor | `GET /preview/:city` | Each combination there, with its `searches` and `is_pinned`: `selected`, `blocked`, `too_thin`, `folded` into which page, or `over_budget` |
| Editor | `GET /policy`, `GET /releases` | The thresholds and the budget, and the past releases |
| Publisher | `PUT /policy` | Sets the thresholds, and any budget |
| Publisher | `POST /releases` | Releases the selection |

- A condition is `{"feature":"pool"}`, `{"min_stars":4}` or `{"max_price":100}`. Prices are whole
  units of one currency, for a night.
- A hotel's name may have 120 bytes, a city's 60 and a filter's wording 40. They may have the
  direction marks U+200E, U+200F and U+061C, which are kept as sent and count toward those limits.
  Control characters, line breaks, and what embeds, overrides or isolates a direction get 400.
- A name or a wording gets 400 if it has nothing but Unicode white space, those three marks, U+200B to
  U+200D, U+2060 and U+FEFF. Any other character counts as visible.
- A pattern has `{city}`, up to four other slots, commas, and only these words: a, an, and, at, for,
  hotel, hotels, in, offering, places, stay, stays, the, to, where, with.
- Overlap is the hotels on both pages, as a percentage of those on either. By default a page needs 8
  hotels and at most 70% to enter, and 5 hotels and at most 80% to stay.
- A new policy has to ask for more hotels at entry than at exit, and allow less overlap, or it gets
  400. Both overlaps may be 100, which folds nothing. **A narrow gap still lets a small page flicker.**
  With 70 and 71, a page that has 14 and 15 by turns of another page's 20 hotels comes and goes with
  each release.
- A policy may have `max_pages`, from 1 to 1,000, which is the most live pages in any one city. One
  that leaves it out keeps the budget that's in force, and `"max_pages":null` removes it. A reply has
  `max_pages` only while there's a budget.
- A block covers its address and every narrower one that isn't pinned. The other combinations go in
  four groups: pinned and live, pinned and new, other live pages, and the rest. Within each, the most
  searches go first. One is selected if the budget has room and it meets its thresholds against those
  selected before it: exit if it's live, and entry if not.
- A combination is `folded` into a page that was selected before it, and overlaps it by more than its
  threshold. Of several, that's the closest, and a tie goes by address.
- A city may list demand for 1,000 addresses, each from 0 to 1,000,000,000, and 100 pins and blocks in
  all, with none twice. An address has to be one that a page of that city could have, spelled as the
  service spells it: up to four conditions in alphabetical order, of which none implies another. No
  template need give it yet. Deleting a city drops its demand, and gets 409 while it has choices.
- A city may feature 10 hotels, with none twice (else 400), and each has to be in that city (else 422).
  Its pages list those first and the others by id, and say of each whether it `is_featured`. The list
  stays as it is if the feed changes or deletes one of them, and is dropped with the city.
- Release with `{"fingerprint":"…"}` to get 409 if the changes are no longer those of that preview.
  `{}` releases whatever the selection is now. A write may have an `idempotency-key` header.
- Lists, and a page's hotels, take `limit` (up to 200) and `from`, which is the last reply's `next`.
  A redirect keeps the request's whole query, so paging carries on at the page that it leads to.
- The quotas are 1,000 cities, 100,000 hotels (10,000 in a city, 1,000 in an import, 50 features
  each), 200 filters, 1,000 combinations, demand for 100,000 addresses, and 75,000 addresses that are
  live or retired. "Room for the largest site", below, says what those sizes take.
- Addresses are never forgotten, and a release that would go over their quota gets 409, even if it also
  retires pages. To let the retirements through, raise `entry.min_hotels` until the new pages that
  still qualify fit, or none does. Live pages are judged by `exit`, so that doesn't remove any.

## Room for the largest site
These were measured at the quotas, on four cores. Memory peaks when every page is retitled at once.

| | Allow | Most that was seen |
|-|-|-|
| Memory, with one preview or release at a time | 1.5 GB | 1.03 GB |
| Memory, with four at once | 3 GB | 2.02 GB |
| A preview or a release, with up to four at once | 15 seconds | 6 seconds |
| The same, if nearly all addresses are retired ones in the largest cities | 60 seconds | 32 seconds |

More at once take more memory and more time. If you limit the server's memory, as with `STET_MEMORY=3G`,
go by what the table allows. With too little, previews and releases take turns, or get 500 or 503.

## What's proved
The proofs start from the stored data, and take the store's word for what its tables do. These steps
around them are only tested:
- That a valid request is accepted, and is stored as it was sent.
- Looking up the right city's pages, demand, pins, blocks and featured list.
- Spelling and reading an address, and sending a reply, which includes a 301 or a 410.

**Which pages a release has**
- A page's title is a stored template, filled in with the city's name and stored filters' wordings,
  with its first character made a capital. Its conditions are exactly those filters'. Only tested: that
  a template is filled in every way that its slots allow, and no other.
- A page's hotels are exactly the city's stored hotels that meet its conditions.
- No two of a city's pages overlap by more than the exit threshold. Counting their hotels is only
  tested. Pages of different cities share none, since a hotel has one city.
- No page is covered by a block that was stored when the release was planned, and no city has more
  pages than the budget.
- A new page, pinned or not, meets the entry threshold for size, and for overlap with each page chosen
  before it. Every page that stays live is chosen before it, except that a pinned page goes ahead of
  those that aren't pinned.
- A live page stays only if it meets the exit threshold for size. Apart from that, it's retired only if
  no template gives it, its city is deleted, it's blocked, or live or pinned pages overlap it too much
  or fill the budget.
- While the budget has room, no unblocked combination that meets the entry thresholds is left out.
- No combination loses its place to one that ranks lower. Rank goes by the four groups above, then by
  more searches, more hotels and fewer conditions. Which of two wins a tie is only tested.
- Each address that was live or retired is still one or the other, and not both.
- A retired address leads to a live page that's broader or equivalent, and is gone only if there's
  neither. An equivalent page is a narrower or broader one that overlaps it by more than the entry
  threshold, taken as at least 50% and at most 99%. Which of several pages it gets is only tested.

**Previewing and saving a release**
- A release covers every city that has an address or would get one. Saving it stores just the planned
  pages, and is refused if another release came first.
- The preview lists every page that's added, retitled or retired, and every redirect that moves. Only
  tested: that it lists nothing else, its counts, reasons and outcomes, and the unmet pins.
- The fingerprint is a SHA-256 of those changes, the policy and the release's number. It doesn't cover
  which hotels a page has. A plan is approved only if any fingerprint that was sent matches. That
  `POST /releases` saves only an approved plan is only tested.
- Featured lists make no difference to a preview or a release, and a release leaves them as they are.

**A page's reply**
- A live address gets its own title and conditions, and the latest release's number. A retired one
  gets the destination that the release gave it.
- Each hotel's id was released with the page. By its current listing, the hotel is in the page's city
  and meets all of its conditions.
- The featured hotels come first, in the editors' order, and then the others by id. Just those on the
  city's list have `is_featured`, and they count toward `limit`.
- While the featured list stays the same, following `next` repeats no hotel, and misses none that stays
  on the page, through any edits and releases. All of a city's pages have one order, so none is repeated
  if a redirect leads to another. That a redirect passes on `from` and `limit` is only tested.
- A link to a narrower page leads to a live page that asks for all that this one does, and more. A link
  to a broader one is the reverse. That no link is missing is only tested.

**Every route, including any that's added later**
- Only a new release changes which pages are live, their titles or the redirects. As released, the
  pages keep to the budget and the exit overlap that are recorded with it. Hotels that leave them
  afterward can raise the overlap until the next one.
- A release redirects an address only to a live page that's narrower or broader.
- A new policy has a gap between entry and exit for size, and for overlap unless both are 100.
- A name or a wording that's added or changed has a visible character. Which characters those are is
  only tested, though on all of Unicode.
- The record of a past release never changes.
- A hotel, demand, choices or a featured list are saved only for a city that exists, and a city's
  demand and featured list are deleted with it.
- A featured list is saved only if each of its hotels is then in that city. Looking up a hotel's city
  for this is only tested.

## What's checked as it runs
A change is refused if it forgets a published address, goes over a quota, names a filter that doesn't
exist, or deletes a filter that's in use or a city that has hotels or choices. So is a release or a new
policy that doesn't come from a publisher. The quota of addresses is checked when a release is planned.
A template's words are checked when it's read, and its one `{city}` again whenever it's filled in. An
address in demand or choices is checked against the service's own spelling when it's read, and so
is a featured list against its limit of 10, with none twice.

## What's only tested
Besides the above:
- Who may call each route, the lists, and a city's preview, including which page a fold names.
- That a release straight after another changes nothing, and that a release is saved whole and once
  through crashes, a bad disk and races.
- That a page goes by the featured list that was last sent, and that editing a hotel leaves the list alone.
- That a write with a tag replaces only the contents that were read with it, and that the budget changes
  only when a publisher sends `max_pages`. Both are tried with random writes and with races.

Random histories edit the hotels, cities, filters, templates, demand, choices, featured lists and policy,
and compare each release's pages, titles, redirects, previews, folds and fingerprint with a plain reading
of the rules. Others follow `next` through a page while hotels change and releases are made, or while its
address retires and comes back. test/largest.stet runs the built server at its quotas, and
test/history.stet times its releases as retired addresses pile up. src/old_data is what four earlier
builds stored, which the tests open.

Nothing checks that a filter's wording describes its condition, or that the words which a pattern may
use are neutral.
