# Landing Pages Worth Having

A travel site could make endless pages such as "Quiet hotels with pools in Lisbon", and most would list
the same hotels. This HTTP service decides which of them deserve to be published, and serves those.

A feed sends it the cities and hotels. Editors draft filters, such as "has a pool", and templates for
titles. Each way to fill a template with filters is a *combination*. The service tries each combination
in each city, drops the thin ones, folds near duplicates together and links broader pages to narrower
ones. A publisher previews the changes and releases them. The address of a page that's retired
redirects to a live page, or says that it's gone.

This file starts with examples, goes on to the routes and their rules, and ends with what's proved and
what's only tested. NOTES.md has the rules that must always hold, and some finer points.

## Publishing your first pages
Build the server and start it:

    stet build
    PUBLISHER_TOKENS=pat:[REDACTED] tmp/main

In another shell, give it three hotels, two filters and two templates. Then lower the thresholds to
suit so small a city, and make a release. The last three lines retire one of its two pages.

    api() { curl -s -X "$1" "127.0.0.1:8080$2" -H 'Authorization: Bearer [REDACTED]' ${3:+--json "$3"}; echo; }

    api PUT /cities/lisbon '{"name":"Lisbon"}'
    api PUT /hotels/alfama '{"name":"Alfama","city":"lisbon","stars":4,"price":140,"features":["pool","quiet"]}'
    api PUT /hotels/belem '{"name":"Belém","city":"lisbon","stars":3,"price":90,"features":["pool","quiet"]}'
    api PUT /hotels/chiado '{"name":"Chiado","city":"lisbon","stars":2,"price":60,"features":[]}'

    api PUT /filters/quiet '{"wording":"quiet","condition":{"feature":"quiet"}}'
    api PUT /filters/pool '{"wording":"pools","condition":{"feature":"pool"}}'
    api PUT /templates/all '{"pattern":"Hotels in {city}"}'
    api PUT /templates/mood '{"pattern":"{mood} hotels with {amenity} in {city}","slots":{"mood":["quiet"],"amenity":["pool"]}}'

    api PUT /policy '{"entry":{"min_hotels":2,"max_overlap":70},"exit":{"min_hotels":1,"max_overlap":80}}'
    api GET /preview
    api POST /releases '{}'
    curl -s 127.0.0.1:8080/pages/lisbon/pool/quiet     # Quiet hotels with pools in Lisbon

    api DELETE /templates/mood
    api POST /releases '{}'
    curl -si 127.0.0.1:8080/pages/lisbon/pool/quiet    # 301 to /pages/lisbon

## Getting a folded page published
Editors can steer the selection with demand, pins and blocks. Going on from the example above, publish a
page for pools and then bring the quiet one back. It has the same hotels, so it's folded. Pin it, check
what that retires, and have a publisher release:

    api PUT /templates/amenity '{"pattern":"Hotels with {amenity} in {city}","slots":{"amenity":["pool"]}}'
    api POST /releases '{}'
    api PUT /templates/mood '{"pattern":"{mood} hotels with {amenity} in {city}","slots":{"mood":["quiet"],"amenity":["pool"]}}'
    api GET /preview/lisbon    # pool/quiet is folded into pool

    api GET /choices/lisbon    # The PUT replaces these, so send any that should stay.
    api PUT /choices/lisbon '{"pinned":["/pages/lisbon/pool/quiet"],"blocked":[]}'
    api GET /preview           # adds pool/quiet, and retires pool as a near_duplicate
    api POST /releases '{}'
    curl -si 127.0.0.1:8080/pages/lisbon/pool    # 301 to /pages/lisbon/pool/quiet

The other page stays too if the two are within the exit overlap and the budget has room. Demand is
enough only while neither page is live, since it never pushes a live page out:

    api PUT /demand/lisbon '{"searches":{"/pages/lisbon/pool/quiet":500,"/pages/lisbon/pool":100}}'

If a pin would get no page, the preview's `unmet_pins` has the first of these reasons that applies. A
retirement has the same ones, or `blocked`, which comes second.

| Reason | What to do |
|-|-|
| `withdrawn` | Add a template that gives the address |
| `too_thin` | Wait for more hotels, or ask for a lower threshold. No pin lets a thin page in |
| `near_duplicate` | Unpin the page that the city's preview has it `folded` into, and look again |
| `over_budget` | Unpin another page, or ask for a larger `max_pages` |

## Featuring a hotel
Going on from there, put Belém first on Lisbon's pages. It shows at once, with no release:

    api GET /featured/lisbon    # The PUT replaces the list, so send any that should stay.
    api PUT /featured/lisbon '{"hotels":["belem"]}'
    curl -s 127.0.0.1:8080/pages/lisbon    # belem, with "is_featured":true, then alfama and chiado

    api PUT /featured/lisbon '{"hotels":[]}'    # ends the campaign

Featuring moves a hotel up only on the pages that already list it. So one with no pool stays off the
page for pools, and one that was added since the last release waits for the next.

## Keeping another editor's changes
A `PUT` replaces all of a city's choices, or its whole featured list. So that it doesn't undo what
someone else has saved since you read them, send back the `ETag` that came with them, quotes and all:

    as_editor() { curl -s -H 'Authorization: Bearer [REDACTED]' "$@"; echo; }

    as_editor -D headers.txt 127.0.0.1:8080/choices/lisbon
    tag=$(grep -i '^etag:' headers.txt | grep -o '".*"')
    as_editor -X PUT 127.0.0.1:8080/choices/lisbon -H "If-Match: $tag" \
      --json '{"pinned":["/pages/lisbon/pool/quiet"],"blocked":["/pages/lisbon/spa"]}'    # 200
    as_editor -X PUT 127.0.0.1:8080/choices/lisbon -H "If-Match: $tag" \
      --json '{"pinned":[],"blocked":[]}'    # 412, and the block stays

After a 412, read them again, and make your change to what's there now. The tag changes when the
contents do, and at no other time. A `PUT` with `If-Match: *`, or with no such header, replaces whatever
is there. A retry with the same `idempotency-key` still succeeds, though its tag is old by then.

Only `/choices/:city` and `/featured/:city` offer this. **Other routes have no `ETag` and ignore
`If-Match`,** so there the last write wins.

## Settings
The server listens on 127.0.0.1:8080 unless you set `HOST` or `PORT`. It keeps its data in data/ unless
you set `DATA`. It refuses to start on data that's cut short, and so does a build that's too old for
what the data holds.

`FEED_TOKENS`, `EDITOR_TOKENS` and `PUBLISHER_TOKENS` each list `name:token` pairs, with commas between.
Only the last is required, since each role may do all that the ones before it may.

## Routes

| Who | Route | What it does |
|-|-|-|
| Anyone | `GET /pages` | Lists the live pages, by city |
| Anyone | `GET /pages/:city`, `GET /pages/:city/…` | A page with its hotels and links, or 301, 410 or 404 |
| Anyone | `GET /healthz` | Says whether the server is ready |
| Feed | `GET /cities`, `PUT` or `DELETE /cities/:id` | Keeps the cities |
| Feed | `GET /cities/:id/hotels`, `GET`, `PUT` or `DELETE /hotels/:id` | Keeps the hotels |
| Feed | `POST /hotels` | Saves `{"hotels":[…]}`, each with an `id`: all of them or none |
| Editor | `GET /filters`, `PUT` or `DELETE /filters/:id` | Keeps the permitted filters |
| Editor | `GET /templates`, `PUT` or `DELETE /templates/:id` | Keeps the templates |
| Editor | `GET` or `PUT /demand/:city` | Keeps a city's monthly `searches`, by address |
| Editor | `GET` or `PUT /choices/:city` | Keeps a city's `pinned` and `blocked` addresses, with an `ETag` |
| Editor | `GET` or `PUT /featured/:city` | Keeps the `hotels` that a city's pages open with, in order, with an `ETag` |
| Editor | `GET /preview` | What a release would add, retitle, retire and redirect, with `unmet_pins` and a `fingerprint` |
| Editor | `GET /preview/:city` | Each combination there, with its `searches` and `is_pinned`: `selected`, `blocked`, `too_thin`, `folded` into which page, or `over_budget` |
| Editor | `GET /policy`, `GET /releases` | The thresholds and the budget, and the past releases |
| Publisher | `PUT /policy` | Sets the thresholds, and any budget |
| Publisher | `POST /releases` | Releases the selection |

Any write may have an `idempotency-key` header, and a retry with the same key gets the first reply.

## What you can send
**Names and wordings.** A hotel's name may have 120 bytes, a city's 60 and a filter's wording 40.
- They may have the direction marks U+200E, U+200F and U+061C, which are kept as sent and count toward
  those limits. Control characters, line breaks, and what embeds, overrides or isolates a direction
  get 400.
- They get 400 if they have nothing but Unicode white space, those three marks, U+200B to U+200D, U+2060
  and U+FEFF. Any other character counts as visible, even one that looks blank, such as U+3164.
- **Cities' names and wordings are trusted.** A city that's named "Faro with free parking" puts that
  promise in its titles, and so does a filter on `pool` that's worded "free parking". The preview shows
  each new title, but a release needs no preview.

**Filters.** A condition is `{"feature":"pool"}`, `{"min_stars":4}` or `{"max_price":100}`. Prices are
whole units of one currency, for a night.

**Templates.** A pattern has `{city}`, up to four other slots, commas, and only these words: a, an, and,
at, for, hotel, hotels, in, offering, places, stay, stays, the, to, where, with.

**The policy.** A new policy has to ask for more hotels at entry than at exit, and allow less overlap,
or it gets 400. Both overlaps may be 100, which folds nothing. It may have a budget, `max_pages`, from 1
to 1,000, which is the most live pages in any one city. A policy that leaves it out keeps the budget
that's in force, and `"max_pages":null` removes it. A reply has `max_pages` only while there's a budget.

**Demand and choices.** A city may list demand for 1,000 addresses, each from 0 to 1,000,000,000, and
100 pins and blocks in all, with none twice. An address has to be one that a page of that city could
have, spelled as the service spells it: up to four conditions in alphabetical order, of which none
implies another. No template need give it yet.

**Featured lists.** A city may feature 10 hotels, with none twice (else 400), and each has to be in that
city (else 422).

**Deletions.** Deleting a city drops its demand and its featured list, and gets 409 while it has hotels,
pins or blocks. Deleting a filter gets 409 while a template uses it.

## How pages are selected
The overlap of two pages is the hotels on both, as a percentage of those on either. By default a page
needs 8 hotels and at most 70% to enter, and 5 hotels and at most 80% to stay. **A narrow gap still lets
a small page flicker.** With 70 and 71, a page that has 14 and 15 by turns of another page's 20 hotels
comes and goes with each release.

1. A block rules out its address and every narrower one, so a block on 3 stars or more covers 4 stars or
   more. A pin exempts its own address from that, but not the narrower ones.
2. The other combinations go in four groups: pinned and live, pinned and new, other live pages, and the
   rest. Within a group, the most searches go first, then the most hotels, then the fewest conditions,
   and then the template whose id comes first.
3. Each in turn is selected if the budget has room and it meets its thresholds against those selected
   before it. Those are the exit thresholds if it's live, and the entry ones if it isn't.
4. One that overlaps a page selected before it by more than its threshold is `folded` into that page. Of
   several, that's the closest, and a tie goes by address.

## Releasing what you previewed
Release with a preview's `{"fingerprint":"…"}` to get 409 if the changes are no longer those of that
preview. `{}` releases whatever the selection is now.

A fingerprint covers the changed addresses, titles and redirects, the policy and the release's number.
It doesn't cover why a page is retired, the unmet pins, or which hotels a page has. A release always
takes the current listings, so a page may have lost most of its hotels since the preview.

## Paging
Lists, and a page's hotels, take `limit` (up to 200) and `from`, which is the last reply's `next`. A page
lists its featured hotels first, in the editors' order, and then the others by id. It says of each
whether it `is_featured`.

A redirect keeps the request's whole query, so paging carries on at the page that it leads to. The
visitor gets just those of that page's hotels that come after the cursor.

## Quotas
A site may have 1,000 cities, 100,000 hotels (10,000 in a city, 1,000 in an import, 50 features each),
200 filters, 1,000 combinations, demand for 100,000 addresses, and 75,000 addresses that are live or
retired.

Addresses are never forgotten, so retired ones count for good. A preview or a release that would go over
their quota gets 409, even if it also retires pages. To let the retirements through, raise
`entry.min_hotels` until the new pages that still qualify fit, or none does. Live pages are judged by
`exit`, so that doesn't remove any. Fewer templates, blocks or a budget can also bring the additions
within the quota.

### Room for the largest site
These were measured at the quotas, on four cores. Memory peaks when every page is retitled at once.

| | Allow | Most that was seen |
|-|-|-|
| Memory, with one preview or release at a time | 1.5 GB | 1.03 GB |
| Memory, with four at once | 3 GB | 2.02 GB |
| A preview or a release, with up to four at once | 15 seconds | 6 seconds |
| The same, if nearly all addresses are retired ones in the largest cities | 60 seconds | 32 seconds |

More at once take more memory and more time. If you limit the server's memory, as with `STET_MEMORY=3G`,
go by what the table allows. With too little, previews and releases take turns, or get 500 or 503.

## What's proved
The proofs start from the stored data, and take the store's word for what its tables do. "What's only
tested", below, has the same headings, and names the steps that they leave out.

**Which pages a release has**
- A page's title is a stored template, filled in with the city's name and stored filters' wordings,
  with its first character made a capital. Its conditions are exactly those filters'.
- A page's hotels are exactly the city's stored hotels that meet its conditions.
- No two of a city's pages overlap by more than the exit threshold. Pages of different cities share no
  hotels, since a hotel has one city.
- No page is covered by a block that was stored when the release was planned, and no city has more
  pages than the budget.
- A new page, pinned or not, meets the entry threshold for size, and for overlap with each page chosen
  before it. Every page that stays live is chosen before it, except that a pinned page goes ahead of
  those that aren't pinned.
- A live page stays only if it meets the exit threshold for size. Apart from that, it's retired only if
  no template gives it, its city is deleted, it's blocked, or live or pinned pages overlap it too much
  or fill the budget.
- While the budget has room, no unblocked combination that meets the entry thresholds is left out.
- No combination loses its place to one that ranks lower by its group, searches, hotels and conditions.
- Each address that was live or retired is still one or the other, and not both.
- A retired address leads to a live page that's broader or equivalent, and is gone only if there's
  neither. An equivalent page is a narrower or broader one that overlaps it by more than the entry
  threshold, taken as at least 50% and at most 99%.

**Previewing and saving a release**
- A release covers every city that has an address or would get one. Saving it stores just the planned
  pages, and is refused if another release came first.
- The preview lists every page that's added, retitled or retired, and every redirect that moves.
- The fingerprint is a SHA-256 of those changes, the policy and the release's number. A plan is approved
  only if any fingerprint that was sent matches.
- Featured lists make no difference to a preview or a release, and a release leaves them as they are.

**A page's reply**
- A live address gets its own title and conditions, and the latest release's number. A retired one
  gets the destination that the release gave it.
- Each hotel's id was released with the page. By its current listing, the hotel is in the page's city
  and meets all of its conditions.
- The featured hotels come first, in the editors' order, and then the others by id. Just those on the
  city's list have `is_featured`, and they count toward `limit`.
- While the featured list stays the same, following `next` repeats no hotel, and misses none that stays
  on the page, through any edits and releases. All of a city's pages have one order, so none is repeated
  if a redirect leads to another.
- A link to a narrower page leads to a live page that asks for all that this one does, and more. A link
  to a broader one is the reverse.

**Every route, including any that's added later**
- Only a new release changes which pages are live, their titles or the redirects. As released, the
  pages keep to the budget and the exit overlap that are recorded with it.
- A release redirects an address only to a live page that's narrower or broader.
- A new policy has a gap between entry and exit for size, and for overlap unless both are 100.
- A name or a wording that's added or changed has a visible character.
- The record of a past release never changes.
- A hotel, demand, choices or a featured list are saved only for a city that exists, and a city's
  demand and featured list are deleted with it.
- A featured list is saved only if each of its hotels is then in that city.

## What's checked as it runs
A change is refused if it forgets a published address, goes over a quota, names a filter that doesn't
exist, or deletes a filter that's in use or a city that has hotels or choices. So is a release or a new
policy that doesn't come from a publisher. The quota of addresses is checked when a release is planned.
A template's words are checked when it's read, and its one `{city}` again whenever it's filled in. An
address in demand or choices is checked against the service's own spelling when it's read, and so
is a featured list against its limit of 10, with none twice.

## What's only tested
Tests check each of these, but no proof does.

**Which pages a release has**
- A template is filled in every way that its slots allow, and in no other.
- The right city's pages, demand, pins and blocks are looked up.
- The hotels that two pages share are counted correctly.
- The right combination wins a tie in rank, and a retired address gets the right one of several pages
  that it could lead to.
- A release straight after another changes nothing.

**Previewing and saving a release**
- The preview lists nothing but the changes, and has the right counts, reasons, outcomes and unmet pins.
- A city's preview is right, including which page a fold names.
- `POST /releases` saves only an approved plan, and saves it whole and once through crashes, a bad disk
  and races.

**A page's reply**
- An address is spelled and read correctly, the right city's pages are looked up, and the reply is sent
  as it was worked out. That includes a 301 or a 410.
- A redirect passes on `from` and `limit`.
- A page goes by its city's featured list as it was last sent, and editing a hotel leaves that list alone.
- No link is missing.

**Every route**
- Each route lets in just the roles that may call it.
- A valid request is accepted and is stored as it was sent, and the lists show what's stored.
- The right characters count as visible, which is tried on all of Unicode.
- A hotel's city is looked up correctly when a featured list is saved.
- A write with a tag replaces only the contents that were read with it, and the budget changes only when
  a publisher sends `max_pages`. Both are tried with random writes and with races.
- Data that four earlier builds stored still opens.

Nothing at all checks that a filter's wording describes its condition, or that the words which a pattern
may use are neutral.

### Running the tests
`stet prove` proves the claims, and `stet test --scripts` runs the tests.
- The scenes in src/scenes/ run the server on a simulated network and disk, with a file for each topic.
- Random histories in src/plan.tests edit the hotels, cities, filters, templates, demand, choices,
  featured lists and policy. They compare each release's pages, titles, redirects, previews, folds and
  fingerprint with a plain reading of the rules. Those in src/site.tests follow `next` through a page
  while hotels change and releases are made.
- test/largest.stet runs the built server at its quotas, and test/history.stet times its releases as
  retired addresses pile up.
