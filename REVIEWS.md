# Reviews
Nothing below is still open. Both bugs are mended, as are the lost budget, the lost block, the misleading
fold and README.md's figures. The owner settled the other questions as the program stands, and NOTES.md
and README.md have those rules.

## 2027-01-09, at b1f362c
Two bugs, of which the second is slight. Neither loses data. Both inputs start from the featuring
ticket's data: Faro has h01 to h20, of which h01 to h10 have `pool`, and one release has published
`/pages/faro`, `/pages/faro/pool` and `/pages/porto`.

### Bugs
**1. Following `next` at a redirected address repeats hotels, and may never end.**
- Input: add h21 to h60 in Faro with no features, and release. Read `/pages/faro/pool?limit=2`, which
  gives h01, h02 and a `next` of h02. Delete the template for pools, and release. Go on with
  `curl -L '…/pages/faro/pool?limit=2&from=h02'`, and then with each reply's `next`.
- Right answer: no hotel twice, at most 2 in a batch, and an end. The featured list hasn't changed, and
  rule 10 in NOTES.md says that `next` then never repeats a hotel. README.md said that this holds
  "whatever is edited or released in between".
- What it did: each request got a 301 to plain `/pages/faro`, and so h01 to h50 with a `next` of h50.
  `from=h50` got that same batch every time, so h51 to h60 were never reached. It needs no release
  partway through: a client that starts at an already retired address, and keeps to it, loops too.
  One that changes to the reply's `address` would get to the end.

**2. A title that starts with the city isn't given a capital.**
- Input: name Porto "el Porto", change "Hotels in {city}" to "{city} hotels", and release.
- Right answer: "El Porto hotels". NOTES.md says "A title's first character is made a capital", with no
  exception for a city. If the owner wants cities kept as they're spelled, it's the note that's wrong.
- What it did: `/pages/porto` has the title "el Porto hotels".

### For the owner to decide
README.md or NOTES.md allows each of these. I saw each happen, and each could hurt a user.
- **A title can promise what no condition checks.** A feed's token renamed Faro to "Faro with free
  parking", and a release with `{}` published "Hotels in Faro with free parking". A filter on `pool`
  that's worded "free parking" does the like. Should a new title need a release with a fingerprint?
- **Changing the featured list can hide most of a page from a visitor.** With h09 featured, read
  `/pages/faro/pool?limit=1`, and then empty the list. `next` leads to h10 alone, and skips h01 to h08.
- **A reused id inherits the old hotel's place.** Delete the featured h09, and add another hotel with a
  pool as h09. It opens both of Faro's pages at once, as featured, with no release or editor.
- **A live page can be empty.** Once h01 to h10 are deleted, `/pages/faro/pool` answers 200 with no
  hotels until someone releases.
- **A narrow gap still flickers.** With overlaps of 70 and 71, and 14 and 15 pools by turns among the
  20 hotels, `/pages/faro/pool` answered 200, 301, 200, 301 after four releases.
- **The quota of addresses never frees up.** With 37,500 live and 37,500 retired, changing one filter's
  price made both the preview and the release get 409. No route forgets an old address.

### What else I tried, and found right
- 1,000 releases of random histories through the built server, against a model written afresh. It had
  features, stars, prices, moved hotels, demand, pins, blocks, budgets, featured lists and kills. Pages,
  links, batches, the preview's additions and retirements and 21,661 retired addresses all agreed, and
  the preview after each release showed no change.
- Odd paths, cursors, patterns and Unicode names, misspelled and repeated JSON fields, strangers and
  lower roles, and one idempotency key with two bodies and with two callers.
- 99,900 hotels and 75,000 pages with long names. A preview or a release took under 2 seconds, a page
  with 999 links 30 ms, and `next` through `GET /pages` listed as many pages as were live. Pages answered
  within 12 ms during four previews at once. Of three releases at once, one was saved.
- Six kills during a release of that size. Each left the earlier release whole, and the retry made just
  one. A journal that's cut short is refused at startup. All three sets of old data open.

## 2027-01-09, second review, at 1a0e4bd
No new bug. The code is as it was for the review above, so its two bugs and six questions are still
open. I looked where it didn't.

### For the owner to decide
Nothing in SPEC.md, README.md or NOTES.md rules these out. I saw each happen, and each could hurt a
user. Faro's data is as above, unless it's given.
- **A release can go out with a page that was just blocked.** With 75,000 pages, I started a release
  with a fingerprint, and blocked a live page 0.7 seconds later. The block got 200, the release got 201
  three seconds after that, and the page still answered 200. Neither reply warned of it.
- **Setting the thresholds drops the budget.** With `max_pages` 1, send a policy that has just `entry`
  and `exit`. It gets 200, and the next release brings `/pages/faro/pool` back.
- **One editor can undo another's block unawares.** One blocks `/pages/faro/pool`. Another, who goes by
  the earlier choices, sends a pin and `"blocked":[]`. Both get 200, and the block is gone. An
  `If-Match` header is ignored, so a client can't guard against it.
- **A city's preview can point to the wrong page to unpin.** Of 22 hotels, h01 to h20 have `spa`, h06 to
  h20 `gym`, and h06 to h22 `pool`. Release "Hotels with {a} in {city}" for those three, and then pin
  `spa` and `gym`. `gym` is shown as folded into `pool`, which isn't pinned, and blocking `pool` doesn't
  help. It's the pin on `spa` that keeps it out, and neither preview says so.
- **A fingerprint lets a page lose most of its hotels.** After a preview with no changes, the feed cut
  Faro from 19 hotels to 7. A release with that fingerprint got 201.
- **A wording can still look blank.** U+3164, the Hangul filler, is accepted, and was published in a
  title that reads "Hotels with  in Faro".
- **A deleted hotel stops an editor from adding to the featured list.** Feature h09 and h03, and delete
  h09. Sending what `GET` gives, plus h01, gets 422 until h09 is taken out.
- **README.md's figures for the largest site leave no margin.** It says 750 MB, but I saw 990 MB with
  four releases at once. With `STET_MEMORY=800M` a release got 500, and with `1G` it got 201. It says 20
  seconds, but with 72,000 retired addresses in a city of 10,000 hotels, and overlaps of 50 and 100, a
  release took 26 to 28.

### What I tried, and found right
- 2,400 releases of random histories, for what previews say. Each city's decisions, folds, titles and
  counts, the reasons and the unmet pins agreed with a model written afresh. The listed changes were
  just those that a visitor then saw, and the fingerprint changed just when they or the policy did.
  Filters, templates and cities' names changed along the way, and cities were deleted and made again.
- 25 releases in a row of 75,000 pages, in which memory leveled off and the journal was compacted. Then
  previews and releases beside 48 visitors, imports and edits to demand, with no request refused.
- Four overlapping retries of one release, which made just one, and SIGTERM during a release.
- 76 repricings of a large city's filters, 100 blocks in each of 1,000 cities, and `GET /pages` after
  5,500 cities had been deleted.
- A second server on the same data or port, data behind a link, each file missing in turn, a flipped
  bit, the folder replaced while in use, and a journal that can't grow. The server either kept its data,
  or refused to start or to write.
- 2,980 addresses that the first build (c85d63a) wrote answer as before, and its idempotency key still
  works. That build refuses to start on data with choices, and doesn't drop them.
- 1,000 new featured lists, each seen at once on 16 other connections.
- Empty, null and mislabeled bodies for a release, numbers at and past their limits, broken UTF-8,
  `HEAD`, cache headers, tracking parameters, empty and shared tokens, and README.md's examples in order.
