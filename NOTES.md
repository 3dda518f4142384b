# Notes

## Rules that must always hold
1. Every hotel on a page meets all the conditions in its title.
2. No two pages in a release overlap by more than the policy permits.
3. An address that was ever published still answers: with its page, with one redirect, or by saying
   that it's gone. A release redirects it only to a live page whose conditions are narrower or broader
   than its own, and calls it gone only if no live page qualifies as equivalent or broader.
4. Pages don't flicker. A new page has to meet the entry thresholds, a live one only the looser exit
   thresholds, and a live page makes way for a newcomer only if that one is pinned. A newly set policy
   has a gap between entry and exit for size, and for overlap unless nothing can be folded.
5. A link to a narrower page leads to a live page that asks for all that this one does, and more.
6. Only a publisher changes which pages are live. A release happens whole or not at all, and one that
   names a preview makes just the changes that the preview showed.
7. No release has a blocked page, or more pages in a city than its budget.
8. No pin lets a thin page in, or lets two pages overlap by more than the exit threshold.
9. A release straight after another, with nothing edited, changes nothing.
10. While a city's featured list stays the same, following `next` at one address never repeats a hotel
    and comes to an end, whether that address is live or redirected. It misses none that stays on the page.
11. Featuring never changes which pages are live.
12. Choices or a featured list that are sent with a tag never replace contents that their sender hadn't read.
13. A budget changes only when a publisher sends `max_pages`.

## Other rules
- An address is the city and the conditions, in alphabetical order. Rewording keeps it. Changing a
  filter's condition retires it, and the page at the new address has to meet the entry thresholds.
- Edits to filters, templates, city names, demand, choices and the policy reach the public only with a
  release. So a blocked page stays up until then.
- Sizes and overlaps are judged at release, and may drift until the next one. A hotel leaves a page as
  soon as it stops meeting a condition, and none joins until the next release. Meanwhile a live page
  stays up, even if it's empty or lists the very same hotels as another.
- Overlap is the hotels on both pages, as a share of those on either.
- Wordings and cities' names are trusted, since the preview shows each new title. A release with no
  fingerprint publishes new titles all the same.
- Of two combinations in the same group and with the same demand, the one with more hotels goes first,
  then the one with fewer conditions, and then the one from the template whose id comes first.
- A city's pages and links are listed in the order of their selection. A release that changes no page
  may still reorder them, since the pages that were new are now live.
- A block covers what's narrower as for a link, so one on 3 stars or more covers 4 stars or more. A pin
  exempts only its own address, and not the narrower ones.
- A page that's left out is `too_thin` or a `near_duplicate` by its own thresholds: exit if it's live,
  and entry if not. A live page that's pinned and retiring is in both `retired` and `unmet_pins`.
- A request has to give both `pinned` and `blocked`, or `searches`, even if empty (400). An address
  that's listed with 0 searches is kept, and counts toward the limits.
- If several templates give the same search, the one whose id comes first gives the title.
- A title's first character is made a capital, even if it's a city's. The rest keeps its spelling, so a
  title that starts with a direction mark or an apostrophe keeps its case. A title that was released
  without its capital gets it in the next release, whose preview lists it as retitled.
- A combination is skipped if one of its conditions implies another, as in "pools and pools".
- A live page is equivalent to a retired search if it's narrower or broader, as for a link, and the
  two overlap by more than `entry.max_overlap`. Whatever the policy, that takes over 50%, and over 99%
  is enough. Folding goes by the hotels alone, so an address may not lead to the page it's folded into.
- A retired address prefers an equivalent page (the closest) to a broader one (the smallest), and
  stays in its city. Ties go by address. Each release works this out again, and may revive the page.
- A redirect that was released under an earlier rule stays until the next release, whose preview
  lists it if it moves.
- A redirect is a 301 that mustn't be cached, since its page may come back. If it starts partway
  through paging, the visitor gets just those of the other page's hotels that come after the cursor.
- A combination that was never published gets 404, even if it was folded into a live page.
- Links skip no live page that lies between their ends.
- A page lists its featured hotels first, in the editors' order, and then the others in order of id.
  Featuring puts no hotel on a page: one that doesn't meet the title's conditions stays off (rule 1).
- A featured list keeps the id of a hotel that's deleted or moved to another city, and features it again
  if it comes back, or another hotel takes that id. Meanwhile, sending that same list gets 422. An id
  that no hotel could have gets 400.
- A page's `next` is the last id that was sent, and leads on from where that id now stands in the order.
  So a visitor who is partway through when the featured list changes may see a hotel twice, or miss some.
- A tag goes by the contents alone, so an old one is good again if they're changed back. A `PUT`'s reply
  has none. `If-Match` may list up to 2 KB of tags, and a weak or unquoted one matches nothing.
- An unknown city (404) or a body of the wrong shape (400) is refused before a stale tag (412), and an
  address or a hotel that doesn't belong to the city after it.
- A stored policy, name or wording that would now be refused stays in use until it's replaced. Sending
  it again gets 400, so a hotel with an invisible name needs a new one before its price can change.
- A fingerprint covers the changed addresses, titles and redirects, the policy and the release's
  number, but not which hotels a page has, why it's retired, or the unmet pins. A release always takes
  the current listings.
- An edit that's made while a release is being planned counts as made just after that release. That
  goes for a block or a budget too.
- Of two releases that were planned at the same time, the later to be saved gets 409.
- A city with hotels, pins or blocks, or a filter that a template uses, can't be deleted (409).
- Addresses are never forgotten, so retired ones count toward the quota for good. Over it, a preview
  or a whole release gets 409, until stricter entry thresholds, fewer templates, blocks or a budget
  bring the additions within it.
