# Notes

## Rules that must always hold
1. Every hotel on a page meets all the conditions in its title.
2. No release has a thin page, a blocked page, two pages that overlap by more than the exit threshold,
   or more pages in a city than its budget. That goes for pinned pages too.
3. An address that was ever published still answers: with its page, with one redirect, or by saying
   that it's gone. A release redirects it only to a live page whose conditions are narrower or broader
   than its own, and calls it gone only if no live page qualifies as equivalent or broader.
4. Pages don't flicker. A new page has to meet the entry thresholds, a live one only the looser exit
   thresholds, and a live page makes way for a newcomer only if that one is pinned. A newly set policy
   has a gap between entry and exit for size, and for overlap unless nothing can be folded. A release
   straight after another, with nothing edited, changes nothing.
5. A link to a narrower page leads to a live page that asks for all that this one does, and more.
6. Only a publisher's release changes which pages are live, and featuring plays no part in it. A release
   happens whole or not at all, and one that names a preview makes just the changes that it showed.
7. While a city's featured list stays the same, following `next` at one address never repeats a hotel
   and comes to an end, whether that address is live or redirected. It misses none that stays on the page.
8. Choices or a featured list that are sent with a tag never replace contents that their sender hadn't read.
9. A budget changes only when a publisher sends `max_pages`.

## Other rules
These are the ones that neither SPEC.md nor README.md gives.

### Addresses and titles
- Rewording a filter or a template keeps an address. Changing a filter's condition retires it, and the
  page at the new address has to meet the entry thresholds.
- A combination is skipped if one of its conditions implies another, as in "pools and pools".
- A combination that was never published gets 404, even if it was folded into a live page.
- If several templates give the same search, the one whose id comes first gives the title.
- Only a title's first character is made a capital, even if it's a city's. So a title that starts with
  a direction mark or an apostrophe keeps its case.

### Between releases
- Edits to filters, templates, city names, demand, choices and the policy reach the public only with a
  release, so a blocked page stays up until then. So does a title or a redirect that this build would
  work out differently, and the preview lists it as changed.
- A hotel leaves a page as soon as it stops meeting a condition, so sizes and overlaps may drift. A live
  page stays up until the next release, even if it's empty or lists the very same hotels as another.
- An edit that's made while a release is being planned counts as made just after that release, and
  neither reply warns of it. So a release can go out with a page that was just blocked.
- Of two releases that were planned at the same time, the later to be saved gets 409.

### Previews, links and redirects
- A live page that's pinned and retiring is in both `retired` and `unmet_pins`.
- A city's pages and links are listed in the order of their selection. A release that changes no page
  may still reorder them, since demand may have changed, and the pages that were new are now live.
- Links skip no live page that lies between their ends.
- A retired address prefers an equivalent page (the closest) to a broader one (the smallest), and
  stays in its city. Ties go by address. Each release works this out again, and may revive the page, so
  a redirect mustn't be cached.
- Folding goes by the hotels alone, so an address may not lead to the page that it's folded into.

### Featured hotels
- A featured list keeps the id of a hotel that's deleted or moved to another city, and features it again
  if it comes back, or another hotel takes that id. Meanwhile, sending a list with that id gets 422. An
  id that no hotel could have gets 400.
- A page's `next` is the last id that was sent, and leads on from where that id now stands in the order.
  So a visitor who is partway through when the featured list changes may see a hotel twice, or miss most
  of the page.

### Writes
- A request has to give both `pinned` and `blocked`, or `searches`, even if empty (400). An address
  that's listed with 0 searches is kept, and counts toward the limits.
- An old tag is good again if the contents are changed back. A `PUT`'s reply has no tag. `If-Match` may
  list up to 2 KB of tags, and a weak or unquoted one matches nothing.
- An unknown city (404) or a body of the wrong shape (400) is refused before a stale tag (412), and an
  address or a hotel that doesn't belong to the city after it.
- A stored policy, name or wording that would now be refused stays in use until it's replaced. Sending
  it again gets 400, so a hotel with an invisible name needs a new one before its price can change.
