# Notes

## Open questions
SPEC.md is a short brief, so these were decided here. The owner may want otherwise.
- **Listings change between releases. Which promise gives way?** Titles stay true: a hotel leaves a
  page as soon as it stops meeting a condition, and none joins until the next release. So sizes and
  overlaps are those at the moment of release, and can drift until the publisher releases again.
- **What is overlap?** The hotels on both pages, as a share of the hotels on either. Measured against
  the smaller page, every narrower page would overlap its broader one fully, and none could be linked.
- **What is an equivalent page?** A live page that the retired one overlaps too much to be added
  beside it. Its title may name other conditions, since it's the hotels that are nearly the same.
- **Who vouches for a title's words?** A template's own words come from a short neutral English list,
  so it can't promise "cheap" or "without" by itself. That a filter's wording ("quiet") describes its
  condition, and that a city's name is right, is left to those who write them.

## Rules that must always hold
1. Every hotel on a page meets all the conditions in its title.
2. No two pages in a release overlap by more than the policy permits.
3. An address that was ever published still answers: with its page, with one redirect to a live
   equivalent or broader page, or by saying that it's gone.
4. Pages don't flicker. A new page has to meet the entry thresholds, a live one only the looser exit
   thresholds, and a newcomer never pushes a live page out.
5. A link to a narrower page leads to a live page that asks for all that this one does, and more.
6. Only a publisher changes which pages are live. A release happens whole or not at all, and one that
   names a preview makes just the changes that the preview showed.
