# Notes

## Open questions
- **Does a retraction lower a count?** SPEC.md defines citations as "the distinct works that refer
  to each work", with no exception. So a retracted work still counts, and each work also shows how
  many of its citations come from retracted works.
- **Can a mistaken "distinct" be taken back?** SPEC.md says "never joined", so it can only be
  withdrawn until it's released. For that reason a split doesn't declare its parts distinct.
- **Is a draft private to one curator?** It's taken to be private from readers. The curators share
  one draft, which becomes the next edition.

## Rules that must always hold
1. One work counts at most once toward another, and never toward itself.
2. Records declared distinct are never joined, not even through a chain of merges.
3. An identifier that was ever released still leads somewhere. If its work was split, it leads to
   all of its successors.
4. Every change in a count is explained: the previous count and the listed changes add up to the
   new one.
5. Readers see nothing of the draft until it's released.
6. Only the chief curator releases an edition, and only the draft that they previewed.
7. A released edition never changes.
