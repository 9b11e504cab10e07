# Notes

## Rules that must always hold
1. One work counts at most once toward another, and never toward itself.
2. Records declared distinct are never joined, not even through a chain of merges.
3. An identifier that was ever released still leads somewhere. If its work was split, it leads to
   all of its successors.
4. Every change in a count is explained: the previous count and the listed changes add up to the
   new one.
5. Readers see nothing of the draft until it's released, in a list of citing works or anywhere else.
6. Only the chief curator releases an edition, and only the draft that they previewed.
7. A released edition never changes. What a reader is told about it, including its titles and its
   lists of citing works, is the same after any later one.
8. Once a chief is replaced, only the new chief can release, or add or dismiss a curator. No start
   leaves an index that had a chief without one who can log in.
9. A work's lists agree with its counts, in every edition and in the draft. It lists exactly as many
   citing works as its `citations`, and as many retracted ones as its `citations_from_retracted`. The
   previous count, plus the works gained, less the works lost, is the new count.
10. A retitle changes only a title: it changes no count and no identifier, and moves no record to
    another work. That title stays with its record through later merges, splits and restarts.
11. Withdrawing a decision never makes a later merge join more records than it did.

These hold so long as the stored data is whole.

## Other rules

### Accounts
- A former chief's name can be given to an ordinary curator. A dismissed curator's can become the
  chief's, unless a build that didn't yet replace chiefs was started with it as `CHIEF_NAME`.
- A `CHIEF_NAME` that isn't UTF-8 gets a warning even on the first start, which then has no accounts.

### The draft
- The curators share one draft. Any of them may withdraw anything from it, unless the rest of the
  draft depends on it. An empty draft can't be released.
- A batch of records or decisions is saved whole or not at all.
- A record can only cite records that are in the index or in the same request. A reference to
  anything else enters as a record of the kind `reference`.
- Keys are case-sensitive. A new record's key can't have `.` or `..` as a part between `/`, `\` or `;`,
  since no path could name it.
- A released "distinct" is permanent. For that reason a split doesn't declare its parts distinct.
- Readers see a released decision's reason, but not its curator.

### Works and identifiers
- A work shows the title and year of its oldest article, or else manuscript, or else reference.
- In a merge, the oldest identifier whose records stayed together survives. A split retires the
  identifier, and each part gets a new one, unless it joins a work that has one. A retired identifier
  never names a work again.
- A merged identifier follows its own records. So after a mistaken merge is undone, it doesn't lead
  to the other paper too.
- Identifiers are given out at release, so a preview's new ones may still change, and a split that
  the same draft undoes retires nothing.
- A work is retracted if any of its records is marked. After a split, the mark stays with its record.

### Counts and their explanations
- In an explanation, the draft's new records enter first, each as a work of its own, and then its
  decisions take effect in order. A part of a split work starts from the count of the whole.
- A merge, split, mark or retitle is listed for the work that it's about, even if it changed the count
  by 0. A retitle is listed for no other, and isn't a citation change of the works that it cites.
- A retracted work still counts, and each work also shows how many of its citations come from
  retracted works. When that number changes, the work's history doesn't list the retraction behind it,
  but its citation changes name the citing work.
- In a work's citation changes, a citing work that's split is lost and its parts are gained. One that
  only refers by other records than before isn't a change.
- On a full index, a reader's page about a work with 100 citing records takes under 50 ms, except for
  its citation changes in an edition that makes a very large split. A curator's may take as long as a
  preview.

### Suggestions
- Two authors share a surname if what looks like one's surname is any word of the other's name,
  before a comma. So "Li Wei" matches "Wei Li". Two or three neighbouring words there also count as one
  when run together, so "El-Sayed, M." matches "Elsayed, M.". A Latin initial at the end or before a
  full stop isn't run together, so "Z. Hu" doesn't match "Zhu".
- A record is compared with at most 100 earlier ones, chosen by the rarest things that they share
  with it: a word, the word that looks like a surname, the title or half of its words. Only the first
  300 characters of the title, the first 10 authors and the first 30 letters of each word in a name are
  compared.
- A title without spaces, of ten characters or more, is also looked up by any four fifths of it. So
  it's found with any one character wrong, missing or added. The titles still have to be 80% alike,
  which takes five letters or digits. If punctuation leaves two such titles under ten characters, it's
  enough that their letters and digits are.
- A retitle doesn't make a record one of the draft's, so `new_only` doesn't look it up.
