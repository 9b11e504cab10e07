# Reviews

## 2027-01-07, at 605a11c
Three bugs: two duplicates that go unsuggested, and one slow page. No wrong count, identifier, title or
explanation turned up, and nothing of the draft reached a reader.

### What was tried
All of it on the built server, over HTTP.
- 475 random editions against a model written for this review, with every action, withdrawals,
  corrections and kills between editions. It compared counts, identifiers, each decision's `delta`,
  both lists of citing works, titles, the preview, and earlier editions read again.
- A stranger on each private route, a curator on the chief's, repeated idempotency keys, eight
  releases at once, and merges racing declarations and releases. Dismissals, a changed password, and
  odd names for a curator or a new chief.
- About 1,150 odd keys through a path, odd JSON and queries, and a work of 1,000 records split 1,000
  ways. Suggestions for authors and titles in ten scripts.
- A full index with 2.9 million references and drafts of 10,000 decisions, twelve readers of a 190 MB
  reply at once, and low memory. Suggestions for 100,000 titles of about 2,000 bytes took up to 8 s a
  page, and the three pages tried didn't get README.md's 507. A full disk wasn't tried.
- A second server on the same data, data reached through a link, and a data file that was cut short,
  removed, or replaced while in use.

### Bugs, worst first
**1. A Chinese or Japanese title with one typo isn't suggested, once 100 other such titles come between.**
- Input: draft these records in this order, and page through `GET /draft/suggestions`.
  - `a`, an article: "北极燕鸥的迁徙路线与越冬地研究", by "王小明", 2020.
  - `f1` to `f100`, articles: "第1号海洋调查报告" to "第100号海洋调查报告".
  - `b`, a reference with no authors, 2020: "北极燕鸥的迁徙路线与越冬地研宄". Only the last character differs.
- Right answer: `b` is suggested with `a`, at `title_percent` 93. It's SPEC.md's misspelled reference.
  NOTES.md picks the 100 records to compare by the rarest things shared, which include half of the
  title. Only `a` shares `b`'s first half, and the 100 others share no word or half with it.
- What it did: `b` isn't suggested. It is with 99 records between, or with a space in the middle of
  both titles, or with English titles. "キョクアジサシの渡りの経路について" without its last character is
  missed too. Among 150 or 2,000 random Chinese titles without authors, it found 0 of 20 such copies.
  With a rare author in common, it found all 20.

**2. An exact duplicate isn't suggested if a short surname is in capitals and the given names differ in form.**
- Input: just two records, both "How terns migrate", 2020. One is by "Xiaoming LI", and the other by
  "Xiao-Ming LI".
- Right answer: they're suggested. The titles and years are the same, and NOTES.md asks only for a
  shared surname, which is plainly LI in both.
- What it did: no suggestion. Nor is there one for "Xiaoming LI" and "XM LI", "Jaeho KIM" and
  "Jae-Ho KIM", "Ann LEE" and "AM LEE", or "Robert LEE" and "Bob LEE". But "Xiaoming Li" and
  "Xiao-Ming Li" are suggested, and so are "Robert SMITH" and "Bob SMITH".

**3. A reader's page about a work with 100 citing records can take about 90 ms.** This one is small.
- Input: the records `big` and `small`, 100 records that cite `small`, and then 99,898 that cite `big`.
  Edition 1 merges `big` and `small`, and edition 2 splits `small` off. Then ask for
  `GET /works/W100001/citation-changes`, which is `small`'s work and has `citations` 100.
- Right answer: a page in under 50 ms, as NOTES.md promises for any such work on a full index.
- What it did: the right page, in 67 to 117 ms over seven tries on an idle server with four cores. The
  same work's `/citations` took 1 to 3 ms.

### For the owner to decide
- **Is 50 ms a promise without exceptions?** README.md admits to about 65 ms where an edition splits
  100 large citing works 100 ways each, though NOTES.md allows none. That page took 35 to 60 ms.
- **Should a space hide a duplicate?** Even in an index of two records, "Sea birds" isn't suggested with
  "Seabirds", nor "Bird migration" with "Birds migrations", if they have no authors. Nor is one title by
  "山田太郎" and by "山田 太郎". NOTES.md's rules allow all three, since they share no whole word.
- **May a draft that previews well be too large to release?** Release `a` and `b`, which each cite the
  same 2,000 records, and then draft 5,000 rounds of merging and splitting them. The preview gets 200,
  but the release gets 413 `over_memory`, and saves nothing. README.md only warns of a preview that gets
  507, which happened with 5,000 cited records. No draft without such repeats came to this.
- **Should a server start on a journal that has lost its end?** After a kill, the journal was cut to
  half its length by hand. The server started with 2 of its 6 editions, and only its log said that bytes
  were dropped. The next release would then give out used identifiers again. This is the store's way of
  recovering. After a clean stop, it refused the same damage.
- **Is 507 the only answer to low memory?** With `STET_MEMORY=400M`, the import that didn't fit got 500
  `unsure`, where README.md says 507. It saved nothing, and withdrawing and releasing still worked.

## 2027-01-07, a second review, at c849c13
The code is the same as in the review above, so its bugs stand. This one looked where that one didn't,
and found three more, all in suggestions. No wrong count or identifier turned up, and no lost data.

### What was tried
All of it on the built server, over HTTP.
- Data from three earlier builds (a9ccca0, 0584fdf and 73b514d), each with five editions and a draft,
  after a clean stop and after a kill. Replies, tokens and idempotency keys carried over, and the lists
  added up in every edition. After a retitle, each earlier build refused the data and left it whole.
- A disk that refuses writes, during a release and during a start that replaces the chief. Nothing was
  half saved, and both worked once there was room. A limit on file size stood in for a full disk.
- A dismissal or a logout while a request's body was still arriving, a dismissed curator's name given
  out again, an idempotency key reused for another request or caller, and missing or odd `CHIEF_` settings.
- Imports of 8 MB in five shapes, 40 editions of 10,000 declarations each, works merged from up to
  1,000 released records, and four releases of a full index while 48 readers kept asking.
- Suggestions for over 100 pairs of names and titles, and for 1,979 copies hidden in a full index.

### Bugs, worst first
Each input is just two records with the same year, followed by `GET /draft/suggestions`.

**1. An exact duplicate isn't suggested if a surname has lost a hyphen or a space.**
- Input: both are "How terns migrate". One is by "El-Sayed, M.", and the other by "Elsayed, M.".
- Right answer: they're suggested. NOTES.md asks for a shared surname, "give or take a typo". The comma
  shows where each surname ends, and the two differ by one hyphen.
- What it did: no suggestion. Nor is there one for "De Silva, A." and "DeSilva, A.", "Mc Coy, J." and
  "McCoy, J.", or "Garcia-Lopez, M." and "Garcialopez, M.". But "Elsayad, M." and "Elsayed, M." are
  suggested, with a score of 100.

**2. An exact duplicate isn't suggested if its Korean or Japanese text is in another Unicode form.**
- Input: both are "북극제비갈매기의 이동 경로", by "김민수". One has its text composed (NFC), and the other
  decomposed (NFD), as text from macOS file names often is. They look the same.
- Right answer: they're suggested, at `title_percent` 100, since Unicode defines the two as the same
  text. "Über Vögel" in those two forms does get 100.
- What it did: no suggestion. It's enough for just the title, or just the author, to be decomposed.
  "キョクアジサシの渡り" in the two forms is missed without authors, and gets 81 with one in common.

**3. Different papers are suggested, for a surname or a title that they don't share.** This one is
small, since a curator still decides.
- Input: both are "Editorial", by one of these pairs.
  - "अनिल कुमार" (Anil Kumar) and "सीता ठाकुर" (Sita Thakur).
  - "Smith JA 3rd" and "Jones B 3rd", as PubMed writes such names.
  - `["Ann Lee", "et al."]` and `["Bob Turing", "et al."]`.
- Right answer: no suggestion, since NOTES.md asks for a shared surname. There's none for "Smith JA" and
  "Jones B", or for "Ann Lee et al." and "Bob Turing et al.".
- What it did: each is suggested with `shared_authors` 1, and the first two with the top score of 100.
  Hindi titles go wrong too. Without authors, "काला पानी" and "कुल पीने" are suggested at `title_percent`
  100, though they have no word in common, and differ in four of nine characters.

### For the owner to decide
- **Should a withdrawal be allowed to widen a later merge?** Release `a` and `b` as one work, and `c`.
  Draft a split of `b`, and then a merge of `b` and `c`. Withdrawing the split gets 204, and the merge
  now joins `a` to `c` too, which nobody decided. The draft shows it, but nothing warns. NOTES.md
  refuses a withdrawal that the draft "depends on", and the program takes that to mean only that a later
  decision would be refused.
- **Should a mistaken import be withdrawn in one request?** Today it takes a `DELETE` for each record,
  with the citing ones first. In a draft of 100,000 records each took 28 ms, which would come to almost
  five minutes for one batch of 10,000.
- **Are 100 comparisons enough for a title of common words?** Of the 1,979 copies, 13 weren't suggested
  with their originals, and four of those shared an author too. Each had only gained "The" or lost a
  space. NOTES.md's limit allows it.
- **The release that gets 413 after a good preview, above, needs no repeated decisions.** Release two
  works of 1,000 records each, and 16,000 records that cite both. Draft 8,000 merges of those in pairs,
  and then split both works 1,000 ways. The preview gets 200, and the release gets 413 `over_memory`.
  With one such work and 9,000 merges, the release succeeds.
- **Should a `CHIEF_NAME` that isn't UTF-8 be refused?** With "José" in Latin-1, the old chief is
  dismissed, "José" gets 401, and the log has no warning. Another start with the name in UTF-8 mends it.
  A password with such a byte is refused, and the old chief stays.
