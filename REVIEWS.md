# Reviews

## 2027-01-07, at 605a11c
Three bugs: two duplicates that go unsuggested, and one slow page. No wrong count, identifier, title or
explanation turned up, and nothing of the draft reached a reader.

### What was tried
All of it on the built server, over HTTP.
- 475 random editions against a model written for this review, with every action, withdrawals,
  corrections and kills between editions. It compared counts, identifiers, each decision's `delta`,
  both lists of citing works, titles, the preview, and earlier editions read again.
- A stranger on each private route, a curator on the chief's, repeated idempotency keys, eight
  releases at once, and merges racing declarations and releases. Dismissals, a changed password, and
  odd names for a curator or a new chief.
- About 1,150 odd keys through a path, odd JSON and queries, and a work of 1,000 records split 1,000
  ways. Suggestions for authors and titles in ten scripts.
- A full index with 2.9 million references and drafts of 10,000 decisions, twelve readers of a 190 MB
  reply at once, and low memory. Suggestions for 100,000 titles of about 2,000 bytes took up to 8 s a
  page, and the three pages tried didn't get README.md's 507. A full disk wasn't tried.
- A second server on the same data, data reached through a link, and a data file that was cut short,
  removed, or replaced while in use.

### Bugs, worst first
**1. A Chinese or Japanese title with one typo isn't suggested, once 100 other such titles come between.**
- Input: draft these records in this order, and page through `GET /draft/suggestions`.
  - `a`, an article: "北极燕鸥的迁徙路线与越冬地研究", by "王小明", 2020.
  - `f1` to `f100`, articles: "第1号海洋调查报告" to "第100号海洋调查报告".
  - `b`, a reference with no authors, 2020: "北极燕鸥的迁徙路线与越冬地研宄". Only the last character differs.
- Right answer: `b` is suggested with `a`, at `title_percent` 93. It's SPEC.md's misspelled reference.
  NOTES.md picks the 100 records to compare by the rarest things shared, which include half of the
  title. Only `a` shares `b`'s first half, and the 100 others share no word or half with it.
- What it did: `b` isn't suggested. It is with 99 records between, or with a space in the middle of
  both titles, or with English titles. "キョクアジサシの渡りの経路について" without its last character is
  missed too. Among 150 or 2,000 random Chinese titles without authors, it found 0 of 20 such copies.
  With a rare author in common, it found all 20.

**2. An exact duplicate isn't suggested if a short surname is in capitals and the given names differ in form.**
- Input: just two records, both "How terns migrate", 2020. One is by "Xiaoming LI", and the other by
  "Xiao-Ming LI".
- Right answer: they're suggested. The titles and years are the same, and NOTES.md asks only for a
  shared surname, which is plainly LI in both.
- What it did: no suggestion. Nor is there one for "Xiaoming LI" and "XM LI", "Jaeho KIM" and
  "Jae-Ho KIM", "Ann LEE" and "AM LEE", or "Robert LEE" and "Bob LEE". But "Xiaoming Li" and
  "Xiao-Ming Li" are suggested, and so are "Robert SMITH" and "Bob SMITH".

**3. A reader's page about a work with 100 citing records can take about 90 ms.** This one is small.
- Input: the records `big` and `small`, 100 records that cite `small`, and then 99,898 that cite `big`.
  Edition 1 merges `big` and `small`, and edition 2 splits `small` off. Then ask for
  `GET /works/W100001/citation-changes`, which is `small`'s work and has `citations` 100.
- Right answer: a page in under 50 ms, as NOTES.md promises for any such work on a full index.
- What it did: the right page, in 67 to 117 ms over seven tries on an idle server with four cores. The
  same work's `/citations` took 1 to 3 ms.

### For the owner to decide
- **Is 50 ms a promise without exceptions?** README.md admits to about 65 ms where an edition splits
  100 large citing works 100 ways each, though NOTES.md allows none. That page took 35 to 60 ms.
- **Should a space hide a duplicate?** Even in an index of two records, "Sea birds" isn't suggested with
  "Seabirds", nor "Bird migration" with "Birds migrations", if they have no authors. Nor is one title by
  "山田太郎" and by "山田 太郎". NOTES.md's rules allow all three, since they share no whole word.
- **May a draft that previews well be too large to release?** Release `a` and `b`, which each cite the
  same 2,000 records, and then draft 5,000 rounds of merging and splitting them. The preview gets 200,
  but the release gets 413 `over_memory`, and saves nothing. README.md only warns of a preview that gets
  507, which happened with 5,000 cited records. No draft without such repeats came to this.
- **Should a server start on a journal that has lost its end?** After a kill, the journal was cut to
  half its length by hand. The server started with 2 of its 6 editions, and only its log said that bytes
  were dropped. The next release would then give out used identifiers again. This is the store's way of
  recovering. After a clean stop, it refused the same damage.
- **Is 507 the only answer to low memory?** With `STET_MEMORY=400M`, the import that didn't fit got 500
  `unsure`, where README.md says 507. It saved nothing, and withdrawing and releasing still worked.
