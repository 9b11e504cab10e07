# Citation Index Releases

The same paper often enters a citation index several times: as an early manuscript, as a journal article
and as a misspelled reference. Its citations are then spread over the copies, or counted twice. This
HTTP service lets curators find such duplicates, and merge or split them in private. Their chief then
releases the result as an edition that anyone can read. An identifier from any edition still leads to
the right papers, and every change in a citation count comes with its reason.

- A **record** is one description of a paper: a manuscript, an article or a reference. A curator gives it
  a **key**, such as its DOI.
- A **work** is the records that describe one paper. It has an identifier, such as `W7`.
- A work's **citations** are the distinct other works that refer to it.
- A **decision** is one step that a curator takes, such as a merge, with the reason for it.
- The **draft** is the records and decisions that curators have added since the last **edition**. Its
  **revision** is a number that goes up with each change and each release.

## Running it
Build the server, and start it with a name and a password for the chief curator:

    stet build
    CHIEF_NAME=chief CHIEF_PASSWORD='a long password' tmp/main

It listens on `HOST` and `PORT` (127.0.0.1:8080), and keeps its data in `DATA` (data/). The two
`CHIEF_` settings create the chief curator on the first start. A full index of ordinary records takes
about 450 MB.

Then run this in a second terminal, with curl 7.82 or later. It releases three records, merges two of
them, and reads what that changed. Each release names the revision that its preview showed, so the
example needs a server that has no data yet.

    # Log in as the chief.
    url=127.0.0.1:8080
    token=$(curl -s $url/login --json '{"name": "chief", "password": "a long password"}' |
      sed 's/.*"token":"\([^"]*\)".*/\1/')
    curate() { curl -s -H "Authorization: Bearer $token" "$@"; echo; }
    look_up() { curl -s "$@"; echo; }

    # Release three records as they came.
    curate $url/draft/records --json '{"records": [
      {"key": "early", "kind": "manuscript", "title": "How terns migrate", "year": 2019},
      {"key": "final", "kind": "article", "title": "How Terns Migrate", "authors": ["Ann Lee"], "year": 2021},
      {"key": "review", "kind": "article", "title": "Seabirds", "cites": ["final"]}]}'
    curate $url/draft/preview
    curate $url/editions --json '{"revision": 1}'

    # The service suggests that `final` duplicates `early`. Merge them, and release that.
    curate $url/draft/suggestions
    curate $url/draft/decisions --json '{"decisions": [
      {"action": "merge", "records": ["early", "final"], "reason": "The article grew from the manuscript."}]}'
    curate $url/draft/preview
    curate $url/editions --json '{"revision": 3, "note": "One merge"}'

    # Anyone can see that W2 now leads to W1, and that the merge raised W1's count from 0 to 1.
    look_up $url/works/W2
    look_up $url/works/W1/history

    # The citation that it gained is the review's, which refers to the record `final`.
    look_up $url/works/W1/citation-changes

    # Correct a released title. The earlier editions keep the old one.
    curate $url/draft/decisions --json '{"decisions": [
      {"action": "retitle", "records": ["final"], "title": "How terns migrate", "reason": "Capitals"}]}'
    curate $url/draft/preview
    curate $url/editions --json '{"revision": 5}'
    look_up $url/works/W1
    look_up "$url/works/W1?edition=2"

### Replacing the chief
Stop the server, and start it on the same data with a new name and a password of at least 8
characters that isn't a common one:

    CHIEF_NAME=dana CHIEF_PASSWORD='another long password' tmp/main

That account becomes the only chief. In the same step every earlier chief is dismissed, so their
tokens and their password get 401. The other curators, the editions and the draft stay as they were,
including the former chief's work.

The name must be in UTF-8, must have no account, and must never have been a chief's. Capitals don't
make it another name. So a curator who takes over needs a new name, and can then dismiss their old
account. Data that already has several chiefs needs a new name too, even for the one who stays.

Any other start on existing data changes no account, and the server starts all the same. So does one
that can't save the new chief, as on a full disk. Log in as the new chief to be sure that it worked,
and look for a warning in the log if it didn't.

## The API
Requests and replies are JSON. A curator sends the token from `POST /login` as a bearer token, and a
reader needs none.

| Anyone | |
|-|-|
| `GET /works` | The current works |
| `GET /works/:id` | Whether an identifier is `current`, `merged` or `split`, and the `works` that it leads to |
| `GET /works/:id/history` | What each edition changed: the `previous` count, and the `changes` with their decisions |
| `GET /works/:id/citations` | The works that make up its count |
| `GET /works/:id/citation-changes` | The citing works that it gained or lost in an edition, or that were retracted or reinstated |
| `GET /records/:key` | A record and its work. Write a key's slashes as `%2F` |
| `GET /editions`, `GET /editions/:n` | The editions |
| `GET /editions/:n/changes`, `GET /editions/:n/decisions` | An edition's changed works, and its decisions |
| `POST /login` | `{name, password}`, for a bearer token |

| Curators | |
|-|-|
| `POST /draft/records` | `{records: [{key, kind, title, authors?, year?, cites?}]}` |
| `GET /draft/records`, `GET /draft/records/:key` | The draft's records, or any record as the draft leaves it |
| `PUT /draft/records/:key`, `DELETE /draft/records/:key` | Corrects or withdraws a record that isn't released |
| `GET /draft/suggestions` | Records and their likely duplicates. With `?new_only=true`, just the draft's |
| `POST /draft/decisions` | `{decisions: [{action, records, title?, reason}]}` |
| `GET /draft/decisions`, `DELETE /draft/decisions/:id` | Lists or withdraws the draft's decisions |
| `GET /draft/preview` | What a release would change, and the draft's `revision` |
| `GET /draft/citations/:key`, `GET /draft/citation-changes/:key` | What a reader would get for any record's work after a release, and the draft's `revision` |
| `POST /password`, `POST /logout` | `{old_password, new_password}`, or nothing |

| The chief curator | |
|-|-|
| `POST /editions` | `{revision, note?}` releases the draft, unless it has changed since that preview |
| `POST /curators`, `DELETE /curators/:name` | Adds a curator with `{name, password}`, or dismisses one |

| `action` | `records` | |
|-|-|-|
| `merge` | two | Joins their works |
| `split` | some of one work's | Moves them to a work of their own |
| `distinct` | two | Declares that they may never be in one work |
| `retract`, `reinstate` | one | Marks it as retracted, or lifts the mark |
| `retitle` | one that's released | Corrects its title to `title`, which no other action takes |

A retitle's `title` is 1 to 2,000 bytes and not blank, like a new record's, and a record's last retitle
wins. A record that's only in the draft gets 409 `not_released`, since `PUT` corrects it. Curators see
the new title at once, and suggestions compare it. Readers get it from the edition that releases it
on, for the record, and for its work if that shows this record's title. A released record is never
removed, and nothing else about it can be corrected. For any other mistake, add the right record, and
merge the two.

A decision can't be withdrawn if a later one would then be refused, or if the work that a later merge
makes would then hold a record that it doesn't now. That gets 409 `depended_on`, whose message names the
first such decision, and changes nothing.

`/works`, `/works/:id`, its `citations` and `citation-changes`, and `/records/:key` read an earlier
edition with `?edition=N`. A list takes `limit` (100, and at most 1,000) and `from`, and returns
`{items, next}`. A page ends with the item that takes it past 1 MB, and may be empty, so pass `next`
as `from` until it's null. An error is `{error, message, field?}`. A write that repeats an
`idempotency-key` header gets the first reply, or 409 `already_done` if it has a password.

### Who cites a work
`/works/:id/citations` returns `{work, edition, citations, items, next}`, with an item for each citing
work, in order of the identifier's number, which is also its `from`. An item is
`{id, title, year?, retracted, citing_records, cited_records}`: the keys of its records that refer to
this work, and of this work's records that they refer to, oldest first. `?retracted=true` or `false`
keeps only those items, and `citations` is still the whole count.

`/works/:id/citation-changes` compares that list with the edition before, by identifier. It adds
`previous: {id, citations}`, the work that it's compared with, unless all of its records are new. Each
item has a `change`:

| `change` | The citing work is |
|-|-|
| `gained` | Only in the new list |
| `lost` | Only in the earlier list. It's shown as it was there, with `leads_to`, its identifiers now |
| `retracted`, `reinstated` | In both, and its `retracted` changed |

A merged or split identifier answers for the one work that it leads to, which `work` names. If it
leads to several, it gets 409 `several_works`, and the message names them. The draft's two routes take
a record's key instead, and use the preview's identifiers.

### Suggestions
A suggestion is a record, together with the earlier records that look like the same paper. It changes
nothing by itself. A curator can answer it with a merge, or by declaring the records distinct.

Each record is compared with up to 100 earlier ones that share something with it. Two are suggested if
their titles are at least 80% alike, their years are at most 3 apart, and they share an author's surname,
give or take a typo. Case, accents and punctuation don't matter, and a missing year or author list doesn't
count against them. A pair that couldn't be merged isn't suggested. NOTES.md says how names are read, and
how the records to compare are chosen.

Each item is `{record, matches}`, with the closest record of each matching work, best first. A match is
`{record, score, title_percent, shared_authors?, years_apart?}`. Its `score` is out of 100, of which the
title gives 70, the authors 20 and the year 10.

Suggestions have these limits:
- A last word of two or three capitals may be a surname or initials, so it only counts between names
  that begin with the same letter. "Xiaoming LI" and "XM LI" match, but "Robert LEE" and "Bob LEE" are
  missed, while "Smith JA" and "Stone JA" match. "Jr.", "Sr." and "et al." are never that word.
- That rule reads the whole name, even past a comma, so "Ann Lee, MD" matches "Adam Smith, MD".
- They can miss decomposed (NFD) Korean or Japanese text, titles that share no whole word, and titles
  of common words.
- They ignore Hindi vowel signs, and can take "3rd", or an author "et al.", for a surname.

### Limits
The index holds 100,000 records with 3,000,000 references between them. A work holds 1,000 records,
and one request 10,000 records in 8 MB. A draft holds 10,000 decisions, with 32 MB of reasons,
titles and keys, where each key counts for 32 bytes more than its length. Other writes wait while a
release is checked and saved, which takes a second or two for a full index. An import is withdrawn one
record at a time.

Curators are trusted with the server's memory, so no quota covers these, and each can get 507:

| What gets 507 | When | What a curator can do |
|-|-|-|
| The later pages of suggestions | The titles are very long in all, as with 100,000 of 250 different words each | Shorten or withdraw the records that aren't released. Retitle released ones, or look for later duplicates by hand. Decisions need no suggestion |
| A preview | Thousands of the draft's decisions each change thousands of counts. Releasing that draft gets 500, and saves nothing | Withdraw some, and draft them again for the next edition |
| A write that adds data | The disk is full, or three quarters of the server's memory (`STET_MEMORY`) is in use | Withdraw what the draft doesn't need, or have the server given more |

The first two come from a limit of 1 GB for one request, so more memory doesn't help them. A draft that
previews can still be too large to release, which gets 413 and saves nothing. Low memory can give 500
`unsure` as well as 507.

Data that's cut short after a kill can open without its last editions, so keep a backup.

Readers have no rate limit, though one reply can be up to about 190 MB. On a full index, a page about a
work with 100 citing records takes a few milliseconds, or about 30 if their works have 1,000 records
each. A page of citation changes can pass 50 ms in the edition that makes a very large split. A page
about a work that all the others cite takes up to 0.4 s, and the server answers 429 if too many such
pages are under way. The draft's lists are answered even if its preview gets 507.

These times rely on a cache of the released references, which each start and each release brings up to
date. If a start can't, it logs a warning, and each page then reads every record.

## What's proved, and what's only tested
Each numbered paragraph is about the rule with that number in NOTES.md. What is *proved* holds for every
input. What a release *checks* is tested on the edition that it's about to save, and nothing is saved if
that fails. What is *only tested* has been tried on examples, many of them random.

The proofs are about the functions that work out an answer. It's only tested that a route asks them
about the right work and the right edition, and sends their answer on. The proofs also take the store and
sign-in on trust, and those about released records and the draft's privacy assume that only this server
has written the data.

1. **A work counts at most once toward another, and never toward itself.** A count is proved to be the
   number of other works that refer to the work, by the stored references. Each release checks every
   work's count again, and that check is proved to accept only true counts. It's only tested that the
   check is given all of the works, and that `retracted` and `citations_from_retracted` are right.

2. **Records declared distinct are never joined.** It's proved that no sequence of decisions joins them,
   and that a merge, split, declaration, retraction or reinstatement is allowed just when it makes sense.
   So a merge is only refused if its records are already one work, if the work would be too large, or if
   it would join distinct records. Each release checks every declaration, and that each record is in
   exactly one work. It's only tested that a new draft starts with the released declarations and
   retraction marks.

3. **An old identifier leads to all of its successors.** It's proved to lead to the work of each of its
   records and to no other, by the last thing that was saved up to that edition. Each release checks that
   no identifier is reused or loses a record, and that a retired one keeps just its own records, stays
   retired and says truly whether it was split. Which identifier survives a merge is only tested.

4. **Every change in a count is explained.** Each preview and release checks that the previous count and
   the changes add up to a fresh count, and the explanation that's shown is proved to add up then too. A
   release also checks that it starts from the last edition's count, and lists only its own decisions.
   It's only tested that each change is put down to the right decision.

5. **Readers see nothing of the draft.** The compiler ensures that only the readers' routes, the
   accounts' and `/healthz` can do without signing in, and that the readers' get their data from
   src/published.stet. The lookups of `Published` in that file are proved to give the same answers
   whatever is in the draft, and only a release changes them. The rest of that file could reach the draft
   too, and gives readers each edition's titles and works. That and the replies are only tested, by
   comparing whole replies with and without a draft. The proof says nothing of timing, panics or the
   accounts' routes. After a release, a gap in the decisions' numbers shows that one was withdrawn.

6. **Only the chief releases, and only the draft that they previewed.** It's proved that only an account
   with the chief's role adds an edition, that the edition takes the whole draft, and that every change
   to the draft makes a new revision. A release is proved to go on to its checks just when the draft isn't
   empty, and is still at the revision that was sent and recounted. It's only tested that other curators
   lack the role, that the checks let a good release through, and that a preview shows its own revision
   and the counts and lists that the release then gives readers. Nothing makes the chief read the preview.

7. **A released edition never changes.** It's proved that no route edits or removes an edition, what it
   saved about its works, or a released record or decision, and that only a new edition saves more about
   a work. Replies and lists are worked out again for each request, and it's only tested that they stay
   the same after later editions.

8. **Once a chief is replaced, only the new one has the chief's rights.** The compiler ensures that only
   src/accounts.stet gives out the chief's role. The rule itself is only tested, and so is that some chief
   can always log in. The tests try random starts, additions and dismissals, data with several chiefs,
   odd bytes in a name or a password, and crashes and disk faults during a start.

9. **A work's lists agree with its counts.** Given which work each record is in, the works found for a
   list are proved to be exactly the others that refer to this one, and the cache that they're found in
   is proved to hold the references as they're stored. Given one citing work's place in two lists, it's
   proved to be `gained` or `lost` just when it enters or leaves, and to be listed if it moves the number
   of retracted ones. The rule itself is only tested. So are what an item shows, the filter, the paging,
   which two lists are compared, and telling `retracted` from `reinstated`.

10. **A retitle changes only a title, which stays with its record.** It's proved that a retitle changes no
    record's work, mark or declarations, and that no other decision can block it. A record's title is
    proved to be its last retitle so far, or else the one that it was entered with. Every write checks
    that only a released record is retitled. It's only tested that the release keeps each identifier and
    lists the retitle for just its own work with a `delta` of 0, that a work shows the right record's
    title, and that a title outlasts a restart.

11. **A withdrawal never makes a later merge join more records.** This is only tested, by emptying random
    drafts in a random order and comparing each reply with a plain model's.

Suggestions are only tested. `stet prove` proves the claims, and `stet test --scripts` runs the tests.
Those also break each stored rule on purpose, compare random editions with a plain model, race curators
against a release, crash the server during one, and run the built server at its quotas and on its
costliest inputs. One more script, in slow/, has to be run by hand.
