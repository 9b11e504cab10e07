# Citation Index Releases

An HTTP service where curators merge and split duplicate scholarly records in private, and then
release editions with stable identifiers and explained changes in citation counts.

- A **record** is one description of a paper: a manuscript, an article or a reference.
- A **work** is the records that describe one paper. It has an identifier, such as `W7`.
- A work's **citations** are the distinct other works that refer to it.
- The **draft** is the records and decisions that curators have added since the last **edition**.

## Running it

    stet build
    CHIEF_NAME=chief CHIEF_PASSWORD='a long password' tmp/main

It listens on `HOST` and `PORT` (127.0.0.1:8080), and keeps its data in `DATA` (data/). The two
`CHIEF_` settings create the chief curator on the first start. A full index of ordinary records takes
about 450 MB.

    url=127.0.0.1:8080
    token=$(curl -s $url/login --json '{"name": "chief", "password": "a long password"}' |
      sed 's/.*"token":"\([^"]*\)".*/\1/')
    curate() { curl -s -H "Authorization: Bearer $token" "$@"; echo; }

    # Release three records as they came.
    curate $url/draft/records --json '{"records": [
      {"key": "early", "kind": "manuscript", "title": "How terns migrate", "year": 2019},
      {"key": "final", "kind": "article", "title": "How Terns Migrate", "authors": ["Ann Lee"], "year": 2021},
      {"key": "review", "kind": "article", "title": "Seabirds", "cites": ["final"]}]}'
    curate $url/draft/preview
    curate $url/editions --json '{"revision": 1}'

    # Merge the duplicates, and release that.
    curate $url/draft/suggestions
    curate $url/draft/decisions --json '{"decisions": [
      {"action": "merge", "records": ["early", "final"], "reason": "The article grew from the manuscript."}]}'
    curate $url/draft/preview
    curate $url/editions --json '{"revision": 3, "note": "One merge"}'

    # Anyone can see that W2 now leads to W1, and that the merge raised W1's count from 0 to 1.
    curl -s $url/works/W2
    curl -s $url/works/W1/history

    # The citation that it gained is the review's, which refers to the record `final`.
    curl -s $url/works/W1/citation-changes

    # Correct a released title. The earlier editions keep the old one.
    curate $url/draft/decisions --json '{"decisions": [
      {"action": "retitle", "records": ["final"], "title": "How terns migrate", "reason": "Capitals"}]}'
    curate $url/draft/preview
    curate $url/editions --json '{"revision": 5}'
    curl -s $url/works/W1
    curl -s "$url/works/W1?edition=2"

### Replacing the chief
Stop the server, and start it on the same data with a new name and a password of at least 8
characters that isn't a common one:

    CHIEF_NAME=dana CHIEF_PASSWORD='another long password' tmp/main

That account becomes the only chief. In the same step every earlier chief is dismissed, so their
tokens and their password get 401. The other curators, the editions and the draft stay as they were,
including the former chief's work.

The name must have no account, and must never have been a chief's. Capitals don't make it another
name. So a curator who takes over needs a new name, and can then dismiss their old account. Data that
already has several chiefs needs a new name too, even for the one who stays.

Any other start on existing data changes no account, and the server starts all the same. So does one
that can't save the new chief, as on a full disk. Log in as the new chief to be sure that it worked,
and look for a warning in the log if it didn't.

## The API

| Anyone | |
|-|-|
| `GET /works` | The current works |
| `GET /works/:id` | Whether an identifier is `current`, `merged` or `split`, and the `works` that it leads to |
| `GET /works/:id/history` | What each edition changed: the `previous` count, and the `changes` with their decisions |
| `GET /works/:id/citations` | The works that make up its count |
| `GET /works/:id/citation-changes` | The citing works that it gained or lost in an edition, or that were retracted or reinstated |
| `GET /records/:key` | A record and its work. Write a key's slashes as `%2F` |
| `GET /editions`, `GET /editions/:n` | The editions |
| `GET /editions/:n/changes`, `GET /editions/:n/decisions` | An edition's changed works, and its decisions |
| `POST /login` | `{name, password}`, for a bearer token |

| Curators | |
|-|-|
| `POST /draft/records` | `{records: [{key, kind, title, authors?, year?, cites?}]}` |
| `GET /draft/records`, `GET /draft/records/:key` | The draft's records, or any record as the draft leaves it |
| `PUT /draft/records/:key`, `DELETE /draft/records/:key` | Corrects or withdraws a record that isn't released |
| `GET /draft/suggestions` | Records and their likely duplicates. With `?new_only=true`, just the draft's |
| `POST /draft/decisions` | `{decisions: [{action, records, title?, reason}]}` |
| `GET /draft/decisions`, `DELETE /draft/decisions/:id` | Lists or withdraws the draft's decisions |
| `GET /draft/preview` | What a release would change, and the draft's `revision` |
| `GET /draft/citations/:key`, `GET /draft/citation-changes/:key` | What a reader would get for any record's work after a release, and the draft's `revision` |
| `POST /password`, `POST /logout` | `{old_password, new_password}`, or nothing |

| The chief curator | |
|-|-|
| `POST /editions` | `{revision, note?}` releases the draft, unless it has changed since that preview |
| `POST /curators`, `DELETE /curators/:name` | Adds a curator with `{name, password}`, or dismisses one |

| `action` | `records` | |
|-|-|-|
| `merge` | two | Joins their works |
| `split` | some of one work's | Moves them to a work of their own |
| `distinct` | two | Declares that they may never be in one work |
| `retract`, `reinstate` | one | Marks it as retracted, or lifts the mark |
| `retitle` | one that's released | Corrects its title to `title`, which no other action takes |

A retitle's `title` is 1 to 2,000 bytes and not blank, like a new record's, and a record's last retitle
wins. A record that's only in the draft gets 409 `not_released`, since `PUT` corrects it. Curators see
the new title at once, and suggestions compare it. Readers get it from the edition that releases it
on, for the record, and for its work if that shows this record's title. Nothing else about a released
record can be corrected.

`/works`, `/works/:id`, its `citations` and `citation-changes`, and `/records/:key` read an earlier
edition with `?edition=N`. A list takes `limit` (100, and at most 1,000) and `from`, and returns
`{items, next}`. A page ends with the item that takes it past 1 MB, and may be empty, so pass `next`
as `from` until it's null. An error is `{error, message, field?}`. A write that repeats an
`idempotency-key` header gets the first reply, or 409 `already_done` if it has a password.

### Who cites a work
`/works/:id/citations` returns `{work, edition, citations, items, next}`, with an item for each citing
work, in order of the identifier's number, which is also its `from`. An item is
`{id, title, year?, retracted, citing_records, cited_records}`: the keys of its records that refer to
this work, and of this work's records that they refer to, oldest first. `?retracted=true` or `false`
keeps only those items, and `citations` is still the whole count.

`/works/:id/citation-changes` compares that list with the edition before, by identifier. It adds
`previous: {id, citations}`, the work that it's compared with, unless all of its records are new. Each
item has a `change`:

| `change` | The citing work is |
|-|-|
| `gained` | Only in the new list |
| `lost` | Only in the earlier list. It's shown as it was there, with `leads_to`, its identifiers now |
| `retracted`, `reinstated` | In both, and its `retracted` changed |

A merged or split identifier answers for the one work that it leads to, which `work` names. If it
leads to several, it gets 409 `several_works`, and the message names them. The draft's two routes take
a record's key instead, and use the preview's identifiers.

### Limits
The index holds 100,000 records with 3,000,000 references between them. A work holds 1,000 records,
and one request 10,000 records in 8 MB. A draft holds 10,000 decisions, with 32 MB of reasons,
titles and keys, where each key counts for 32 bytes more than its length. Other writes wait while a
release is checked and saved, which takes a second or two for a full index.

Curators are trusted with the server's memory, so no quota covers these, and each can get 507:

| What gets 507 | When | What a curator can do |
|-|-|-|
| The later pages of suggestions | The titles are very long in all, as with 100,000 of 2,000 bytes | Shorten or withdraw the records that aren't released. Retitle released ones, or look for later duplicates by hand. Decisions need no suggestion |
| A preview | Thousands of the draft's decisions each change thousands of counts. Releasing that draft gets 500, and saves nothing | Withdraw some, and draft them again for the next edition |
| A write that adds data | The disk is full, or three quarters of the server's memory (`STET_MEMORY`) is in use | Withdraw what the draft doesn't need, or have the server given more |

The first two come from a limit of 1 GB for one request, so more memory doesn't help them.

Readers have no rate limit, though one reply can be up to about 190 MB. On a full index, a page about a
work with 100 citing records takes a few milliseconds, or about 30 if their works have 1,000 records
each. Where one edition splits each of those works 100 ways, the page that lists them all as lost
takes about 65. A page about a work that all the others cite takes up to 0.4 s, and the server answers
429 if too many such pages are under way. The draft's lists are answered even if its preview gets 507.

These times rely on a cache of the released references, which each start and each release brings up to
date. If a start can't, it logs a warning, and each page then reads every record.

## What's proved, and what's tested
These follow the rules in NOTES.md. A *check* runs on the rows that a release is about to save, and
saves nothing if it fails (src/audit.stet). A preview isn't checked, unless this says so.

1. **Counting.** It's proved that the references which are loaded are the stored records' own, that
   the works found to cite a work are exactly the other works that refer to it, that its count is
   how many those are, and that a work's view has the count that it's given. That the right works
   are recounted and saved isn't proved. Instead every release checks every work's `citations`,
   changed or not, against the stored references, and that check is proved to accept only true
   counts. Listing the works for it, picking the work that a route shows, and a work's `retracted`
   and `citations_from_retracted`, are only tested.
2. **Distinct records.** It's proved that no sequence of decisions puts records declared distinct in
   one work, and exactly when a merge, split, declaration, retraction or reinstatement fits. Carrying
   the declarations and marks from one edition to the next is tested. Every release checks all the
   declarations, and that each record is listed in exactly one work, the one that it's placed in.
3. **Identifiers.** It's proved that an identifier leads to the work of each of its records, and to
   no other, and that looking up an identifier or a record finds the last row saved up to that
   edition. Every release checks that a new identifier was never used, that none loses a record, and
   that a retired one keeps just its own, stays retired, and says whether it was split. Which
   identifier survives a merge, and that a route looks in the edition that was asked for, are only
   tested.
4. **Explanations.** Every preview and release checks that each changed work's explanation adds up
   to a fresh count, and it's proved that the view's previous count and changes then add up too.
   Every release checks that a previous count is the one that the last edition showed, and that the
   decisions listed are the new edition's. That each change is put down to the right decision is
   only tested.
5. **Privacy.** Apart from `/healthz`, the compiler lets only the readers' and the accounts' routes
   do without signing in, and lets the readers' see the data only through `Published`. It's proved
   that nothing which that returns depends on the draft, and that no write but a release changes it
   (src/privacy.stet). For the cached references, that covers what each record cites and its kind.
   The proof names each of its methods, so a new one has to be added. It says nothing of timing or
   panics, of the accounts' routes, or of `published.read`, which makes the `Published` and writes
   the reply. Tests compare whole replies with and without a draft. Once released, a gap in the
   decisions' numbers shows that one was withdrawn.
6. **Releasing.** It's proved that only an account with the chief's role adds an edition, that an
   edition takes the whole draft as it stands, and that every change to the draft makes a new
   revision. It's also proved that the release step of `POST /editions` succeeds exactly when the
   revision that was sent and the one that was recounted are both the current one, and the draft
   isn't empty. That other curators lack the role, that the checks let a good release through, and
   that a preview shows its own revision and what the release saves, are only tested. Nothing makes
   the chief read the preview.
7. **Released editions.** It's proved that no route edits or removes an edition, what it says of its
   works, or a released record or decision, and that a work only gets new rows with a new edition.
   That a reader's route reads just that edition's rows, and names it, is only tested. After each of
   several drawn editions, every such route has to repeat its replies about the earlier ones, and at
   the end the replies are compared with a plain model.
8. **Replacing the chief.** This is only tested: with drawn sequences of starts, additions and
   dismissals, on data with one chief or several, and with crashes and disk faults during the start.
   The compiler lets only src/accounts.stet give out the chief's role.
9. **Lists of citing works.** It's proved that the cache only ever has the released records'
   references, as they're stored, and that the works found for a list are exactly the other works
   with a record that refers to it, given which work each record is in. That a route asks about the
   right work and edition, what an item shows, the filter, the paging, and that a list matches the
   `citations` and `citations_from_retracted` of `/works/:id`, are only tested, against the plain
   model.
10. **What changed in a list.** It's proved, for one citing work, that it's called gained or lost just
    when it enters or leaves the list, and that it has some change if it moves the number of retracted
    ones. Choosing the previous work, and that the pages together add up to the new count, are only
    tested.
11. **Released lists.** They're read through `Published`, so 5 and 7 cover them. That the draft's lists
    are the ones that a release then gives readers is only tested, for every record of the drawn
    editions.
12. **What a retitle leaves alone.** It's proved that a retitle always fits, and changes no record's
    work, mark or declarations. Counts and identifiers are worked out from those, and the checks in 1
    to 4 run on its release too. That the release keeps each identifier, and lists the retitle for
    just its own work with a `delta` of 0, is only tested, against the plain model.
13. **Corrected titles.** It's proved that looking up a record's title as of some decision finds its
    last retitle up to there, or else the title that it was entered with, whatever the other decisions
    are. 5 covers that lookup, and every write checks that only a released record is retitled. That a
    route asks as of the right edition, which record's title a work shows, and that a title outlasts
    a restart, are only tested.

The proofs take the store and sign-in on trust, and stop before a reply is written as JSON. Those
about released records and the draft's privacy also assume that only this server has written the data.
Suggestions are only tested. The tests also break each stored rule on purpose, compare random editions
with a plain model, race curators against a release, crash the server during one, and run the built
server at its quotas and on its costliest inputs (test/, and slow/, which has to be run by hand).
