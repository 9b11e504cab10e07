# Citation Index Releases

An HTTP service where curators merge and split duplicate scholarly records in private, and then
release editions with stable identifiers and explained changes in citation counts.

- A **record** is one description of a paper: a manuscript, an article or a reference.
- A **work** is the records that describe one paper. It has an identifier, such as `W7`.
- A work's **citations** are the distinct other works that refer to it.
- The **draft** is the records and decisions that curators have added since the last **edition**.

## Running it

    stet build
    CHIEF_NAME=chief CHIEF_PASSWORD='a long password' tmp/main

It listens on `HOST` and `PORT` (127.0.0.1:8080), and keeps its data in `DATA` (data/). The two
`CHIEF_` settings create the chief curator on the first start. A full index of ordinary records takes
about 450 MB.

    url=127.0.0.1:8080
    token=$(curl -s $url/login --json '{"name": "chief", "password": "a long password"}' |
      sed 's/.*"token":"\([^"]*\)".*/\1/')
    curate() { curl -s -H "Authorization: Bearer $token" "$@"; echo; }

    # Release three records as they came.
    curate $url/draft/records --json '{"records": [
      {"key": "early", "kind": "manuscript", "title": "How terns migrate", "year": 2019},
      {"key": "final", "kind": "article", "title": "How Terns Migrate", "authors": ["Ann Lee"], "year": 2021},
      {"key": "review", "kind": "article", "title": "Seabirds", "cites": ["final"]}]}'
    curate $url/draft/preview
    curate $url/editions --json '{"revision": 1}'

    # Merge the duplicates, and release that.
    curate $url/draft/suggestions
    curate $url/draft/decisions --json '{"decisions": [
      {"action": "merge", "records": ["early", "final"], "reason": "The article grew from the manuscript."}]}'
    curate $url/draft/preview
    curate $url/editions --json '{"revision": 3, "note": "One merge"}'

    # Anyone can see that W2 now leads to W1, and that the merge raised W1's count from 0 to 1.
    curl -s $url/works/W2
    curl -s $url/works/W1/history

    # The citation that it gained is the review's, which refers to the record `final`.
    curl -s $url/works/W1/citation-changes

    # Correct a released title. The earlier editions keep the old one.
    curate $url/draft/decisions --json '{"decisions": [
      {"action": "retitle", "records": ["final"], "title": "How terns migrate", "reason": "Capitals"}]}'
    curate $url/draft/preview
    curate $url/editions --json '{"revision": 5}'
    curl -s $url/works/W1
    curl -s "$url/works/W1?edition=2"

### Replacing the chief
Stop the server, and start it on the same data with a new name and a password of at least 8
characters that isn't a common one:

    CHIEF_NAME=dana CHIEF_PASSWORD='another long password' tmp/main

That account becomes the only chief. In the same step every earlier chief is dismissed, so their
tokens and their password get 401. The other curators, the editions and the draft stay as they were,
including the former chief's work.

The name must be in UTF-8, must have no account, and must never have been a chief's. Capitals don't
make it another name. So a curator who takes over needs a new name, and can then dismiss their old
account. Data that already has several chiefs needs a new name too, even for the one who stays.

Any other start on existing data changes no account, and the server starts all the same. So does one
that can't save the new chief, as on a full disk. Log in as the new chief to be sure that it worked,
and look for a warning in the log if it didn't.

## The API

| Anyone | |
|-|-|
| `GET /works` | The current works |
| `GET /works/:id` | Whether an identifier is `current`, `merged` or `split`, and the `works` that it leads to |
| `GET /works/:id/history` | What each edition changed: the `previous` count, and the `changes` with their decisions |
| `GET /works/:id/citations` | The works that make up its count |
| `GET /works/:id/citation-changes` | The citing works that it gained or lost in an edition, or that were retracted or reinstated |
| `GET /records/:key` | A record and its work. Write a key's slashes as `%2F` |
| `GET /editions`, `GET /editions/:n` | The editions |
| `GET /editions/:n/changes`, `GET /editions/:n/decisions` | An edition's changed works, and its decisions |
| `POST /login` | `{name, password}`, for a bearer token |

| Curators | |
|-|-|
| `POST /draft/records` | `{records: [{key, kind, title, authors?, year?, cites?}]}` |
| `GET /draft/records`, `GET /draft/records/:key` | The draft's records, or any record as the draft leaves it |
| `PUT /draft/records/:key`, `DELETE /draft/records/:key` | Corrects or withdraws a record that isn't released |
| `GET /draft/suggestions` | Records and their likely duplicates. With `?new_only=true`, just the draft's |
| `POST /draft/decisions` | `{decisions: [{action, records, title?, reason}]}` |
| `GET /draft/decisions`, `DELETE /draft/decisions/:id` | Lists or withdraws the draft's decisions |
| `GET /draft/preview` | What a release would change, and the draft's `revision` |
| `GET /draft/citations/:key`, `GET /draft/citation-changes/:key` | What a reader would get for any record's work after a release, and the draft's `revision` |
| `POST /password`, `POST /logout` | `{old_password, new_password}`, or nothing |

| The chief curator | |
|-|-|
| `POST /editions` | `{revision, note?}` releases the draft, unless it has changed since that preview |
| `POST /curators`, `DELETE /curators/:name` | Adds a curator with `{name, password}`, or dismisses one |

| `action` | `records` | |
|-|-|-|
| `merge` | two | Joins their works |
| `split` | some of one work's | Moves them to a work of their own |
| `distinct` | two | Declares that they may never be in one work |
| `retract`, `reinstate` | one | Marks it as retracted, or lifts the mark |
| `retitle` | one that's released | Corrects its title to `title`, which no other action takes |

A retitle's `title` is 1 to 2,000 bytes and not blank, like a new record's, and a record's last retitle
wins. A record that's only in the draft gets 409 `not_released`, since `PUT` corrects it. Curators see
the new title at once, and suggestions compare it. Readers get it from the edition that releases it
on, for the record, and for its work if that shows this record's title. Nothing else about a released
record can be corrected.

A decision can't be withdrawn if a later one would then be refused, or if the work that a later merge
makes would then hold a record that it doesn't now. That gets 409 `depended_on`, whose message names the
first such decision, and changes nothing.

`/works`, `/works/:id`, its `citations` and `citation-changes`, and `/records/:key` read an earlier
edition with `?edition=N`. A list takes `limit` (100, and at most 1,000) and `from`, and returns
`{items, next}`. A page ends with the item that takes it past 1 MB, and may be empty, so pass `next`
as `from` until it's null. An error is `{error, message, field?}`. A write that repeats an
`idempotency-key` header gets the first reply, or 409 `already_done` if it has a password.

### Who cites a work
`/works/:id/citations` returns `{work, edition, citations, items, next}`, with an item for each citing
work, in order of the identifier's number, which is also its `from`. An item is
`{id, title, year?, retracted, citing_records, cited_records}`: the keys of its records that refer to
this work, and of this work's records that they refer to, oldest first. `?retracted=true` or `false`
keeps only those items, and `citations` is still the whole count.

`/works/:id/citation-changes` compares that list with the edition before, by identifier. It adds
`previous: {id, citations}`, the work that it's compared with, unless all of its records are new. Each
item has a `change`:

| `change` | The citing work is |
|-|-|
| `gained` | Only in the new list |
| `lost` | Only in the earlier list. It's shown as it was there, with `leads_to`, its identifiers now |
| `retracted`, `reinstated` | In both, and its `retracted` changed |

A merged or split identifier answers for the one work that it leads to, which `work` names. If it
leads to several, it gets 409 `several_works`, and the message names them. The draft's two routes take
a record's key instead, and use the preview's identifiers.

### Suggestions
NOTES.md has the rules for which records are suggested. A last word of two or three capitals may be a
surname or initials, so it only counts between names that begin with the same letter. "Xiaoming LI" and
"XM LI" match, but "Robert LEE" and "Bob LEE" are missed, while "Smith JA" and "Stone JA" match.

Suggestions can also miss decomposed (NFD) Korean or Japanese text, titles that share no whole word, and
titles of common words. They ignore Hindi vowel signs, and can take "3rd", or an author "et al.", for a
surname.

### Limits
The index holds 100,000 records with 3,000,000 references between them. A work holds 1,000 records,
and one request 10,000 records in 8 MB. A draft holds 10,000 decisions, with 32 MB of reasons,
titles and keys, where each key counts for 32 bytes more than its length. Other writes wait while a
release is checked and saved, which takes a second or two for a full index. An import is withdrawn one
record at a time.

Curators are trusted with the server's memory, so no quota covers these, and each can get 507:

| What gets 507 | When | What a curator can do |
|-|-|-|
| The later pages of suggestions | The titles are very long in all, as with 100,000 of 250 different words each | Shorten or withdraw the records that aren't released. Retitle released ones, or look for later duplicates by hand. Decisions need no suggestion |
| A preview | Thousands of the draft's decisions each change thousands of counts. Releasing that draft gets 500, and saves nothing | Withdraw some, and draft them again for the next edition |
| A write that adds data | The disk is full, or three quarters of the server's memory (`STET_MEMORY`) is in use | Withdraw what the draft doesn't need, or have the server given more |

The first two come from a limit of 1 GB for one request, so more memory doesn't help them. A draft that
previews can still be too large to release, which gets 413 and saves nothing. Low memory can give 500
`unsure` as well as 507.

Data that's cut short after a kill can open without its last editions, so keep a backup.

Readers have no rate limit, though one reply can be up to about 190 MB. On a full index, a page about a
work with 100 citing records takes a few milliseconds, or about 30 if their works have 1,000 records
each. A page of citation changes can pass 50 ms in the edition that makes a very large split. A page
about a work that all the others cite takes up to 0.4 s, and the server answers 429 if too many such
pages are under way. The draft's lists are answered even if its preview gets 507.

These times rely on a cache of the released references, which each start and each release brings up to
date. If a start can't, it logs a warning, and each page then reads every record.

## What's proved, and what's tested
The numbers are those of the rules in NOTES.md. *Proved* holds for every input. *Checked* means that
each release tests the edition that it's about to save, and saves nothing if that fails
(src/audit.stet). A preview isn't checked, unless this says so. *Only tested* means tried on examples.

One gap is shared by all of the rules. The proofs are about the functions that work out an answer.
That a route asks them about the right work and the right edition, and sends their answer on, is only
tested. The proofs also take the store and sign-in on trust, and those about released records and the
draft's privacy assume that only this server has written the data.

1. **A work counts at most once toward another, and never toward itself.**
   - Proved: a work's count is the number of other works that refer to it, by the stored references.
   - Checked: every work's saved `citations` is that number, whether or not the work changed. The check
     is proved to accept only true counts of the works that it's given.
   - Only tested: that it's given all of the works, and a work's `retracted` and
     `citations_from_retracted`.
2. **Records declared distinct are never joined.**
   - Proved: no sequence of decisions puts them in one work. A merge, split, declaration, retraction
     or reinstatement is allowed just when it makes sense, so a merge is refused only if the two are
     already one work, would be too large, or would join distinct records.
   - Checked: every declaration ever made still holds, and each record is in exactly one work.
   - Only tested: that a new draft starts with the released declarations and retraction marks.
3. **An old identifier leads to all of its successors.**
   - Proved: it leads to the work of each of its records, and to no other. Looking up an identifier or
     a record in an edition finds the last thing saved about it up to then.
   - Checked: a new identifier was never used before, and none loses a record. A retired one keeps
     just its own records, stays retired, and says truly whether it was split.
   - Only tested: which identifier survives a merge.
4. **Every change in a count is explained.**
   - Checked: each changed work's previous count and changes add up to a fresh count, in a preview
     too. The previous count is the one that the last edition showed, and the decisions listed are the
     new edition's.
   - Proved: the explanation that's shown then adds up too.
   - Only tested: that each change is put down to the right decision.
5. **Readers see nothing of the draft.**
   - Enforced by the compiler: only the readers' routes, the accounts' and `/healthz` can do without
     signing in, and the readers' get their data only from src/published.stet.
   - Proved: the lookups of that file's `Published` give the same answers whatever is in the draft, and
     only a release changes them (src/privacy.stet). A new lookup has to be added to that proof by hand.
   - Only tested: the rest of that file, which could reach the draft too. That's `Released`, which gives
     readers each edition's titles and works, and `read`, which writes the reply. The tests compare
     whole replies with and without a draft.
   - The proof says nothing of timing, panics or the accounts' routes. Once released, a gap in the
     decisions' numbers shows that one was withdrawn.
6. **Only the chief releases, and only the draft that they previewed.**
   - Proved: only an account with the chief's role adds an edition, and it takes the whole draft. Every
     change to the draft makes a new revision. A release goes on to its checks just when the draft
     isn't empty, and the revision that was sent and recounted is still the current one.
   - Only tested: that other curators lack the role, that the checks let a good release through, and
     that a preview shows its own revision and what the release saves.
   - Nothing makes the chief read the preview.
7. **A released edition never changes.**
   - Proved: no route edits or removes an edition, what it saved about its works, or a released record
     or decision. Only a new edition saves anything more about a work.
   - Only tested: that readers keep getting the same replies about it. After each of several random
     editions, every route has to repeat what it said about the earlier ones.
8. **Once a chief is replaced, only the new one has the chief's rights.**
   - Enforced by the compiler: only src/accounts.stet gives out the chief's role.
   - Only tested: the rule itself, with random starts, additions and dismissals, on data with one chief
     or several, and with crashes and disk faults during the start. So is that a chief can still log in,
     with random bytes in the new name or password.
9. **A list of citing works matches the count.**
   - Proved: the works found for a list are exactly the other works that refer to this one, given which
     work each record is in. The cache that they're found in has only released references, as stored.
   - Only tested: what an item shows, the filter, the paging, and that the list matches the `citations`
     and `citations_from_retracted` of `/works/:id`.
10. **The works gained and lost add up to the new count.**
    - Proved: just the choice of one citing work's `change`, given whether it's in each of the two lists
      and retracted there. It's `gained` or `lost` just when it enters or leaves, and it has some
      `change` if it moves the number of retracted ones.
    - Only tested: the rule itself. That includes choosing the previous work, comparing the two lists
      the right way round, and telling `retracted` from `reinstated`.
11. **A released edition's lists never change, and show nothing of the draft.**
    - Proved: the data that they're made from stays as it is and hides the draft, as in 5 and 7.
    - Only tested: that the lists themselves stay the same, since each request works them out again, and
      that the draft's lists are the ones that a release then gives readers.
12. **A retitle changes no count and no identifier, and moves no record.**
    - Proved: it changes no record's work, retraction mark or declarations, which with the references
      are all that counts and identifiers come from. No other decision can block it.
    - Checked: its release, like any other, by 1 to 4.
    - Only tested: that the release keeps each identifier, and lists the retitle for just its own work
      with a `delta` of 0.
13. **A corrected title stays with its record.**
    - Proved: a record's title as of any decision is its last retitle up to there, or else the title
      that it was entered with, whatever merges and splits come between.
    - Checked, on every write: only a released record is retitled.
    - Only tested: which record's title a work shows, and that a title outlasts a restart. So is that
      readers don't get a drafted title, as 5 says.
14. **A withdrawal never makes a later merge join more records.**
    - Only tested: random drafts are emptied in a random order, and each reply is compared with a plain
      model's.

Suggestions are only tested. The tests also break each stored rule on purpose, compare random editions
with a plain model, race curators against a release, crash the server during one, and run the built
server at its quotas and on its costliest inputs (test/, and slow/, which has to be run by hand).
