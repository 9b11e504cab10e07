# Citation Index Releases

An HTTP service where curators merge and split duplicate scholarly records in private, and then
release editions with stable identifiers and explained changes in citation counts.

- A **record** is one description of a paper: a manuscript, an article or a reference.
- A **work** is the records that describe one paper. It has an identifier, such as `W7`.
- A work's **citations** are the distinct other works that refer to it.
- The **draft** is the records and decisions that curators have added since the last **edition**.

## Running it

    stet build
    CHIEF_NAME=chief CHIEF_PASSWORD='a long password' tmp/main

It listens on `HOST` and `PORT` (127.0.0.1:8080), and keeps its data in `DATA` (data/). The two
`CHIEF_` settings create the chief curator on the first start. A full index takes about 400 MB.

    url=127.0.0.1:8080
    token=$(curl -s $url/login --json '{"name": "chief", "password": "a long password"}' |
      sed 's/.*"token":"\([^"]*\)".*/\1/')
    curate() { curl -s -H "Authorization: Bearer $token" "$@"; echo; }

    # Release three records as they came.
    curate $url/draft/records --json '{"records": [
      {"key": "early", "kind": "manuscript", "title": "How terns migrate", "year": 2019},
      {"key": "final", "kind": "article", "title": "How Terns Migrate", "authors": ["Ann Lee"], "year": 2021},
      {"key": "review", "kind": "article", "title": "Seabirds", "cites": ["final"]}]}'
    curate $url/draft/preview
    curate $url/editions --json '{"revision": 1}'

    # Merge the duplicates, and release that.
    curate $url/draft/suggestions
    curate $url/draft/decisions --json '{"decisions": [
      {"action": "merge", "records": ["early", "final"], "reason": "The article grew from the manuscript."}]}'
    curate $url/draft/preview
    curate $url/editions --json '{"revision": 3, "note": "One merge"}'

    # Anyone can see that W2 now leads to W1, and that the merge raised W1's count from 0 to 1.
    curl -s $url/works/W2
    curl -s $url/works/W1/history

## The API

| Anyone | |
|-|-|
| `GET /works` | The current works |
| `GET /works/:id` | Whether an identifier is `current`, `merged` or `split`, and the `works` that it leads to |
| `GET /works/:id/history` | What each edition changed: the `previous` count, and the `changes` with their decisions |
| `GET /records/:key` | A record and its work. Write a key's slashes as `%2F` |
| `GET /editions`, `GET /editions/:n` | The editions |
| `GET /editions/:n/changes`, `GET /editions/:n/decisions` | An edition's changed works, and its decisions |
| `POST /login` | `{name, password}`, for a bearer token |

| Curators | |
|-|-|
| `POST /draft/records` | `{records: [{key, kind, title, authors?, year?, cites?}]}` |
| `GET /draft/records`, `GET /draft/records/:key` | The draft's records, or any record as the draft leaves it |
| `PUT /draft/records/:key`, `DELETE /draft/records/:key` | Corrects or withdraws a record that isn't released |
| `GET /draft/suggestions` | Records and their likely duplicates. With `?new_only=true`, just the draft's |
| `POST /draft/decisions` | `{decisions: [{action, records, reason}]}` |
| `GET /draft/decisions`, `DELETE /draft/decisions/:id` | Lists or withdraws the draft's decisions |
| `GET /draft/preview` | What a release would change, and the draft's `revision` |
| `POST /password`, `POST /logout` | `{old_password, new_password}`, or nothing |

| The chief curator | |
|-|-|
| `POST /editions` | `{revision, note?}` releases the draft, unless it has changed since that preview |
| `POST /curators`, `DELETE /curators/:name` | Adds a curator with `{name, password}`, or dismisses one |

| `action` | `records` | |
|-|-|-|
| `merge` | two | Joins their works |
| `split` | some of one work's | Moves them to a work of their own |
| `distinct` | two | Declares that they may never be in one work |
| `retract`, `reinstate` | one | Marks it as retracted, or lifts the mark |

`/works`, `/works/:id` and `/records/:key` read an earlier edition with `?edition=N`. A list takes
`limit` (100, and at most 1,000) and `from`, and returns `{items, next}`. A page may be short or
empty, so pass `next` as `from` until it's null. An error is `{error, message, field?}`. A write that
repeats an `idempotency-key` header gets the first reply.

The index holds 100,000 records with 3,000,000 references between them. A work holds 1,000 records,
a draft 10,000 decisions, and one request 10,000 records in 8 MB.

## What's proved, and what's tested
These follow the rules in NOTES.md.

1. **Counting.** It's proved that the works found to cite a work are exactly the other works that
   refer to it, each once. Loading the references, and saving and showing the count, are only tested.
2. **Distinct records.** It's proved that no sequence of decisions puts records declared distinct in
   one work. Carrying the declarations from one edition to the next is tested, and every release
   checks all of them against the rows that it saves.
3. **Identifiers.** It's proved that an identifier leads to the work of each of its records, and to
   no other. Giving out identifiers, and looking up a record's work, are only tested. Every release
   checks that no identifier loses a record.
4. **Explanations.** Every preview and release checks that each changed work's explanation adds up
   to a fresh count. That each change is put down to the right decision is only tested.
5. **Privacy** of the draft is only tested.
6. **Releasing.** It's proved that only the chief adds an edition, and that every change to the draft
   makes a new revision. Refusing an old revision is only tested.
7. **Released editions.** It's proved that no route edits or removes an edition, or what it says of
   its works. That released records and decisions stay as they are is checked on every write.

The proofs take the store and sign-in on trust. Suggestions are only tested. The tests also compare
random editions with a plain model, race curators against a release, crash the server during one, and
run the built server at its quotas (test/largest.stet).
