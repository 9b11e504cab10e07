// The routes by which curators bring records into the draft, and mend them until they're released.
import error
import format
import json { Json }
import server/http { Created, Reply, Request, Response, SignedIn }
import server/verbs { Verbs }
import ./draft
import ./paging { Page, Wanted }
import ./record { Author, Kind, Record, RecordId, RecordKey, Title, Year, unknown_record }
import ./state { database, State }
import ./views { RecordView }

pub fn add_routes(edit router: http.Router<Text>) {
  router.read("GET /draft/records", list)
  router.with(http.Options { max_body: 8 << 20, cpu: 10s }, group => {
    group.write("POST /draft/records", add)
    group.read("GET /draft/records/:key*", show)
    group.write("PUT /draft/records/:key*", correct)
    group.write("DELETE /draft/records/:key*", withdraw)
  })
}

// The server refuses a path with such a part, however it's escaped. This isn't a rule of RecordKey,
// since a stored record may already have such a key.
type NewKey = RecordKey where not has_dot_part(it), "can't have . or .. as a part, as a/../b does"

const separators = ascii_set(`/\;`)

fn has_dot_part(key: Str) -> Bool { key.split_in(separators).any(part => part is "." | "..") }

type Authors = List<Author> where it.size <= 10_000, "must have at most 10,000 names"
type Cites = List<RecordKey> where it.size <= 10_000, "must have at most 10,000 keys"

data NewRecord is Json {
  key: NewKey,
  kind: Kind,
  title: Title,
  authors: Authors = [],
  year: Year?,
  cites: Cites = [],
}

type NewRecords = List<NewRecord> where 1 <= it.size <= 10_000, "must have 1 to 10,000 records"
data Batch is Json { records: NewRecords }
data Added is Json { added: Int }

fn add(caller: SignedIn<Text>, request: Request, batch: Batch) -> Response {
  database.write(request, caller, (state, _) => {
    add_records(edit state, batch.records)
    state.revision += 1
    Created(Added { added: batch.records.size }).respond()
  })
}

fn add_records(edit state: State, batch: [NewRecord]) {
  // Number them all first, since a record may cite one that comes later in the batch.
  first = state.next_record()
  var ids = Map<Text, RecordId>()
  for at, new in batch {
    if ids.has(new.key) or state.find_record(new.key) is not none {
      taken = error.conflict("another record has this key", code: "key_taken")
      fail error.with_field(taken, "records[{at}].key")
    }

    ids[new.key] = first + at
  }

  for at, new in batch {
    invariant every id: RecordId {
      id >= first or identical(state.records.row(id), (old state).records.row(id))
    }

    record = new.to_record("records[{at}].", key => ids.get(key) else state.find_record(key))
    state.reference_count += record.cites.size
    state.records.insert(first + at, record)
  }
}

// `path` is where this record is in the request, for an error's field.
fn NewRecord.to_record(self, path: Str, find: fn(Str) -> RecordId?) -> Record {
  var cites = Set<RecordId>()
  for at, key in @cites {
    cites.add(find(key) else fail unknown_record("{path}cites[{at}]"))
  }

  Record {
    key: @key,
    kind: @kind,
    title: @title,
    authors: @authors,
    year: @year,
    cites: cites.keys(),
  }
}

fn list(_: SignedIn<Text>, request: Request, wanted: Wanted) -> Page<RecordView> {
  database.read(request, state => {
    ids = state.draft_records().from(wanted.from).limit(wanted.limit + 1).keys()
    paging.page_of_numbers(ids, wanted.limit, id => views.record(state, id, state.record(id)))
  })
}

data DraftedRecord is Json {
  record: format.Flat<RecordView>,
  released: Bool,
  retracted: Bool,
  work_records: List<Text>,
  distinct_from: List<Text>,
}

// Shows any record, released or not, as the draft's decisions leave it.
fn show(_: SignedIn<Text>, request: Request, key: http.WithSlashes) -> DraftedRecord {
  database.read(request, state => {
    id = error.found(state.find_record(key.text))
    works = draft.grouping(state)
    DraftedRecord {
      record: format.Flat(views.record(state, id, state.record(id))),
      released: state.is_released_record(id),
      retracted: works.retracted.has(id),
      work_records: views.keys_of(state, works.work_of(id).sorted()),
      distinct_from: views.keys_of(state, works.distinct_from[id]),
    }
  })
}

fn unreleased_record(state: State, key: Str) -> RecordId {
  id = error.found(state.find_record(key))
  if state.is_released_record(id) {
    fail error.conflict("a released record can't be changed", code: "released")
  }

  id
}

fn correct(
  caller: SignedIn<Text>,
  request: Request,
  key: http.WithSlashes,
  new: NewRecord,
) -> Response {
  database.write(request, caller, (state, _) => {
    id = unreleased_record(state, key.text)
    if new.key != key.text {
      fail error.with_field(error.bad_request("has to match the path", code: "other_key"), "key")
    }

    record = new.to_record("", cited => state.find_record(cited))
    state.reference_count += record.cites.size - state.record(id).cites.size
    state.records.put(id, record)
    state.revision += 1
    http.empty(204)
  })
}

fn withdraw(caller: SignedIn<Text>, request: Request, key: http.WithSlashes) -> Response {
  database.write(request, caller, (state, _) => {
    id = unreleased_record(state, key.text)

    // Only the draft can refer to a record that hasn't been released.
    for row in state.draft_decisions() {
      if row.value().records.has(id) {
        fail error.conflict("decision {row.key()} names this record", code: "depended_on")
      }
    }

    for row in state.draft_records() {
      if row.key() != id and row.value().cites.has(id) {
        fail error.conflict("another record cites this one", code: "depended_on")
      }
    }

    state.reference_count -= state.record(id).cites.size
    state.records.remove(id)
    state.revision += 1
    http.empty(204)
  })
}
