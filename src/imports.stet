// The routes by which curators bring records into the draft.
import error
import json { Json }
import server/http { Created, Reply, Request, Response, SignedIn }
import server/verbs { Verbs }
import ./record { Author, Kind, Record, RecordId, RecordKey, Title, Year, unknown_record }
import ./state { database, State }

pub fn add_routes(edit router: http.Router<Text>) {
  router.with(http.Options { max_body: 8 << 20, cpu: 10s }, group => {
    group.write("POST /draft/records", add)
  })
}

type Authors = List<Author> where it.size <= 10_000, "must have at most 10,000 names"
type Cites = List<RecordKey> where it.size <= 10_000, "must have at most 10,000 keys"

data NewRecord is Json {
  key: RecordKey,
  kind: Kind,
  title: Title,
  authors: Authors = [],
  year: Year?,
  cites: Cites = [],
}

type NewRecords = List<NewRecord> where 1 <= it.size <= 10_000, "must have 1 to 10,000 records"
data Batch is Json { records: NewRecords }
data Added is Json { added: Int }

fn add(caller: SignedIn<Text>, request: Request, batch: Batch) -> Response {
  database.write(request, caller, (state, _) => {
    add_records(edit state, batch.records)
    state.revision += 1
    Created(Added { added: batch.records.size }).respond()
  })
}

fn add_records(edit state: State, batch: [NewRecord]) {
  // Number them all first, since a record may cite one that comes later in the batch.
  first = state.next_record()
  var ids = Map<Text, RecordId>()
  for at, new in batch {
    if ids.has(new.key) or state.find_record(new.key) is not none {
      taken = error.conflict("another record has this key", code: "key_taken")
      fail error.with_field(taken, "records[{at}].key")
    }

    ids[new.key] = first + at
  }

  for at, new in batch {
    record = new.to_record("records[{at}].", key => ids.get(key) else state.find_record(key))
    state.reference_count += record.cites.size
    state.records.insert(first + at, record)
  }
}

// `path` is where this record is in the request, for an error's field.
fn NewRecord.to_record(self, path: Str, find: fn(Str) -> RecordId?) -> Record {
  var cites = Set<RecordId>()
  for at, key in @cites {
    cites.add(find(key) else fail unknown_record("{path}cites[{at}]"))
  }

  Record {
    key: @key,
    kind: @kind,
    title: @title,
    authors: @authors,
    year: @year,
    cites: cites.keys(),
  }
}
