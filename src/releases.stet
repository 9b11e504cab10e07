// The routes that preview the draft and release it.
import error
import format
import json { Json }
import server/http { Created, Reply, Request, Response, SignedIn, Staff }
import server/verbs { Verbs }
import ./citers { CitationGraph, Filter }
import ./draft { NextEdition, Proposal }
import ./edition { Edition, EditionNumber, Note }
import ./paging { Page, Wanted }
import ./published { Published, Released }
import ./state { database, State }
import ./views { VersionView }
import ./work { WorkId }
import ./record { RecordId }

pub fn add_routes(edit router: http.Router<Text>) {
  // These recount the whole index.
  router.with(http.Options { cpu: 30s, time_limit: 120s, memory: 1 << 30 }, group => {
    group.read("GET /draft/preview", preview)
    group.read("GET /draft/citations/:key*", preview_citers)
    group.read("GET /draft/citation-changes/:key*", preview_citer_changes)
    group.write("POST /editions", release)
  })
}

data Preview is Json {
  revision: Int,
  edition: Int,
  new_records: Int,
  decisions: Int,
  works: Int,
  changes: Page<VersionView>,
}

fn preview(_: SignedIn<Text>, request: Request, wanted: Wanted) -> Preview {
  database.read(request, state => {
    proposal = Proposal(state)
    changes = proposal.changes
    edition = state.editions.size() + 1
    moves = Map.of_pairs(changes.moves)
    rows = changes.versions[changes.versions.partition_point(((id, _)) => id < wanted.from)..]
    Preview {
      revision: proposal.revision,
      edition,
      new_records: state.draft_records().count(),
      decisions: state.draft_decisions().count(),
      works: changes.work_count,
      changes: paging.page_of(rows, wanted.limit, (id, version) => {
        // Every record of a retired identifier has moved.
        views.version(state, id, edition, version, record => moves[record])
      }),
    }
  })
}

data AtRevision<T> { revision: Int, reply: format.Flat<T> }
AtRevision<T: Json> is Json

// Replies with what `show` says of the work that the record `key` would be in after a release.
fn preview_work<T: Json>(
  request: Request,
  key: Str,
  show: pure fn(State, CitationGraph<NextEdition>, WorkId) -> T,
) -> Response {
  http.json(200, database.read(request, state => {
    record = error.found(state.find_record(key))
    catalog = state.draft_catalog()
    works = NextEdition(state)
    reply = show(state, CitationGraph { works, catalog }, works.work_of(record))
    json.encode(AtRevision { revision: state.revision, reply: format.Flat(reply) })
  }))
}

fn preview_citers(
  _: SignedIn<Text>,
  request: Request,
  key: http.WithSlashes,
  filter: Filter,
  wanted: Wanted,
) -> Response {
  preview_work(request, key.text, (_, graph, id) => citers.list(graph, id, filter, wanted))
}

fn preview_citer_changes(
  _: SignedIn<Text>,
  request: Request,
  key: http.WithSlashes,
  wanted: Wanted,
) -> Response {
  preview_work(request, key.text, (state, graph, id) => {
    index = Published(state)
    earlier = Released { index, number: state.editions.size() }
    citers.changes(earlier, graph, id, wanted)
  })
}

// `revision` comes from the preview that the chief approved.
data Release is Json { revision: Int, note: Note = "" }

fn release(chief: Staff<Text>, request: Request, wanted: Release) -> Response {
  claim before save_edition(_, _, approved, _, _) { approved == wanted.revision }

  // Other writers would have to wait for a recount inside the change. Every refusal is left to the
  // change, so that a repeat of an idempotency key gets the first response.
  proposal = database.read(request, state => Proposal(state))
  database.write(request, chief, (state, tx) => {
    save_edition(edit state, proposal, wanted.revision, wanted.note, tx.now) catch why {
      fail refusal(why)
    }

    Created(views.edition(state.editions.size(), state.latest())).respond()
  })
}

pub type Unreleasable = stale_revision | empty_draft

// Makes the draft the next edition, if it's still at the revision that the chief `approved`.
pub fn save_edition(edit state: State, proposal: Proposal, approved: Int, note: Note, now: Moment) {
  claim succeeds
    == (approved == old state.revision
      and proposal.revision == approved
      and (old state).has_draft())
  claim if fails { identical(state, old state) }
  claim if succeeds { state.editions.size() == (old state).editions.size() + 1 }

  if approved != state.revision or proposal.revision != state.revision {
    fail Unreleasable.stale_revision
  }

  if not state.has_draft() { fail Unreleasable.empty_draft }

  changes = proposal.changes
  number = state.editions.size() + 1
  for (id, version) in changes.versions {
    invariant every key: (WorkId, EditionNumber) {
      identical(state.versions.row(key), (old state).versions.row(key))
        or (key.1 == number and (old state).versions.row(key) is none)
    }

    state.versions.insert((id, number), version)
  }

  for (record, id) in changes.moves {
    invariant every key: (RecordId, EditionNumber) {
      state.placements.row(key) == (old state).placements.row(key)
        or (key.1 == number and (old state).placements.row(key) is none)
    }

    state.placements.insert((record, number), id)
  }

  state.editions.insert(number, Edition {
    released_at: now,
    note,
    next_record: state.next_record(),
    last_decision: state.last_decision,
    last_work: changes.last_work,
    record_count: state.records.size(),
    work_count: changes.work_count,
  })

  state.revision += 1
  state.cache_catalog()
}

fn refusal(why: Unreleasable) -> error.Error {
  match why {
    :stale_revision =>
      error.conflict("the draft has changed, so preview it again", code: "stale_revision")
    :empty_draft => error.conflict("the draft is empty", code: "empty_draft")
  }
}
