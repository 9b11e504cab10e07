// Proves that nothing a reader is given depends on the draft. Nothing here runs.
// It covers each method of Published. It doesn't cover how long a call takes, or one that panics,
// as when it's asked for an edition that doesn't exist.
import ./catalog { Catalog }
import ./decision { DecisionId }
import ./edition { EditionNumber }
import ./published { Published }
import ./record { Record, RecordId }
import ./state { State }
import ./work { WorkId }

// The two have released the same things. Their drafts, revisions and counters may be anything.
pub spec fn differ_only_in_draft(a: State, b: State) -> Bool {
  identical(a.editions, b.editions)
    and identical(a.versions, b.versions)
    and identical(a.placements, b.placements)
    and (every id: RecordId {
      id >= a.marks().next_record or identical(a.records.row(id), b.records.row(id))
    })
    and every id: DecisionId {
      id > a.marks().last_decision or identical(a.decisions.row(id), b.decisions.row(id))
    }
}

pub proof fn editions_hide_the_draft(
  a: State,
  b: State,
  number: EditionNumber,
  id: WorkId,
  record: RecordId,
) {
  require differ_only_in_draft(a, b)
  claim identical(Published(a).editions(), Published(b).editions())
  claim identical(Published(a).versions(), Published(b).versions())
  claim identical(Published(a).edition(number), Published(b).edition(number))
  claim identical(Published(a).version(id, number), Published(b).version(id, number))
  claim Published(a).work_of(record, number) == Published(b).work_of(record, number)
}

// A record or a decision beyond the marks is a panic, whether or not the draft has it.
pub proof fn rows_hide_the_draft(a: State, b: State, record: RecordId, decision: DecisionId) {
  require differ_only_in_draft(a, b)
  claim if loaded(a, record) returns first {
    if loaded(b, record) returns second { identical(first, second) }
  }

  claim if Published(a).heading(record) returns first {
    if Published(b).heading(record) returns second { identical(first, second) }
  }

  claim if Published(a).decision(decision) returns first {
    if Published(b).decision(decision) returns second { identical(first, second) }
  }
}

pub proof fn titles_hide_the_draft(a: State, b: State, record: RecordId, last: DecisionId) {
  require differ_only_in_draft(a, b)
  claim if Published(a).title_after(record, last) returns first {
    if Published(b).title_after(record, last) returns second { first == second }
  }
}

// These proofs only compare results, so `fails nothing` rules out a refusal that would tell.
// Released's line for Source does the same for `heading`, `title_after` and `decision`.
fn loaded(state: State, id: RecordId) -> Record fails nothing { Published(state).record(id) }

fn found(state: State, key: Str) -> RecordId? fails nothing { Published(state).find_record(key) }

fn listed(state: State, from: DecisionId, to: DecisionId) -> List<DecisionId> fails nothing {
  Published(state).decision_ids(from, to)
}

fn cataloged(state: State) -> Frozen<Catalog> fails nothing { Published(state).catalog() }

// Either may have it cached or not. State.rules proves that every change keeps the cache true.
pub proof fn catalogs_hide_the_draft(a: State, b: State) {
  require differ_only_in_draft(a, b), a.has_true_cache(), b.has_true_cache()
  claim if cataloged(a) returns first {
    if cataloged(b) returns second {
      first.references.cites == second.references.cites and first.kinds == second.kinds
    }
  }
}

pub proof fn keys_hide_the_draft(a: State, b: State, key: Str) {
  require differ_only_in_draft(a, b)
  claim if found(a, key) returns first {
    if found(b, key) returns second { first == second }
  }
}

pub proof fn lists_hide_the_draft(a: State, b: State, from: DecisionId, to: DecisionId) {
  require differ_only_in_draft(a, b)
  claim if listed(a, from, to) returns first {
    if listed(b, from, to) returns second { first == second }
  }

  if listed(a, from, to) returns first {
    if listed(b, from, to) returns second { same_members_sorted(first, second, (x, y) => x < y) }
  }
}
