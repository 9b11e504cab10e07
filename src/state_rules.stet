// The rules that every change to the stored data has to pass. One that breaks a rule saves nothing.
//
// A new rule goes in the function for its number in NOTES.md, with a test in state.tests that
// breaks it. It takes the first of these forms that it can:
// - `keeps_rule`, and a `proved require` of the result. It's tested on every write, and also proved
//   of every route. That suits a rule about which rows a change may touch.
// - `guard_rule`, which is only tested. That's for a rule with no proof, such as the audit of what
//   the recount works out, and for a quota, which an honest request can break. Only a quota has a
//   `message`, which gives the client 409 in place of 500.
// - A bare `proved require`, which never runs. That's for a fact about all of the rows, which would
//   be too slow to test, or one whose proof assumes such a fact. It stands under
//   `if not tx.skips_proof`, to leave out the tests that break rules on purpose.
part of state

import server/saved_state { Tx }
import ./audit
import ./privacy

pub State is saved_state.Stored {
  keeps_members = true

  fn rules(before: State, after: State, edit tx: Tx) {
    // A new table won't compile until it's listed here.
    State {
      records: _,
      reference_count: _,
      decisions: _,
      last_decision: _,
      revision: _,
      editions: _,
      versions: _,
      placements: _,
      catalog_cache: _,
    } = after

    // Each number is the rule's in NOTES.md. Rule 8 is kept by accounts.appoint_chief, and rule 11
    // by draft.first_dependent. Only the first rule that's broken is reported.
    released_rows_never_change(before, after, edit tx)  // 7
    draft_stays_private(before, after, edit tx)         // 5

    // These audit a new edition.
    distinct_records_stay_apart(before, after, edit tx)     // 2
    identifiers_lead_to_successors(before, after, edit tx)  // 3
    each_work_counts_once(before, after, edit tx)           // 1
    counts_are_explained(before, after, edit tx)            // 4

    only_released_records_are_retitled(before, after, edit tx)  // 10
    chief_releases_what_was_previewed(before, after, edit tx)   // 6
    quotas_hold(before, after, edit tx)                         // README.md's limits

    // Every change keeps these two true, so a proof may assume them of `before`. Rule 9 rests on
    // the second. The functions above can only pass their proofs on to the routes since this one
    // does.
    if not tx.skips_proof {
      proved require if before.is_past_marks() { after.is_past_marks() }
      proved require if before.is_past_marks() and before.has_true_cache() {
        after.has_true_cache()
      }
    }
  }
}

// The next record and the next decision get numbers beyond the latest edition's marks.
spec fn State.is_past_marks(self) -> Bool {
  latest = @marks()
  latest.last_decision <= @last_decision
    and (latest.next_record == 0 or @records.row(latest.next_record - 1) is not none)
}

pub proof fn new_state_is_past_marks() { claim State {}.is_past_marks() }

pub proof fn new_state_has_true_cache() { claim State {}.has_true_cache() }

// The number that a release would give its edition.
fn next_number(before: State) -> EditionNumber { before.editions.size() + 1 }

// Rule 7. What's been released can't be edited, removed or added to.
fn released_rows_never_change(before: State, after: State, edit tx: Tx) {
  next = next_number(before)
  kept_editions = tx.keeps_rule(
    "a released edition never changes",
    after.editions.all_changes(before.editions, (number, was, _) => was is none and number == next)
      and after.versions.all_changes(
        before.versions,
        ((_, number), was, _) => was is none and number == next,
      )
      and after.placements.all_changes(
        before.placements,
        ((_, number), was, _) => was is none and number == next,
      ),
  )
  proved require kept_editions

  // This one is both tested and proved. `keeps_rule` won't do, as its proof assumes
  // `is_past_marks`.
  released = before.latest()
  keeps_released = after.records.all_changes(
    before.records,
    (id, _, _) => id >= released.next_record,
  ) and after.decisions.all_changes(before.decisions, (id, _, _) => id > released.last_decision)
  tx.guard_rule("released records and decisions never change", keeps_released)
  if not tx.skips_proof {
    proved require if before.is_past_marks() { keeps_released }
  }
}

// Rule 5. Until the next release, no write changes anything that a reader is given.
fn draft_stays_private(before: State, after: State, edit tx: Tx) {
  next = next_number(before)
  if not tx.skips_proof {
    proved require if before.is_past_marks() and after.editions.row(next) is none {
      privacy.differ_only_in_draft(before, after)
    }
  }

  // A work's history shows all of its rows, so none may come ahead of its edition.
  kept_with_edition = tx.keeps_rule(
    "works only change in a release",
    after.versions.all_changes(before.versions, (_, _, _) => after.editions.has(next))
      and after.placements.all_changes(before.placements, (_, _, _) => after.editions.has(next)),
  )
  proved require kept_with_edition
}

// Rule 2.
fn distinct_records_stay_apart(before: State, after: State, edit tx: Tx) {
  tx.guard_rule(
    "no edition joins records that were declared distinct",
    after.editions.all_changes(
      before.editions,
      (number, _, _) => audit.keeps_distinct_apart(after, number),
    ),
  )
}

// Rule 3.
fn identifiers_lead_to_successors(before: State, after: State, edit tx: Tx) {
  tx.guard_rule(
    "an identifier keeps all of its records, and stays retired",
    after.versions.all_changes(before.versions, ((id, _), _, version) => {
      audit.may_follow(before.version(id, before.editions.size()), version)
    }),
  )

  (last_released, last_work) = (before.latest().last_work, after.latest().last_work)
  tx.guard_rule(
    "a new identifier is a new number, within its edition's mark",
    last_work >= last_released and after.versions.all_changes(before.versions, ((id, _), _, _) => {
      id <= last_work and (id > last_released or before.versions.count_under(id) > 0)
    }),
  )

  tx.guard_rule(
    "a retired identifier says whether it was split",
    after.versions.all_changes(before.versions, ((_, number), _, now) => match now {
      some(:retired(retired)) => audit.has_true_fate(after, number, retired)
      else => true
    }),
  )
}

// Rule 1. This goes through the whole edition, and so also covers the works that it didn't save
// again. Rules 2 and 3 rely on its first half too.
fn each_work_counts_once(before: State, after: State, edit tx: Tx) {
  next = next_number(before)
  if not after.editions.has(next) { return }

  works = audit.current_works(after, next)
  tx.guard_rule(
    "each released record is in exactly one work",
    audit.places_each_record(after, next, works),
  )
  tx.guard_rule(
    "each count is the number of other works that refer to the work",
    audit.has_true_counts(after, works.values()),
  )
}

// Rule 4. That an explanation adds up is the `where` of Work.
fn counts_are_explained(before: State, after: State, edit tx: Tx) {
  tx.guard_rule(
    "an explanation starts from the last edition's count, and lists this edition's decisions",
    after.versions.all_changes(before.versions, ((id, _), _, now) => {
      now is some(version) and audit.is_explained(before, id, version)
    }),
  )
}

// Rule 10. A retitle would hide any later correction of a draft's record.
fn only_released_records_are_retitled(before: State, after: State, edit tx: Tx) {
  released = before.latest()
  tx.guard_rule(
    "only a released record is retitled",
    after.decisions.all_changes(before.decisions, (_, _, now) => match now {
      some(made) if made.action is :retitle => made.records[0] < released.next_record
      else => true
    }),
  )
}

// Rule 6. The revision stands for what was previewed.
fn chief_releases_what_was_previewed(before: State, after: State, edit tx: Tx) {
  kept_only_chief = tx.keeps_rule(
    "only the chief curator releases an edition",
    after.editions.all_changes(before.editions, (_, _, _) => tx.role >= chief_role),
  )
  proved require kept_only_chief

  is_same_draft = after.records.all_changes(before.records, (_, _, _) => false)
    and after.decisions.all_changes(before.decisions, (_, _, _) => false)
  kept_revision = tx.keeps_rule(
    "each change to the draft makes a new revision",
    after.revision > before.revision or (after.revision == before.revision and is_same_draft),
  )
  proved require kept_revision

  kept_whole_draft = tx.keeps_rule(
    "a release takes the whole draft as it stands, and makes a new revision",
    after.editions.all_changes(before.editions, (_, _, now) => {
      now is some(edition)
        and edition.next_record == before.next_record()
        and edition.last_decision == before.last_decision
        and is_same_draft
        and after.revision > before.revision
    }),
  )
  proved require kept_whole_draft
}

// A preview recounts the whole index, so these quotas keep it to a few seconds.
const max_records = 100_000
const max_references = 3_000_000
const max_draft_decisions = 10_000

// One work's explanation may show all of a draft's decisions, and has to fit in a reader's request.
const max_draft_bytes = 32_000_000
const extra_bytes_per_key = 32  // what it takes to hold one, however short it is

fn quotas_hold(before: State, after: State, edit tx: Tx) {
  added_references = after.records.total_change(before.records, record => record.cites.size)
  tx.guard_rule(
    "the references are counted",
    added_references == i128(after.reference_count) - i128(before.reference_count),
  )

  tx.guard_rule(
    "the records are within their quotas",
    after.records.size() <= max_records and after.reference_count <= max_references,
    message: "The index holds at most 100,000 records, with 3,000,000 references between them.",
  )

  tx.guard_rule(
    "the draft's decisions are within their quota",
    after.draft_decisions().count() <= max_draft_decisions,
    message: "A draft holds at most 10,000 decisions.",
  )

  // A draft from before this quota may be over it, and can still be trimmed or released.
  tx.guard_rule(
    "the draft's reasons, titles and keys are within their quota",
    after.last_decision == before.last_decision or after.draft_bytes() <= max_draft_bytes,
    message: "A draft's decisions hold at most 32 MB of reasons, titles and keys.",
  )
}

// The size of the reasons, titles and keys that the draft's decisions would show.
fn State.draft_bytes(self) -> Int {
  var bytes = 0
  for row in @draft_decisions() {
    decision = row.value()
    bytes += decision.reason.size + (decision.title?.size else 0)
    bytes += decision.records.sum(id => @heading(id).key.size + extra_bytes_per_key)
  }

  bytes
}
