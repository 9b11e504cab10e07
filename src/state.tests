// These tests break each rule in `State.rules` on purpose. The routes never do, so nothing else
// would notice if a rule were weakened or removed.
import ./decision { Action }
import ./draft
import ./record { Title }
import ./releases
import ./samples
import ./trail { Effect }
import ./work { Origin, Retired, Work }

fn add_record(edit state: State, id: RecordId, cites: List<RecordId> = []) {
  state.records.put(id, samples.article("T", key: "r{id}", cites: cites))
  state.reference_count += cites.size
  state.revision += 1
}

fn add_decision(edit state: State, action: Action, records: List<RecordId>, title: Title? = none) {
  state.last_decision += 1
  state.decisions.put(state.last_decision, samples.decision(action, records, title))
  state.revision += 1
}

fn release(edit state: State) {
  releases.save_edition(
    edit state,
    draft.Proposal(state),
    state.revision,
    "",
    Moment.epoch(),
  ) catch _ {
    panic("the draft can be released")
  }
}

// Returns the rule that an edit breaks, or "". It starts from an edition in which records 0 and 1
// are W1 and record 2 is W2, with 0 and 2 declared distinct, and a draft that has record 3.
// Every record cites records 0 and 1. The draft's `decisions` are numbered from 3.
fn broken_by(
  make_edit: fn(edit State),
  role: Int = chief_role,
  decisions: List<(Action, List<RecordId>)> = [],
) -> Text {
  var before = State {}
  for id in 0..3 { add_record(edit before, id, [0, 1]) }
  add_decision(edit before, :merge, [0, 1])
  add_decision(edit before, :distinct, [0, 2])
  release(edit before)
  add_record(edit before, 3, [0, 1])
  for (action, records) in decisions { add_decision(edit before, action, records) }

  var after = copy before, tx = saved_state.fake_tx("ann", Moment.epoch(), role)
  make_edit(edit after)
  saved_state.run_rules(before, after, edit tx)
  broken = tx.broken_rule else return ""
  "{broken.text()}"
}

// The same, for a release whose rows are then spoiled. It gives record 3 the identifier W3.
fn broken_by_release(spoil: fn(edit State)) -> Text {
  broken_by(state => {
    release(edit state)
    spoil(edit state)
  })
}

// Gives a work a new version in the second edition.
fn edit_work(edit state: State, id: WorkId, change: fn(Work) -> Work) {
  some(:current(work)) = state.version(id, 2) else panic("the work is current")
  state.versions.put((id, 2), :current(change(work)))
}

test "only the chief curator releases an edition" {
  expect broken_by(release) == ""
  expect broken_by(release, role: 0).contains("only the chief")
}

test "what's been released never changes" {
  expect broken_by(state => state.editions.put(1, edition.empty)).contains("edition never changes")
  expect broken_by(state => state.versions.remove((2, 1))).contains("edition never changes")
  expect broken_by(state => state.placements.put((1, 1), 2)).contains("edition never changes")
  expect broken_by(state => state.placements.put((3, 1), 2)).contains("edition never changes")
  expect broken_by(state => state.records.remove(2)).contains("records and decisions")
  expect broken_by(state => state.decisions.remove(2)).contains("records and decisions")
}

test "works only change in a release" {
  rule = "only change in a release"
  expect broken_by(state => state.placements.put((3, 2), 2)).contains(rule)
  expect broken_by(state => {
    state.versions.put((2, 2), state.version(2, 1) else panic("W2 is released"))
  }).contains(rule)
}

test "a release takes the whole draft as it stands, and makes a new revision" {
  rule = "takes the whole draft"
  expect broken_by_release(state => state.revision -= 1).contains(rule)

  // A decision slips in with the release, or is left out of it.
  expect broken_by(state => {
    add_decision(edit state, :distinct, [2, 3])
    release(edit state)
  }).contains(rule)

  expect broken_by_split(state => _ = state.editions.update(2, it => it.last_decision -= 1))
    .contains(rule)

  // A record is rewritten on its way out, or is left behind.
  expect broken_by_release(state => _ = state.records.update(3, it => it.title = "Unseen"))
    .contains(rule)
  expect broken_by(state => {
    state.editions.put(2, state.latest())
    state.revision += 1
  }).contains(rule)
}

test "no edition joins records that were declared distinct" {
  broken = broken_by(state => {
    release(edit state)
    state.placements.put((2, 2), 1)
  })

  expect broken.contains("declared distinct")
}

test "each released record is in exactly one work" {
  rule = "exactly one work"

  // W2 shows a record that's declared distinct from its own, though the placements keep them apart.
  expect broken_by_release(state => edit_work(edit state, 2, it => Work { ..it, records: [0, 2] }))
    .contains(rule)

  // W3 has no record, has its record twice, or has one that doesn't exist.
  expect broken_by_release(state => {
    edit_work(edit state, 3, it => Work { ..it, records: each<List<RecordId>>([], [3, 3], [3, 4]) })
  }).contains(rule)

  expect broken_by_release(state => state.versions.remove((3, 2))).contains(rule)
  expect broken_by_release(state => state.placements.remove((3, 2))).contains(rule)
  expect broken_by_release(state => state.placements.put((each(1, 3), 2), 2)).contains(rule)
  expect broken_by_release(state => _ = state.editions.update(2, it => it.work_count += 1))
    .contains(rule)
  expect broken_by_release(state => _ = state.editions.update(2, it => it.record_count += 1))
    .contains(rule)
}

test "each count is the number of other works that refer to the work" {
  rule = "number of other works"

  // W1's count goes from 1 to 2. Any other is refused, even if its explanation adds up.
  expect broken_by_release(state => edit_work(edit state, 1, it => {
    added = each<Size>(0, 2, 3)
    Work { ..it, citations: 1 + added, from_new_records: added }
  })).contains(rule)

  // The release overlooks W1, which so keeps its old count.
  expect broken_by_release(state => state.versions.remove((1, 2))).contains(rule)

  // A released record cites one that doesn't exist.
  expect broken_by_release(state => add_record(edit state, 3, [0, 4])).contains(rule)
}

test "an explanation starts from the last edition's count, and lists this edition's decisions" {
  rule = "an explanation starts"

  // W1 had 1 citation and W2 had none. Each of these adds up to the true count of 2.
  expect broken_by_release(state => edit_work(edit state, 1, it => {
    origin = each<Origin?>(none, Origin { work: 1, citations: 2 }, Origin { work: 2, citations: 0 })
    Work { ..it, origin, from_new_records: 2 - (origin?.citations else 0) }
  })).contains(rule)

  // W3's only record is new, so it has no previous count.
  expect broken_by_release(state => {
    edit_work(edit state, 3, it => Work { ..it, origin: Origin { work: 2, citations: 0 } })
  }).contains(rule)

  // Decision 1 belongs to the first edition, and there's no decision 3.
  expect broken_by_release(state => edit_work(edit state, 1, it => {
    Work { ..it, from_new_records: 0, effects: [Effect { decision: each(1, 3), delta: 1 }] }
  })).contains(rule)
}

test "an identifier keeps all of its records, and stays retired" {
  retired: Version = :retired(Retired { fate: :split, records: [0], decisions: [] })
  broken = broken_by(state => {
    release(edit state)
    state.versions.put((1, 2), retired)
  })

  expect broken.contains("keeps all of its records")
  expect not audit.may_follow(retired, retired)
}

// The rule that a spoiled release breaks, if its draft merges record 3 into W2 and splits W1.
fn broken_by_split(spoil: fn(edit State)) -> Text {
  broken_by(
    state => {
      release(edit state)
      spoil(edit state)
    },
    decisions: [(:merge, [2, 3]), (:split, [1])],
  )
}

test "a retired identifier leads to its own successors, and says whether it was split" {
  split = Retired { fate: :split, records: [0, 1], decisions: [4] }
  expect broken_by_split(state => state.versions.put((1, 2), :retired(split))) == ""
  expect broken_by_split(state => {
    state.versions.put((1, 2), :retired(Retired { ..split, records: [0, 1, 2] }))
  }).contains("keeps all of its records")

  expect broken_by_split(state => {
    state.versions.put((1, 2), :retired(Retired { ..split, fate: :merged }))
  }).contains("whether it was split")

  expect broken_by_split(state => {
    state.versions.put((1, 2), :retired(Retired { ..split, decisions: each<List<Size>>([], [1]) }))
  }).contains("this edition's decisions")

  // W2 may gain a record, but not lose one, and an identifier can't start out retired.
  expect broken_by_split(state => edit_work(edit state, 2, it => Work { ..it, records: [3] }))
    .contains("keeps all of its records")
  expect broken_by_split(state => state.versions.put((3, 2), :retired(split)))
    .contains("keeps all of its records")
}

test "a new identifier is a new number, within its edition's mark" {
  expect broken_by_release(state => {
    state.versions.put((each(0, 4), 2), state.version(3, 2) else panic("W3 is released"))
  }).contains("a new identifier")

  expect broken_by_release(state => _ = state.editions.update(2, it => it.last_work = each(1, 2)))
    .contains("a new identifier")
}

test "only a released record is retitled" {
  expect broken_by(state => add_decision(edit state, :retitle, [2], "Mended")) == ""
  expect broken_by(state => add_decision(edit state, :retitle, [3], "Mended"))
    .contains("only a released record")
}

test "each change to the draft makes a new revision" {
  expect broken_by(state => state.records.remove(3)).contains("new revision")
  expect broken_by(state => state.revision -= 1).contains("new revision")
}

test "the catalog has just the released records, whether or not it's cached" {
  var state = State {}
  add_record(edit state, 0, [2])
  add_record(edit state, 2)
  release(edit state)
  add_record(edit state, 3, [0, 2])
  release(edit state)
  add_record(edit state, 4, [2])
  expect state.catalog_cache.get(only_row)?.kinds.size == 4

  if each(false, true) { state.catalog_cache.clear() }
  if each(false, true) { state.cache_catalog() }
  released = state.released_catalog()
  expect released.references.cited_by == [[3], [], [0, 3], []]
  expect released.kinds == [:article, none, :article, :article]
  expect state.draft_catalog().references.cited_by == [[3], [], [0, 3, 4], [], []]
}

test "the quotas hold" {
  set_time_limit(2m)
  expect broken_by(state => state.reference_count += 1).contains("references are counted")
  expect broken_by(state => for id in 4..100_000 { add_record(edit state, id) }) == ""
  expect broken_by(state => for id in 4..100_001 { add_record(edit state, id) }).contains("100,000")
  expect broken_by(state => for _ in 0..10_000 { add_decision(edit state, :retract, [3]) }) == ""
  expect broken_by(state => for _ in 0..10_001 { add_decision(edit state, :retract, [3]) })
    .contains("10,000")
}

test "a title counts toward the draft's 32 MB" {
  set_time_limit(2m)

  // With its key, each of these counts for 4,000 bytes.
  retitle = Decision {
    ..samples.decision(:retitle, [2], "t".repeat(2_000)),
    reason: "r".repeat(1_966),
  }

  count = each(8_000, 8_001)
  broken = broken_by(state => {
    for _ in 0..count {
      state.last_decision += 1
      state.decisions.put(state.last_decision, retitle)
    }

    state.revision += 1
  })

  expect if count == 8_000 { broken == "" } else { broken.contains("titles and keys") }
}
