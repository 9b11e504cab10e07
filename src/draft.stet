// Works out what the draft leads to. Only its records and decisions are stored, so withdrawing one
// leaves nothing behind.
import ./decision { Decision, DecisionId }
import ./edition { EditionNumber }
import ./grouping { Group, Grouping }
import ./record { Heading, RecordId, Title }
import ./recount { Baseline, Changes, Draft }
import ./snapshot { Members, Snapshot }
import ./state { State }
import ./views { Source }
import ./work { Work, WorkId }

// The works as they would be if the draft were released.
pub fn grouping(state: State) -> Grouping { grouping_after(state, state.last_decision) }

// The works once the draft's decisions through `last` have taken effect.
fn grouping_after(state: State, last: DecisionId) -> Grouping {
  var works = released_grouping(state)
  for row in state.draft_decisions().through(last) { replay(row.value(), edit works) }

  works
}

fn replay(drafted: Decision, edit works: Grouping) {
  drafted.apply(edit works) catch _ { panic("a saved draft always fits") }
}

// The first decision that depends on the draft's decision `id`. Without that one it wouldn't fit,
// or it's a merge whose work would hold a record that it doesn't now.
pub fn first_dependent(state: State, id: DecisionId) -> DecisionId? {
  var works = grouping_after(state, id - 1), without = copy works
  replay(state.decision(id), edit works)
  for row in state.draft_decisions().after(id) {
    later = row.value()
    replay(later, edit works)
    later.apply(edit without) catch _ { return row.key() }
    if later.action is not :merge { continue }

    merged = later.records[0]
    if without.work_of(merged).any(it => works.group_of[it] != works.group_of[merged]) {
      return row.key()
    }
  }

  none
}

// The latest edition's works, with each of the draft's records as a work of its own.
fn released_grouping(state: State) -> Grouping {
  // A record's placements are in the order of their editions, so the last one wins.
  var work_of = Map<RecordId, WorkId>()
  for row in state.placements.all() { work_of[row.key().0] = row.value() }

  var works = Grouping(state.next_record()), oldest = Map<WorkId, RecordId>()
  for record, id in work_of {
    first = oldest.get_or_insert(id, record)
    if first != record {
      works.merge(first, record) catch _ { panic("a released work fits") }
    }
  }

  // The placements already reflect the merges and splits.
  for row in state.released_decisions() {
    decision = row.value()
    if decision.action is :merge | :split { continue }
    decision.apply(edit works) catch _ { panic("a released declaration or mark fits") }
  }

  works
}

// What releasing one revision of the draft would change. Other modules can't pair the two wrongly.
pub type Proposal { pub readonly revision: Int, pub readonly changes: Changes }

pub fn Proposal.new(state: State) -> Proposal {
  claim result.revision == state.revision

  Proposal { revision: state.revision, changes: changes(state) }
}

fn baseline(state: State) -> Baseline {
  latest = state.latest()
  var works = Map<WorkId, Work>()
  for id in 1..=latest.last_work {
    if state.version(id, state.editions.size()) is some(:current(work)) { works[id] = work }
  }

  Baseline { works, last_work: latest.last_work, grouping: released_grouping(state) }
}

fn changes(state: State) -> Changes {
  draft = Draft {
    records: state.draft_records().keys(),
    decisions: state.draft_decisions().to_list(),
  }

  recount.changes(baseline(state), draft, state.draft_catalog().references)
}

// The edition that the draft would make, with a preview's identifiers but none of its counts.
pub type NextEdition {
  state: read State,
  grouping: Grouping,
  ids: Map<Group, WorkId>,
  groups: Map<WorkId, Group>,
  retracted: Set<Group>,
}

pub fn NextEdition.new(state: State) -> NextEdition {
  works = grouping(state)
  ids = recount.identifiers(baseline(state), state.draft_records().keys(), works)
  NextEdition {
    state,
    groups: Map.of_pairs(ids.map((group, id) => (id, group))),
    retracted: works.retracted_works(),
    grouping: works,
    ids,
  }
}

pub NextEdition is Source {
  fn heading(self, id: RecordId) -> Heading { @state.heading(id) }

  fn title(self, id: RecordId) -> Title { @state.title(id) }

  fn decision(self, id: DecisionId) -> Decision { @state.decision(id) }
}

pub NextEdition is Snapshot {
  fn edition(self) -> EditionNumber { @state.editions.size() + 1 }

  fn next_record(self) -> RecordId { @grouping.group_of.size }

  fn work_of(self, record: RecordId) -> WorkId { @ids[@grouping.group_of[record]] }

  fn members(self, id: WorkId) -> Members {
    group = @groups[id]
    Members { records: @grouping.members[group].sorted(), is_retracted: @retracted.has(group) }
  }
}
