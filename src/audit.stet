// The checks that `State.rules` makes of a new edition. They read the stored rows as a reader's
// request would, and use nothing of Grouping or the recount, so a slip there can't hide here.
import ./edition { EditionNumber }
import ./record { RecordId }
import ./state { State }
import ./work { Version, Work, WorkId }

// The works that an edition shows.
fn current_works(state: State, number: EditionNumber) -> Map<WorkId, Work> {
  var works = Map<WorkId, Work>()
  for id in 1..=state.edition(number).last_work {
    if state.version(id, number) is some(:current(work)) { works[id] = work }
  }

  works
}

// Whether the works list each of the edition's records once, the placements say the same, and the
// edition's totals count them.
pub fn places_each_record(state: State, number: EditionNumber) -> Bool {
  edition = state.edition(number)
  records = state.records.all().before(edition.next_record).keys()
  works = current_works(state, number)

  var listed = List<RecordId>()
  for id, work in works {
    if work.records.is_empty() or not work.records.is_sorted() { return false }
    if work.records.any(record => state.placement(record, number) != id) { return false }
    listed.extend(work.records)
  }

  listed.sorted() == records
    and edition.record_count == records.size
    and edition.work_count == works.size
}

// This reads the placements, which `places_each_record` ties to the works that readers see.
pub fn keeps_distinct_apart(state: State, number: EditionNumber) -> Bool {
  state.decisions.all().all(row => {
    decision = row.value()
    decision.action is not :distinct
      or state.placement(decision.records[0], number)
        != state.placement(decision.records[1], number)
  })
}

pub fn may_follow(earlier: Version?, later: Version?) -> Bool {
  match (earlier, later) {
    (none, _) => true
    (some(:current(work)), some(version)) => Set.of(version.records()).has_all(Set.of(work.records))
    (some(:retired(_)), _) | (_, none) => false
  }
}
