// The checks that `State.rules` makes of a new edition. They read the stored rows as a reader's
// request would, and use nothing of Grouping or the recount, so a slip there can't hide here.
import ./decision { DecisionId }
import ./edition { EditionNumber }
import ./record { RecordId }
import ./state { State }
import ./work { Origin, Retired, Version, Work, WorkId }

// The works that an edition shows.
pub fn current_works(state: State, number: EditionNumber) -> Map<WorkId, Work> {
  var works = Map<WorkId, Work>()
  for id in 1..=state.edition(number).last_work {
    if state.version(id, number) is some(:current(work)) { works[id] = work }
  }

  works
}

// Whether the works list each of the edition's records once, the placements say the same, and the
// edition's totals count them.
pub fn places_each_record(state: State, number: EditionNumber, works: Map<WorkId, Work>) -> Bool {
  edition = state.edition(number)
  records = state.records.all().before(edition.next_record).keys()

  var listed = List<RecordId>()
  for id, work in works {
    if work.records.is_empty() or not work.records.is_sorted() { return false }
    if work.records.any(record => state.placement(record, number) != id) { return false }
    listed.extend(work.records)
  }

  listed.sorted() == records
    and edition.record_count == records.size
    and edition.work_count == works.size
}

// Whether a stored record has a reference to some record of the work `to`.
spec fn cites(state: State, citing: RecordId, to: Work) -> Bool {
  state.records.row(citing) is some(record) and any cited in record.cites { to.records.has(cited) }
}

spec fn refers(state: State, from: Work, to: Work) -> Bool {
  any citing in from.records { cites(state, citing, to) }
}

// How many of the first `among` works refer to the one at `to`, apart from that one itself.
spec fn citation_count(state: State, works: [Work], among: Int, to: Int) -> Int {
  require 0 <= among <= works.size, 0 <= to < works.size

  range_list(0, among).count(from => from != to and refers(state, works[from], works[to]))
}

// Whether each work's count is right. These have to be all of an edition's works.
pub fn has_true_counts(state: State, works: [Work]) -> Bool {
  claim if result {
    every at, work in works {
      work.citations == citation_count(state, works, works.size, at)
    }
  }

  holders = holders_of(works) else return false
  var counts = List.filled(works.size, 0)
  for from, work in works {
    invariant every to, count in counts { count == citation_count(state, works, from, to) }

    var cited = cited_works(state, work, works, holders) else return false
    _ = cited.swap_remove(from)
    add_one(edit counts, cited)
  }

  counts == works.map(work => Int(work.citations))
}

fn add_one(edit counts: List<Int>, chosen: Set<Size>) {
  claim counts.size == (old counts).size
  claim every at, count in counts { count == (old counts)[at] + Int(chosen.has(at)) }

  for next in chosen {
    invariant every at, count in counts {
      count == (old counts)[at] + Int(chosen.has(at) and not _rest.has(at))
    }

    counts[next] += 1
  }
}

// `holders` has the position of the one work that holds each record.
spec fn are_holders(holders: Map<RecordId, Size>, works: [Work]) -> Bool {
  (every record, at in holders { at < works.size and works[at].records.has(record) })
    and every at, work in works {
      every record in work.records { holders.get(record) == at }
    }
}

// Returns none if a record is listed twice.
fn holders_of(works: [Work]) -> Map<RecordId, Size>? {
  claim if result is some(holders) { are_holders(holders, works) }

  var holders = Map<RecordId, Size>()
  for at, work in works {
    for record in work.records {
      if holders.has(record) { return none }
      holders[record] = at
    }
  }

  holders
}

// The positions of the works that `from` refers to, or none if it refers to a record outside them.
fn cited_works(
  state: State,
  from: Work,
  works: [Work],
  holders: Map<RecordId, Size>,
) -> Set<Size>? {
  proved require are_holders(holders, works)
  claim if result is some(found) {
    every to, work in works { found.has(to) == refers(state, from, work) }
  }

  var found = Set<Size>()
  for citing in from.records {
    spec before = found
    record = try state.records.get(citing)
    for seen, cited in record.cites {
      invariant every to, work in works {
        found.has(to)
          == (before.has(to) or any at in 0..seen { work.records.has(record.cites[at]) })
      }

      found.add(try holders.get(cited))
    }
  }

  found
}

// This reads the placements, which `places_each_record` ties to the works that readers see.
pub fn keeps_distinct_apart(state: State, number: EditionNumber) -> Bool {
  state.decisions.all().all(row => {
    decision = row.value()
    decision.action is not :distinct
      or state.placement(decision.records[0], number)
        != state.placement(decision.records[1], number)
  })
}

// Whether an identifier may go from one version to the next. A retired one leads to wherever its
// records are, so with one more or fewer it would lead to a stranger or miss a successor.
pub fn may_follow(earlier: Version?, later: Version?) -> Bool {
  match (earlier, later) {
    (none, some(:current(_))) => true
    (some(:current(was)), some(:current(work))) => Set.of(work.records).has_all(Set.of(was.records))
    (some(:current(was)), some(:retired(retired))) => retired.records == was.records
    else => false
  }
}

// Whether an identifier that an edition retires is called split just if its records went apart.
pub fn has_true_fate(state: State, number: EditionNumber, retired: Retired) -> Bool {
  successors = Set.of(retired.records.filter_map(record => state.placement(record, number)))
  (retired.fate is :split) == (successors.size > 1)
}

// Whether a new version is explained from what the last edition showed, by the decisions of the
// draft in `before`. That a count's explanation adds up is a rule of Work.
pub fn is_explained(before: State, id: WorkId, version: Version) -> Bool {
  match version {
    :current(work) => work.origin == last_shown(before, id, work)
      and are_in_draft(before, work.effects.map(effect => effect.decision))
    :retired(retired) =>
      not retired.decisions.is_empty() and are_in_draft(before, retired.decisions)
  }
}

// An identifier is compared with itself, and a new one with the work that its oldest record was in.
fn last_shown(before: State, id: WorkId, work: Work) -> Origin? {
  last = before.editions.size()
  earlier_id = if id <= before.latest().last_work {
    id
  } else {
    try before.placement(try work.records.first(), last)
  }

  some(:current(earlier)) = before.version(earlier_id, last) else return none
  Origin { work: earlier_id, citations: earlier.citations }
}

fn are_in_draft(before: State, decisions: [DecisionId]) -> Bool {
  released = before.latest().last_decision
  decisions.all(id => id > released and before.decisions.has(id))
}
