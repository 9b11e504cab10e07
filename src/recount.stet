// Works out the next edition from the last one and the draft: each work's identifier, its count,
// and why that changed. A preview shows the result, and a release saves it.
import ./citations { References }
import ./decision { Decision, DecisionId }
import ./grouping { Group, Grouping }
import ./record { RecordId }
import ./trail { Trail }
import ./work { Origin, Retired, Version, Work, WorkId }

// The last edition.
pub data Baseline {
  works: Map<WorkId, Work>,  // The current ones, in order.
  last_work: WorkId,
  grouping: Grouping,  // The draft's records are in it too, each as a work of its own.
}

pub data Draft { records: List<RecordId>, decisions: List<(DecisionId, Decision)> }

// What's different in the next edition.
pub data Changes {
  versions: List<(WorkId, Version)>,  // in order
  moves: List<(RecordId, WorkId)>,    // The records that are new, or have another identifier.
  last_work: WorkId,
  work_count: Size,
}

// What the counts and their explanations are read from, once every decision has been applied.
type Outcome {
  grouping: Grouping,
  trail: Trail,
  retracted: Set<Group>,
  origins: Map<RecordId, Origin>,  // for each record of the last edition
  from_new_records: List<Size>,    // by record
}

// The identifier of each work in `grouping`, which is how the draft leaves the records.
pub fn identifiers(
  baseline: Baseline,
  new_records: [RecordId],
  grouping: Grouping,
) -> Map<Group, WorkId> {
  var ids = Map<Group, WorkId>(), records = copy new_records

  // An identifier lasts while its records stay together. Where several are merged, the oldest wins.
  for id, earlier in baseline.works {
    records.extend(earlier.records)
    group = grouping.group_of[earlier.records[0]]
    if not is_split(earlier, grouping) and not ids.has(group) { ids[group] = id }
  }

  // The other works get new identifiers, in the order of their oldest records.
  var last_work = baseline.last_work
  for record in records.sorted() {
    group = grouping.group_of[record]
    if not ids.has(group) {
      last_work += 1
      ids[group] = last_work
    }
  }

  ids
}

fn is_split(earlier: Work, grouping: Grouping) -> Bool {
  group = grouping.group_of[earlier.records[0]]
  earlier.records.any(record => grouping.group_of[record] != group)
}

// The draft's decisions have to fit. Its records enter first, and then its decisions take effect.
pub fn changes(baseline: Baseline, draft: Draft, references: References) -> Changes {
  outcome = Outcome(baseline, draft, references)
  ids = identifiers(baseline, draft.records, outcome.grouping)
  var versions = List<(WorkId, Version)>()
  for id, earlier in baseline.works {
    if ids[outcome.grouping.group_of[earlier.records[0]]] != id {
      retired = Retired {
        fate: if is_split(earlier, outcome.grouping) { :split } else { :merged },
        records: earlier.records,
        decisions: outcome.trail.decisions_about(earlier.records),
      }

      versions.push((id, :retired(retired)))
    } else {
      work = outcome.work(references, anchor: earlier.records[0])
      if has_news(work, earlier) { versions.push((id, :current(work))) }
    }
  }

  // The new identifiers come up in order, each at its oldest record.
  var last_work = baseline.last_work, moves = List<(RecordId, WorkId)>()
  for record in (outcome.origins.keys() + draft.records).sorted() {
    id = ids[outcome.grouping.group_of[record]]
    if id > last_work {
      last_work = id
      versions.push((id, :current(outcome.work(references, anchor: record))))
    }

    if outcome.origins.get(record)?.work != id { moves.push((record, id)) }
  }

  Changes { versions, moves, last_work, work_count: ids.size }
}

// Whatever changes a work's records, title, mark or count leaves an effect, or comes from a new
// record.
fn has_news(work: Work, earlier: Work) -> Bool {
  not work.effects.is_empty()
    or work.from_new_records > 0
    or work.from_retracted != earlier.from_retracted
}

fn Outcome.new(baseline: Baseline, draft: Draft, references: References) -> Outcome {
  var grouping = baseline.grouping
  followed = trail.follow(edit grouping, references, draft.decisions) catch _ {
    panic("a saved draft always fits")
  }

  var origins = Map<RecordId, Origin>()
  for id, work in baseline.works {
    for record in work.records {
      origins[record] = Origin { work: id, citations: work.citations }
    }
  }

  retracted = grouping.retracted_works()
  from_new_records = citations_from(draft.records, baseline.grouping, references)
  Outcome { grouping, trail: followed, retracted, origins, from_new_records }
}

// For each record, how many of `new_records` refer to its work. Each of those is a work of its own.
fn citations_from(
  new_records: [RecordId],
  grouping: Grouping,
  references: References,
) -> List<Size> {
  var by_work = List.filled(grouping.members.size, Size(0))
  for record in new_records {
    for cited in references.cited_works(grouping, [record]) {
      if cited != grouping.group_of[record] { by_work[cited] += 1 }
    }
  }

  grouping.group_of.map(work => by_work[work])
}

// The work that `anchor` ends up in. Its count is explained by following that record from the last
// edition. The count itself is made afresh, so Work's `where` checks one against the other.
fn Outcome.work(self, references: References, anchor: RecordId) -> Work {
  claim every record: RecordId {
    result.records.has(record) == @grouping.work_of(anchor).has(record)
  }

  claim result.citations == references.citing_works(@grouping, @grouping.group_of[anchor]).size

  group = @grouping.group_of[anchor]
  records = @grouping.members[group].sorted()
  citing = references.citing_works(@grouping, group)
  Work {
    is_retracted: @retracted.has(group),
    citations: citing.size,
    from_retracted: citing.count(work => @retracted.has(work)),
    origin: @origins.get(anchor),
    from_new_records: @from_new_records[anchor],
    effects: @trail.effects_on(records, anchor),
    records,
  }
}
