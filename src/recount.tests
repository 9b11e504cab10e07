import ./decision { Action }
import ./samples
import ./trail { Effect }

fn draft_of(records: [RecordId], steps: [(Action, List<RecordId>)]) -> Draft {
  Draft { records: copy records, decisions: samples.numbered_decisions(steps) }
}

// Records 0 and 1 are W1, and 2 and 3 are W2 and W3. Record 4 is new. 2 cites 0, and 3 and 4
// cite 1.
fn second_edition(steps: [(Action, List<RecordId>)]) -> Changes {
  var references = References(5), grouping = Grouping(5)
  for (citing, cited) in [(2, 0), (3, 1)] { references.add(citing, cited) }
  nothing = Baseline { works: Map(), last_work: 0, grouping }
  first = changes(nothing, draft_of([0, 1, 2, 3], [(:merge, [1, 0])]), references)
  expect first.moves == [(0, 1), (1, 1), (2, 2), (3, 3)]

  var works = Map<WorkId, Work>()
  for (id, version) in first.versions {
    if version is :current(work) { works[id] = work }
  }

  grouping.merge(0, 1)
  references.add(4, 1)
  changes(
    Baseline { works, last_work: first.last_work, grouping },
    draft_of([4], steps),
    references,
  )
}

fn Changes.work(self, id: WorkId) -> Work {
  :current(work) = Map.of_pairs(@versions)[id] else panic("it's retired")
  work
}

test "only the works that have changed get a new version" {
  next = second_edition([])
  expect next.versions.map(((id, _)) => id) == [1, 4] and next.moves == [(4, 4)]
  expect next.work(1).origin == Origin { work: 1, citations: 2 }
  expect next.work(1).from_new_records == 1 and next.work(1).citations == 3
  expect next.work(4).origin is none and next.work_count == 4
}

test "in a merge, the oldest identifier survives" {
  next = second_edition([(:merge, [4, 3]), (:merge, [3, 2])])
  expect next.work(2).records == [2, 3, 4] and next.last_work == 3
  expect next.versions.has(
    (3, :retired(Retired { fate: :merged, records: [3], decisions: [1, 2] }))
  )
  expect next.work(1).citations == 1
  expect next.work(1).effects
    == [Effect { decision: 1, delta: -1 }, Effect { decision: 2, delta: -1 }]
}

test "a split retires the identifier, and each part is compared with the whole" {
  next = second_edition([(:split, [1])])
  expect next.versions[0]
    == (1, :retired(Retired { fate: :split, records: [0, 1], decisions: [1] }))
  expect next.moves == [(0, 4), (1, 5), (4, 6)]
  expect next.work(each(4, 5)).origin == Origin { work: 1, citations: 2 }
  expect next.work(4).citations == 1 and next.work(4).effects == [Effect { decision: 1, delta: -2 }]
  expect next.work(5).citations == 2 and next.work(5).effects == [Effect { decision: 1, delta: -1 }]
}

test "a split that the same draft undoes leaves the identifier alone" {
  next = second_edition([(:split, [1]), (:merge, [0, 1])])
  expect next.moves == [(4, 4)] and next.work(1).effects.map(effect => effect.delta) == [-2, 2]
}

test "a retracted work still counts, and the work that it cites says so" {
  next = second_edition([(:retract, [2])])
  expect next.work(2).is_retracted and not next.work(1).is_retracted
  expect next.work(1).citations == 3 and next.work(1).from_retracted == 1
}
