import ./decision { Action }

// Follows these decisions, numbered from 1, and returns each record's effects as (decision, delta).
fn effects_of(
  pairs: [(RecordId, RecordId)],
  steps: [(Action, List<RecordId>)],
) -> List<List<(Int, Int)>> {
  var references = References(4), grouping = Grouping(4), trail = Trail(4)
  for (citing, cited) in pairs { references.add(citing, cited) }
  for at, (action, records) in steps {
    decision = Decision { action, records, reason: "why", curator: "ann" }
    trail.follow(edit grouping, references, at + 1, decision)
  }

  List.filled_by(4, record => {
    trail.effects_on(grouping.work_of(record), record).map(it => (Int(it.decision), it.delta))
  })
}

test "a merge pools the two works' citations, less those between them" {
  effects = effects_of([(2, 0), (3, 1), (0, 1), (2, 1)], [(:merge, [0, 1])])
  expect effects == [[(1, 1)], [(1, -1)], [], []]
}

test "a work that both halves refer to loses one by their merge, and gains one by their split" {
  effects = effects_of([(0, 2), (1, 2), (0, 3)], [(:merge, [0, 1]), (:split, [1])])
  expect effects[2] == [(1, -1), (2, 1)] and effects[3] == []
}

test "a retraction is listed for the work that its record ends up in, and changes no count" {
  effects = effects_of([(1, 2)], [(:retract, [1]), (:distinct, [0, 3]), (:merge, [0, 1])])
  expect effects[0] == [(1, 0), (3, 0)] and effects[2] == [] and effects[3] == []
}
