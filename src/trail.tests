import random
import ./decision { Action }
import ./samples

// Follows these decisions, numbered from 1, and returns each record's effects as (decision, delta).
fn effects_of(
  pairs: [(RecordId, RecordId)],
  steps: [(Action, List<RecordId>)],
) -> List<List<(Int, Int)>> {
  var references = References(4), grouping = Grouping(4)
  for (citing, cited) in pairs { references.add(citing, cited) }
  trail = follow(edit grouping, references, samples.numbered_decisions(steps))

  List.filled_by(4, record => {
    trail.effects_on(grouping.work_of(record), record).map(it => (Int(it.decision), it.delta))
  })
}

test "a merge pools the two works' citations, less those between them" {
  effects = effects_of([(2, 0), (3, 1), (0, 1), (2, 1)], [(:merge, [0, 1])])
  expect effects == [[(1, 1)], [(1, -1)], [], []]
}

test "a work that both halves refer to loses one by their merge, and gains one by their split" {
  effects = effects_of([(0, 2), (1, 2), (0, 3)], [(:merge, [0, 1]), (:split, [1])])
  expect effects[2] == [(1, -1), (2, 1)] and effects[3] == []
}

test "a retraction is listed for the work that its record ends up in, and changes no count" {
  effects = effects_of([(1, 2)], [(:retract, [1]), (:distinct, [0, 3]), (:merge, [0, 1])])
  expect effects[0] == [(1, 0), (3, 0)] and effects[2] == [] and effects[3] == []
}

const record_count = 12

fn random_regrouping(grouping: Grouping, edit rng: random.Rng) -> Decision {
  (a, b) = (rng.below(record_count), rng.below(record_count))
  if grouping.group_of[a] != grouping.group_of[b] and rng.below(2) == 0 {
    return samples.decision(:merge, [a, b])
  }

  samples.decision(:split, [a] + grouping.work_of(a).filter(_ => rng.below(3) == 0))
}

fn count_of(grouping: Grouping, references: References, record: RecordId) -> Int {
  references.citing_works(grouping, grouping.group_of[record]).size
}

test "each effect is what a recount before and after its decision would find" (seed: u32) {
  var rng = random.new(seed), references = References(record_count)
  for _ in 0..rng.below(50) {
    references.add(rng.below(record_count), rng.below(record_count))
  }

  // The draft starts from works of several records, and may leave some of them alone.
  var start = Grouping(record_count)
  for _ in 0..10 {
    random_regrouping(start, edit rng).apply(edit start) catch _ {}
  }

  var grouping = copy start, decisions = List<(DecisionId, Decision)>()
  var expected = List.filled(record_count, List<Effect>())
  for id in 1..=rng.below(40) {
    (before, decision) = (copy grouping, random_regrouping(grouping, edit rng))
    decision.apply(edit grouping) catch _ { continue }
    decisions.push((id, decision))
    for record in 0..record_count {
      delta = count_of(grouping, references, record) - count_of(before, references, record)
      if delta != 0 { expected[record].push(Effect { decision: id, delta }) }
    }
  }

  trail = follow(edit start, references, decisions)
  for record in 0..record_count {
    effects = trail.effects_on(grouping.work_of(record), record)
    expect effects.filter(effect => effect.delta != 0) == expected[record]
  }
}
