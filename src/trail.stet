// Follows the counts through a draft's decisions, one at a time, to see what each of them did.
//
// Works come and go along the way. So each work's tally has a list of its effects, and each record
// has a list of the tallies that it was in.
import ./citations { References }
import ./decision { Decision, DecisionId }
import ./grouping { Grouping }
import ./record { RecordId }
import ./tallies { Tallies, TallyId }

// What a decision added to a count, or took from it.
pub data Effect { decision: DecisionId, delta: Int }

// A record's time in one tally. `arrival` is the decision that moved it there, and how the new
// work's count differed from the old one's. The first stay's decision is 0.
data Stay { tally: TallyId, arrival: Effect }

pub type Trail {
  tallies: Tallies,
  effects: List<List<Effect>>,        // by tally
  stays: List<List<Stay>>,            // by record
  decisions: List<List<DecisionId>>,  // by record: what regrouped its work, marked or retitled it
}

// Applies the decisions in order, and notes what each did. Fails with a grouping.Refusal if one
// doesn't fit.
pub fn follow(
  edit grouping: Grouping,
  references: References,
  decisions: [(DecisionId, Decision)],
) -> Trail {
  regrouped = decisions
    .filter(((_, decision)) => decision.action is :merge | :split)
    .flat_map(((_, decision)) => decision.records.map(record => grouping.group_of[record]))
  var trail = Trail {
    tallies: Tallies(grouping, references, Set.of(regrouped)),
    effects: List.filled(grouping.members.size, []),
    stays: grouping.group_of.map(tally => [
      Stay { tally, arrival: Effect { decision: 0, delta: 0 } },
    ]),
    decisions: List.filled(grouping.group_of.size, []),
  }

  for (id, decision) in decisions { trail.step(edit grouping, references, id, decision) }
  trail
}

// Of the two sides of a merge or a split, it's the lighter that moves. So a much cited work isn't
// gone through again for each record that joins it or leaves it.
fn Trail.step(
  edit self,
  edit grouping: Grouping,
  references: References,
  id: DecisionId,
  decision: Decision,
) {
  named = decision.records[0]
  match decision.action {
    :merge => {
      (first, second) = (copy grouping.work_of(named), copy grouping.work_of(decision.records[1]))
      decision.apply(edit grouping)
      (light, heavy) = by_weight(references, first, second)
      @move(references, id, light, @tallies.tally_of[heavy[0]])
      @note(id, grouping.work_of(named))
    }
    :split => {
      whole = copy grouping.work_of(named)
      decision.apply(edit grouping)
      rest = whole.filter(record => grouping.group_of[record] != grouping.group_of[named])
      (light, _) = by_weight(references, grouping.work_of(named), rest)
      @effects.push([])
      @move(references, id, light, @tallies.add())
      @note(id, whole)
    }
    :distinct => decision.apply(edit grouping)
    :retract | :reinstate | :retitle => {
      decision.apply(edit grouping)
      @note(id, [named])
    }
  }
}

// Puts first the side that has fewer records and references.
fn by_weight(references: References, a: [RecordId], b: [RecordId]) -> ([RecordId], [RecordId]) {
  if weight(references, a) <= weight(references, b) { (a, b) } else { (b, a) }
}

fn weight(references: References, records: [RecordId]) -> Int {
  records.sum(record => 1 + references.cites[record].size + references.cited_by[record].size)
}

// The records all come from one work.
fn Trail.move(
  edit self,
  references: References,
  decision: DecisionId,
  records: [RecordId],
  to: TallyId,
) {
  before = @tallies.counts[@tallies.tally_of[records[0]]]
  for tally, delta in @tallies.move(references, records, to) {
    @effects[tally].push(Effect { decision, delta })
  }

  arrival = Effect { decision, delta: @tallies.counts[to] - before }
  for record in records { @stays[record].push(Stay { tally: to, arrival }) }
}

fn Trail.note(edit self, decision: DecisionId, about: [RecordId]) {
  for record in about { @decisions[record].push(decision) }
}

// The decisions that merged, split, marked or retitled any of these records, in order.
pub fn Trail.decisions_about(self, records: [RecordId]) -> List<DecisionId> {
  var ids = Set<DecisionId>()
  for record in records { ids.extend(@decisions[record]) }
  ids.keys().sorted()
}

// Explains the count of a work that has these records, as seen from `anchor`, which is one of them.
// A decision about the work is listed even if it left the count alone.
pub fn Trail.effects_on(self, records: [RecordId], anchor: RecordId) -> List<Effect> {
  var deltas = Map.of(@decisions_about(records), id => (id, 0))
  stays = @stays[anchor]
  for at, stay in stays {
    if at > 0 { deltas[stay.arrival.decision] = stay.arrival.delta }

    // The tally's other effects came before the anchor arrived, or once it had left.
    effects = @effects[stay.tally]
    for effect in effects[effects.partition_point(it => it.decision <= stay.arrival.decision)..] {
      if stays.get(at + 1) is some(next) and effect.decision >= next.arrival.decision { break }
      deltas[effect.decision] = effect.delta
    }
  }

  deltas.map((decision, delta) => Effect { decision, delta }).sorted_by(effect => effect.decision)
}
