// Follows the counts through a draft's decisions, one at a time, to see what each of them did.
//
// Works come and go along the way, so what happens to a work is noted under each of its records.
import ./citations { References }
import ./decision { Decision, DecisionId }
import ./grouping { Group, Grouping }
import ./record { RecordId }

// What a decision added to a count, or took from it.
pub data Effect { decision: DecisionId, delta: Int }

// Both lists are by record.
pub type Trail {
  effects: List<List<Effect>>,        // The changes in the count of the record's work.
  decisions: List<List<DecisionId>>,  // What merged or split its work, or marked the record.
}

pub fn Trail.new(record_count: Size) -> Trail {
  Trail { effects: List.filled(record_count, []), decisions: List.filled(record_count, []) }
}

// Applies the decision, and notes what it did. Fails with a grouping.Refusal if it doesn't fit.
pub fn Trail.follow(
  edit self,
  edit grouping: Grouping,
  references: References,
  id: DecisionId,
  decision: Decision,
) {
  regrouped: List<RecordId> = match decision.action {
    :merge => decision.records.flat_map(record => copy grouping.work_of(record))
    :split => copy grouping.work_of(decision.records[0])
    :distinct => []
    :retract | :reinstate => {
      @decisions[decision.records[0]].push(id)
      []
    }
  }

  before = Tally(grouping, references, regrouped)
  decision.apply(edit grouping)
  after = Tally(grouping, references, regrouped)

  for record in regrouped {
    @decisions[record].push(id)
    @note(record, id, after.received[record] - before.received[record])
  }

  // The same records refer to the same outside works as before, but now as more works or fewer.
  for work, given in after.given {
    for record in grouping.members[work] { @note(record, id, given - before.given[work]) }
  }
}

fn Trail.note(edit self, record: RecordId, decision: DecisionId, delta: Int) {
  if delta != 0 { @effects[record].push(Effect { decision, delta }) }
}

// The citations to and from the works that some records make up.
type Tally {
  received: Map<RecordId, Int>,  // The count of each record's work.
  given: Map<Group, Int>,        // For each outside work, how many of these refer to it.
}

fn Tally.new(grouping: Grouping, references: References, records: [RecordId]) -> Tally {
  works = Set.of(records.map(record => grouping.group_of[record]))
  var tally = Tally { received: Map(), given: Map() }
  for work in works {
    count = references.citing_works(grouping, work).size
    for record in grouping.members[work] { tally.received[record] = count }
    for cited in references.cited_works(grouping, grouping.members[work]) {
      if not works.has(cited) { tally.given.increment(cited) }
    }
  }

  tally
}

// The decisions that merged, split or marked any of these records, in order.
pub fn Trail.decisions_about(self, records: [RecordId]) -> List<DecisionId> {
  var ids = records.flat_map(record => @decisions[record]).sorted()
  ids.dedup()
  ids
}

// Explains the count of a work that has these records, as seen from `anchor`, which is one of them.
// A decision about the work is listed even if it left the count alone.
pub fn Trail.effects_on(self, records: [RecordId], anchor: RecordId) -> List<Effect> {
  var deltas = Map.of(@decisions_about(records), id => (id, 0))
  for effect in @effects[anchor] { deltas[effect.decision] = effect.delta }
  deltas.map((decision, delta) => Effect { decision, delta }).sorted_by(effect => effect.decision)
}
