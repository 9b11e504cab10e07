// Works out what the draft's decisions lead to. Only the decisions are stored, so withdrawing one
// leaves nothing behind.
import ./citations { References }
import ./decision { DecisionId }
import ./grouping { Grouping, Refusal }
import ./recount { Baseline, Changes, Draft }
import ./state { State }

// A decision that doesn't fit after those that come before it.
pub data Misfit { decision: DecisionId, refusal: Refusal }

// The works as they would be if the draft were released. Fails with a Misfit.
pub fn grouping(state: State) -> Grouping {
  var works = Grouping(state.next_record())
  for row in state.decisions.all() {
    row.value().apply(edit works) catch refusal { fail Misfit { decision: row.key(), refusal } }
  }

  works
}

// What releasing the draft would change.
pub fn changes(state: State) -> Changes {
  var references = References(state.next_record())
  for row in state.records.all() {
    for cited in row.value().cites { references.add(row.key(), cited) }
  }

  baseline = Baseline { works: Map(), last_work: 0, grouping: Grouping(state.next_record()) }
  draft = Draft { records: state.records.all().keys(), decisions: state.decisions.all().to_list() }
  recount.changes(baseline, draft, references)
}
