// A decision is one step that a curator takes, with the reason that readers will be given for it.
import json { Json }
import ./grouping { Grouping, max_work_size }
import ./record { RecordId, Title }

// Decisions are numbered from 1, and take effect in that order. A number is never used again.
pub type DecisionId = Size

// The columns say how many records each action names.
pub table Action | fewest: Int | most: Int {
  merge          | 2           | 2
  split          | 1           | max_work_size
  distinct       | 2           | 2
  retract        | 1           | 1
  reinstate      | 1           | 1
  retitle        | 1           | 1
}

pub Action is Json

pub type Reason = Text where not it.is_blank() and it.size <= 2_000, "must be 1 to 2,000 bytes"

pub data Decision {
  action: Action,
  records: List<RecordId>,
  title: Title? = none,
  reason: Reason,
  curator: Text,
} where action.fewest <= records.size <= action.most and (title is not none) == (action is :retitle)

// Fails with a grouping.Refusal if the decision doesn't fit.
pub fn Decision.apply(self, edit grouping: Grouping) {
  // Each action is accepted just when it makes sense.
  claim succeeds == match @action {
    :merge => (old grouping).may_merge(@records[0], @records[1])
    :split => (old grouping).may_split(@records)
    :distinct => (old grouping).may_declare_distinct(@records[0], @records[1])
    :retract => not (old grouping).retracted.has(@records[0])
    :reinstate => (old grouping).retracted.has(@records[0])
    :retitle => true
  }

  claim if succeeds and @action is :merge { grouping.work_of(@records[0]).has(@records[1]) }
  claim if succeeds and @action is :split {
    every record: RecordId {
      grouping.work_of(@records[0]).has(record) == @records.has(record)
    }
  }

  // Only a merge or a split regroups records, and only a retraction or its lifting changes a mark.
  claim @action is :merge | :split or grouping.group_of == old grouping.group_of
  claim every record: RecordId {
    grouping.retracted.has(record)
      == if @action is :retract | :reinstate and record == @records[0] {
        @action is :retract
      } else {
        (old grouping).retracted.has(record)
      }
  }

  // A retitle leaves alone all that counts and identifiers are worked out from.
  claim if @action is :retitle { identical(grouping, old grouping) }

  // A declaration is noted, and no later decision erases it. Grouping then keeps the two apart.
  claim if succeeds and @action is :distinct {
    grouping.distinct_from[@records[0]].has(@records[1])
  }

  claim every record, others in old grouping.distinct_from {
    every other in others { grouping.distinct_from[record].has(other) }
  }

  match @action {
    :merge => grouping.merge(@records[0], @records[1])
    :split => grouping.split(@records)
    :distinct => grouping.declare_distinct(@records[0], @records[1])
    :retract => grouping.retract(@records[0])
    :reinstate => grouping.reinstate(@records[0])
    :retitle => {}
  }
}
