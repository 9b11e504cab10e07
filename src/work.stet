// What an edition says about an identifier.
import ./decision { DecisionId }
import ./record { RecordId }
import ./trail { Effect }

// Readers see 7 as "W7". Identifiers are numbered from 1, and none is ever given out again.
pub type WorkId = Size

// The work in the previous edition that a count is compared with.
pub data Origin { work: WorkId, citations: Size }

// A work, and how its count came about since the previous edition. It has no `origin` if all of
// its records are new.
pub data Work {
  records: List<RecordId>,  // oldest first
  is_retracted: Bool,
  citations: Size,
  from_retracted: Size,  // How many of the citations come from retracted works.
  origin: Origin?,
  from_new_records: Size,
  effects: List<Effect>,
} where adds_up(origin, from_new_records, effects, citations)

fn adds_up(origin: Origin?, from_new_records: Size, effects: [Effect], citations: Size) -> Bool {
  i128(origin?.citations else 0) + from_new_records + effects.sum(effect => i128(effect.delta))
    == citations
}

pub type Fate = merged | split

// An identifier that no longer names a work. It keeps the records that it last named, and leads to
// wherever those are. So however many merges and splits follow, there's no chain to walk.
pub data Retired { fate: Fate, records: List<RecordId>, decisions: List<DecisionId> }

pub type Version = current(Work) | retired(Retired)

pub fn Version.records(self) -> [RecordId] {
  match self {
    :current(work) => work.records
    :retired(retired) => retired.records
  }
}

// The works that an identifier leads to, in order, given the work that each record is in now.
pub fn Version.leads_to(self, work_of: fn(RecordId) -> WorkId) -> List<WorkId> {
  // No successor is left out, and nothing else is listed.
  claim every record in @records() { result.has(work_of(record)) }
  claim every id in result {
    any record in @records() { work_of(record) == id }
  }

  Set.of(@records().map(record => work_of(record))).keys().sorted()
}
