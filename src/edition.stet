// An edition marks how far the records, decisions and identifiers had got when it was released.
// Whatever lies beyond the latest edition's marks is the draft.
import ./decision { DecisionId }
import ./record { RecordId }
import ./work { WorkId }

// Editions are numbered from 1. Number 0 stands for the empty index that comes before them.
pub type EditionNumber = Size

pub type Note = Text where it.size <= 10_000, "must be at most 10,000 bytes"

pub data Edition {
  released_at: Moment,
  note: Note,
  next_record: RecordId,
  last_decision: DecisionId,
  last_work: WorkId,
  record_count: Size,
  work_count: Size,
}

// Whether the record was released in this edition or an earlier one.
pub fn Edition.has_record(self, id: RecordId) -> Bool { id < @next_record }

pub const empty = Edition {
  released_at: Moment.epoch(),
  note: "",
  next_record: 0,
  last_decision: 0,
  last_work: 0,
  record_count: 0,
  work_count: 0,
}
