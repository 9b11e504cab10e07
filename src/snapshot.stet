// One edition, whether it's been released or is the one that the draft would make. Readers get a
// published.Released, and curators a draft.NextEdition.
import ./edition { EditionNumber }
import ./record { RecordId }
import ./views { Source }
import ./work { WorkId }

pub trait Snapshot: Source {
  edition(self) -> EditionNumber
  next_record(self) -> RecordId  // It has the records before this one.
  work_of(self, record: RecordId) -> WorkId
  members(self, id: WorkId) -> Members  // `id` has to be current.
}

pub data Members { records: List<RecordId>, is_retracted: Bool }  // oldest first
