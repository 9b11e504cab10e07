// Records and decisions for the unit tests, which only give the fields that they're about.
import ./decision { Action, Decision }
import ./record { Author, Record, RecordId, RecordKey, Title, Year }

pub fn article(
  title: Title,
  authors: List<Author> = [],
  year: Year? = none,
  key: RecordKey = "k",
  cites: List<RecordId> = [],
) -> Record {
  Record { key, kind: :article, title, authors, year, cites }
}

pub fn decision(action: Action, records: List<RecordId>, title: Title? = none) -> Decision {
  Decision { action, records, title, reason: "why", curator: "ann" }
}

// A draft's decisions, numbered from 1.
pub fn numbered_decisions(steps: [(Action, List<RecordId>)]) -> List<(Size, Decision)> {
  List.filled_by(steps.size, at => (Size(at + 1), decision(steps[at].0, steps[at].1)))
}
