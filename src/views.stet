// How works and their changes are shown, both in a preview and to readers.
import format
import json { Json }
import ./decision { Action, Decision, DecisionId }
import ./edition { Edition, EditionNumber }
import ./record { Heading, Kind, Record, RecordId, Title }
import ./work { Version, Work, WorkId }

// Where a view looks up the rows that it names. A curator's is the State or its NextEdition, and a
// reader's is one Released edition. One view can name thousands of records, so it's only given
// their headings.
pub trait Source {
  heading(self, id: RecordId) -> Heading
  title(self, id: RecordId) -> Title
  decision(self, id: DecisionId) -> Decision
}

pub fn keys_of(source: any Source, ids: [RecordId]) -> List<Text> {
  ids.map(id => source.heading(id).key)
}

pub fn identifier(id: WorkId) -> Text { "W{id}" }

// An identifier has only one spelling, so "W07" isn't one.
pub fn parse_identifier(text: Str) -> WorkId? {
  id = try WorkId.of(try (try text.strip_prefix("W")).to_int())
  if identifier(id) == text { id } else { none }
}

expect parse_identifier("W7") == 7
expect parse_identifier(each("7", "W", "w7", "W07", "W+7", "W-7", "W99999999999999999999")) is none

pub data RecordView is Json {
  key: Text,
  kind: Kind,
  title: Text,
  authors: List<Text>,
  year: Int?,
  cites: List<Text>,
}

pub fn record(source: any Source, id: RecordId, record: Record) -> RecordView {
  RecordView {
    key: record.key,
    kind: record.kind,
    title: source.title(id),
    authors: record.authors.map(author => copy author),
    year: record.year,
    cites: keys_of(source, record.cites),
  }
}

pub data EditionView is Json {
  edition: Int,
  released_at: Moment,
  note: Text,
  records: Int,
  works: Int,
}

pub fn edition(number: EditionNumber, released: Edition) -> EditionView {
  EditionView {
    edition: number,
    released_at: released.released_at,
    note: released.note,
    records: released.record_count,
    works: released.work_count,
  }
}

pub data WorkView is Json {
  id: Text,
  title: Text,
  year: Int?,
  records: List<Text>,
  retracted: Bool,
  citations: Int,
  citations_from_retracted: Int,
}

pub fn work(source: any Source, id: WorkId, work: Work) -> WorkView {
  claim result.id == identifier(id) and result.retracted == work.is_retracted
  claim result.citations == work.citations
    and result.citations_from_retracted == work.from_retracted

  records = work.records.map(record => source.heading(record))
  shown = shown_position(records, record => record.kind)
  WorkView {
    id: identifier(id),
    title: source.title(work.records[shown]),
    year: records[shown].year,
    records: records.map(record => copy record.key),
    retracted: work.is_retracted,
    citations: work.citations,
    citations_from_retracted: work.from_retracted,
  }
}

// A work takes its title and year from its oldest record of the most reliable kind. This is that
// record's position among the work's `records`.
pub fn shown_position<T>(records: [T], kind_of: fn(T) -> Kind) -> Size {
  records.find_min_by(record => rank(kind_of(record))) else panic("a work has a record")
}

table rank(kind: Kind) -> Int {
  :article    => 1
  :manuscript => 2
  :reference  => 3
}

// This leaves out who made the decision, which only curators see.
pub data DecisionView is Json {
  id: DecisionId,
  action: Action,
  records: List<Text>,
  title: Text?,
  reason: Text,
}

pub fn decision(source: any Source, id: DecisionId, made: Decision) -> DecisionView {
  DecisionView {
    id,
    action: made.action,
    records: keys_of(source, made.records),
    title: made.title,
    reason: made.reason,
  }
}

pub data Previous { id: Text, citations: Int }
type Cause = new_records | decision
data CountChange { cause: Cause, delta: Int, decision: DecisionView? }

data CurrentView {
  edition: Int,
  work: format.Flat<WorkView>,
  previous: Previous?,
  changes: List<CountChange>,
}

data RetiredView {
  edition: Int,
  id: Text,
  records: List<Text>,
  leads_to: List<Text>,
  decisions: List<DecisionView>,
}

pub type VersionView = current(CurrentView) | merged(RetiredView) | split(RetiredView)
pub VersionView is Json { tag = :member("status") }

// `work_of` gives the identifier that a record has in `edition`.
pub fn version(
  source: any Source,
  id: WorkId,
  edition: Int,
  version: Version,
  work_of: fn(RecordId) -> WorkId,
) -> VersionView {
  // What's shown is the saved count and the saved previous one, and the listed changes make up the
  // difference.
  claim if version is :current(saved) {
    result is :current(shown)
      and shown.work.value.citations == saved.citations
      and shown.previous?.citations == saved.origin?.citations
      and (shown.previous?.citations else 0) + shown.changes.sum(change => change.delta)
        == saved.citations
  }

  match version {
    :current(current) => :current(CurrentView {
      edition,
      work: format.Flat(work(source, id, current)),
      previous: current.origin.map(it => Previous {
        id: identifier(it.work),
        citations: it.citations,
      }),
      changes: count_changes(source, current),
    })
    :retired(retired) => {
      view = RetiredView {
        edition,
        id: identifier(id),
        records: keys_of(source, retired.records),
        leads_to: version.leads_to(work_of).map(identifier),
        decisions: retired.decisions.map(it => decision(source, it, source.decision(it))),
      }

      match retired.fate {
        :merged => :merged(view)
        :split => :split(view)
      }
    }
  }
}

fn count_changes(source: any Source, work: Work) -> List<CountChange> {
  claim result.sum(change => change.delta)
    == work.from_new_records + work.effects.sum(effect => effect.delta)

  var changes = List<CountChange>()
  if work.from_new_records > 0 {
    changes.push(CountChange { cause: :new_records, delta: work.from_new_records, decision: none })
  }

  for effect in work.effects {
    changes.push(CountChange {
      cause: :decision,
      delta: effect.delta,
      decision: decision(source, effect.decision, source.decision(effect.decision)),
    })
  }

  changes
}
