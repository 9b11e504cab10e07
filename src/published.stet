// What has been released, which is all that a reader's route can see. The State inside is private,
// so a reply can only depend on the methods below, and privacy.stet proves that none of them
// depends on the draft. If you add one, add it there too.
import error
import json { Json }
import server/http { Request, Response }
import server/store
import ./catalog { Catalog }
import ./decision { Decision, DecisionId }
import ./edition { Edition, EditionNumber }
import ./record { Heading, Record, RecordId, Title }
import ./snapshot { Members, Snapshot }
import ./state { database, State, VersionIndexes }
import ./views { Source }
import ./work { Version, WorkId }

pub type Published { state: read State }

pub fn Published.new(state: State) -> Published { Published { state } }

// Replies with what `f` returns. A long reply can take more than a request's CPU limit to write as
// JSON, so that's part of the read, which takes turns with other requests.
pub fn read<T: Json>(request: Request, f: pure fn(Published) -> T fails error.Error) -> Response {
  http.json(200, database.read(request, state => json.encode(f(Published(state)))))
}

// Only a release adds rows to these two tables, or to the placements.
pub fn Published.editions(self) -> read store.Table<EditionNumber, Edition> { @state.editions }

pub fn Published.versions(
  self,
) -> read store.Table<(WorkId, EditionNumber), Version, store.InMemory, VersionIndexes> {
  @state.versions
}

pub fn Published.edition(self, number: EditionNumber) -> Edition { @state.edition(number) }

pub fn Published.version(self, id: WorkId, number: EditionNumber) -> Version? {
  @state.version(id, number)
}

pub fn Published.work_of(self, record: RecordId, number: EditionNumber) -> WorkId {
  @state.work_of(record, number)
}

pub fn Published.catalog(self) -> Frozen<Catalog> { @state.released_catalog() }

// The other tables hold the draft too, beyond the latest edition's marks.
pub fn Published.find_record(self, key: Str) -> RecordId? {
  id = try @state.find_record(key)
  if @state.is_released_record(id) { id } else { none }
}

// The released decisions from `first` through `last`, in order.
pub fn Published.decision_ids(self, first: DecisionId, last: DecisionId) -> List<DecisionId> {
  claim result.strictly_sorted((a, b) => a < b)
  claim every id: DecisionId {
    result.has(id)
      == (first <= id <= last
        and id <= @state.marks().last_decision
        and @state.decisions.row(id) is not none)
  }

  @state.released_decisions().from(first).through(last).keys()
}

pub fn Published.record(self, id: RecordId) -> Record {
  if not @state.is_released_record(id) { panic("a released row only names released records") }
  @state.record(id)
}

pub fn Published.heading(self, id: RecordId) -> Heading {
  if not @state.is_released_record(id) { panic("a released row only names released records") }
  @state.heading(id)
}

pub fn Published.title_after(self, id: RecordId, last: DecisionId) -> Title {
  if not @state.is_released_record(id) { panic("a released row only names released records") }
  if not @state.is_released_decision(last) { panic("a released row only names released decisions") }
  @state.title_after(id, last)
}

pub fn Published.decision(self, id: DecisionId) -> Decision {
  if not @state.is_released_decision(id) { panic("a released row only names released decisions") }
  @state.decision(id)
}

// One released edition. It only goes through the methods above.
pub data Released { index: read Published, number: EditionNumber }

pub Released is Source {
  fn heading(self, id: RecordId) -> Heading { @index.heading(id) }

  // A later edition's retitle doesn't change this one.
  fn title(self, id: RecordId) -> Title {
    @index.title_after(id, @index.edition(@number).last_decision)
  }

  fn decision(self, id: DecisionId) -> Decision { @index.decision(id) }
}

pub Released is Snapshot {
  fn edition(self) -> EditionNumber { @number }

  fn next_record(self) -> RecordId { @index.edition(@number).next_record }

  fn work_of(self, record: RecordId) -> WorkId { @index.work_of(record, @number) }

  fn members(self, id: WorkId) -> Members {
    some(:current(work)) = @index.version(id, @number) else panic("a record is in a current work")
    Members { records: work.records, is_retracted: work.is_retracted }
  }
}

// The work here that the next edition compares its work `id` with, as a history does. That's the
// same identifier, or for a new one, the work that its `oldest` record was in.
pub fn Released.origin_of(self, id: WorkId, oldest: RecordId) -> WorkId? {
  if id <= @index.edition(@number).last_work { return id }
  if @index.edition(@number).has_record(oldest) { @work_of(oldest) } else { none }
}

// The works that one of this edition's identifiers leads to, given where its records are later.
pub fn Released.leads_to(self, id: WorkId, later: Map<RecordId, WorkId>) -> List<WorkId> {
  version = @index.version(id, @number) else panic("the identifier has been given out")
  version.leads_to(record => later[record])
}
