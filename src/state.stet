// The stored data, and how it's read. state_rules.stet has what every change to it has to pass.
part state_rules

import server/saved_state
import server/store
import ./catalog { Catalog }
import ./decision { Decision, DecisionId }
import ./edition { Edition, EditionNumber }
import ./record { Heading, Record, RecordId, Title }
import ./views { Source }
import ./work { Version, WorkId }

pub const chief_role = 1  // Other curators have role 0.

pub data RecordIndexes { key: store.Index<Text> }

pub RecordIndexes is store.Indexes<RecordId, Record> {
  fn add_keys(edit self, _id: RecordId, record: Record) { @key.add_unique(record.key) }
}

pub data DecisionIndexes { retitled: store.Index<RecordId> }

pub DecisionIndexes is store.Indexes<DecisionId, Decision> {
  fn add_keys(edit self, _id: DecisionId, decision: Decision) {
    if decision.action is :retitle { @retitled.add(decision.records[0]) }
  }
}

pub data VersionIndexes { edition: store.Index<(EditionNumber, WorkId)> }

pub VersionIndexes is store.Indexes<(WorkId, EditionNumber), Version> {
  fn add_keys(edit self, key: (WorkId, EditionNumber), _version: Version) {
    @edition.add((key.1, key.0))
  }
}

pub type State {
  pub records: store.Table<RecordId, Record, store.InMemory, RecordIndexes> = store.Table(),
  pub reference_count: Int = 0,  // The size of all the records' `cites` together.
  pub decisions: store.Table<DecisionId, Decision, store.InMemory, DecisionIndexes> = store.Table(),
  pub last_decision: DecisionId = 0,
  // Goes up whenever the draft changes, so a release can say which one it means.
  pub revision: Int = 0,

  pub editions: store.Table<EditionNumber, Edition> = store.Table(),
  // These two only get a row in an edition that changes something, which then holds until the next.
  pub versions: store.Table<(WorkId, EditionNumber), Version, store.InMemory, VersionIndexes> =
    store.Table(),
  pub placements: store.Table<(RecordId, EditionNumber), WorkId> = store.Table(),

  // Each start and each release brings this up to date. It's a table since only those can be
  // unsaved.
  pub catalog_cache: store.Table<Int, Frozen<Catalog>, store.Unsaved> = store.Table(),
}

const only_row = 0

pub State is store.Tables

pub const database = saved_state.Database<State>.new()

pub fn State.find_record(self, key: Str) -> RecordId? {
  claim every id: RecordId {
    (result == id) == (@records.row(id) is some(record) and record.key == key)
  }

  (id, _) = try @records.find(it => it.key, key)
  id
}

pub fn State.record(self, id: RecordId) -> Record {
  @records.get(id) else panic("a record that's referred to is kept")
}

// Whether the decision `at` is a retitle of this record.
pub spec fn State.retitles(self, at: DecisionId, record: RecordId) -> Bool {
  @decisions.row(at) is some(made) and made.action is :retitle and made.records[0] == record
}

// The last decision through `last` that retitles a record.
fn State.last_retitle(self, id: RecordId, last: DecisionId) -> DecisionId? {
  claim if result is some(at) { at <= last and @retitles(at, id) }
  claim every at: DecisionId {
    if at <= last and @retitles(at, id) { result is some(latest) and at <= latest }
  }

  @decisions.all_with_key(it => it.retitled, id).through(last).reversed().limit(1).keys().first()
}

// A record's title, once the decisions through `last` have taken effect.
pub fn State.title_after(self, id: RecordId, last: DecisionId) -> Title {
  // It's the title that it was entered with if none of them retitles it, or else the last that
  // does.
  claim ((every at: DecisionId { at > last or not @retitles(at, id) })
      and @records.row(id)?.title == result)
    or any at: DecisionId {
      at <= last
        and @retitles(at, id)
        and @decisions.row(at)?.title == result
        and every later: DecisionId { not at < later <= last or not @retitles(later, id) }
    }

  if @last_retitle(id, last) is some(latest) {
    return @decision(latest).title else panic("a retitle has a title")
  }

  @records.read(id, record => copy record.title) else panic("a record that's referred to is kept")
}

pub State is Source {
  fn heading(self, id: RecordId) -> Heading {
    @records.read(id, record => record.heading()) else panic("a record that's referred to is kept")
  }

  fn title(self, id: RecordId) -> Title { @title_after(id, @last_decision) }

  fn decision(self, id: DecisionId) -> Decision {
    @decisions.get(id) else panic("a decision that's referred to is kept")
  }
}

// Every record's id is below this.
pub fn State.next_record(self) -> RecordId {
  claim every id: RecordId { id < result or @records.row(id) is none }
  claim result == 0 or @records.row(result - 1) is not none

  last = @records.all().reversed().limit(1).keys().first() else return 0
  last + 1
}

pub fn State.edition(self, number: EditionNumber) -> Edition {
  if number == 0 { return edition.empty }
  @editions.get(number) else panic("the edition has been released")
}

pub fn State.latest(self) -> Edition { @edition(@editions.size()) }

// The same for claims, which need it to have a value in every State.
pub spec fn State.marks(self) -> Edition { @editions.row(@editions.size()) else edition.empty }

// The draft is in the same tables as what's released, beyond the latest edition's marks. These two
// read the marks, which are 0 before the first edition, and the five below tell one from the other.
// The checks on what's released compare with the marks themselves, so a slip here shows there.
pub fn State.first_draft_record(self) -> RecordId {
  @editions.read(@editions.size(), latest => latest.next_record) else 0
}

fn State.last_released_decision(self) -> DecisionId {
  @editions.read(@editions.size(), latest => latest.last_decision) else 0
}

pub fn State.is_released_record(self, id: RecordId) -> Bool { id < @first_draft_record() }

pub fn State.is_released_decision(self, id: DecisionId) -> Bool { id <= @last_released_decision() }

pub fn State.draft_records(self) -> store.Iter<RecordId, Record> {
  @records.all().from(@first_draft_record())
}

pub fn State.draft_decisions(self) -> store.Iter<DecisionId, Decision> {
  @decisions.all().after(@last_released_decision())
}

pub fn State.released_decisions(self) -> store.Iter<DecisionId, Decision> {
  @decisions.all().through(@last_released_decision())
}

// Whether there's a record or a decision that hasn't been released.
pub fn State.has_draft(self) -> Bool {
  claim result
    == ((any id: RecordId { id >= @marks().next_record and @records.row(id) is not none })
      or any id: DecisionId {
        id > @marks().last_decision and @decisions.row(id) is not none
      })

  @draft_records().limit(1).keys().first() is not none
    or @draft_decisions().limit(1).keys().first() is not none
}

// What an edition says about an identifier, or none if that hadn't been given out yet.
pub fn State.version(self, id: WorkId, number: EditionNumber) -> Version? {
  // It's the last row that was saved in that edition or before it.
  claim result is none
    or any at: EditionNumber { at <= number and @versions.row((id, at)) is not none }
  claim every at: EditionNumber {
    if at <= number and @versions.row((id, at)) is not none and every later: EditionNumber {
      not at < later <= number or @versions.row((id, later)) is none
    } {
      identical(result, @versions.row((id, at)))
    }
  }

  rows = @versions.all().under(id).through((id, number))
  (key, saved) = try rows.reversed().limit(1).to_list().pop()
  prove key.0 == id and key.1 <= number
  prove identical(@versions.row((id, key.1)), some(saved))
  prove every at: EditionNumber {
    at > number or @versions.row((id, at)) is none or at <= key.1
  }

  saved
}

// The work that a record is part of in an edition, or none if it hadn't been released yet.
pub fn State.placement(self, record: RecordId, number: EditionNumber) -> WorkId? {
  // It's the last row that was saved in that edition or before it.
  claim result is none
    or any at: EditionNumber { at <= number and @placements.row((record, at)) is not none }
  claim every at: EditionNumber {
    if at <= number and @placements.row((record, at)) is not none and every later: EditionNumber {
      not at < later <= number or @placements.row((record, later)) is none
    } {
      identical(result, @placements.row((record, at)))
    }
  }

  rows = @placements.all().under(record).through((record, number))
  (key, saved) = try rows.reversed().limit(1).to_list().pop()
  prove key.0 == record and key.1 <= number
  prove identical(@placements.row((record, key.1)), some(saved))
  prove every at: EditionNumber {
    at > number or @placements.row((record, at)) is none or at <= key.1
  }

  saved
}

// The same, for a record that the edition has.
pub fn State.work_of(self, record: RecordId, number: EditionNumber) -> WorkId {
  @placement(record, number) else panic("a released record is in a work")
}

// The released records. Any that the cache lacks are read again for each call.
pub fn State.released_catalog(self) -> Frozen<Catalog> {
  claim if @has_true_cache() { result.value.describes(self, @marks().next_record) }

  cached = @cached_catalog()
  end = @first_draft_record()
  if cached.kinds.size == end { cached } else { Frozen.of(cached.value.extended(self, end)) }
}

// The same with the draft's records too, which are never cached since they can still change.
pub fn State.draft_catalog(self) -> Catalog {
  claim if @has_true_cache() { result.describes(self, @next_record()) }

  @cached_catalog().value.extended(self, @next_record())
}

fn State.cached_catalog(self) -> Frozen<Catalog> {
  @catalog_cache.get(only_row) else Frozen.of(Catalog())
}

pub fn State.cache_catalog(edit self) {
  claim if (old self).has_true_cache() { @has_true_cache() }
  claim identical(self, State { ..old self, catalog_cache: @catalog_cache })

  @catalog_cache.put(only_row, @released_catalog())
}

// The cache may lag behind, but it only has released records, and has those right.
pub spec fn State.has_true_cache(self) -> Bool {
  some(cached) = @catalog_cache.row(only_row) else return true
  cached.kinds.size <= @marks().next_record and cached.value.describes(self, cached.kinds.size)
}
