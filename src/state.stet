// The stored data, and the rules that every change to it has to pass.
import server/saved_state { Tx }
import server/store
import ./decision { Decision, DecisionId }
import ./record { Record, RecordId }

pub const chief_role = 1  // Other curators have role 0.

// A preview recounts the whole index, so these quotas keep it to a few seconds.
pub const max_records = 100_000
pub const max_references = 3_000_000
pub const max_draft_decisions = 10_000

pub data RecordIndexes { key: store.Index<Text> }

pub RecordIndexes is store.Indexes<RecordId, Record> {
  fn add_keys(edit self, _id: RecordId, record: Record) { @key.add_unique(record.key) }
}

pub type State {
  pub records: store.Table<RecordId, Record, store.InMemory, RecordIndexes> = store.Table(),
  pub reference_count: Int = 0,  // The size of all the records' `cites` together.
  pub decisions: store.Table<DecisionId, Decision> = store.Table(),
  pub last_decision: DecisionId = 0,
  // Goes up whenever the draft changes, so a release can say which one it means.
  pub revision: Int = 0,
}

pub State is store.Tables

pub const database = saved_state.Database<State>.new()

pub fn State.find_record(self, key: Str) -> RecordId? {
  (id, _) = try @records.find(it => it.key, key)
  id
}

pub fn State.record(self, id: RecordId) -> Record {
  @records.get(id) else panic("a record that's referred to is kept")
}

pub fn State.keys_of(self, ids: [RecordId]) -> List<Text> { ids.map(id => @record(id).key) }

// Every record's id is below this.
pub fn State.next_record(self) -> RecordId {
  last = @records.all().reversed().limit(1).keys().first() else return 0
  last + 1
}

pub State is saved_state.Stored {
  keeps_members = true

  fn rules(before: State, after: State, edit tx: Tx) {
    // A new table won't compile until it's listed here.
    State { records, reference_count, decisions, last_decision: _, revision } = after

    is_same_draft = records.all_changes(before.records, (_, _, _) => false)
      and decisions.all_changes(before.decisions, (_, _, _) => false)
    kept_revision = tx.keeps_rule(
      "each change to the draft makes a new revision",
      revision > before.revision or (revision == before.revision and is_same_draft),
    )
    proved require kept_revision

    added_references = records.total_change(before.records, record => record.cites.size)
    tx.guard_rule(
      "the references are counted",
      added_references == i128(reference_count) - i128(before.reference_count),
    )

    tx.guard_rule(
      "the records are within their quotas",
      records.size() <= max_records and reference_count <= max_references,
      message: "The index holds at most 100,000 records, with 3,000,000 references between them.",
    )

    tx.guard_rule(
      "the draft's decisions are within their quota",
      decisions.size() <= max_draft_decisions,
      message: "A draft holds at most 10,000 decisions.",
    )
  }
}
