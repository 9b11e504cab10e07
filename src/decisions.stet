// The routes by which curators add decisions to the draft, list them and withdraw them.
import error
import format
import json { Json }
import server/http { Created, Reply, Request, Response, SignedIn }
import server/verbs { Verbs }
import ./decision { Action, Decision, DecisionId, Reason }
import ./draft
import ./grouping { Refusal }
import ./paging { Page, Wanted }
import ./record { RecordId, RecordKey, Title, unknown_record }
import ./state { database, State }
import ./views { DecisionView }

pub fn add_routes(edit router: http.Router<Text>) {
  router.read("GET /draft/decisions", list)

  // These go through the whole draft again.
  router.with(http.Options { max_body: 8 << 20, cpu: 10s }, group => {
    group.write("POST /draft/decisions", add)
    group.write("DELETE /draft/decisions/:id", withdraw)
  })
}

// Curators also see who made it.
data DraftDecision is Json { decision: format.Flat<DecisionView>, curator: Text }

fn list(_: SignedIn<Text>, request: Request, wanted: Wanted) -> Page<DraftDecision> {
  database.read(request, state => {
    rows = state.draft_decisions().from(wanted.from).limit(wanted.limit + 1).to_list()
    paging.page_of(rows, wanted.limit, (id, made) => DraftDecision {
      decision: format.Flat(views.decision(state, id, made)),
      curator: made.curator,
    })
  })
}

data NewDecision { action: Action, records: List<RecordKey>, title: Title?, reason: Reason }
NewDecision is Json { null_is_none = false }

type NewDecisions = List<NewDecision> where not it.is_empty(), "can't be empty"
data Batch is Json { decisions: NewDecisions }
data Added is Json { ids: List<DecisionId> }

fn add(caller: SignedIn<Text>, request: Request, batch: Batch) -> Response {
  database.write(request, caller, (state, tx) => {
    curator = error.found(tx.members.get(tx.user_id)).name
    var works = draft.grouping(state)
    state.revision += 1
    var ids = List<DecisionId>()
    spec start = state
    for at, new in batch.decisions {
      invariant state.last_decision >= start.last_decision
      invariant every id: DecisionId {
        id > start.last_decision or identical(state.decisions.row(id), start.decisions.row(id))
      }

      decision = new.to_decision(state, curator, "decisions[{at}]")
      decision.apply(edit works) catch refusal { return refuse(state, refusal, "decisions[{at}]") }

      state.last_decision += 1
      state.decisions.insert(state.last_decision, decision)
      ids.push(state.last_decision)
    }

    Created(Added { ids }).respond()
  })
}

// `path` is where this decision is in the request, for an error's field.
fn NewDecision.to_decision(self, state: State, curator: Str, path: Str) -> Decision {
  if not @action.fewest <= @records.size <= @action.most {
    miscounted =
      error.bad_request("is the wrong number of records for {@action}", code: "record_count")
    fail error.with_field(miscounted, "{path}.records")
  }

  if @action is :retitle and @title is none {
    fail error.with_field(error.bad_request("is needed for a retitle"), "{path}.title")
  }

  if @action is not :retitle and @title is not none {
    fail error.with_field(error.bad_request("is only for a retitle"), "{path}.title")
  }

  var records = List<RecordId>()
  for at, key in @records {
    records.push(state.find_record(key) else fail unknown_record("{path}.records[{at}]"))
  }

  if @action is :retitle and not state.is_released_record(records[0]) {
    unreleased = error.conflict("correct a draft's record with PUT", code: "not_released")
    fail error.with_field(unreleased, path)
  }

  Decision { action: @action, records, title: @title, reason: @reason, curator }
}

// An error in the usual shape, which can also name the two records that block a merge.
data Refused is Json { error: Text, message: Text, field: Text, distinct: List<Text>? }

fn refuse(state: State, refusal: Refusal, field: Str) -> Response {
  (code, message): (Str, Str) = match refusal {
    :same_work => ("same_work", "these records are in one work")
    :declared_distinct(_, _) => ("declared_distinct", "this would join records declared distinct")
    :work_too_large => ("work_too_large", "a work has at most 1,000 records")
    :not_one_work => ("not_one_work", "these records aren't in one work")
    :nothing_left => ("nothing_left", "a split has to leave a record behind")
    :already_distinct => ("already_distinct", "these records are already declared distinct")
    :already_retracted => ("already_retracted", "this record is already marked as retracted")
    :not_retracted => ("not_retracted", "this record isn't marked as retracted")
  }

  distinct: List<Text>? = if refusal is :declared_distinct(a, b) {
    views.keys_of(state, [a, b])
  } else {
    none
  }

  http.json(409, json.encode(Refused { error: code, message, field, distinct }))
}

// Any curator may withdraw any of the draft's decisions, unless a later one depends on it.
fn withdraw(caller: SignedIn<Text>, request: Request, id: DecisionId) -> Response {
  database.write(request, caller, (state, _) => {
    if state.is_released_decision(id) or not state.decisions.has(id) { fail error.not_found() }
    if draft.first_dependent(state, id) is some(later) {
      fail error.conflict("decision {later} depends on this one", code: "depended_on")
    }

    state.decisions.remove(id)
    state.revision += 1
    http.empty(204)
  })
}
