// The routes that anyone may read. Each stays within the marks of a released edition, so nothing in
// the draft shows.
import error
import format
import json { Json }
import server/http { Anyone, Request }
import server/verbs { Verbs }
import ./edition { EditionNumber }
import ./paging { Page, Wanted }
import ./state { database, State }
import ./views { DecisionView, EditionView, RecordView, VersionView, WorkView }
import ./work { Work, WorkId }

pub fn add_routes(edit router: http.Router<Text>) {
  router.read("GET /editions", list_editions)
  router.read("GET /editions/:number", show_edition)
  router.read("GET /editions/:number/decisions", list_decisions)
  router.read("GET /editions/:number/changes", list_changes)
  router.read("GET /works", list_works)
  router.read("GET /works/:id", follow)
  router.read("GET /works/:id/history", history)
  router.read("GET /records/:key*", show_record)
}

fn list_editions(_: Anyone, request: Request, wanted: Wanted) -> Page<EditionView> {
  database.read(request, state => {
    rows = state.editions.all().from(wanted.from).limit(wanted.limit + 1).to_list()
    paging.page_of(rows, wanted.limit, views.edition)
  })
}

fn show_edition(_: Anyone, request: Request, number: EditionNumber) -> EditionView {
  database.read(request, state => views.edition(number, error.found(state.editions.get(number))))
}

fn list_decisions(
  _: Anyone,
  request: Request,
  number: EditionNumber,
  wanted: Wanted,
) -> Page<DecisionView> {
  database.read(request, state => {
    last = error.found(state.editions.get(number)).last_decision
    first = max(wanted.from, state.edition(number - 1).last_decision + 1)
    rows = state.decisions.all().from(first).through(last).limit(wanted.limit + 1).to_list()
    paging.page_of(rows, wanted.limit, (id, _) => views.decision(state, id))
  })
}

// The same list that the edition's preview had.
fn list_changes(
  _: Anyone,
  request: Request,
  number: EditionNumber,
  wanted: Wanted,
) -> Page<VersionView> {
  database.read(request, state => {
    if not state.editions.has(number) { fail error.not_found() }
    changed = state.versions.all_by(it => it.edition).under(number).from((number, wanted.from))
    rows = changed.limit(wanted.limit + 1).map(row => (row.key().0, row.value()))
    paging.page_of(rows, wanted.limit, (id, version) => {
      views.version(state, id, number, version, record => state.work_of(record, number))
    })
  })
}

// Which edition to read. It's the latest if none is given.
data AsOf is http.Query { edition: EditionNumber? }

fn AsOf.number(self, state: State) -> EditionNumber {
  number = @edition else return state.editions.size()
  if not state.editions.has(number) { fail error.not_found("there's no such edition") }
  number
}

fn list_works(_: Anyone, request: Request, as_of: AsOf, wanted: Wanted) -> Page<WorkView> {
  database.read(request, state => {
    number = as_of.number(state)
    var rows = List<(WorkId, Work)>()
    for id in wanted.from..=state.edition(number).last_work {
      if state.version(id, number) is some(:current(work)) { rows.push((id, work)) }
      if rows.size > wanted.limit { break }
    }

    paging.page_of(rows, wanted.limit, (id, work) => views.work(state, id, work))
  })
}

type Status = current | merged | split

// `status` says what became of the identifier itself, and `works` is where it leads.
data Followed is Json { id: Text, edition: Int, status: Status, works: List<WorkView> }

fn follow(_: Anyone, request: Request, id: Str, as_of: AsOf) -> Followed {
  work_id = error.found(views.parse_identifier(id))
  database.read(request, state => {
    number = as_of.number(state)
    version = error.found(state.version(work_id, number))
    status: Status = match version {
      :current(_) => :current
      :retired(retired) => if retired.fate is :merged { :merged } else { :split }
    }

    works = version.leads_to(record => state.work_of(record, number)).map(successor => {
      some(:current(work)) =
        state.version(successor, number) else panic("a record is in a current work")
      views.work(state, successor, work)
    })

    Followed { id, edition: number, status, works }
  })
}

// One item for each edition that changed the work.
fn history(_: Anyone, request: Request, id: Str, wanted: Wanted) -> Page<VersionView> {
  work_id = error.found(views.parse_identifier(id))
  database.read(request, state => {
    if state.versions.count_under(work_id) == 0 { fail error.not_found() }
    versions = state.versions.all().under(work_id).from((work_id, wanted.from))
    rows = versions.limit(wanted.limit + 1).map(row => (row.key().1, row.value()))
    paging.page_of(rows, wanted.limit, (number, version) => {
      views.version(state, work_id, number, version, record => state.work_of(record, number))
    })
  })
}

data PlacedRecord is Json { edition: Int, work: Text, record: format.Flat<RecordView> }

fn show_record(_: Anyone, request: Request, key: http.WithSlashes, as_of: AsOf) -> PlacedRecord {
  database.read(request, state => {
    number = as_of.number(state)
    id = error.found(state.find_record(key.text))
    if id >= state.edition(number).next_record { fail error.not_found() }
    PlacedRecord {
      edition: number,
      work: views.identifier(state.work_of(id, number)),
      record: format.Flat(views.record(state, state.record(id))),
    }
  })
}
