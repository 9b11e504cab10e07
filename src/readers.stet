// The routes that anyone may read. They're only given what's Published, so nothing in the draft
// shows.
import error
import format
import json { Json }
import server/http { Anyone, Request, Response }
import server/saved_state
import server/verbs { Verbs }
import ./citers { CitationGraph, Filter }
import ./edition { EditionNumber }
import ./paging { Page, Wanted }
import ./published { Published, Released }
import ./views { DecisionView, EditionView, RecordView, VersionView, WorkView }
import ./work { Version, Work, WorkId }

pub fn add_routes(edit router: http.Router<Text>) {
  claim never uses saved_state.Store except [published.read]

  router.read("GET /editions", list_editions)
  router.read("GET /editions/:number", show_edition)
  router.read("GET /editions/:number/decisions", list_decisions)
  router.read("GET /editions/:number/changes", list_changes)
  router.read("GET /works", list_works)
  router.read("GET /works/:id", follow)
  router.read("GET /works/:id/history", history)
  router.read("GET /works/:id/citations", list_citers)
  router.read("GET /works/:id/citation-changes", list_citer_changes)
  router.read("GET /records/:key*", show_record)
}

fn list_editions(_: Anyone, request: Request, wanted: Wanted) -> Response {
  published.read(request, index => {
    rows = index.editions().all().from(wanted.from).limit(wanted.limit + 1).to_list()
    paging.page_of(rows, wanted.limit, views.edition)
  })
}

fn show_edition(_: Anyone, request: Request, number: EditionNumber) -> Response {
  published.read(request, index => views.edition(number, error.found(index.editions().get(number))))
}

fn list_decisions(_: Anyone, request: Request, number: EditionNumber, wanted: Wanted) -> Response {
  published.read(request, index => {
    last = error.found(index.editions().get(number)).last_decision
    first = max(wanted.from, index.edition(number - 1).last_decision + 1)
    paging.page_of_numbers(index.decision_ids(first, last), wanted.limit, id => {
      views.decision(Released { index, number }, id, index.decision(id))
    })
  })
}

// The same list that the edition's preview had.
fn list_changes(_: Anyone, request: Request, number: EditionNumber, wanted: Wanted) -> Response {
  published.read(request, index => {
    if not index.editions().has(number) { fail error.not_found() }
    changed = index.versions().all_by(it => it.edition).under(number).from((number, wanted.from))
    rows = changed.limit(wanted.limit + 1).map(row => (row.key().0, row.value()))
    paging.page_of(rows, wanted.limit, (id, version) => show_version(index, id, number, version))
  })
}

fn show_version(
  index: Published,
  id: WorkId,
  number: EditionNumber,
  version: Version,
) -> VersionView {
  works = Released { index, number }
  views.version(works, id, number, version, record => works.work_of(record))
}

// Which edition to read. It's the latest if none is given.
data AsOf is http.Query { edition: EditionNumber? }

fn AsOf.number(self, index: Published) -> EditionNumber {
  number = @edition else return index.editions().size()
  if not index.editions().has(number) { fail error.not_found("there's no such edition") }
  number
}

fn list_works(_: Anyone, request: Request, as_of: AsOf, wanted: Wanted) -> Response {
  published.read(request, index => {
    number = as_of.number(index)
    end = index.edition(number).last_work + 1
    rows = paging.find_rows<(WorkId, Work)>(wanted.from, end, wanted.limit, id => {
      some(:current(work)) = index.version(id, number) else return none
      (id, work)
    })

    paging.page_of(
      rows,
      wanted.limit,
      (id, work) => views.work(Released { index, number }, id, work),
    )
  })
}

type Status = current | merged | split

// `status` says what became of the identifier itself, and `works` is where it leads.
data Followed is Json { id: Text, edition: Int, status: Status, works: List<WorkView> }

fn follow(_: Anyone, request: Request, id: Str, as_of: AsOf) -> Response {
  work_id = error.found(views.parse_identifier(id))
  published.read(request, index => {
    number = as_of.number(index)
    version = error.found(index.version(work_id, number))
    status: Status = match version {
      :current(_) => :current
      :retired(retired) => if retired.fate is :merged { :merged } else { :split }
    }

    works = version.leads_to(record => index.work_of(record, number)).map(successor => {
      some(:current(work)) =
        index.version(successor, number) else panic("a record is in a current work")
      views.work(Released { index, number }, successor, work)
    })

    Followed { id, edition: number, status, works }
  })
}

// One item for each edition that changed the work.
fn history(_: Anyone, request: Request, id: Str, wanted: Wanted) -> Response {
  work_id = error.found(views.parse_identifier(id))
  published.read(request, index => {
    if index.versions().count_under(work_id) == 0 { fail error.not_found() }
    versions = index.versions().all().under(work_id).from((work_id, wanted.from))
    rows = versions.limit(wanted.limit + 1).map(row => (row.key().1, row.value()))
    paging.page_of(rows, wanted.limit, (number, version) => {
      show_version(index, work_id, number, version)
    })
  })
}

// The work that an identifier leads to in an edition, unless it leads to several.
fn sole_work(index: Published, id: WorkId, number: EditionNumber) -> WorkId {
  works = error.found(index.version(id, number)).leads_to(record => index.work_of(record, number))
  if works is [only] { return only }

  var message: error.Sentence = "this identifier leads to several works: W{works[0]}"
  for other in works[1..] { message = "{message}, W{other}" }
  fail error.conflict(message, code: "several_works")
}

fn list_citers(
  _: Anyone,
  request: Request,
  id: Str,
  as_of: AsOf,
  filter: Filter,
  wanted: Wanted,
) -> Response {
  asked = error.found(views.parse_identifier(id))
  published.read(request, index => {
    number = as_of.number(index)
    work_id = sole_work(index, asked, number)
    (works, catalog) = (Released { index, number }, index.catalog())
    citers.list(CitationGraph { works, catalog: catalog.value }, work_id, filter, wanted)
  })
}

fn list_citer_changes(
  _: Anyone,
  request: Request,
  id: Str,
  as_of: AsOf,
  wanted: Wanted,
) -> Response {
  asked = error.found(views.parse_identifier(id))
  published.read(request, index => {
    number = as_of.number(index)
    work_id = sole_work(index, asked, number)
    (works, catalog) = (Released { index, number }, index.catalog())
    earlier = Released { index, number: number - 1 }
    citers.changes(earlier, CitationGraph { works, catalog: catalog.value }, work_id, wanted)
  })
}

data PlacedRecord is Json { edition: Int, work: Text, record: format.Flat<RecordView> }

fn show_record(_: Anyone, request: Request, key: http.WithSlashes, as_of: AsOf) -> Response {
  published.read(request, index => {
    number = as_of.number(index)
    id = error.found(index.find_record(key.text))
    if not index.edition(number).has_record(id) { fail error.not_found() }
    PlacedRecord {
      edition: number,
      work: views.identifier(index.work_of(id, number)),
      record: format.Flat(views.record(Released { index, number }, id, index.record(id))),
    }
  })
}
