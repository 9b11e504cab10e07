// Lists the works that make up a count, and those that changed it. The lists aren't stored, but
// come from the references and from which work each record is in, so every edition has them.
import format
import json { Json }
import server/http
import ./catalog { Catalog }
import ./paging { Page, Wanted }
import ./published { Released }
import ./record { RecordId }
import ./snapshot { Snapshot }
import ./views { Previous }
import ./work { WorkId }

// One edition's works, and the references between their records. A catalog may have later records
// too, so several editions can share one.
pub data CitationGraph<Works: Snapshot> { works: read Works, catalog: read Catalog }

// Who cites one work in one edition.
type Citers<Works: Snapshot> {
  graph: CitationGraph<Works>,
  by_work: Map<WorkId, List<RecordId>> = Map(),  // Each citing work's records that refer to it.
  cited_keys: Map<RecordId, Text> = Map(),       // Its own records, which every item may name.
}

fn Citers.new<Works: Snapshot>(graph: CitationGraph<Works>, id: WorkId) -> Citers<Works> {
  // They're just the other works with a record that refers to one of this work's.
  claim every other: WorkId {
    result.by_work.has(other)
      == (other != id and any citing in 0..graph.works.next_record() {
        graph.works.work_of(citing) == other and any cited in graph.works.members(id).records {
          graph.catalog.references.cites[citing].has(cited)
        }
      })
  }

  works = graph.works
  records = works.members(id).records
  citing = graph.catalog.references.citing_records(records, works.next_record())
  Citers {
    graph,
    by_work: group_by_work(citing, id, record => works.work_of(record)),
    cited_keys: Map.of(records, record => (record, works.heading(record).key)),
  }
}

// Puts each record under its work, and leaves out those of the `cited` work itself.
fn group_by_work(
  citing: [RecordId],
  cited: WorkId,
  work_of: fn(RecordId) -> WorkId,
) -> Map<WorkId, List<RecordId>> {
  claim every id: WorkId {
    result.has(id) == (id != cited and any record in citing { work_of(record) == id })
  }

  var by_work = Map<WorkId, List<RecordId>>()
  for record in citing {
    id = work_of(record)
    if id != cited { by_work.get_or_insert(id, []).push(record) }
  }

  by_work
}

// Whether the work `id` is retracted, or none if it isn't one of these.
fn Citers.mark(self, id: WorkId) -> Bool? {
  if @by_work.has(id) { @graph.works.members(id).is_retracted } else { none }
}

data CiterView is Json {
  id: Text,
  title: Text,
  year: Int?,
  retracted: Bool,
  citing_records: List<Text>,
  cited_records: List<Text>,
}

fn Citers.view(self, id: WorkId) -> CiterView {
  CitationGraph { works, catalog } = @graph
  members = works.members(id)
  shown = members.records[views.shown_position(members.records, record => catalog.kind(record))]

  var cited = Set<RecordId>()
  for record in @by_work[id] {
    cited.extend(catalog.references.cites[record].filter(it => @cited_keys.has(it)))
  }

  CiterView {
    id: views.identifier(id),
    title: works.title(shown),
    year: works.heading(shown).year,
    retracted: members.is_retracted,
    citing_records: views.keys_of(works, @by_work[id]),
    cited_records: cited.keys().sorted().map(record => copy @cited_keys[record]),
  }
}

// The identifiers that the wanted page may have, in order.
fn candidates(ids: [WorkId], wanted: Wanted) -> List<WorkId> {
  ids.filter(id => id >= wanted.from).sorted()
}

// A Bool would take other spellings too, and an empty value.
type TrueOrFalse = Text where it is "true" | "false", "must be true or false"
pub data Filter { retracted: TrueOrFalse? }
pub Filter is http.Query { null_is_none = false }

pub data ListView is Json {
  work: Text,
  edition: Int,
  citations: Int,
  page: format.Flat<Page<CiterView>>,
}

pub fn list<Works: Snapshot>(
  graph: CitationGraph<Works>,
  id: WorkId,
  filter: Filter,
  wanted: Wanted,
) -> ListView {
  citers = Citers(graph, id)
  ids = candidates(citers.by_work.keys(), wanted)
  listed = paging.find_rows<WorkId>(0, ids.size, wanted.limit, at => {
    some(retracted) = filter.retracted else return ids[at]
    if citers.mark(ids[at]) == (retracted == "true") { ids[at] } else { none }
  })

  ListView {
    work: views.identifier(id),
    edition: graph.works.edition(),
    citations: citers.by_work.size,
    page: format.Flat(paging.page_of_numbers(listed, wanted.limit, citer => citers.view(citer))),
  }
}

type Change = gained | lost | retracted | reinstated

// Each side says whether a citing work is retracted in that list, or is none if it isn't there.
table change(was: Bool?, now: Bool?) -> Change? {
  none        | some(_)     => :gained
  some(_)     | none        => :lost
  some(false) | some(true)  => :retracted
  some(true)  | some(false) => :reinstated
  _           | _           => none
}

// A work is gained or lost just if it raises or lowers the count.
claim every was: Bool?, now: Bool? {
  Int(was is not none) + Int(change(was, now) == :gained) - Int(change(was, now) == :lost)
    == Int(now is not none)
}

// No work moves `citations_from_retracted` without being listed.
claim every was: Bool?, now: Bool? {
  change(was, now) is not none or (was == true) == (now == true)
}

data ChangeView is Json { citer: format.Flat<CiterView>, change: Change, leads_to: List<Text>? }

pub data ChangesView is Json {
  work: Text,
  edition: Int,
  citations: Int,
  previous: Previous?,
  page: format.Flat<Page<ChangeView>>,
}

// Compares a work's list with the one that it came from in `earlier`, the edition before.
pub fn changes<Works: Snapshot>(
  earlier: Released,
  graph: CitationGraph<Works>,
  id: WorkId,
  wanted: Wanted,
) -> ChangesView {
  earlier_graph = CitationGraph { works: earlier, catalog: graph.catalog }
  origin = earlier.origin_of(id, graph.works.members(id).records[0])
  now = Citers(graph, id)
  was = if origin is some(origin_id) {
    Citers(earlier_graph, origin_id)
  } else {
    Citers { graph: earlier_graph }
  }

  ids = candidates(Set.of(was.by_work.keys() + now.by_work.keys()).keys(), wanted)
  rows = paging.find_rows(0, ids.size, wanted.limit, at => {
    change(was.mark(ids[at]), now.mark(ids[at])).map(changed => (ids[at], changed))
  })

  lost = rows.filter(((_, changed)) => changed is :lost)
  work_of =
    works_holding(graph.works, lost.flat_map(((citer, _)) => earlier.members(citer).records))

  page = paging.page_of(rows, wanted.limit, (citer, changed) => if changed is :lost {
    ChangeView {
      citer: format.Flat(was.view(citer)),
      change: changed,
      leads_to: earlier.leads_to(citer, work_of).map(views.identifier),
    }
  } else {
    ChangeView { citer: format.Flat(now.view(citer)), change: changed, leads_to: none }
  })

  ChangesView {
    work: views.identifier(id),
    edition: graph.works.edition(),
    citations: now.by_work.size,
    previous: origin.map(it => Previous { id: views.identifier(it), citations: was.by_work.size }),
    page: format.Flat(page),
  }
}

// The work that each of these records is in. A few large works can hold the whole index, so this
// looks up each work once, and not each record.
fn works_holding(works: any Snapshot, records: [RecordId]) -> Map<RecordId, WorkId> {
  var work_of = Map<RecordId, WorkId>()
  for record in records {
    if work_of.has(record) { continue }
    id = works.work_of(record)
    for member in works.members(id).records { work_of[member] = id }
  }

  work_of
}
