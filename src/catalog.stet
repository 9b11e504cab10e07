// Every record's references and kind, laid out for quick lookups. A stored record only says what it
// cites, so finding who cites it takes a pass over all of them. That's too slow for a reader's
// page, so the State keeps a Catalog of the released records in memory.
//
// An index on the records would do the same, but it makes an import several times slower, and the
// largest one then runs out of memory.
import ./citations { References }
import ./record { Kind, RecordId }
import ./state { State }

pub type Catalog { pub readonly references: References, pub readonly kinds: List<Kind?> }

// It has the records before `end`, each as it's stored. A gap in the numbers has nothing.
pub spec fn Catalog.describes(self, state: State, end: RecordId) -> Bool {
  @references.cites.size == end
    and @kinds.size == end
    and (every id, cites in @references.cites { cites == (state.records.row(id)?.cites else []) })
    and every id, kind in @kinds { kind == state.records.row(id)?.kind }
}

pub fn Catalog.new() -> Catalog { Catalog { references: References(0), kinds: [] } }

// Adds the records up to `end`. None of them may cite a later one, which is so at an edition's
// mark.
pub fn Catalog.extended(self, state: State, end: RecordId) -> Catalog {
  require @kinds.size <= end
  claim if @describes(state, @kinds.size) { result.describes(state, end) }

  var references = copy @references, kinds = copy @kinds
  references.grow_to(end)
  for id in @kinds.size..end {
    invariant if @describes(state, @kinds.size) {
      (every other, cites in references.cites {
        cites == if other < id { state.records.row(other)?.cites else [] } else { [] }
      }) and every other, kind in kinds { kind == state.records.row(other)?.kind }
    }

    // This leaves out the authors, which can be far larger.
    found = state.records.read(id, record => (record.kind, copy record.cites))
    kinds.push(found.map(it => it.0))
    if found is some((_, cites)) { references.add_all(id, cites) }
  }

  Catalog { references, kinds }
}

pub fn Catalog.kind(self, id: RecordId) -> Kind {
  @kinds[id] else panic("a record that's referred to is kept")
}
