// The routes that preview the draft and release it.
import json { Json }
import server/http { Request, SignedIn }
import server/verbs { Verbs }
import ./draft
import ./paging { Page, Wanted }
import ./state { database }
import ./views { VersionView }

pub fn add_routes(edit router: http.Router<Text>) {
  // These recount the whole index.
  router.with(http.Options { cpu: 30s, time_limit: 120s, memory: 1 << 30 }, group => {
    group.read("GET /draft/preview", preview)
  })
}

data Preview is Json {
  revision: Int,
  edition: Int,
  new_records: Int,
  decisions: Int,
  works: Int,
  changes: Page<VersionView>,
}

fn preview(_: SignedIn<Text>, request: Request, wanted: Wanted) -> Preview {
  database.read(request, state => {
    changes = draft.changes(state)
    edition = 1
    moves = Map.of_pairs(changes.moves)
    rows = changes.versions[changes.versions.partition_point(((id, _)) => id < wanted.from)..]
    Preview {
      revision: state.revision,
      edition,
      new_records: state.records.size(),
      decisions: state.decisions.size(),
      works: changes.work_count,
      changes: paging.page_of(rows, wanted.limit, (id, version) => {
        // Every record of a retired identifier has moved.
        views.version(state, id, edition, version, record => moves[record])
      }),
    }
  })
}
