// The route that suggests duplicates to curators.
import format
import json { Json }
import server/http { Request, SignedIn }
import server/verbs { Verbs }
import ./draft
import ./duplicates { Finder }
import ./likeness { Likeness }
import ./paging { Filling, Page, Wanted }
import ./record { Record }
import ./state { database, State }
import ./views { RecordView }

// A page ends early after a second or two of comparing, so that an index with few duplicates still
// gets a reply.
const steps_per_page = 300_000_000

pub fn add_routes(edit router: http.Router<Text>) {
  router.with(http.Options { cpu: 30s, time_limit: 120s, memory: 1 << 30 }, group => {
    group.read("GET /draft/suggestions", list)
  })
}

// With `new_only`, only the draft's records are looked up, though they may match released ones.
data Scope is http.Query { new_only: Bool = false }

data MatchView { record: RecordView, likeness: format.Flat<Likeness> }
data Suggestion is Json { record: RecordView, matches: List<MatchView> }

fn list(_: SignedIn<Text>, request: Request, scope: Scope, wanted: Wanted) -> Page<Suggestion> {
  database.read(request, state => {
    first = if scope.new_only { max(wanted.from, state.first_draft_record()) } else { wanted.from }
    find(state, Wanted { ..wanted, from: first }, steps_per_page)
  })
}

fn find(state: State, wanted: Wanted, max_steps: Int) -> Page<Suggestion> {
  works = draft.grouping(state)
  var finder = Finder(), page = Filling<Suggestion>(wanted.limit)
  for row in state.records.all() {
    id = row.key()
    if page.is_full() or finder.steps >= max_steps { return page.finish(next: id) }

    record = Record { ..row.value(), title: state.title(id) }
    if id >= wanted.from {
      matches = finder.matches(id, record, works).map(it => MatchView {
        record: views.record(state, it.record, state.record(it.record)),
        likeness: format.Flat(it.likeness),
      })

      if not matches.is_empty() {
        page.push(Suggestion { record: views.record(state, id, record), matches })
      }
    }

    finder.add(id, record)
  }

  page.finish(next: none)
}
