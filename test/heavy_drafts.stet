// Previews and releases full drafts about large, heavily cited works, on the built server.
import web
import ./client { NewRecord, add_records, call, decide, key, release }

const record_count = 30_000
const classic_count = 10
const copy_count = 999  // of each classic, which fills its work

// The preview route's CPU limit. A busy server stops a preview that needs more.
const longest_preview = 30s

// Records 0 to 9 are classics that every paper cites. Their copies come next, and then the papers.
const first_paper = classic_count * (1 + copy_count)

fn record(id: Int) -> NewRecord {
  cites = List.filled_by(if id < first_paper { 0 } else { classic_count }, classic => key(classic))
  NewRecord { key: key(id), title: "Paper {id}", cites }
}

fn release_promptly(api: web.Client, works: Int) {
  began = Clock.monotonic()
  _ = call(api, "GET", "/draft/preview?limit=1")
  if Clock.monotonic() - began > longest_preview { panic("the preview took too long") }
  release(api, works)
}

fn expect_citations(api: web.Client, id: Str, count: Int) {
  shown = call(api, "GET", "/works/{id}").at("works").item(0).at("citations").int()
  if shown != count { panic("the count is wrong") }
}

fn main() {
  server = client.start()
  api = client.log_in()
  add_records(api, 0, record_count, record)

  // Each classic takes in its copies.
  decide(api, classic_count * copy_count, at => ("merge", [at % classic_count, classic_count + at]))
  release_promptly(api, 20_010)
  expect_citations(api, "W1", 20_000)

  // The papers merge in pairs, and each merge lowers the count of all ten large works.
  decide(api, 10_000, at => ("merge", [first_paper + 2 * at, first_paper + 2 * at + 1]))
  release_promptly(api, 10_010)
  expect_citations(api, "W1", 10_000)

  client.stop(server)
}
