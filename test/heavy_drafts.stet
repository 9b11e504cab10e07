// Previews and releases full drafts on the built server, with each way that a decision can meet a
// large work that has many references: to it or from it, merged or split, named or left behind.
import json
import random
import web
import ./client { NewRecord, add_records, call, decide, expect_items, key, release }

const record_count = 30_000
const classic_count = 10
const copy_count = 999  // of each classic, which fills its work

// The preview route's CPU limit. A busy server stops a preview that needs more.
const longest_preview = 30s

// Records 0 to 9 are classics. Their copies come next, and then the papers.
const first_paper = classic_count * (1 + copy_count)

fn copy_of(classic: Int, number: Int) -> Int { classic_count * (1 + number) + classic }

// Every paper cites each classic.
fn record(id: Int) -> NewRecord {
  cites = List.filled_by(if id < first_paper { 0 } else { classic_count }, classic => key(classic))
  NewRecord { key: key(id), title: "Paper {id}", cites }
}

fn release_promptly(api: web.Client, works: Int) {
  began = Clock.monotonic()
  _ = call(api, "GET", "/draft/preview?limit=1")
  if Clock.monotonic() - began > longest_preview { panic("the preview took too long") }
  release(api, works)
}

fn expect_citations(api: web.Client, id: Str, count: Int) {
  shown = call(api, "GET", "/works/{id}").at("works").item(0).at("citations").int()
  if shown != count { panic("the count is wrong") }
}

fn main() {
  server = client.start()
  api = client.log_in()
  add_records(api, 0, record_count, record)

  // The classics cite half of the papers too.
  for id in 0..classic_count {
    cites = List.filled_by(10_000, at => key(first_paper + 2 * at))
    _ = call(api, "PUT", "/draft/records/{key(id)}", json.encode(NewRecord { ..record(id), cites }))
  }

  // Each classic takes in its copies, and is named first or second at random.
  var rng = random.new(1)
  decide(api, classic_count * copy_count, at => {
    var pair: List<Int> = [at % classic_count, classic_count + at]
    rng.shuffle(edit pair)
    ("merge", pair)
  })

  release_promptly(api, 20_010)
  expect_citations(api, "W1", 20_000)

  // The papers merge in pairs, and each merge lowers the count of all ten large works.
  decide(api, 10_000, at => ("merge", [first_paper + 2 * at, first_paper + 2 * at + 1]))
  release_promptly(api, 10_010)
  expect_citations(api, "W1", 10_000)

  // The copies leave again one at a time. The first classic's splits name all that stays instead.
  decide(api, classic_count * copy_count, at => {
    (classic, number) = (at % classic_count, at / classic_count)
    (
      "split",
      if classic == 0 {
        [classic]
          + List.filled_by(copy_count - number - 1, later => copy_of(classic, number + 1 + later))
      } else {
        [copy_of(classic, number)]
      },
    )
  })

  release_promptly(api, 20_000)
  expect_citations(api, "W1", 10_000)

  // Each of these changes 10,000 counts, which is too much for a preview but not for a list.
  decide(api, 9_999, at => if at % 2 == 0 { ("merge", [0, 1]) } else { ("split", [0]) })
  expect_items(call(api, "GET", "/draft/citations/{key(first_paper)}"), classic_count - 1)
  expect_items(call(api, "GET", "/draft/citation-changes/{key(first_paper)}"), 1)

  client.stop(server)
}
