// Fills the built server to its quotas, takes that through each route, and prints how long each
// took.
import exec
import json
import random
import web
import ./client {
  NewDecision, NewRecord, add_records, call, decide, expect_items, key, read_promptly, release,
  try_decide,
}

const record_count = 100_000
const references_each = 30
const decision_count = 10_000

// Records 2n and 2n + 1 describe the same paper. Every record cites record 0, apart from that one,
// which cites record 1.
fn record(id: Int) -> NewRecord {
  var rng = random.new(u64(id / 2)), cites = Set.of([if id == 0 { 1 } else { 0 }])
  words = List.filled_by(8, _ => (rng.below(1 + rng.below(50_000)) * 7_919).to_radix(36, 4))
  authors = List.filled_by(4, _ => "A. Name{rng.below(20_000)}")
  while cites.size < references_each { cites.add(rng.below(max(id - id % 2, 100))) }
  NewRecord {
    key: key(id),
    title: "The {words.join(" ")}",
    authors,
    year: 2000 + rng.below(25),
    cites: cites.keys().map(key),
  }
}

// Reads the lists of a work that has at least 100 citing records.
fn read_ordinary_lists(api: web.Client) {
  id = call(api, "GET", "/records/r2000").at("work").text()
  expect_items(read_promptly(api, "/works/{id}/citations"), 100)
  expect_items(read_promptly(api, "/works/{id}/citations?retracted=true"), 0)
  expect_items(read_promptly(api, "/works/{id}/citation-changes"), 0)
  expect_items(read_promptly(api, "/works/{id}/citation-changes?edition=1"), 100)
}

// Every other work cites `id`, which is one of the 1,000 parts of W1.
fn read_longest_lists(api: web.Client, id: Str) {
  var listed = 0, from: Int? = 0
  while from is some(start) {
    page = call(api, "GET", "/works/{id}/citations?limit=1000&from={start}")
    listed += page.at("items").items().count()
    from = page.at("next").opt_int()
  }

  if listed != 90_999 { panic("the list isn't as long as the count") }
  expect_items(call(api, "GET", "/works/{id}/citations?retracted=true"), 0)
  expect_items(call(api, "GET", "/works/{id}/citation-changes?limit=1000"), 999)
  expect_items(call(api, "GET", "/works/W1/citation-changes?edition=1&limit=1000"), 1_000)

  refusal = api.send("/works/W1/citations", web.Request {})
  if refusal.status() != 409 { panic("a split identifier was answered") }
}

fn long_title(round: Int) -> Text { "Round {round}".pad_end(2_000, '.') }

fn expect_titles(page: json.Doc, title: Str) {
  expect_items(page, 100)
  for item in page.at("items").items() {
    if item.at("title").text() != title { panic("a title isn't the last one") }
  }
}

// Fills a draft by retitling 100 of the works that cite r2000, over and over, and releases it.
fn retitle_citers(api: web.Client) {
  id = call(api, "GET", "/records/r2000").at("work").text()
  before = call(api, "GET", "/works/{id}/citations")
  citing = before.at("items").list(item => item.at("citing_records").item(0).text())
  rounds = decision_count / citing.size
  for first in 0..rounds by 25 {
    batch = List.filled_by(25 * citing.size, at => NewDecision {
      action: "retitle",
      records: [citing[at % citing.size]],
      title: long_title(first + at / citing.size),
      reason: "Typo",
    })

    if not try_decide(api, batch) { panic("the retitles were refused") }
  }

  _ = call(api, "GET", "/draft/decisions?limit=1000")
  _ = call(api, "GET", "/draft/records/{citing[0]}")
  _ = call(api, "GET", "/draft/suggestions?from=99000&limit=1000")
  expect_titles(call(api, "GET", "/draft/citations/r2000"), long_title(rounds - 1))
  release(api, 91_000)
  expect_titles(read_promptly(api, "/works/{id}/citations"), long_title(rounds - 1))
  expect_items(read_promptly(api, "/works/{id}/citation-changes"), 0)
  if read_promptly(api, "/works/{id}/citations?edition=2").root().json() != before.root().json() {
    panic("an earlier edition has changed")
  }

  _ = call(api, "GET", "/editions/3/changes?limit=1000")
  _ = call(api, "GET", "/editions/3/decisions?limit=1000")
}

fn main() {
  var server = client.start()
  api = client.log_in()
  add_records(api, 0, record_count, record)

  _ = call(api, "DELETE", "/draft/records/r99999")
  add_records(api, 99_999, record_count, record)
  suggested = call(api, "GET", "/draft/suggestions?from=99000&limit=1000")
  if suggested.at("items").items().count() != 500 { panic("some duplicates weren't suggested") }

  // The most cited work grows to the most records that a work can have.
  decide(
    api,
    decision_count,
    at => ("merge", if at < 999 { [0, at + 1] } else { [2 * at, 2 * at + 1] }),
  )
  _ = call(api, "GET", "/draft/records/r0")
  _ = call(api, "DELETE", "/draft/decisions/10000")

  // Withdrawing the first decision has to compare the work that each later merge makes.
  _ = call(api, "DELETE", "/draft/decisions/1")
  decide(api, 1, _ => ("merge", [0, 1]))
  expect_items(call(api, "GET", "/draft/citations/r0?limit=1000"), 1_000)
  expect_items(call(api, "GET", "/draft/citation-changes/r0?limit=1000"), 1_000)
  release(api, 90_001)

  decide(api, decision_count, at => if at < 999 {
    ("split", [at + 1])
  } else {
    ("distinct", [2 * at, 2 * at + 2])
  })

  expect_items(call(api, "GET", "/draft/citation-changes/r0?limit=1000"), 999)
  release(api, 91_000)
  read_ordinary_lists(api)

  _ = exec.stop(server, :kill, 0s)
  server = client.start()
  successors = call(api, "GET", "/works/W1").at("works")
  if successors.items().count() != 1_000 { panic("a successor is missing") }
  if successors.item(0).at("citations").int() != 90_999 { panic("the count is wrong") }
  _ = call(api, "GET", "/works/W1/history")
  _ = call(api, "GET", "/works?limit=1000")
  _ = call(api, "GET", "/editions/1/changes?limit=1000")
  _ = call(api, "GET", "/editions/2/changes")
  _ = call(api, "GET", "/editions/2/decisions?limit=1000")
  _ = call(api, "GET", "/records/r0")
  read_ordinary_lists(api)
  read_longest_lists(api, successors.item(0).at("id").text())
  retitle_citers(api)
  client.stop(server)
}
