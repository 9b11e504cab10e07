// Fills the built server to its quotas, takes that through each route, and prints how long each
// took.
import exec
import random
import ./client { NewRecord, add_records, call, decide, key, release }

const record_count = 100_000
const references_each = 30
const decision_count = 10_000

// Records 2n and 2n + 1 describe the same paper. Every record cites record 0, apart from that one,
// which cites record 1.
fn record(id: Int) -> NewRecord {
  var rng = random.new(u64(id / 2)), cites = Set.of([if id == 0 { 1 } else { 0 }])
  words = List.filled_by(8, _ => (rng.below(1 + rng.below(50_000)) * 7_919).to_radix(36, 4))
  authors = List.filled_by(4, _ => "A. Name{rng.below(20_000)}")
  while cites.size < references_each { cites.add(rng.below(max(id - id % 2, 100))) }
  NewRecord {
    key: key(id),
    title: "The {words.join(" ")}",
    authors,
    year: 2000 + rng.below(25),
    cites: cites.keys().map(key),
  }
}

fn main() {
  var server = client.start()
  api = client.log_in()
  add_records(api, 0, record_count, record)

  _ = call(api, "DELETE", "/draft/records/r99999")
  add_records(api, 99_999, record_count, record)
  suggested = call(api, "GET", "/draft/suggestions?from=99000&limit=1000")
  if suggested.at("items").items().count() != 500 { panic("some duplicates weren't suggested") }

  // The most cited work grows to the most records that a work can have.
  decide(
    api,
    decision_count,
    at => ("merge", if at < 999 { [0, at + 1] } else { [2 * at, 2 * at + 1] }),
  )
  _ = call(api, "GET", "/draft/records/r0")
  _ = call(api, "DELETE", "/draft/decisions/10000")
  release(api, 90_001)

  decide(api, decision_count, at => if at < 999 {
    ("split", [at + 1])
  } else {
    ("distinct", [2 * at, 2 * at + 2])
  })

  release(api, 91_000)

  _ = exec.stop(server, :kill, 0s)
  server = client.start()
  successors = call(api, "GET", "/works/W1").at("works")
  if successors.items().count() != 1_000 { panic("a successor is missing") }
  if successors.item(0).at("citations").int() != 90_999 { panic("the count is wrong") }
  _ = call(api, "GET", "/works/W1/history")
  _ = call(api, "GET", "/works?limit=1000")
  _ = call(api, "GET", "/editions/1/changes?limit=1000")
  _ = call(api, "GET", "/editions/2/changes")
  _ = call(api, "GET", "/editions/2/decisions?limit=1000")
  _ = call(api, "GET", "/records/r0")
  client.stop(server)
}
