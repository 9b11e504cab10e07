// Fills the built server to its quotas, takes that through each route, and prints how long each
// took. It needs the program's path in PROGRAM, a free port in PORT, and its address in URL.
import exec
import json { Json }
import random
import settings
import web

const record_count = 100_000
const references_each = 30
const batch_size = 10_000
const decision_count = 10_000

data Login is Json { name: Text, password: Text }

data NewRecord is Json {
  key: Text,
  kind: Text,
  title: Text,
  authors: List<Text>,
  year: Int,
  cites: List<Text>,
}

data NewRecords is Json { records: List<NewRecord> }
data NewDecision is Json { action: Text, records: List<Text>, reason: Text }
data NewDecisions is Json { decisions: List<NewDecision> }

fn start() -> exec.Child {
  program = settings.program("PROGRAM") else panic("PROGRAM isn't set")
  options = exec.Start {
    output: :pipe,
    error: :inherit,
    settings: [
      exec.EnvVar { name: "CHIEF_NAME", value: "chief" },
      exec.EnvVar { name: "CHIEF_PASSWORD", value: "a long password" },
    ],
    overrides: exec.any_environment(),
  }

  :started(server) = exec.start(program, options) else panic("the server didn't start")
  if Exec.stream(server, :output)?.next() is none { panic("the server didn't start") }
  server
}

// Records 2n and 2n + 1 describe the same paper. Every record cites record 0, apart from that one,
// which cites record 1.
fn record(id: Int) -> NewRecord {
  var rng = random.new(u64(id / 2)), cites = Set.of([if id == 0 { 1 } else { 0 }])
  words = List.filled_by(8, _ => (rng.below(1 + rng.below(50_000)) * 7_919).to_radix(36, 4))
  authors = List.filled_by(4, _ => "A. Name{rng.below(20_000)}")
  while cites.size < references_each { cites.add(rng.below(max(id - id % 2, 100))) }
  NewRecord {
    key: "r{id}",
    kind: "article",
    title: "The {words.join(" ")}",
    authors,
    year: 2000 + rng.below(25),
    cites: cites.keys().map(cited => "r{cited}"),
  }
}

fn call(api: web.Client, method: Str, path: Url, body: Str = "") -> json.Doc {
  began = Clock.monotonic()
  request = web.Request {
    method,
    body: if body.is_empty() { :empty } else { :bytes("application/json", body) },
  }

  reply = api.request(path, request)
  Console.print("{method} {Str(path)}: {(Clock.monotonic() - began).ms()} ms")
  json.parse(if reply.status == 204 { "null" } else { reply.text() })
}

fn decide(api: web.Client, decision: fn(Int) -> (Str, List<Int>)) {
  decisions = List.filled_by(decision_count, at => {
    (action, ids) = decision(at)
    NewDecision { action, records: ids.map(id => "r{id}"), reason: "The titles match." }
  })

  _ = call(api, "POST", "/draft/decisions", json.encode(NewDecisions { decisions }))
}

fn release(api: web.Client, works: Int) {
  revision = call(api, "GET", "/draft/preview?limit=1000").at("revision").int()
  released = call(api, "POST", "/editions", json.object().put("revision", revision).finish())
  if released.at("works").int() != works { panic("the edition has the wrong number of works") }
}

fn main() {
  url = settings.url("URL") else panic("URL isn't set")
  var api = web.Client { site: web.site(url), timeout: 3m }, server = start()
  login = json.encode(Login { name: "chief", password: "a long password" })
  api.auth = web.bearer_from_secret(call(api, "POST", "/login", login).at("token").text(), url)

  for first in 0..record_count by batch_size {
    records = List.filled_by(batch_size, at => record(first + at))
    _ = call(api, "POST", "/draft/records", json.encode(NewRecords { records }))
  }

  _ = call(api, "DELETE", "/draft/records/r99999")
  _ = call(api, "POST", "/draft/records", json.encode(NewRecords { records: [record(99_999)] }))
  suggested = call(api, "GET", "/draft/suggestions?from=99000&limit=1000")
  if suggested.at("items").items().count() != 500 { panic("some duplicates weren't suggested") }

  // The most cited work grows to the most records that a work can have.
  decide(api, at => ("merge", if at < 999 { [0, at + 1] } else { [2 * at, 2 * at + 1] }))
  _ = call(api, "GET", "/draft/records/r0")
  _ = call(api, "DELETE", "/draft/decisions/10000")
  release(api, 90_001)

  decide(api, at => if at < 999 { ("split", [at + 1]) } else { ("distinct", [2 * at, 2 * at + 2]) })
  release(api, 91_000)

  _ = exec.stop(server, :kill, 0s)
  server = start()
  successors = call(api, "GET", "/works/W1").at("works")
  if successors.items().count() != 1_000 { panic("a successor is missing") }
  if successors.item(0).at("citations").int() != 90_999 { panic("the count is wrong") }
  _ = call(api, "GET", "/works/W1/history")
  _ = call(api, "GET", "/works?limit=1000")
  _ = call(api, "GET", "/editions/1/changes?limit=1000")
  _ = call(api, "GET", "/editions/2/changes")
  _ = call(api, "GET", "/editions/2/decisions?limit=1000")
  _ = call(api, "GET", "/records/r0")
  if exec.stop(server, :term, 30s) is not :exited(0) { panic("the server didn't stop cleanly") }
}
