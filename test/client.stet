// Starts the built server and calls it, for the scripts in this folder. It needs the program's path
// in PROGRAM, a free port in PORT, and its address in URL.
import exec
import json { Json }
import settings
import tasks
import web

const max_batch_size = 10_000

data Login is Json { name: Text, password: Text }

pub data NewRecord is Json {
  key: Text,
  kind: Text = "article",
  title: Text,
  authors: List<Text> = [],
  year: Int = 2000,
  cites: List<Text> = [],
}

data NewRecords is Json { records: List<NewRecord> }

pub data NewDecision is Json {
  action: Text,
  records: List<Text>,
  title: Text? = none,
  reason: Text,
}

data NewDecisions is Json { decisions: List<NewDecision> }

pub fn start() -> exec.Child {
  program = settings.program("PROGRAM") else panic("PROGRAM isn't set")
  options = exec.Start {
    output: :pipe,
    error: :inherit,
    settings: [
      exec.EnvVar { name: "CHIEF_NAME", value: "chief" },
      exec.EnvVar { name: "CHIEF_PASSWORD", value: "a long password" },
    ],
    overrides: exec.any_environment(),
  }

  :started(server) = exec.start(program, options) else panic("the server didn't start")
  if Exec.stream(server, :output)?.next() is none { panic("the server didn't start") }
  server
}

pub fn stop(take server: exec.Child) {
  if exec.stop(server, :term, 30s) is not :exited(0) { panic("the server didn't stop cleanly") }
}

// A client that's signed in as the chief.
pub fn log_in() -> web.Client {
  url = settings.url("URL") else panic("URL isn't set")
  var api = web.Client { site: web.site(url), timeout: 3m }
  login = json.encode(Login { name: "chief", password: "a long password" })
  api.auth = web.bearer_from_secret(call(api, "POST", "/login", login).at("token").text(), url)
  api
}

// Prints how long the call took. Fails unless its status is 2xx.
pub fn call(api: web.Client, method: Str, path: Url, body: Str = "") -> json.Doc {
  began = Clock.monotonic()
  request = web.Request {
    method,
    body: if body.is_empty() { :empty } else { :bytes("application/json", body) },
    max_body: 1 << 30,
  }

  reply = api.request(path, request)
  Console.print("{method} {Str(path)}: {(Clock.monotonic() - began).ms()} ms")
  json.parse(if reply.status == 204 { "null" } else { reply.text() })
}

// The same for a reader's page, which has to take under 50 ms. The scripts run side by side, so
// it's the best of several tries that counts.
pub fn read_promptly(api: web.Client, path: Url) -> json.Doc {
  for _ in 0..30 {
    began = Clock.monotonic()
    reply = api.request(path, web.Request { max_body: 1 << 30 })
    took = Clock.monotonic() - began
    Console.print("GET {Str(path)}: {took.ms()} ms")
    if took < 50ms { return json.parse(reply.text()) }
    _ = tasks.sleep(1s)
  }

  panic("the page took too long")
}

pub fn expect_items(page: json.Doc, count: Int) {
  if page.at("items").items().count() != count { panic("the page has the wrong number of items") }
}

pub fn key(id: Int) -> Text { "r{id}" }

// Adds the records from `first` up to `end`.
pub fn add_records(
  api: web.Client,
  first: Int,
  end: Int,
  record: fn(Int) -> NewRecord,
  batch_size: Int = max_batch_size,
) {
  for from in first..end by batch_size {
    records = List.filled_by(min(batch_size, end - from), at => record(from + at))
    _ = call(api, "POST", "/draft/records", json.encode(NewRecords { records }))
  }
}

// `decision` gives each one's action and records.
pub fn decide(api: web.Client, count: Int, decision: fn(Int) -> (Str, List<Int>)) {
  decisions = List.filled_by(count, at => {
    (action, ids) = decision(at)
    NewDecision { action, records: ids.map(key), reason: "The titles match." }
  })

  _ = call(api, "POST", "/draft/decisions", json.encode(NewDecisions { decisions }))
}

// Returns false if the batch is refused with 409.
pub fn try_decide(api: web.Client, decisions: List<NewDecision>) -> Bool {
  body = json.encode(NewDecisions { decisions })
  request = web.Request { method: "POST", body: :bytes("application/json", body) }
  match api.send("/draft/decisions", request).status() {
    some(201) => true
    some(409) => false
    else => panic("the batch was neither drafted nor refused")
  }
}

// Previews the draft and releases it. The edition has to have this many works.
pub fn release(api: web.Client, works: Int) {
  revision = call(api, "GET", "/draft/preview?limit=1000").at("revision").int()
  released = call(api, "POST", "/editions", json.object().put("revision", revision).finish())
  if released.at("works").int() != works { panic("the edition has the wrong number of works") }
}
