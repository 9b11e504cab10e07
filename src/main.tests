// These tests run the real server on a simulated network, disk and clock.
import json
import random
import tasks
import server/access_test { Customer }
import server/request_search
import server/scenarios {
  Reply, TestClient, anonymous, as_user, becomes_true, fill_in_path, kill, run_command,
  served_routes, set_disk_fault, start,
}
import ./model { Model, ModelDecision, ModelEdition }
import ./scenes/replies {
  changes_in, changes_of, citers_in, citers_of, contents, drafted_work, follow, heading_of,
  items_of, refusal, without_revision,
}
import ./scenes/steps {
  add_curator, add_records, credentials, decide, decision_json, dependent_of, log_in,
  post_decisions, post_records, release, retitle, revision_of,
}

pub fn with_server(scene: fn()) {
  scenarios.run(main, settings: ["CHIEF_NAME=chief", "CHIEF_PASSWORD=chief password"], scene)
}

// Runs a scene that starts the server itself.
pub fn before_first_start(scene: fn()) { scenarios.run(main, autostart: false, scene) }

// Adds a chief beside any others, as a start did before it replaced them.
fn older_build(_program: Str) -> u8 {
  {
    with saved_state.Store = database.open() {
      members.add_admin_from_env("CHIEF_NAME", "CHIEF_PASSWORD", database, role: chief_role)
    }
  } catch _ {
    return 1
  }

  0
}

// Runs a scene on data that already has these chiefs.
pub fn with_chiefs(names: [Text], scene: fn()) {
  scenarios.run(main, autostart: false, other_programs: older_build, () => {
    for name in names {
      settings = "DATA=data CHIEF_NAME={name} CHIEF_PASSWORD='{name} password'"
      expect run_command(settings, program: "older").exit_code == 0
    }

    start([])
    scene()
  })
}

// Takes one curator's records through every route, for the next test to copy and vary.
fn set_up_curator(name: Str) -> Customer {
  chief = log_in("chief")
  (curator, spare) = (add_curator(chief, name), add_curator(chief, "{name}spare"))
  (a, b, c, d) = ("{name}a", "{name}b", "{name}c", "{name}d")
  _ = add_records(curator, [a, "{b} {a}", "{c} {a} {b}"])
  _ = decide(curator, ["merge {a} {b}", "distinct {a} {c}"])
  release(chief)
  _ = add_records(curator, ["{d} {a}", "{name}e"])
  _ = curator.put("/draft/records/{d}", `{"kind":"article","title":"T","key":"` + d + `"}`)
  _ = decide(curator, ["split {b}", "merge {b} {c}", "retract {a}"])
  _ = retitle(curator, a, "Mended")
  for path in ["/works/W1", "/works/W1/history", "/records/{a}", "/draft/records/{a}"] {
    _ = curator.get(path)
  }

  for route in ["citations", "citation-changes"] {
    _ = curator.get("/works/W1/{route}")
    _ = curator.get("/draft/{route}/{a}")
  }

  Customer {
    people: [curator],
    staff: [chief],
    leavers: [(spare, chief.new_request("DELETE", "/curators/{name}spare", ""))],
  }
}

// This sends thousands of generated requests, and fails if one breaks a rule in state.stet, causes
// a panic or gets a 500.
test "no sequence of requests breaks a rule" (seed: request_search.Seed) with scenarios {
  set_time_limit(5m)
  request_search.run(with_server, seed, set_up_curator)
}

fn keys(records: [Int]) -> List<Text> { records.map(record => "r{record}") }

// Readers then get just the lists that the draft showed for these records.
fn release_as_previewed(chief: TestClient, records: [Text]) {
  var previewed = List<(Text, Text, Text, Text)>()
  for key in records {
    for (route, query) in [
      ("citations", ""),
      ("citations", "retracted=false&from=3&limit=1"),
      ("citation-changes", ""),
      ("citation-changes", "from=3&limit=1"),
    ] {
      reply = chief.get("/draft/{route}/{key}?{query}")
      previewed.push((key, route, query, without_revision(reply)))
    }
  }

  release(chief)
  for (key, route, query, body) in previewed {
    id = anonymous().get("/records/{key}").text_at("work")
    expect anonymous().get("/works/{id}/{route}?{query}").body == body
  }
}

// Adds some records that cite at random, drafts random decisions, and releases them. The server has
// to accept just the decisions that the model does.
fn release_at_random(
  chief: TestClient,
  earlier: ModelEdition,
  edit rng: random.Rng,
) -> ModelEdition {
  var start = Model { ..earlier.model(), released: earlier.model().cites.size }
  var lines = List<Text>()
  size = start.cites.size + if start.cites.is_empty() { 5 } else { 1 }
  for record in start.cites.size..size {
    cites = List.filled_by(rng.below(4), _ => Int(rng.below(size)))
    lines.push(keys([Int(record)] + cites).join(" "))
    start.add("Paper r{record}", cites)
  }

  expect add_records(chief, lines.map(line => line[..])).status() == 201

  var steps: List<Model> = [start], decisions = List<ModelDecision>()
  actions = [
    "merge", "merge", "merge", "split", "split", "split", "distinct", "retract", "reinstate",
    "retitle", "retitle", "retitle",
  ]
  for _ in 0..rng.below(12) {
    action = actions[rng.below(actions.size)]
    count = match action {
      "merge" | "distinct" => 2
      "split" => 1 + rng.below(2)
      else => 1
    }

    records = List.filled_by(count, _ => Int(rng.below(size)))
    title: Text? = if action == "retitle" { "Title {rng.below(100)}" } else { none }
    reply = post_decisions(chief, [decision_json(action, keys(records), title)])
    next = steps[steps.size - 1].after(action, records, title else "")
    expect reply.status() == if next is none { 409 } else { 201 }
    steps.push(next else continue)
    decisions.push(ModelDecision { id: reply.int_at("ids.0"), action, records, title })
  }

  release_as_previewed(chief, keys(List.filled_by(size, record => Int(record))))
  identifiers = model.next_identifiers(earlier.identifiers, steps[steps.size - 1])
  ModelEdition { steps, decisions, identifiers }
}

// Tries random decisions, mostly merges and splits, and drafts those that the model allows.
fn draft_regroupings(chief: TestClient, start: Model, edit rng: random.Rng) -> List<ModelDecision> {
  actions = [
    "merge", "merge", "merge", "split", "split", "split", "distinct", "retract", "reinstate",
  ]
  var now = copy start, draft = List<ModelDecision>()
  for _ in 0..20 {
    action = actions[rng.below(actions.size)]
    count = match action {
      "merge" | "distinct" => 2
      "split" => 1 + rng.below(2)
      else => 1
    }

    records = List.filled_by(count, _ => Int(rng.below(start.cites.size)))
    now = now.after(action, records, "") else continue
    id = post_decisions(chief, [decision_json(action, keys(records))]).int_at("ids.0")
    draft.push(ModelDecision { id, action, records, title: none })
  }

  draft
}

test "a withdrawal is refused just when a later decision depends on it" (seed: u32) with scenarios {
  set_time_limit(5m)
  with_server(() => {
    chief = log_in("chief")
    var rng = random.new(seed), start = Model {}
    for record in 0..6 {
      _ = add_records(chief, ["r{record}"])
      start.add("Paper r{record}", [])
    }

    released = draft_regroupings(chief, start, edit rng)
    start = copy start.steps(released)[released.size]
    release(chief)

    // Nothing depends on a draft's last decision, so each draft ends up empty.
    for _ in 0..3 {
      var draft = draft_regroupings(chief, start, edit rng)
      while not draft.is_empty() {
        at = rng.below(draft.size)
        dependent = start.first_dependent(draft, at)
        expect dependent_of(chief, draft[at].id) == dependent
        if dependent is none { _ = draft.remove(at) }
        for work in start.steps(draft)[draft.size].works {
          expect drafted_work(chief, "r{work[0]}") == keys(work).join(" ")
        }
      }
    }
  })
}

// The list has just these items, wherever a page of it starts. Each is its number and its JSON.
fn expect_list(path: Str, items: [(Int, Text)]) {
  expect items_of(anonymous().get(path)) == items.map(it => copy it.1)
  joiner = if path.contains("?") { "&" } else { "?" }
  for from in 0..=(items.last()?.0 else 0) + 1 {
    page = anonymous().get("{path}{joiner}from={from}&limit=2")
    rest = items.filter(it => it.0 >= from)
    expect items_of(page) == rest.first_items(2).map(it => copy it.1)
    expect json.parse(page.body).at("next").opt_int() == rest.get(2)?.0
  }
}

// Every identifier leads to the works that hold its records, and those have the right counts.
fn expect_works(number: Int, edition: ModelEdition) {
  now = edition.model()
  var current = List<(Int, Text)>()
  for at, identifier in edition.identifiers {
    reply = anonymous().get("/works/W{at + 1}?edition={number}")
    expect reply.text_at("id") == "W{at + 1}" and reply.int_at("edition") == number
    expect reply.text_at("status") == identifier.status
    var shown = 0
    for index, work in edition.identifiers {
      if work.status != "current" or not work.records.any(it => identifier.records.has(it)) {
        continue
      }

      citing = now.citing(work.records[0])
      expect reply.text_at("works.{shown}.id") == "W{index + 1}"
      expect reply.text_at("works.{shown}.title") == now.titles[work.records[0]]
      expect reply.json_at("works.{shown}.records") == json.encode(keys(work.records))
      expect reply.json_at("works.{shown}.retracted") == "{now.is_retracted(work.records)}"
      expect reply.int_at("works.{shown}.citations") == citing.size
      expect reply.int_at("works.{shown}.citations_from_retracted")
        == citing.count(it => now.is_retracted(it))
      shown += 1
    }

    expect reply.int_at("works.size") == shown
    if identifier.status == "current" { current.push((at + 1, reply.json_at("works.0"))) }
  }

  expect_list("/works?edition={number}", current)
  expect anonymous().get("/works/W{edition.identifiers.size + 1}?edition={number}").status() == 404
}

// The edition has just the records that had been added by then, each in the work that it was in.
fn expect_records(number: Int, edition: ModelEdition) {
  now = edition.model()
  summary = anonymous().get("/editions/{number}")
  expect summary.int_at("edition") == number
  expect summary.int_at("records") == now.cites.size and summary.int_at("works") == now.works.size
  for record in 0..now.cites.size {
    reply = anonymous().get("/records/r{record}?edition={number}")
    expect reply.text_at("key") == "r{record}" and reply.int_at("edition") == number
    expect reply.text_at("title") == now.titles[record]
    expect [reply.text_at("work")] == edition.holding([record])
  }

  expect anonymous().get("/records/r{now.cites.size}?edition={number}").status() == 404
}

// The edition lists its own decisions, and no others.
fn expect_decisions(number: Int, edition: ModelEdition) {
  expect_list("/editions/{number}/decisions", edition.decisions.map(it => {
    (it.id, decision_json(it.action, keys(it.records), it.title, it.id))
  }))
}

// The edition's changes have every identifier that it gave out or retired, and show each as the
// edition left it. Returns them by their identifiers' numbers.
fn expect_changes(number: Int, earlier: ModelEdition, edition: ModelEdition) -> List<(Int, Text)> {
  items = items_of(anonymous().get("/editions/{number}/changes"))
  var changes = List<(Int, Text)>()
  for at, identifier in edition.identifiers {
    id = "W{at + 1}"
    is_changed = earlier.identifiers.get(at) != identifier
    text = items.first_where(it => json.parse(it).at("id").text() == id) else {
      expect not is_changed
      continue
    }

    item = json.parse(text)
    expect item.at("edition").int() == number and item.at("status").text() == identifier.status
    if identifier.status == "current" {
      followed = json.parse(anonymous().get("/works/{id}?edition={number}").body)
      for field in followed.at("works").item(0).entries() {
        expect item.at(field.name).json() == field.value.json()
      }
    } else {
      expect is_changed and item.at("records").json() == json.encode(keys(identifier.records))
      expect item.at("leads_to").json() == json.encode(edition.holding(identifier.records))
    }

    changes.push((at + 1, text))
  }

  expect_list("/editions/{number}/changes", changes)
  changes
}

// Each count's changes are just what a full recount after each step would find.
fn expect_explanations(number: Int, earlier: ModelEdition, edition: ModelEdition) {
  listed = json.parse(anonymous().get("/editions/{number}/changes").body)
  for at, work in edition.identifiers {
    if work.status != "current" { continue }
    anchor = (earlier.identifiers.get(at) else work).records[0]
    previous = if anchor < earlier.model().cites.size {
      earlier.model().citing(anchor).size
    } else {
      0
    }

    counts = [previous] + edition.steps.map(step => step.citing(anchor).size)
    causes = [0] + edition.decisions.map(it => it.id)  // 0 stands for the new records.
    expected = List.filled_by(causes.size, step => (causes[step], counts[step + 1] - counts[step]))

    var found = List<(Int, Int)>()
    for item in listed.at("items").items() {
      if item.at("id").text() != "W{at + 1}" { continue }
      expect (item.at("previous").at("citations").opt_int() else 0) == previous
      for change in item.at("changes").items() {
        found.push((change.at("decision").at("id").opt_int() else 0, change.at("delta").int()))
      }
    }

    expect found.filter(it => it.1 != 0) == expected.filter(it => it.1 != 0)

    // A retitle is listed for its record's work, and for no other.
    for it in edition.decisions.filter(it => it.action == "retitle") {
      expect found.has((it.id, 0)) == work.records.has(it.records[0])
    }
  }
}

// The item for the work `citer`, in the list of the work that has these records.
fn citer_item(edition: ModelEdition, citer: Int, work: [Int]) -> json.Writer {
  records = edition.identifiers[citer - 1].records
  (citing, cited) = edition.model().links(records, work)
  json.object()
    .put("id", "W{citer}")
    .put("title", edition.model().titles[records[0]])
    .put("retracted", edition.model().is_retracted(records))
    .put("citing_records", keys(citing))
    .put("cited_records", keys(cited))
}

// Each work lists just the works that cite it, and as many as its counts say.
fn expect_citers(number: Int, edition: ModelEdition) {
  for at, work in edition.identifiers {
    if work.status != "current" { continue }
    path = "/works/W{at + 1}/citations?edition={number}"
    citers = edition.citers(work.records)
    items = citers.map((citer, _) => (citer, citer_item(edition, citer, work.records).finish()))
    retracted = items.filter(it => edition.model().is_retracted(citers[it.0]))
    expect_list(path, items)
    expect_list("{path}&retracted=true", retracted)
    expect_list("{path}&retracted=false", items.filter(it => not retracted.has(it)))

    shown = anonymous().get("/works/W{at + 1}?edition={number}")
    expect shown.int_at("works.0.citations") == items.size
    expect shown.int_at("works.0.citations_from_retracted") == retracted.size
    expect heading_of(anonymous().get("{path}&retracted=true&limit=1"))
      == "W{at + 1} has {items.size} in {number}"
  }
}

// Each work's changes are what differs from the list of the work that its history compares it with.
fn expect_citer_changes(number: Int, earlier: ModelEdition, edition: ModelEdition) {
  for at, work in edition.identifiers {
    if work.status != "current" { continue }
    id = "W{at + 1}"
    history = items_of(anonymous().get("/works/{id}/history"))
    previous: Text? = match history.first_where(
      it => json.parse(it).at("edition").int() == number
    ) {
      some(item) => json.parse(item).at("previous").at("id").opt_text()
      none => id
    }

    var origin = List<Int>(), was = Map<Int, List<Int>>()
    if previous is some(name) {
      origin = earlier.identifiers[(name[1..].to_int() else panic("no number")) - 1].records
      was = earlier.citers(origin)
    }

    now = edition.citers(work.records)
    var items = List<(Int, Text)>()
    for citer in 1..=edition.identifiers.size {
      change = match (was.get(citer), now.get(citer)) {
        (none, none) => continue
        (none, some(_)) => "gained"
        (some(records), none) => {
          lost = citer_item(earlier, citer, origin).put("change", "lost")
          items.push((citer, lost.put("leads_to", edition.holding(records)).finish()))
          continue
        }
        (some(before), some(after)) => {
          is_retracted = edition.model().is_retracted(after)
          if is_retracted == earlier.model().is_retracted(before) { continue }
          if is_retracted { "retracted" } else { "reinstated" }
        }
      }

      items.push((citer, citer_item(edition, citer, work.records).put("change", change).finish()))
    }

    path = "/works/{id}/citation-changes?edition={number}"
    expect_list(path, items)
    reply = anonymous().get(path)
    expect heading_of(reply) == "{id} has {now.size} in {number}"
    expect json.parse(reply.body).at("previous").at("id").opt_text() == previous
    count = json.parse(reply.body).at("previous").at("citations").opt_int() else 0
    changes = items_of(reply).map(it => json.parse(it).at("change").text())
    expect count == was.size
    expect count + changes.count(it => it == "gained") - changes.count(it => it == "lost")
      == now.size
  }
}

// Any identifier answers for the one work that it leads to, or else names them all.
fn expect_old_identifiers(number: Int, edition: ModelEdition, route: Str) {
  for at, identifier in edition.identifiers {
    reply = anonymous().get("/works/W{at + 1}/{route}?edition={number}")
    works = edition.holding(identifier.records)
    if works is [only] {
      expect reply.body == anonymous().get("/works/{only}/{route}?edition={number}").body
    } else {
      expect refusal(reply) == "409 several_works"
      expect reply.text_at("message").ends_with(": {works.join(", ")}")
    }
  }

  later = edition.identifiers.size + 1
  expect anonymous().get("/works/W{later}/{route}?edition={number}").status() == 404
}

test "every edition agrees with a plain model, and still does after later ones" (seed: u32)
    with scenarios {
  set_time_limit(5m)
  with_server(() => {
    chief = log_in("chief")
    var rng = random.new(seed)
    var editions: List<ModelEdition> = [model.empty_edition()]
    for at in 0..4 {
      editions.push(release_at_random(chief, editions[at], edit rng))
    }

    kill()
    start([])

    // A work's history is what the editions' changes say of it, and nothing else.
    var summaries = List<(Int, Text)>(), histories = Map<Int, List<(Int, Text)>>()
    for number in 1..editions.size {
      (earlier, edition) = (editions[number - 1], editions[number])
      expect_works(number, edition)
      expect_explanations(number, earlier, edition)
      expect_records(number, edition)
      expect_decisions(number, edition)
      expect_citers(number, edition)
      expect_citer_changes(number, earlier, edition)
      for route in ["citations", "citation-changes"] {
        expect_old_identifiers(number, edition, route)
      }

      for (id, change) in expect_changes(number, earlier, edition) {
        histories.get_or_insert(id, []).push((number, change))
      }

      summaries.push((number, copy anonymous().get("/editions/{number}").body))
    }

    expect_list("/editions", summaries)
    for id, history in histories { expect_list("/works/W{id}/history", history) }

    // A route that's given no edition reads the latest, and there's none beyond that.
    for path in [
      "/works", "/works/W1", "/works/W1/citations", "/works/W1/citation-changes", "/records/r0",
    ] {
      expect anonymous().get(path).body == anonymous().get("{path}?edition=4").body
      expect anonymous().get("{path}?edition=5").status() == 404
    }

    for path in ["/editions/5", "/editions/5/changes", "/editions/5/decisions"] {
      expect anonymous().get(path).status() == 404
    }
  })
}

// What each reader's route says of an edition, even about works and records that only come later.
// The routes are the server's own list, so one that's added is covered too.
fn told_about(number: Int) -> List<(Text, Text)> {
  names = List.filled_by(16, at => "W{at + 1}") + List.filled_by(8, at => "r{at}")
  var told = List<(Text, Text)>()
  for (method, pattern) in served_routes() {
    if method != "GET" or pattern.starts_with("/draft/") { continue }
    for path in fill_in_path(pattern.replace(":number", "{number}"), names) {
      reply = anonymous().get("{path}?edition={number}")
      if pattern is "/editions" | "/works/:id/history" {
        // These lists grow with each edition, so only this one's items are kept.
        items = if reply.status() == 404 { [] } else { items_of(reply) }
        own = items.filter(item => json.parse(item).at("edition").int() == number)
        told.push((path, own.join(",")))
      } else {
        told.push((path, "{reply.status()} {reply.body}"))
      }
    }
  }

  told
}

test "what a reader is told about an edition is the same after any later one" (seed: u32)
    with scenarios {
  set_time_limit(5m)
  with_server(() => {
    chief = log_in("chief")
    var rng = random.new(seed), latest = model.empty_edition()
    var as_released = List<List<(Text, Text)>>()
    for number in 1..=4 {
      latest = release_at_random(chief, latest, edit rng)
      for at, then in as_released {
        for line, now in told_about(at + 1) { expect now == then[line] }
      }

      as_released.push(told_about(number))
      expect as_released[number - 1].any(((path, reply)) => {
        path == "/records/r0" and reply.starts_with("200")
      })
    }
  })
}
