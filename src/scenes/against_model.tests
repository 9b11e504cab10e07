// Compares all that readers get from random editions with the plain model in model.tests.
import json
import random
import server/scenarios { anonymous, kill, start }
import ../main { with_server }
import ../model { ModelEdition }
import ./random_drafts { keys, release_at_random }
import ./replies { heading_of, items_of, refusal }
import ./steps { decision_json, log_in }

test "every edition agrees with a plain model, and still does after later ones" (seed: u32)
    with scenarios {
  set_time_limit(5m)
  with_server(() => {
    chief = log_in("chief")
    var rng = random.new(seed)
    var editions: List<ModelEdition> = [model.empty_edition()]
    for at in 0..4 {
      editions.push(release_at_random(chief, editions[at], edit rng))
    }

    kill()
    start([])

    // A work's history is what the editions' changes say of it, and nothing else.
    var summaries = List<(Int, Text)>(), histories = Map<Int, List<(Int, Text)>>()
    for number in 1..editions.size {
      (earlier, edition) = (editions[number - 1], editions[number])
      expect_works(number, edition)
      expect_explanations(number, earlier, edition)
      expect_records(number, edition)
      expect_decisions(number, edition)
      expect_citers(number, edition)
      expect_citer_changes(number, earlier, edition)
      for route in ["citations", "citation-changes"] {
        expect_old_identifiers(number, edition, route)
      }

      for (id, change) in expect_changes(number, earlier, edition) {
        histories.get_or_insert(id, []).push((number, change))
      }

      summaries.push((number, copy anonymous().get("/editions/{number}").body))
    }

    expect_list("/editions", summaries)
    for id, history in histories { expect_list("/works/W{id}/history", history) }

    // A route that's given no edition reads the latest, and there's none beyond that.
    for path in [
      "/works", "/works/W1", "/works/W1/citations", "/works/W1/citation-changes", "/records/r0",
    ] {
      expect anonymous().get(path).body == anonymous().get("{path}?edition=4").body
      expect anonymous().get("{path}?edition=5").status() == 404
    }

    for path in ["/editions/5", "/editions/5/changes", "/editions/5/decisions"] {
      expect anonymous().get(path).status() == 404
    }
  })
}

// The list has just these items, wherever a page of it starts. Each is its number and its JSON.
fn expect_list(path: Str, items: [(Int, Text)]) {
  expect items_of(anonymous().get(path)) == items.map(it => copy it.1)
  joiner = if path.contains("?") { "&" } else { "?" }
  for from in 0..=(items.last()?.0 else 0) + 1 {
    page = anonymous().get("{path}{joiner}from={from}&limit=2")
    rest = items.filter(it => it.0 >= from)
    expect items_of(page) == rest.first_items(2).map(it => copy it.1)
    expect json.parse(page.body).at("next").opt_int() == rest.get(2)?.0
  }
}

// Every identifier leads to the works that hold its records, and those have the right counts.
fn expect_works(number: Int, edition: ModelEdition) {
  now = edition.model()
  var current = List<(Int, Text)>()
  for at, identifier in edition.identifiers {
    reply = anonymous().get("/works/W{at + 1}?edition={number}")
    expect reply.text_at("id") == "W{at + 1}" and reply.int_at("edition") == number
    expect reply.text_at("status") == identifier.status
    var shown = 0
    for index, work in edition.identifiers {
      if work.status != "current" or not work.records.any(it => identifier.records.has(it)) {
        continue
      }

      citing = now.citing(work.records[0])
      expect reply.text_at("works.{shown}.id") == "W{index + 1}"
      expect reply.text_at("works.{shown}.title") == now.titles[work.records[0]]
      expect reply.json_at("works.{shown}.records") == json.encode(keys(work.records))
      expect reply.json_at("works.{shown}.retracted") == "{now.is_retracted(work.records)}"
      expect reply.int_at("works.{shown}.citations") == citing.size
      expect reply.int_at("works.{shown}.citations_from_retracted")
        == citing.count(it => now.is_retracted(it))
      shown += 1
    }

    expect reply.int_at("works.size") == shown
    if identifier.status == "current" { current.push((at + 1, reply.json_at("works.0"))) }
  }

  expect_list("/works?edition={number}", current)
  expect anonymous().get("/works/W{edition.identifiers.size + 1}?edition={number}").status() == 404
}

// The edition has just the records that had been added by then, each in the work that it was in.
fn expect_records(number: Int, edition: ModelEdition) {
  now = edition.model()
  summary = anonymous().get("/editions/{number}")
  expect summary.int_at("edition") == number
  expect summary.int_at("records") == now.cites.size and summary.int_at("works") == now.works.size
  for record in 0..now.cites.size {
    reply = anonymous().get("/records/r{record}?edition={number}")
    expect reply.text_at("key") == "r{record}" and reply.int_at("edition") == number
    expect reply.text_at("title") == now.titles[record]
    expect [reply.text_at("work")] == edition.holding([record])
  }

  expect anonymous().get("/records/r{now.cites.size}?edition={number}").status() == 404
}

// The edition lists its own decisions, and no others.
fn expect_decisions(number: Int, edition: ModelEdition) {
  expect_list("/editions/{number}/decisions", edition.decisions.map(it => {
    (it.id, decision_json(it.action, keys(it.records), it.title, it.id))
  }))
}

// The edition's changes have every identifier that it gave out or retired, and show each as the
// edition left it. Returns them by their identifiers' numbers.
fn expect_changes(number: Int, earlier: ModelEdition, edition: ModelEdition) -> List<(Int, Text)> {
  items = items_of(anonymous().get("/editions/{number}/changes"))
  var changes = List<(Int, Text)>()
  for at, identifier in edition.identifiers {
    id = "W{at + 1}"
    is_changed = earlier.identifiers.get(at) != identifier
    text = items.first_where(it => json.parse(it).at("id").text() == id) else {
      expect not is_changed
      continue
    }

    item = json.parse(text)
    expect item.at("edition").int() == number and item.at("status").text() == identifier.status
    if identifier.status == "current" {
      followed = json.parse(anonymous().get("/works/{id}?edition={number}").body)
      for field in followed.at("works").item(0).entries() {
        expect item.at(field.name).json() == field.value.json()
      }
    } else {
      expect is_changed and item.at("records").json() == json.encode(keys(identifier.records))
      expect item.at("leads_to").json() == json.encode(edition.holding(identifier.records))
    }

    changes.push((at + 1, text))
  }

  expect_list("/editions/{number}/changes", changes)
  changes
}

// Each count's changes are just what a full recount after each step would find.
fn expect_explanations(number: Int, earlier: ModelEdition, edition: ModelEdition) {
  listed = json.parse(anonymous().get("/editions/{number}/changes").body)
  for at, work in edition.identifiers {
    if work.status != "current" { continue }
    anchor = (earlier.identifiers.get(at) else work).records[0]
    previous = if anchor < earlier.model().cites.size {
      earlier.model().citing(anchor).size
    } else {
      0
    }

    counts = [previous] + edition.steps.map(step => step.citing(anchor).size)
    causes = [0] + edition.decisions.map(it => it.id)  // 0 stands for the new records.
    expected = List.filled_by(causes.size, step => (causes[step], counts[step + 1] - counts[step]))

    var found = List<(Int, Int)>()
    for item in listed.at("items").items() {
      if item.at("id").text() != "W{at + 1}" { continue }
      expect (item.at("previous").at("citations").opt_int() else 0) == previous
      for change in item.at("changes").items() {
        found.push((change.at("decision").at("id").opt_int() else 0, change.at("delta").int()))
      }
    }

    expect found.filter(it => it.1 != 0) == expected.filter(it => it.1 != 0)

    // A retitle is listed for its record's work, and for no other.
    for it in edition.decisions.filter(it => it.action == "retitle") {
      expect found.has((it.id, 0)) == work.records.has(it.records[0])
    }
  }
}

// The item for the work `citer`, in the list of the work that has these records.
fn citer_item(edition: ModelEdition, citer: Int, work: [Int]) -> json.Writer {
  records = edition.identifiers[citer - 1].records
  (citing, cited) = edition.model().links(records, work)
  json.object()
    .put("id", "W{citer}")
    .put("title", edition.model().titles[records[0]])
    .put("retracted", edition.model().is_retracted(records))
    .put("citing_records", keys(citing))
    .put("cited_records", keys(cited))
}

// Each work lists just the works that cite it, and as many as its counts say.
fn expect_citers(number: Int, edition: ModelEdition) {
  for at, work in edition.identifiers {
    if work.status != "current" { continue }
    path = "/works/W{at + 1}/citations?edition={number}"
    citers = edition.citers(work.records)
    items = citers.map((citer, _) => (citer, citer_item(edition, citer, work.records).finish()))
    retracted = items.filter(it => edition.model().is_retracted(citers[it.0]))
    expect_list(path, items)
    expect_list("{path}&retracted=true", retracted)
    expect_list("{path}&retracted=false", items.filter(it => not retracted.has(it)))

    shown = anonymous().get("/works/W{at + 1}?edition={number}")
    expect shown.int_at("works.0.citations") == items.size
    expect shown.int_at("works.0.citations_from_retracted") == retracted.size
    expect heading_of(anonymous().get("{path}&retracted=true&limit=1"))
      == "W{at + 1} has {items.size} in {number}"
  }
}

// Each work's changes are what differs from the list of the work that its history compares it with.
fn expect_citer_changes(number: Int, earlier: ModelEdition, edition: ModelEdition) {
  for at, work in edition.identifiers {
    if work.status != "current" { continue }
    id = "W{at + 1}"
    history = items_of(anonymous().get("/works/{id}/history"))
    previous: Text? = match history.first_where(
      it => json.parse(it).at("edition").int() == number
    ) {
      some(item) => json.parse(item).at("previous").at("id").opt_text()
      none => id
    }

    var origin = List<Int>(), was = Map<Int, List<Int>>()
    if previous is some(name) {
      origin = earlier.identifiers[(name[1..].to_int() else panic("no number")) - 1].records
      was = earlier.citers(origin)
    }

    now = edition.citers(work.records)
    var items = List<(Int, Text)>()
    for citer in 1..=edition.identifiers.size {
      change = match (was.get(citer), now.get(citer)) {
        (none, none) => continue
        (none, some(_)) => "gained"
        (some(records), none) => {
          lost = citer_item(earlier, citer, origin).put("change", "lost")
          items.push((citer, lost.put("leads_to", edition.holding(records)).finish()))
          continue
        }
        (some(before), some(after)) => {
          is_retracted = edition.model().is_retracted(after)
          if is_retracted == earlier.model().is_retracted(before) { continue }
          if is_retracted { "retracted" } else { "reinstated" }
        }
      }

      items.push((citer, citer_item(edition, citer, work.records).put("change", change).finish()))
    }

    path = "/works/{id}/citation-changes?edition={number}"
    expect_list(path, items)
    reply = anonymous().get(path)
    expect heading_of(reply) == "{id} has {now.size} in {number}"
    expect json.parse(reply.body).at("previous").at("id").opt_text() == previous
    count = json.parse(reply.body).at("previous").at("citations").opt_int() else 0
    changes = items_of(reply).map(it => json.parse(it).at("change").text())
    expect count == was.size
    expect count + changes.count(it => it == "gained") - changes.count(it => it == "lost")
      == now.size
  }
}

// Any identifier answers for the one work that it leads to, or else names them all.
fn expect_old_identifiers(number: Int, edition: ModelEdition, route: Str) {
  for at, identifier in edition.identifiers {
    reply = anonymous().get("/works/W{at + 1}/{route}?edition={number}")
    works = edition.holding(identifier.records)
    if works is [only] {
      expect reply.body == anonymous().get("/works/{only}/{route}?edition={number}").body
    } else {
      expect refusal(reply) == "409 several_works"
      expect reply.text_at("message").ends_with(": {works.join(", ")}")
    }
  }

  later = edition.identifiers.size + 1
  expect anonymous().get("/works/W{later}/{route}?edition={number}").status() == 404
}
