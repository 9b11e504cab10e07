// What readers are told about editions, works and identifiers.
import json
import random
import server/scenarios { anonymous, fill_in_path, served_routes }
import ../main { with_server }
import ../model
import ./random_drafts { release_at_random }
import ./replies { follow, items_of }
import ./steps { add_records, decide, log_in, post_records, release }

test "an old identifier leads through merges and splits to all of its successors" with scenarios {
  with_server(() => {
    chief = log_in("chief")
    _ = add_records(chief, ["a", "b", "c", "d"])
    _ = decide(chief, ["merge b c"])
    release(chief)
    _ = decide(chief, ["merge b a"])
    release(chief)
    expect follow("W1") == "current W1" and follow("W2") == "merged W1"

    _ = decide(chief, ["split c"])
    release(chief)
    expect follow("W1") == "split W4 W5" and follow("W2") == "merged W4 W5"

    _ = decide(chief, ["split b", "merge c d"])
    release(chief)
    expect follow("W1") == "split W3 W6 W7" and follow("W2") == "merged W3 W7"
    expect follow("W5") == "merged W3" and follow("W4") == "split W6 W7"

    // Earlier editions still say what they said.
    reader = anonymous()
    expect follow("W1?edition=3") == "split W4 W5" and follow("W2?edition=1") == "current W2"
    expect reader.get("/works/W1/history").json_at("items.2.leads_to") == `["W4","W5"]`
    expect reader.get("/records/c?edition=2").text_at("work") == "W1"
    expect reader.get("/works?edition=2&limit=1").int_at("next") == 3
    expect reader.get("/works?from=4").text_at("items.0.id") == "W6"
    for path in ["/works/W8", "/works/W4?edition=2", "/works/W1?edition=5", "/works/W8/history"] {
      expect reader.get(path).status() == 404
    }
  })
}

test "an edition reads as it was released, after a later one undoes its merge" with scenarios {
  with_server(() => {
    (chief, reader) = (log_in("chief"), anonymous())
    _ = add_records(chief, ["a", "b"])
    release(chief)
    _ = decide(chief, ["merge a b"])
    release(chief)
    as_released = reader.get("/editions/2/changes")
    _ = decide(chief, ["split b"])
    release(chief)

    changes = reader.get("/editions/2/changes")
    expect changes.body == as_released.body
    expect changes.text_at("items.1.id") == "W2" and changes.text_at("items.1.status") == "merged"
    expect changes.json_at("items.1.leads_to") == `["W1"]`

    for (number, decision) in [(2, 1), (3, 2)] {
      listed = reader.get("/editions/{number}/decisions")
      expect listed.int_at("items.size") == 1 and listed.int_at("items.0.id") == decision
    }

    expect reader.get("/works/W2?edition=2").int_at("edition") == 2
    expect follow("W2?edition=2") == "merged W1"
    expect reader.get("/works/W2").int_at("edition") == 3
    expect follow("W2") == "merged W4"
  })
}

test "a reader sees which decisions raised and lowered a count" with scenarios {
  with_server(() => {
    chief = log_in("chief")
    _ = add_records(chief, ["paper", "typo", "early paper", "final paper", "fan typo"])
    release(chief)
    _ = add_records(chief, ["10.1/new paper"])
    _ = decide(chief, ["merge early final", "merge typo paper", "retract fan"])
    preview = chief.get("/draft/preview")
    release(chief)

    reader = anonymous()
    change = reader.get("/works/W1/history?from=2")
    expect change.json_at("items.0.previous") == `{"id":"W1","citations":2}`
    expect change.json_at("items.0.changes.0") == `{"cause":"new_records","delta":1}`
    expect change.json_at("items.0.changes.1")
      == `{"cause":"decision","delta":-1,"decision":{"id":1,"action":"merge",`
        + `"records":["early","final"],"reason":"Why we merge early final"}}`
    expect change.int_at("items.0.changes.2.delta") == 1
    expect change.int_at("items.0.citations") == 3
    expect change.int_at("items.0.citations_from_retracted") == 1

    expect reader.get("/editions/2/changes").json_at("items") == preview.json_at("changes.items")
    expect reader.get("/editions/1/decisions").int_at("items.size") == 0
    expect reader.get("/editions/2/decisions?from=3").text_at("items.0.action") == "retract"
    expect reader.get("/editions").int_at("items.1.works") == 4
    expect reader.get("/editions/2").int_at("records") == 6
    expect reader.get("/records/10.1%2Fnew").json_at("cites") == `["paper"]`
    expect reader.get("/records/10.1%2Fnew?edition=1").status() == 404
  })
}

test "a work takes its title from its article" with scenarios {
  with_server(() => {
    chief = log_in("chief")
    _ = post_records(chief, [`{"key":"r","kind":"reference","title":"Papr"}`])
    _ = add_records(chief, ["a"])
    _ = decide(chief, ["merge r a"])
    release(chief)
    expect anonymous().get("/works/W1").text_at("works.0.title") == "Paper a"
  })
}

// What each reader's route says of an edition, even about works and records that only come later.
// The routes are the server's own list, so one that's added is covered too.
fn told_about(number: Int) -> List<(Text, Text)> {
  names = List.filled_by(16, at => "W{at + 1}") + List.filled_by(8, at => "r{at}")
  var told = List<(Text, Text)>()
  for (method, pattern) in served_routes() {
    if method != "GET" or pattern.starts_with("/draft/") { continue }
    for path in fill_in_path(pattern.replace(":number", "{number}"), names) {
      reply = anonymous().get("{path}?edition={number}")
      if pattern is "/editions" | "/works/:id/history" {
        // These lists grow with each edition, so only this one's items are kept.
        items = if reply.status() == 404 { [] } else { items_of(reply) }
        own = items.filter(item => json.parse(item).at("edition").int() == number)
        told.push((path, own.join(",")))
      } else {
        told.push((path, "{reply.status()} {reply.body}"))
      }
    }
  }

  told
}

test "what a reader is told about an edition is the same after any later one" (seed: u32)
    with scenarios {
  set_time_limit(5m)
  with_server(() => {
    chief = log_in("chief")
    var rng = random.new(seed), latest = model.empty_edition()
    var as_released = List<List<(Text, Text)>>()
    for number in 1..=4 {
      latest = release_at_random(chief, latest, edit rng)
      for at, then in as_released {
        for line, now in told_about(at + 1) { expect now == then[line] }
      }

      as_released.push(told_about(number))
      expect as_released[number - 1].any(((path, reply)) => {
        path == "/records/r0" and reply.starts_with("200")
      })
    }
  })
}
