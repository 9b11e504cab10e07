// Adding records to the draft, correcting them and withdrawing them.
import server/scenarios { TestClient, anonymous, kill, start }
import ../main { with_server }
import ./replies { refusal }
import ./steps { add_records, decide, log_in, release }

test "a batch of records is saved whole or not at all, and survives a crash" with scenarios {
  with_server(() => {
    chief = log_in("chief")
    expect add_records(anonymous(), ["a"]).status() == 401

    unknown = add_records(chief, ["a", "b a missing"])
    expect refusal(unknown) == "400 unknown_record"
    expect unknown.text_at("field") == "records[1].cites[1]"
    expect refusal(add_records(chief, ["a", "a"])) == "409 key_taken"
    expect add_records(chief, ["a b", "b a"]).int_at("added") == 2

    kill()
    start([])
    expect refusal(add_records(chief, ["b"])) == "409 key_taken"
    expect add_records(chief, ["c a b"]).status() == 201
  })
}

test "a repeated import gets the first reply, and is drafted once" with scenarios {
  with_server(() => {
    chief = log_in("chief")
    keyed = chief.with_header("idempotency-key", "import a")
    for _ in 0..2 {
      reply = add_records(keyed, ["a"])
      expect reply.status() == 201 and reply.int_at("added") == 1
    }

    expect chief.get("/draft/preview").int_at("revision") == 1
  })
}

test "a record cites each key once, and a key's case matters" with scenarios {
  with_server(() => {
    chief = log_in("chief")
    _ = add_records(chief, ["a", "A", "b A a A"])
    before = chief.get("/draft/records/b")
    expect before.json_at("cites") == `["A","a"]`

    corrected = `{"key":"b","kind":"article","title":"Mended","cites":["a","B"]}`
    unknown = chief.put("/draft/records/b", corrected)
    expect refusal(unknown) == "400 unknown_record" and unknown.text_at("field") == "cites[1]"
    expect chief.get("/draft/records/b").body == before.body
  })
}

test "a page's limit is 1 to 1,000" with scenarios {
  with_server(() => {
    chief = log_in("chief")
    _ = add_records(chief, ["a", "A", "b A a A"])
    for (limit, status) in [(0, 400), (1, 200), (1_000, 200), (1_001, 400)] {
      expect chief.get("/draft/records?limit={limit}").status() == status
    }
  })
}

test "a record can be corrected or withdrawn until it's released" with scenarios {
  with_server(() => {
    chief = log_in("chief")
    _ = add_records(chief, ["slip slip", "a slip", "b a", "c"])
    _ = decide(chief, ["merge b a", "distinct c a"])
    expect refusal(chief.delete("/draft/records/slip")) == "409 depended_on"
    expect refusal(chief.delete("/draft/records/c")) == "409 depended_on"

    corrected = `{"key":"a","kind":"manuscript","title":"Mended","cites":["c"]}`
    expect refusal(chief.put("/draft/records/b", corrected)) == "400 other_key"
    expect chief.put("/draft/records/a", corrected).status() == 204
    expect chief.delete("/draft/records/slip").status() == 204
    expect chief.get("/draft/records").text_at("items.0.title") == "Mended"
    shown = chief.get("/draft/records/a")
    expect shown.json_at("work_records") == `["a","b"]`
      and shown.json_at("distinct_from") == `["c"]`

    release(chief)
    expect anonymous().get("/works").int_at("items.size") == 2
    expect anonymous().get("/works/W2").int_at("works.0.citations") == 1
    expect refusal(chief.put("/draft/records/a", corrected)) == "409 released"
    expect refusal(chief.delete("/draft/records/b")) == "409 released"
    expect chief.get("/draft/records").int_at("items.size") == 0
  })
}

test "a key that looks like a relative path is refused" with scenarios {
  with_server(() => {
    refused = add_records(log_in("chief"), ["papers/../1"])
    expect refused.status() == 400 and refused.text_at("field") == "records[0].key"
  })
}

// Adds a record, and then names it in a path. Returns false if its key is refused.
fn takes_key(chief: TestClient, key: Str) -> Bool {
  added = add_records(chief, [key])
  if added.status() == 400 { return false }

  expect added.status() == 201
  path = "/draft/records/{key.percent_encode()}"
  expect chief.get(path).text_at("key") == key
  expect chief.delete(path).status() == 204
  true
}

test "a path can name every key that's accepted" with scenarios {
  set_time_limit(2m)
  with_server(() => {
    chief = log_in("chief")
    expect takes_key(chief, "10.1002/(SICI)1097-0258(19980815/30)17:15/16<1661::AID>3.0.CO;2-2")
    expect takes_key(chief, "https://example.org/a..b/.../.c?d=1#e.")

    pieces = ["", "b", ".", "..", "/", "\\", ";", "?", "%2F"]
    for first in pieces {
      for second in pieces {
        for third in pieces {
          key = "a{first}{second}{third}"
          expect takes_key(chief, key) or key.contains(".")
        }
      }
    }
  })
}
