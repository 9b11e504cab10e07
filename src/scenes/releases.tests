// Previewing the draft and releasing it.
import json
import tasks
import server/scenarios { Reply, TestClient, anonymous, kill, start }
import ../main { with_server }
import ./replies { refusal }
import ./steps { add_curator, add_records, decide, log_in, release, revision_of }

test "a preview recounts the citations, and explains each count" with scenarios {
  with_server(() => {
    chief = log_in("chief")
    _ = add_records(chief, ["early", "final early", "x early final", "y final"])
    _ = decide(chief, ["merge early final"])
    expect anonymous().get("/draft/preview").status() == 401

    preview = chief.get("/draft/preview?limit=1")
    expect preview.int_at("works") == 3 and preview.int_at("changes.next") == 2
    expect preview.json_at("changes.items.0.records") == `["early","final"]`
    expect preview.int_at("changes.items.0.citations") == 2
    expect preview.json_at("changes.items.0.changes.0") == `{"cause":"new_records","delta":2}`
    expect preview.int_at("changes.items.0.changes.1.delta") == 0
    expect preview.text_at("changes.items.0.changes.1.decision.reason")
      == "Why we merge early final"
    expect chief.get("/draft/preview?from=3").text_at("changes.items.0.id") == "W3"

    _ = chief.delete("/draft/decisions/1")
    after = chief.get("/draft/preview")
    expect after.int_at("works") == 4 and after.int_at("revision") > preview.int_at("revision")
  })
}

test "only the chief releases, and only the draft that was previewed" with scenarios {
  with_server(() => {
    chief = log_in("chief")
    ann = add_curator(chief, "ann")
    expect refusal(chief.post("/editions", revision_of(chief))) == "409 empty_draft"

    _ = add_records(ann, ["a", "b"])
    previewed = revision_of(chief)
    expect anonymous().post("/editions", previewed).status() == 401
    expect ann.post("/editions", previewed).status() == 403

    _ = decide(ann, ["merge a b"])
    expect refusal(chief.post("/editions", previewed)) == "409 stale_revision"
    previewed_again = revision_of(chief)
    released = chief.post("/editions", previewed_again)
    expect released.int_at("edition") == 1 and released.int_at("works") == 1
    expect refusal(chief.post("/editions", previewed_again)) == "409 stale_revision"

    // The next draft starts empty.
    expect ann.get("/draft/preview").int_at("changes.items.size") == 0
    expect ann.get("/draft/decisions").int_at("items.size") == 0
    expect ann.delete("/draft/decisions/1").status() == 404
  })
}

test "any change to the draft spoils its preview, even one that's then undone" with scenarios {
  with_server(() => {
    chief = log_in("chief")
    _ = add_records(chief, ["a", "b", "c"])
    _ = decide(chief, ["merge a b"])
    previewed = revision_of(chief)
    edited = match each(0..5) {
      0 => add_records(chief, ["d"])
      1 => chief.put("/draft/records/c", `{"key":"c","kind":"article","title":"Unseen"}`)
      2 => chief.delete("/draft/records/c")
      3 => chief.delete("/draft/decisions/1")
      else => {
        _ = decide(chief, ["retract c"])
        chief.delete("/draft/decisions/2")
      }
    }

    expect edited.status() < 300
    expect refusal(chief.post("/editions", previewed)) == "409 stale_revision"
    expect refusal(chief.post("/editions", `{"revision":99}`)) == "409 stale_revision"
    expect anonymous().get("/editions").int_at("items.size") == 0
    release(chief)
  })
}

test "a decision that races a release is never released unseen" with scenarios {
  with_server(() => {
    chief = log_in("chief")
    ann = add_curator(chief, "ann")
    _ = add_records(ann, ["a", "b"])
    previewed = revision_of(chief)
    replies = simulate(only: [], () => {
      tasks.map_index(3, at => if at == 0 {
        decide(ann, ["merge a b"])
      } else {
        chief.post("/editions", previewed)
      })
    })

    releases = replies[1..].filter(reply => reply.status() == 201)
    expect replies[0].status() == 201 and releases.size <= 1
    expect releases.all(reply => reply.int_at("works") == 2)
    expect ann.get("/draft/decisions").int_at("items.size") == 1
  })
}

test "whatever fails, an edition is released whole and only once" with scenarios {
  with_server(() => {
    chief = log_in("chief")
    _ = add_records(chief, ["a", "b", "c a b"])
    _ = decide(chief, ["merge a b"])
    (previewed, keyed) = (revision_of(chief), chief.with_header("idempotency-key", "first"))
    reply = simulate(() => keyed.post("/editions", previewed))

    editions = anonymous().get("/editions").int_at("items.size")
    if reply.end is :status(201) { expect editions == 1 }
    expect anonymous().get("/works").int_at("items.size") == 2 * editions

    // A chief who got no reply can't tell if it was released, and tries again.
    expect keyed.post("/editions", previewed).int_at("edition") == 1
    expect anonymous().get("/works/W1").int_at("works.0.citations") == 1
  })
}

fn release_with_note(chief: TestClient, note: Str) -> Reply {
  revision = chief.get("/draft/preview").int_at("revision")
  chief.post("/editions", json.object().put("revision", revision).put("note", note).finish())
}

test "an edition keeps its note, which may be left out but not be too long" with scenarios {
  with_server(() => {
    chief = log_in("chief")
    _ = add_records(chief, ["a"])
    too_long = release_with_note(chief, "n".repeat(10_001))
    expect too_long.status() == 400 and too_long.text_at("field") == "note"
    expect anonymous().get("/editions").int_at("items.size") == 0
    expect release_with_note(chief, "First import").status() == 201
    _ = add_records(chief, ["b"])
    release(chief)

    kill()
    start([])
    editions = json.parse(anonymous().get("/editions").body)
    expect editions.at("items").list(item => item.at("note").text()) == ["First import", ""]
  })
}
