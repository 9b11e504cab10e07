// Readers see nothing of the draft.
import server/scenarios { anonymous }
import server/two_worlds
import ../main { with_server }
import ./steps { add_records, decide, log_in, release, retitle }

test "the draft's routes are closed to readers" with scenarios {
  with_server(() => {
    for route in [
      "GET /draft/records",
      "POST /draft/records",
      "GET /draft/records/a",
      "PUT /draft/records/a",
      "DELETE /draft/records/a",
      "GET /draft/suggestions",
      "GET /draft/decisions",
      "POST /draft/decisions",
      "DELETE /draft/decisions/1",
      "GET /draft/preview",
      "GET /draft/citations/a",
      "GET /draft/citation-changes/a",
    ] {
      (method, path) = route.cut(' ')
      expect anonymous().call(method, path else "", "").status() == 401
    }
  })
}

// This runs in two worlds, of which only one has a draft, and fails if a reader can tell which.
test "a reader can't tell what's in the draft" with scenarios {
  two_worlds.run(with_server, worlds => {
    chief = log_in("chief")
    _ = add_records(chief, ["a", "b a", "c b"])
    _ = decide(chief, ["merge a b"])
    release(chief)
    _ = worlds.secretly(owner: chief, outsiders: [anonymous()], () => {
      _ = add_records(chief, ["hidden a c"])
      expect retitle(chief, "a", "Hidden").status() == 201
      expect retitle(chief, "c", "Hidden too").status() == 201
      decide(chief, ["split a", "merge hidden c", "retract b", "distinct a c"])
    })

    worlds.also_get([
      "/records/hidden",
      "/records/a",
      "/records/a?edition=2",
      "/works/W1",
      "/works/W1/history",
      "/works/W3",
      "/works/W3/history",
      "/works/W1/citations",
      "/works/W1/citations?retracted=true",
      "/works/W2/citations",
      "/works/W2/citations?edition=2",
      "/works/W3/citations",
      "/works/W1/citation-changes",
      "/works/W2/citation-changes",
      "/works/W3/citation-changes",
      "/editions/1/decisions",
      "/editions/2/decisions",
      "/editions/2/changes",
    ])
  })
}

test "a reader can't tell what's being prepared for the first edition" with scenarios {
  two_worlds.run(with_server, worlds => {
    chief = log_in("chief")
    _ = worlds.secretly(owner: chief, outsiders: [anonymous()], () => {
      _ = add_records(chief, ["hidden", "fan hidden", "slip"])
      _ = chief.put("/draft/records/fan", `{"key":"fan","kind":"article","title":"Mended"}`)
      _ = chief.delete("/draft/records/slip")
      _ = decide(chief, ["merge hidden fan", "retract hidden"])
      chief.delete("/draft/decisions/1")
    })

    worlds.also_get([
      "/records/hidden",
      "/records/hidden?edition=0",
      "/works?edition=0",
      "/works/W1",
      "/works/W1/citations",
      "/works/W1/citation-changes",
      "/editions/0/decisions",
      "/editions/1/decisions",
      "/editions/1/changes",
    ])
  })
}
