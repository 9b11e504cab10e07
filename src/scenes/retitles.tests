// Correcting a released record's title.
import tasks
import server/scenarios { TestClient, anonymous, kill, start }
import ../main { with_server }
import ./replies { changes_in, changes_of, citers_of, follow, items_of, refusal, without_revision }
import ./steps {
  add_curator, add_records, decide, decision_json, log_in, post_decisions, post_records, release,
  retitle, revision_of,
}

// Releases a first edition, in which a, b, m and x are W1 to W4.
fn release_misspelled(chief: TestClient) {
  _ = post_records(chief, [
    `{"key":"a","kind":"article","title":"How trens migrate","cites":["b"]}`,
    `{"key":"b","kind":"article","title":"Seabirds"}`,
    `{"key":"m","kind":"manuscript","title":"Arctic flyways"}`,
    `{"key":"x","kind":"reference","title":"Untitled"}`,
  ])
  release(chief)
}

const first_retitle = `{"id":1,"action":"retitle","records":["a"],"title":"How terns migrate","reason":"Why we retitle a"}`

test "a retitle is listed and released like any other decision" with scenarios {
  with_server(() => {
    (chief, reader) = (log_in("chief"), anonymous())
    release_misspelled(chief)
    drafted = retitle(chief, "a", "How terns migrate")
    expect drafted.status() == 201 and drafted.json_at("ids") == "[1]"
    expect chief.get("/draft/decisions").text_at("items.0.title") == "How terns migrate"

    preview = chief.get("/draft/preview")
    expect preview.int_at("changes.items.size") == 1
    expect preview.text_at("changes.items.0.id") == "W1"
    expect preview.int_at("changes.items.0.citations") == 0
    expect preview.json_at("changes.items.0.changes")
      == `[{"cause":"decision","delta":0,"decision":` + first_retitle + "}]"

    release(chief)
    expect items_of(reader.get("/editions/2/decisions")) == [first_retitle]
    expect reader.get("/editions/2/changes").json_at("items") == preview.json_at("changes.items")
    expect changes_in(changes_of("W2")) == "W2 has 1 in 2, after W2 had 1: "
    corrected = `{"key":"a","kind":"article","title":"How terns migrate"}`
    expect refusal(chief.put("/draft/records/a", corrected)) == "409 released"

    // It may give a record the title that it has.
    expect retitle(chief, "a", "How terns migrate").status() == 201
    expect retitle(chief, "b", "Seabirds").status() == 201
    release(chief)
  })
}

test "a retitle needs one released record and a title, which no other action takes" with scenarios {
  with_server(() => {
    chief = log_in("chief")
    release_misspelled(chief)
    for refused in [
      decide(chief, ["retitle b"]),
      retitle(chief, "b", ""),
      retitle(chief, "b", " "),
      retitle(chief, "b", "t".repeat(2_001)),
      post_decisions(chief, [`{"action":"retitle","records":["b"],"title":null,"reason":"Typo"}`]),
      post_decisions(chief, [`{"action":"retract","records":["b"],"title":null,"reason":"Typo"}`]),
      post_decisions(chief, [decision_json("retract", ["b"], "Gulls")]),
      post_decisions(chief, [decision_json("reinstate", ["b"], "Gulls")]),
      post_decisions(chief, [decision_json("split", ["b"], "Gulls")]),
      post_decisions(chief, [decision_json("merge", ["a", "b"], "Gulls")]),
      post_decisions(chief, [decision_json("distinct", ["a", "b"], "Gulls")]),
    ] {
      expect refusal(refused) == "400 bad_request"
        and refused.text_at("field") == "decisions[0].title"
    }

    expect refusal(post_decisions(chief, [decision_json("retitle", ["a", "b"], "Gulls")]))
      == "400 record_count"
    expect refusal(retitle(chief, "d", "Gulls")) == "400 unknown_record"

    _ = add_records(chief, ["d"])
    early = post_decisions(chief, [
      decision_json("retitle", ["b"], "Gulls"),
      decision_json("retitle", ["d"], "Auks"),
    ])
    expect refusal(early) == "409 not_released" and early.text_at("field") == "decisions[1]"
    expect chief.get("/draft/records/b").text_at("title") == "Seabirds"
    expect chief.get("/draft/decisions").int_at("items.size") == 0
    expect chief.delete("/draft/records/d").status() == 204
    expect retitle(chief, "b", "t".repeat(2_000)).json_at("ids") == "[1]"
  })
}

test "curators see a corrected title at once, and the last one wins" with scenarios {
  with_server(() => {
    (chief, reader) = (log_in("chief"), anonymous())
    release_misspelled(chief)
    _ = retitle(chief, "a", "How terns migrate")
    expect chief.get("/draft/records/a").text_at("title") == "How terns migrate"
    expect chief.get("/draft/preview").text_at("changes.items.0.title") == "How terns migrate"
    citing = chief.get("/draft/citations/b")
    expect citing.text_at("items.0.id") == "W1"
    expect citing.text_at("items.0.title") == "How terns migrate"
    expect reader.get("/records/a").text_at("title") == "How trens migrate"
    expect reader.get("/works/W1").text_at("works.0.title") == "How trens migrate"

    expect retitle(chief, "a", "How Terns Migrate").json_at("ids") == "[2]"
    expect chief.get("/draft/records/a").text_at("title") == "How Terns Migrate"
    expect chief.delete("/draft/decisions/2").status() == 204
    expect chief.get("/draft/records/a").text_at("title") == "How terns migrate"

    // Nothing depends on an earlier retitle, and none is left once they're all withdrawn.
    expect retitle(chief, "a", "Terns").json_at("ids") == "[3]"
    expect chief.delete("/draft/decisions/1").status() == 204
    expect chief.get("/draft/records/a").text_at("title") == "Terns"
    expect chief.delete("/draft/decisions/3").status() == 204
    expect chief.get("/draft/records/a").text_at("title") == "How trens migrate"
  })
}

// The title that readers get for `a`: in its record, in W1, in the works, and in W2's citations.
fn titles_of_a(query: Str = "") -> List<Text> {
  [
    ("/records/a", "title"),
    ("/works/W1", "works.0.title"),
    ("/works", "items.0.title"),
    ("/works/W2/citations", "items.0.title"),
  ].map(((path, field)) => anonymous().get("{path}?{query}").text_at(field))
}

test "a corrected title is released, and stays with its record" with scenarios {
  with_server(() => {
    (chief, reader) = (log_in("chief"), anonymous())
    release_misspelled(chief)
    _ = retitle(chief, "a", "How terns migrate")
    release(chief)
    expect titles_of_a().all(title => title == "How terns migrate")
    expect citers_of("W2") == "W2 has 1 in 2: W1 a>b"

    // The work still shows its article's title.
    _ = decide(chief, ["merge a m"])
    _ = retitle(chief, "m", "Tern flyways")
    release(chief)
    manuscript = reader.get("/records/m")
    expect manuscript.text_at("title") == "Tern flyways" and manuscript.text_at("work") == "W1"
    expect titles_of_a().all(title => title == "How terns migrate")
    changes = reader.get("/editions/3/changes")
    expect changes.text_at("items.0.id") == "W1" and changes.int_at("items.0.changes.size") == 2
    for at, action in ["merge", "retitle"] {
      expect changes.text_at("items.0.changes.{at}.decision.action") == action
      expect changes.int_at("items.0.changes.{at}.delta") == 0
    }

    _ = decide(chief, ["split m"])
    release(chief)
    kill()
    start([])
    expect follow("W1") == "split W5 W6"
    expect reader.get("/works/W1").text_at("works.0.title") == "How terns migrate"
    expect reader.get("/works/W1").text_at("works.1.title") == "Tern flyways"
  })
}

test "an earlier edition keeps the title that it was released with" with scenarios {
  with_server(() => {
    (chief, reader) = (log_in("chief"), anonymous())
    release_misspelled(chief)
    _ = retitle(chief, "a", "How terns migrate")
    release(chief)
    _ = decide(chief, ["merge a m"])
    release(chief)

    // W2 loses W1 and gains a part of it, in the edition that retitles that part again.
    _ = retitle(chief, "a", "Terns")
    _ = decide(chief, ["split m"])
    drafted = chief.get("/draft/citation-changes/b")
    release(chief)
    expect changes_of("W2").body == without_revision(drafted)
    expect changes_in(drafted) == "W2 has 1 in 4, after W2 had 1: W1 lost to W5 W6; W5 gained"
    expect drafted.text_at("items.0.title") == "How terns migrate"
    expect drafted.text_at("items.1.title") == "Terns"

    for at, title in ["How trens migrate", "How terns migrate"] {
      expect titles_of_a("edition={at + 1}").all(shown => shown == title)
      expect reader.get("/editions/{at + 1}/changes").text_at("items.0.title") == title
      expect reader.get("/works/W1/history").text_at("items.{at}.title") == title
    }

    expect changes_of("W2", "edition=1").text_at("items.0.title") == "How trens migrate"
    expect reader.get("/records/a").text_at("title") == "Terns"
  })
}

test "of retitles that race a release, the last wins, and none is released unseen" with scenarios {
  with_server(() => {
    chief = log_in("chief")
    curators = [add_curator(chief, "ann"), add_curator(chief, "bo")]
    release_misspelled(chief)
    _ = retitle(chief, "a", "Previewed")
    previewed = revision_of(chief)
    replies = simulate(only: [], () => {
      tasks.map_index(3, at => if at < 2 {
        retitle(curators[at], "a", "Title {at}")
      } else {
        chief.post("/editions", previewed)
      })
    })

    last = if replies[0].int_at("ids.0") > replies[1].int_at("ids.0") { 0 } else { 1 }
    expect chief.get("/draft/records/a").text_at("title") == "Title {last}"
    released = if replies[2].status() == 201 { "Previewed" } else { "How trens migrate" }
    expect titles_of_a().all(title => title == released)
  })
}

test "suggestions compare a corrected title in place of the old one" with scenarios {
  with_server(() => {
    chief = log_in("chief")
    release_misspelled(chief)
    expect items_of(chief.get("/draft/suggestions")).is_empty()

    // Either the later record or the earlier one may be the one that's retitled.
    (key, title) = each(("x", "Seabirds"), ("b", "Untitled"))
    _ = retitle(chief, key, title)
    found = chief.get("/draft/suggestions")
    expect found.int_at("items.size") == 1 and found.int_at("items.0.matches.size") == 1
    expect found.text_at("items.0.record.key") == "x"
    expect found.text_at("items.0.record.title") == title
    expect found.text_at("items.0.matches.0.record.key") == "b"
    expect found.text_at("items.0.matches.0.record.title") == title
    expect found.int_at("items.0.matches.0.title_percent") == 100
    expect items_of(chief.get("/draft/suggestions?new_only=true")).is_empty()
    _ = chief.delete("/draft/decisions/1")
    expect items_of(chief.get("/draft/suggestions")).is_empty()

    // A released retitle counts too, and the title that it replaced matches nothing.
    _ = retitle(chief, "m", "Paper d")
    release(chief)
    _ = add_records(chief, ["d"])
    expect chief.get("/draft/suggestions").text_at("items.0.matches.0.record.key") == "m"
    _ = chief.put("/draft/records/d", `{"key":"d","kind":"article","title":"Arctic flyways"}`)
    expect items_of(chief.get("/draft/suggestions")).is_empty()
  })
}
