// These tests run the real server on a simulated network, disk and clock.
import json
import random
import tasks
import server/access_test { Customer }
import server/request_search
import server/scenarios {
  Reply, TestClient, anonymous, as_user, becomes_true, fill_in_path, kill, run_command,
  served_routes, set_disk_fault, start,
}
import ./model { Model, ModelDecision, ModelEdition }
import ./scenes/replies {
  changes_in, changes_of, citers_in, citers_of, contents, drafted_work, follow, heading_of,
  items_of, refusal, without_revision,
}
import ./scenes/steps {
  add_curator, add_records, credentials, decide, decision_json, dependent_of, log_in,
  post_decisions, post_records, release, retitle, revision_of,
}

pub fn with_server(scene: fn()) {
  scenarios.run(main, settings: ["CHIEF_NAME=chief", "CHIEF_PASSWORD=chief password"], scene)
}

// Runs a scene that starts the server itself.
pub fn before_first_start(scene: fn()) { scenarios.run(main, autostart: false, scene) }

// Adds a chief beside any others, as a start did before it replaced them.
fn older_build(_program: Str) -> u8 {
  {
    with saved_state.Store = database.open() {
      members.add_admin_from_env("CHIEF_NAME", "CHIEF_PASSWORD", database, role: chief_role)
    }
  } catch _ {
    return 1
  }

  0
}

// Runs a scene on data that already has these chiefs.
pub fn with_chiefs(names: [Text], scene: fn()) {
  scenarios.run(main, autostart: false, other_programs: older_build, () => {
    for name in names {
      settings = "DATA=data CHIEF_NAME={name} CHIEF_PASSWORD='{name} password'"
      expect run_command(settings, program: "older").exit_code == 0
    }

    start([])
    scene()
  })
}

// The ticket's first edition, in which a, m, p, q, r and s are W1 to W6.
fn release_six_papers(chief: TestClient) {
  _ = add_records(chief, ["a", "m a", "p a", "q m a", "r m", "s a"])
  manuscript = `{"key":"m","kind":"manuscript","title":"Paper m","cites":["a"]}`
  expect chief.put("/draft/records/m", manuscript).status() == 204
  release(chief)
}

fn draft_second_edition(chief: TestClient) {
  _ = add_records(chief, ["t m"])
  expect decide(chief, ["merge a m", "merge p s", "retract q"]).status() == 201
}

test "a reader sees which works make up a count" with scenarios {
  with_server(() => {
    (chief, reader) = (log_in("chief"), anonymous())
    expect reader.get("/works/W1/citations").status() == 404
    release_six_papers(chief)
    first = reader.get("/works/W1/citations")
    expect citers_in(first) == "W1 has 4 in 1: W2 m>a; W3 p>a; W4 q>a; W6 s>a"
    expect first.json_at("items.0")
      == `{"id":"W2","title":"Paper m","retracted":false,"citing_records":["m"],"cited_records":["a"]}`
    expect reader.get("/works/W1/citations?limit=3").int_at("next") == 6
    expect citers_of("W1", "from=6") == "W1 has 4 in 1: W6 s>a"
    expect citers_of("W2") == "W2 has 2 in 1: W4 q>m; W5 r>m"
    expect reader.get("/works/W3/citations").body
      == `{"work":"W3","edition":1,"citations":0,"items":[],"next":null}`

    draft_second_edition(chief)
    expect reader.get("/works/W1/citations").body == first.body
    for path in [
      "W7/citations", "W01/citations", "W1/citations?edition=2", "W1/citations?edition=0",
    ] {
      expect reader.get("/works/{path}").status() == 404
    }

    release(chief)
    second = "W1 has 4 in 2: W3 p,s>a; W4 retracted q>a,m; W5 r>m; W7 t>m"
    expect citers_of("W1") == second and citers_of("W2") == second
    expect reader.get("/works/W7/citations?edition=1").status() == 404
    expect citers_of("W1", "retracted=true") == "W1 has 4 in 2: W4 retracted q>a,m"
    page = reader.get("/works/W1/citations?retracted=false&limit=1")
    expect citers_in(page) == "W1 has 4 in 2: W3 p,s>a"
    expect citers_of("W1", "retracted=false&limit=1&from={page.int_at("next")}")
      == "W1 has 4 in 2: W5 r>m"
    for value in ["maybe", "", "1", "0", "on", "TRUE"] {
      expect reader.get("/works/W1/citations?retracted={value}").status() == 400
    }

    _ = decide(chief, ["split m", "reinstate q"])
    release(chief)
    several = reader.get("/works/W1/citations")
    expect refusal(several) == "409 several_works"
    expect several.text_at("message") == "this identifier leads to several works: W8, W9"
    expect citers_of("W8") == "W8 has 3 in 3: W3 p,s>a; W4 q>a; W9 m>a"
    expect citers_of("W2") == "W9 has 3 in 3: W4 q>m; W5 r>m; W7 t>m"

    // The lists don't depend on anything that a start has to save.
    kill()
    if each(false, true) { set_disk_fault(:full, optional: true) }
    start([])
    expect reader.get("/works/W1/citations?edition=1").body == first.body
    expect citers_of("W1", "edition=2") == second
    expect citers_of("W9") == "W9 has 3 in 3: W4 q>m; W5 r>m; W7 t>m"
  })
}

const second_changes =
  "W1 has 4 in 2, after W1 had 4: W2 lost to W1; W4 retracted; W5 gained; W6 lost to W3; W7 gained"

test "a reader sees which works changed a count" with scenarios {
  with_server(() => {
    chief = log_in("chief")
    expect changes_of("W1").status() == 404
    release_six_papers(chief)
    first = changes_of("W1")
    expect changes_in(first) == "W1 has 4 in 1: W2 gained; W3 gained; W4 gained; W6 gained"
    expect not first.body.contains("previous")

    draft_second_edition(chief)
    expect changes_of("W1").body == first.body
    expect changes_of("W7").status() == 404 and changes_of("W1", "edition=2").status() == 404

    release(chief)
    second = changes_of("W1")
    expect changes_in(second) == second_changes and changes_of("W2").body == second.body

    _ = decide(chief, ["split m", "reinstate q"])
    release(chief)
    expect refusal(changes_of("W1")) == "409 several_works"
    expect changes_of("W1").text_at("message").ends_with("W8, W9")
    (article, manuscript) = (changes_of("W8"), changes_of("W9"))
    expect changes_in(article)
      == "W8 has 3 in 3, after W1 had 4: W4 reinstated; W5 lost to W5; W7 lost to W7; W9 gained"
    expect changes_in(manuscript) == "W9 has 3 in 3, after W1 had 4: W3 lost to W3; W4 reinstated"
    expect citers_in(manuscript) == "W9 has 3 in 3: W3 p,s>a; W4 q>m"
    expect changes_of("W2").body == manuscript.body

    // W9's list changes, though its count and its history don't.
    _ = decide(chief, ["merge p r"])
    release(chief)
    expect anonymous().get("/works/W9/history?from=4").int_at("items.size") == 0
    expect changes_in(changes_of("W9")) == "W9 has 3 in 4, after W9 had 3: W3 gained; W5 lost to W3"
    expect citers_in(changes_of("W9")) == "W9 has 3 in 4: W3 r>m; W5 r>m"
    expect changes_in(changes_of("W8")) == "W8 has 3 in 4, after W8 had 3: "

    kill()
    start([])
    expect changes_of("W1", "edition=1").body == first.body
    expect changes_of(each("W1", "W2"), "edition=2").body == second.body
    expect refusal(changes_of("W1", "edition=3")) == "409 several_works"
    expect changes_of("W8", "edition=3").body == article.body
    expect changes_of("W9", "edition=3").body == manuscript.body
    expect changes_in(chief.get("/draft/citation-changes/m")) == "W9 has 3 in 5, after W9 had 3: "
  })
}

test "a curator sees the lists that a release would make" with scenarios {
  with_server(() => {
    chief = log_in("chief")
    ann = add_curator(chief, "ann")
    release_six_papers(chief)
    draft_second_edition(chief)
    for route in ["citations", "citation-changes"] {
      expect anonymous().get("/draft/{route}/m").status() == 401
      expect ann.get("/draft/{route}/nothing").status() == 404
      expect ann.get("/draft/{route}/m").int_at("revision")
        == ann.get("/draft/preview").int_at("revision")
    }

    (list, changes) = (ann.get("/draft/citations/m"), ann.get("/draft/citation-changes/m"))
    expect citers_in(list) == "W1 has 4 in 2: W3 p,s>a; W4 retracted q>a,m; W5 r>m; W7 t>m"
    expect changes_in(changes) == second_changes
    expect citers_in(ann.get("/draft/citations/t")) == "W7 has 0 in 2: "
    expect changes_in(ann.get("/draft/citation-changes/t")) == "W7 has 0 in 2: "
    expect citers_in(ann.get("/draft/citations/a?retracted=true"))
      == "W1 has 4 in 2: W4 retracted q>a,m"
    expect ann.get("/draft/citations/a?retracted=maybe").status() == 400

    release(chief)
    for id in ["W1", "W2"] {
      expect anonymous().get("/works/{id}/citations").body == without_revision(list)
      expect changes_of(id).body == without_revision(changes)
    }
  })
}

test "the lists follow a record that's corrected or withdrawn" with scenarios {
  with_server(() => {
    chief = log_in("chief")
    _ = add_records(chief, ["10.1/a", "slip 10.1/a", "b 10.1/a", "c"])
    path = "/draft/citations/10.1%2Fa"
    expect citers_in(chief.get(path)) == "W1 has 2 in 1: W2 slip>10.1/a; W3 b>10.1/a"

    _ = chief.delete("/draft/records/slip")
    _ = chief.put("/draft/records/b", `{"key":"b","kind":"article","title":"B"}`)
    _ = chief.put("/draft/records/c", `{"key":"c","kind":"article","title":"C","cites":["10.1/a"]}`)
    expect citers_in(chief.get(path)) == "W1 has 1 in 1: W3 c>10.1/a"
    expect changes_in(chief.get("/draft/citation-changes/10.1%2Fa")) == "W1 has 1 in 1: W3 gained"
    release(chief)
    expect citers_of("W1") == "W1 has 1 in 1: W3 c>10.1/a"
  })
}

test "a list that races a release is of one edition or the other" with scenarios {
  with_server(() => {
    chief = log_in("chief")
    release_six_papers(chief)
    draft_second_edition(chief)
    (before, drafted) = (citers_of("W1"), citers_in(chief.get("/draft/citations/a")))
    previewed = revision_of(chief)
    replies = simulate(only: [], () => {
      tasks.map_index(3, at => match at {
        0 => chief.post("/editions", previewed)
        1 => anonymous().get("/works/W1/citations")
        else => chief.get("/draft/citation-changes/a")
      })
    })

    expect replies[0].status() == 201
    expect citers_in(replies[1]) == before or citers_in(replies[1]) == drafted
    expect changes_in(replies[2]) == second_changes
      or changes_in(replies[2]) == "W1 has 4 in 3, after W1 had 4: "
  })
}

test "a work that takes in an older record is still compared with itself" with scenarios {
  with_server(() => {
    chief = log_in("chief")
    _ = add_records(chief, ["a", "b", "c", "x a", "y c"])
    _ = decide(chief, ["merge a b"])
    release(chief)
    _ = decide(chief, ["split a", "merge a c"])
    release(chief)
    expect changes_in(changes_of("W2")) == "W2 has 2 in 2, after W2 had 1: W3 gained"
    expect changes_in(changes_of("W5")) == "W5 has 0 in 2, after W1 had 1: W3 lost to W3"
  })
}

test "a citing work has the title and year that it had in that edition" with scenarios {
  with_server(() => {
    chief = log_in("chief")
    _ = add_records(chief, ["a"])
    _ = post_records(chief, [
      `{"key":"typo","kind":"reference","title":"Trens","cites":["a"]}`,
      `{"key":"early","kind":"manuscript","title":"On terns","year":2019}`,
      `{"key":"final","kind":"article","title":"Terns","year":2021}`,
      `{"key":"reprint","kind":"article","title":"Terns again","year":2022}`,
    ])
    _ = decide(chief, ["merge typo early"])
    release(chief)
    _ = decide(chief, ["merge reprint typo", "merge final typo"])
    release(chief)

    for (number, title, year) in [(1, "On terns", 2019), (2, "Terns", 2021)] {
      page = anonymous().get("/works/W1/citations?edition={number}")
      expect page.text_at("items.0.title") == title and page.int_at("items.0.year") == year
      expect page.json_at("items.0.citing_records") == `["typo"]`
    }
  })
}

// The ticket's first edition, in which a, b, m and x are W1 to W4.
fn release_misspelled(chief: TestClient) {
  _ = post_records(chief, [
    `{"key":"a","kind":"article","title":"How trens migrate","cites":["b"]}`,
    `{"key":"b","kind":"article","title":"Seabirds"}`,
    `{"key":"m","kind":"manuscript","title":"Arctic flyways"}`,
    `{"key":"x","kind":"reference","title":"Untitled"}`,
  ])
  release(chief)
}

const first_retitle = `{"id":1,"action":"retitle","records":["a"],"title":"How terns migrate","reason":"Why we retitle a"}`

test "a retitle is listed and released like any other decision" with scenarios {
  with_server(() => {
    (chief, reader) = (log_in("chief"), anonymous())
    release_misspelled(chief)
    drafted = retitle(chief, "a", "How terns migrate")
    expect drafted.status() == 201 and drafted.json_at("ids") == "[1]"
    expect chief.get("/draft/decisions").text_at("items.0.title") == "How terns migrate"

    preview = chief.get("/draft/preview")
    expect preview.int_at("changes.items.size") == 1
    expect preview.text_at("changes.items.0.id") == "W1"
    expect preview.int_at("changes.items.0.citations") == 0
    expect preview.json_at("changes.items.0.changes")
      == `[{"cause":"decision","delta":0,"decision":` + first_retitle + "}]"

    release(chief)
    expect items_of(reader.get("/editions/2/decisions")) == [first_retitle]
    expect reader.get("/editions/2/changes").json_at("items") == preview.json_at("changes.items")
    expect changes_in(changes_of("W2")) == "W2 has 1 in 2, after W2 had 1: "
    corrected = `{"key":"a","kind":"article","title":"How terns migrate"}`
    expect refusal(chief.put("/draft/records/a", corrected)) == "409 released"

    // It may give a record the title that it has.
    expect retitle(chief, "a", "How terns migrate").status() == 201
    expect retitle(chief, "b", "Seabirds").status() == 201
    release(chief)
  })
}

test "a retitle needs one released record and a title, which no other action takes" with scenarios {
  with_server(() => {
    chief = log_in("chief")
    release_misspelled(chief)
    for refused in [
      decide(chief, ["retitle b"]),
      retitle(chief, "b", ""),
      retitle(chief, "b", " "),
      retitle(chief, "b", "t".repeat(2_001)),
      post_decisions(chief, [`{"action":"retitle","records":["b"],"title":null,"reason":"Typo"}`]),
      post_decisions(chief, [`{"action":"retract","records":["b"],"title":null,"reason":"Typo"}`]),
      post_decisions(chief, [decision_json("retract", ["b"], "Gulls")]),
      post_decisions(chief, [decision_json("reinstate", ["b"], "Gulls")]),
      post_decisions(chief, [decision_json("split", ["b"], "Gulls")]),
      post_decisions(chief, [decision_json("merge", ["a", "b"], "Gulls")]),
      post_decisions(chief, [decision_json("distinct", ["a", "b"], "Gulls")]),
    ] {
      expect refusal(refused) == "400 bad_request"
        and refused.text_at("field") == "decisions[0].title"
    }

    expect refusal(post_decisions(chief, [decision_json("retitle", ["a", "b"], "Gulls")]))
      == "400 record_count"
    expect refusal(retitle(chief, "d", "Gulls")) == "400 unknown_record"

    _ = add_records(chief, ["d"])
    early = post_decisions(chief, [
      decision_json("retitle", ["b"], "Gulls"),
      decision_json("retitle", ["d"], "Auks"),
    ])
    expect refusal(early) == "409 not_released" and early.text_at("field") == "decisions[1]"
    expect chief.get("/draft/records/b").text_at("title") == "Seabirds"
    expect chief.get("/draft/decisions").int_at("items.size") == 0
    expect chief.delete("/draft/records/d").status() == 204
    expect retitle(chief, "b", "t".repeat(2_000)).json_at("ids") == "[1]"
  })
}

test "curators see a corrected title at once, and the last one wins" with scenarios {
  with_server(() => {
    (chief, reader) = (log_in("chief"), anonymous())
    release_misspelled(chief)
    _ = retitle(chief, "a", "How terns migrate")
    expect chief.get("/draft/records/a").text_at("title") == "How terns migrate"
    expect chief.get("/draft/preview").text_at("changes.items.0.title") == "How terns migrate"
    citing = chief.get("/draft/citations/b")
    expect citing.text_at("items.0.id") == "W1"
    expect citing.text_at("items.0.title") == "How terns migrate"
    expect reader.get("/records/a").text_at("title") == "How trens migrate"
    expect reader.get("/works/W1").text_at("works.0.title") == "How trens migrate"

    expect retitle(chief, "a", "How Terns Migrate").json_at("ids") == "[2]"
    expect chief.get("/draft/records/a").text_at("title") == "How Terns Migrate"
    expect chief.delete("/draft/decisions/2").status() == 204
    expect chief.get("/draft/records/a").text_at("title") == "How terns migrate"

    // Nothing depends on an earlier retitle, and none is left once they're all withdrawn.
    expect retitle(chief, "a", "Terns").json_at("ids") == "[3]"
    expect chief.delete("/draft/decisions/1").status() == 204
    expect chief.get("/draft/records/a").text_at("title") == "Terns"
    expect chief.delete("/draft/decisions/3").status() == 204
    expect chief.get("/draft/records/a").text_at("title") == "How trens migrate"
  })
}

// The title that readers get for `a`: in its record, in W1, in the works, and in W2's citations.
fn titles_of_a(query: Str = "") -> List<Text> {
  [
    ("/records/a", "title"),
    ("/works/W1", "works.0.title"),
    ("/works", "items.0.title"),
    ("/works/W2/citations", "items.0.title"),
  ].map(((path, field)) => anonymous().get("{path}?{query}").text_at(field))
}

test "a corrected title is released, and stays with its record" with scenarios {
  with_server(() => {
    (chief, reader) = (log_in("chief"), anonymous())
    release_misspelled(chief)
    _ = retitle(chief, "a", "How terns migrate")
    release(chief)
    expect titles_of_a().all(title => title == "How terns migrate")
    expect citers_of("W2") == "W2 has 1 in 2: W1 a>b"

    // The work still shows its article's title.
    _ = decide(chief, ["merge a m"])
    _ = retitle(chief, "m", "Tern flyways")
    release(chief)
    manuscript = reader.get("/records/m")
    expect manuscript.text_at("title") == "Tern flyways" and manuscript.text_at("work") == "W1"
    expect titles_of_a().all(title => title == "How terns migrate")
    changes = reader.get("/editions/3/changes")
    expect changes.text_at("items.0.id") == "W1" and changes.int_at("items.0.changes.size") == 2
    for at, action in ["merge", "retitle"] {
      expect changes.text_at("items.0.changes.{at}.decision.action") == action
      expect changes.int_at("items.0.changes.{at}.delta") == 0
    }

    _ = decide(chief, ["split m"])
    release(chief)
    kill()
    start([])
    expect follow("W1") == "split W5 W6"
    expect reader.get("/works/W1").text_at("works.0.title") == "How terns migrate"
    expect reader.get("/works/W1").text_at("works.1.title") == "Tern flyways"
  })
}

test "an earlier edition keeps the title that it was released with" with scenarios {
  with_server(() => {
    (chief, reader) = (log_in("chief"), anonymous())
    release_misspelled(chief)
    _ = retitle(chief, "a", "How terns migrate")
    release(chief)
    _ = decide(chief, ["merge a m"])
    release(chief)

    // W2 loses W1 and gains a part of it, in the edition that retitles that part again.
    _ = retitle(chief, "a", "Terns")
    _ = decide(chief, ["split m"])
    drafted = chief.get("/draft/citation-changes/b")
    release(chief)
    expect changes_of("W2").body == without_revision(drafted)
    expect changes_in(drafted) == "W2 has 1 in 4, after W2 had 1: W1 lost to W5 W6; W5 gained"
    expect drafted.text_at("items.0.title") == "How terns migrate"
    expect drafted.text_at("items.1.title") == "Terns"

    for at, title in ["How trens migrate", "How terns migrate"] {
      expect titles_of_a("edition={at + 1}").all(shown => shown == title)
      expect reader.get("/editions/{at + 1}/changes").text_at("items.0.title") == title
      expect reader.get("/works/W1/history").text_at("items.{at}.title") == title
    }

    expect changes_of("W2", "edition=1").text_at("items.0.title") == "How trens migrate"
    expect reader.get("/records/a").text_at("title") == "Terns"
  })
}

test "of retitles that race a release, the last wins, and none is released unseen" with scenarios {
  with_server(() => {
    chief = log_in("chief")
    curators = [add_curator(chief, "ann"), add_curator(chief, "bo")]
    release_misspelled(chief)
    _ = retitle(chief, "a", "Previewed")
    previewed = revision_of(chief)
    replies = simulate(only: [], () => {
      tasks.map_index(3, at => if at < 2 {
        retitle(curators[at], "a", "Title {at}")
      } else {
        chief.post("/editions", previewed)
      })
    })

    last = if replies[0].int_at("ids.0") > replies[1].int_at("ids.0") { 0 } else { 1 }
    expect chief.get("/draft/records/a").text_at("title") == "Title {last}"
    released = if replies[2].status() == 201 { "Previewed" } else { "How trens migrate" }
    expect titles_of_a().all(title => title == released)
  })
}

test "suggestions compare a corrected title in place of the old one" with scenarios {
  with_server(() => {
    chief = log_in("chief")
    release_misspelled(chief)
    expect items_of(chief.get("/draft/suggestions")).is_empty()

    // Either the later record or the earlier one may be the one that's retitled.
    (key, title) = each(("x", "Seabirds"), ("b", "Untitled"))
    _ = retitle(chief, key, title)
    found = chief.get("/draft/suggestions")
    expect found.int_at("items.size") == 1 and found.int_at("items.0.matches.size") == 1
    expect found.text_at("items.0.record.key") == "x"
    expect found.text_at("items.0.record.title") == title
    expect found.text_at("items.0.matches.0.record.key") == "b"
    expect found.text_at("items.0.matches.0.record.title") == title
    expect found.int_at("items.0.matches.0.title_percent") == 100
    expect items_of(chief.get("/draft/suggestions?new_only=true")).is_empty()
    _ = chief.delete("/draft/decisions/1")
    expect items_of(chief.get("/draft/suggestions")).is_empty()

    // A released retitle counts too, and the title that it replaced matches nothing.
    _ = retitle(chief, "m", "Paper d")
    release(chief)
    _ = add_records(chief, ["d"])
    expect chief.get("/draft/suggestions").text_at("items.0.matches.0.record.key") == "m"
    _ = chief.put("/draft/records/d", `{"key":"d","kind":"article","title":"Arctic flyways"}`)
    expect items_of(chief.get("/draft/suggestions")).is_empty()
  })
}

// Takes one curator's records through every route, for the next test to copy and vary.
fn set_up_curator(name: Str) -> Customer {
  chief = log_in("chief")
  (curator, spare) = (add_curator(chief, name), add_curator(chief, "{name}spare"))
  (a, b, c, d) = ("{name}a", "{name}b", "{name}c", "{name}d")
  _ = add_records(curator, [a, "{b} {a}", "{c} {a} {b}"])
  _ = decide(curator, ["merge {a} {b}", "distinct {a} {c}"])
  release(chief)
  _ = add_records(curator, ["{d} {a}", "{name}e"])
  _ = curator.put("/draft/records/{d}", `{"kind":"article","title":"T","key":"` + d + `"}`)
  _ = decide(curator, ["split {b}", "merge {b} {c}", "retract {a}"])
  _ = retitle(curator, a, "Mended")
  for path in ["/works/W1", "/works/W1/history", "/records/{a}", "/draft/records/{a}"] {
    _ = curator.get(path)
  }

  for route in ["citations", "citation-changes"] {
    _ = curator.get("/works/W1/{route}")
    _ = curator.get("/draft/{route}/{a}")
  }

  Customer {
    people: [curator],
    staff: [chief],
    leavers: [(spare, chief.new_request("DELETE", "/curators/{name}spare", ""))],
  }
}

// This sends thousands of generated requests, and fails if one breaks a rule in state.stet, causes
// a panic or gets a 500.
test "no sequence of requests breaks a rule" (seed: request_search.Seed) with scenarios {
  set_time_limit(5m)
  request_search.run(with_server, seed, set_up_curator)
}

fn keys(records: [Int]) -> List<Text> { records.map(record => "r{record}") }

// Readers then get just the lists that the draft showed for these records.
fn release_as_previewed(chief: TestClient, records: [Text]) {
  var previewed = List<(Text, Text, Text, Text)>()
  for key in records {
    for (route, query) in [
      ("citations", ""),
      ("citations", "retracted=false&from=3&limit=1"),
      ("citation-changes", ""),
      ("citation-changes", "from=3&limit=1"),
    ] {
      reply = chief.get("/draft/{route}/{key}?{query}")
      previewed.push((key, route, query, without_revision(reply)))
    }
  }

  release(chief)
  for (key, route, query, body) in previewed {
    id = anonymous().get("/records/{key}").text_at("work")
    expect anonymous().get("/works/{id}/{route}?{query}").body == body
  }
}

// Adds some records that cite at random, drafts random decisions, and releases them. The server has
// to accept just the decisions that the model does.
fn release_at_random(
  chief: TestClient,
  earlier: ModelEdition,
  edit rng: random.Rng,
) -> ModelEdition {
  var start = Model { ..earlier.model(), released: earlier.model().cites.size }
  var lines = List<Text>()
  size = start.cites.size + if start.cites.is_empty() { 5 } else { 1 }
  for record in start.cites.size..size {
    cites = List.filled_by(rng.below(4), _ => Int(rng.below(size)))
    lines.push(keys([Int(record)] + cites).join(" "))
    start.add("Paper r{record}", cites)
  }

  expect add_records(chief, lines.map(line => line[..])).status() == 201

  var steps: List<Model> = [start], decisions = List<ModelDecision>()
  actions = [
    "merge", "merge", "merge", "split", "split", "split", "distinct", "retract", "reinstate",
    "retitle", "retitle", "retitle",
  ]
  for _ in 0..rng.below(12) {
    action = actions[rng.below(actions.size)]
    count = match action {
      "merge" | "distinct" => 2
      "split" => 1 + rng.below(2)
      else => 1
    }

    records = List.filled_by(count, _ => Int(rng.below(size)))
    title: Text? = if action == "retitle" { "Title {rng.below(100)}" } else { none }
    reply = post_decisions(chief, [decision_json(action, keys(records), title)])
    next = steps[steps.size - 1].after(action, records, title else "")
    expect reply.status() == if next is none { 409 } else { 201 }
    steps.push(next else continue)
    decisions.push(ModelDecision { id: reply.int_at("ids.0"), action, records, title })
  }

  release_as_previewed(chief, keys(List.filled_by(size, record => Int(record))))
  identifiers = model.next_identifiers(earlier.identifiers, steps[steps.size - 1])
  ModelEdition { steps, decisions, identifiers }
}

// Tries random decisions, mostly merges and splits, and drafts those that the model allows.
fn draft_regroupings(chief: TestClient, start: Model, edit rng: random.Rng) -> List<ModelDecision> {
  actions = [
    "merge", "merge", "merge", "split", "split", "split", "distinct", "retract", "reinstate",
  ]
  var now = copy start, draft = List<ModelDecision>()
  for _ in 0..20 {
    action = actions[rng.below(actions.size)]
    count = match action {
      "merge" | "distinct" => 2
      "split" => 1 + rng.below(2)
      else => 1
    }

    records = List.filled_by(count, _ => Int(rng.below(start.cites.size)))
    now = now.after(action, records, "") else continue
    id = post_decisions(chief, [decision_json(action, keys(records))]).int_at("ids.0")
    draft.push(ModelDecision { id, action, records, title: none })
  }

  draft
}

test "a withdrawal is refused just when a later decision depends on it" (seed: u32) with scenarios {
  set_time_limit(5m)
  with_server(() => {
    chief = log_in("chief")
    var rng = random.new(seed), start = Model {}
    for record in 0..6 {
      _ = add_records(chief, ["r{record}"])
      start.add("Paper r{record}", [])
    }

    released = draft_regroupings(chief, start, edit rng)
    start = copy start.steps(released)[released.size]
    release(chief)

    // Nothing depends on a draft's last decision, so each draft ends up empty.
    for _ in 0..3 {
      var draft = draft_regroupings(chief, start, edit rng)
      while not draft.is_empty() {
        at = rng.below(draft.size)
        dependent = start.first_dependent(draft, at)
        expect dependent_of(chief, draft[at].id) == dependent
        if dependent is none { _ = draft.remove(at) }
        for work in start.steps(draft)[draft.size].works {
          expect drafted_work(chief, "r{work[0]}") == keys(work).join(" ")
        }
      }
    }
  })
}

// The list has just these items, wherever a page of it starts. Each is its number and its JSON.
fn expect_list(path: Str, items: [(Int, Text)]) {
  expect items_of(anonymous().get(path)) == items.map(it => copy it.1)
  joiner = if path.contains("?") { "&" } else { "?" }
  for from in 0..=(items.last()?.0 else 0) + 1 {
    page = anonymous().get("{path}{joiner}from={from}&limit=2")
    rest = items.filter(it => it.0 >= from)
    expect items_of(page) == rest.first_items(2).map(it => copy it.1)
    expect json.parse(page.body).at("next").opt_int() == rest.get(2)?.0
  }
}

// Every identifier leads to the works that hold its records, and those have the right counts.
fn expect_works(number: Int, edition: ModelEdition) {
  now = edition.model()
  var current = List<(Int, Text)>()
  for at, identifier in edition.identifiers {
    reply = anonymous().get("/works/W{at + 1}?edition={number}")
    expect reply.text_at("id") == "W{at + 1}" and reply.int_at("edition") == number
    expect reply.text_at("status") == identifier.status
    var shown = 0
    for index, work in edition.identifiers {
      if work.status != "current" or not work.records.any(it => identifier.records.has(it)) {
        continue
      }

      citing = now.citing(work.records[0])
      expect reply.text_at("works.{shown}.id") == "W{index + 1}"
      expect reply.text_at("works.{shown}.title") == now.titles[work.records[0]]
      expect reply.json_at("works.{shown}.records") == json.encode(keys(work.records))
      expect reply.json_at("works.{shown}.retracted") == "{now.is_retracted(work.records)}"
      expect reply.int_at("works.{shown}.citations") == citing.size
      expect reply.int_at("works.{shown}.citations_from_retracted")
        == citing.count(it => now.is_retracted(it))
      shown += 1
    }

    expect reply.int_at("works.size") == shown
    if identifier.status == "current" { current.push((at + 1, reply.json_at("works.0"))) }
  }

  expect_list("/works?edition={number}", current)
  expect anonymous().get("/works/W{edition.identifiers.size + 1}?edition={number}").status() == 404
}

// The edition has just the records that had been added by then, each in the work that it was in.
fn expect_records(number: Int, edition: ModelEdition) {
  now = edition.model()
  summary = anonymous().get("/editions/{number}")
  expect summary.int_at("edition") == number
  expect summary.int_at("records") == now.cites.size and summary.int_at("works") == now.works.size
  for record in 0..now.cites.size {
    reply = anonymous().get("/records/r{record}?edition={number}")
    expect reply.text_at("key") == "r{record}" and reply.int_at("edition") == number
    expect reply.text_at("title") == now.titles[record]
    expect [reply.text_at("work")] == edition.holding([record])
  }

  expect anonymous().get("/records/r{now.cites.size}?edition={number}").status() == 404
}

// The edition lists its own decisions, and no others.
fn expect_decisions(number: Int, edition: ModelEdition) {
  expect_list("/editions/{number}/decisions", edition.decisions.map(it => {
    (it.id, decision_json(it.action, keys(it.records), it.title, it.id))
  }))
}

// The edition's changes have every identifier that it gave out or retired, and show each as the
// edition left it. Returns them by their identifiers' numbers.
fn expect_changes(number: Int, earlier: ModelEdition, edition: ModelEdition) -> List<(Int, Text)> {
  items = items_of(anonymous().get("/editions/{number}/changes"))
  var changes = List<(Int, Text)>()
  for at, identifier in edition.identifiers {
    id = "W{at + 1}"
    is_changed = earlier.identifiers.get(at) != identifier
    text = items.first_where(it => json.parse(it).at("id").text() == id) else {
      expect not is_changed
      continue
    }

    item = json.parse(text)
    expect item.at("edition").int() == number and item.at("status").text() == identifier.status
    if identifier.status == "current" {
      followed = json.parse(anonymous().get("/works/{id}?edition={number}").body)
      for field in followed.at("works").item(0).entries() {
        expect item.at(field.name).json() == field.value.json()
      }
    } else {
      expect is_changed and item.at("records").json() == json.encode(keys(identifier.records))
      expect item.at("leads_to").json() == json.encode(edition.holding(identifier.records))
    }

    changes.push((at + 1, text))
  }

  expect_list("/editions/{number}/changes", changes)
  changes
}

// Each count's changes are just what a full recount after each step would find.
fn expect_explanations(number: Int, earlier: ModelEdition, edition: ModelEdition) {
  listed = json.parse(anonymous().get("/editions/{number}/changes").body)
  for at, work in edition.identifiers {
    if work.status != "current" { continue }
    anchor = (earlier.identifiers.get(at) else work).records[0]
    previous = if anchor < earlier.model().cites.size {
      earlier.model().citing(anchor).size
    } else {
      0
    }

    counts = [previous] + edition.steps.map(step => step.citing(anchor).size)
    causes = [0] + edition.decisions.map(it => it.id)  // 0 stands for the new records.
    expected = List.filled_by(causes.size, step => (causes[step], counts[step + 1] - counts[step]))

    var found = List<(Int, Int)>()
    for item in listed.at("items").items() {
      if item.at("id").text() != "W{at + 1}" { continue }
      expect (item.at("previous").at("citations").opt_int() else 0) == previous
      for change in item.at("changes").items() {
        found.push((change.at("decision").at("id").opt_int() else 0, change.at("delta").int()))
      }
    }

    expect found.filter(it => it.1 != 0) == expected.filter(it => it.1 != 0)

    // A retitle is listed for its record's work, and for no other.
    for it in edition.decisions.filter(it => it.action == "retitle") {
      expect found.has((it.id, 0)) == work.records.has(it.records[0])
    }
  }
}

// The item for the work `citer`, in the list of the work that has these records.
fn citer_item(edition: ModelEdition, citer: Int, work: [Int]) -> json.Writer {
  records = edition.identifiers[citer - 1].records
  (citing, cited) = edition.model().links(records, work)
  json.object()
    .put("id", "W{citer}")
    .put("title", edition.model().titles[records[0]])
    .put("retracted", edition.model().is_retracted(records))
    .put("citing_records", keys(citing))
    .put("cited_records", keys(cited))
}

// Each work lists just the works that cite it, and as many as its counts say.
fn expect_citers(number: Int, edition: ModelEdition) {
  for at, work in edition.identifiers {
    if work.status != "current" { continue }
    path = "/works/W{at + 1}/citations?edition={number}"
    citers = edition.citers(work.records)
    items = citers.map((citer, _) => (citer, citer_item(edition, citer, work.records).finish()))
    retracted = items.filter(it => edition.model().is_retracted(citers[it.0]))
    expect_list(path, items)
    expect_list("{path}&retracted=true", retracted)
    expect_list("{path}&retracted=false", items.filter(it => not retracted.has(it)))

    shown = anonymous().get("/works/W{at + 1}?edition={number}")
    expect shown.int_at("works.0.citations") == items.size
    expect shown.int_at("works.0.citations_from_retracted") == retracted.size
    expect heading_of(anonymous().get("{path}&retracted=true&limit=1"))
      == "W{at + 1} has {items.size} in {number}"
  }
}

// Each work's changes are what differs from the list of the work that its history compares it with.
fn expect_citer_changes(number: Int, earlier: ModelEdition, edition: ModelEdition) {
  for at, work in edition.identifiers {
    if work.status != "current" { continue }
    id = "W{at + 1}"
    history = items_of(anonymous().get("/works/{id}/history"))
    previous: Text? = match history.first_where(
      it => json.parse(it).at("edition").int() == number
    ) {
      some(item) => json.parse(item).at("previous").at("id").opt_text()
      none => id
    }

    var origin = List<Int>(), was = Map<Int, List<Int>>()
    if previous is some(name) {
      origin = earlier.identifiers[(name[1..].to_int() else panic("no number")) - 1].records
      was = earlier.citers(origin)
    }

    now = edition.citers(work.records)
    var items = List<(Int, Text)>()
    for citer in 1..=edition.identifiers.size {
      change = match (was.get(citer), now.get(citer)) {
        (none, none) => continue
        (none, some(_)) => "gained"
        (some(records), none) => {
          lost = citer_item(earlier, citer, origin).put("change", "lost")
          items.push((citer, lost.put("leads_to", edition.holding(records)).finish()))
          continue
        }
        (some(before), some(after)) => {
          is_retracted = edition.model().is_retracted(after)
          if is_retracted == earlier.model().is_retracted(before) { continue }
          if is_retracted { "retracted" } else { "reinstated" }
        }
      }

      items.push((citer, citer_item(edition, citer, work.records).put("change", change).finish()))
    }

    path = "/works/{id}/citation-changes?edition={number}"
    expect_list(path, items)
    reply = anonymous().get(path)
    expect heading_of(reply) == "{id} has {now.size} in {number}"
    expect json.parse(reply.body).at("previous").at("id").opt_text() == previous
    count = json.parse(reply.body).at("previous").at("citations").opt_int() else 0
    changes = items_of(reply).map(it => json.parse(it).at("change").text())
    expect count == was.size
    expect count + changes.count(it => it == "gained") - changes.count(it => it == "lost")
      == now.size
  }
}

// Any identifier answers for the one work that it leads to, or else names them all.
fn expect_old_identifiers(number: Int, edition: ModelEdition, route: Str) {
  for at, identifier in edition.identifiers {
    reply = anonymous().get("/works/W{at + 1}/{route}?edition={number}")
    works = edition.holding(identifier.records)
    if works is [only] {
      expect reply.body == anonymous().get("/works/{only}/{route}?edition={number}").body
    } else {
      expect refusal(reply) == "409 several_works"
      expect reply.text_at("message").ends_with(": {works.join(", ")}")
    }
  }

  later = edition.identifiers.size + 1
  expect anonymous().get("/works/W{later}/{route}?edition={number}").status() == 404
}

test "every edition agrees with a plain model, and still does after later ones" (seed: u32)
    with scenarios {
  set_time_limit(5m)
  with_server(() => {
    chief = log_in("chief")
    var rng = random.new(seed)
    var editions: List<ModelEdition> = [model.empty_edition()]
    for at in 0..4 {
      editions.push(release_at_random(chief, editions[at], edit rng))
    }

    kill()
    start([])

    // A work's history is what the editions' changes say of it, and nothing else.
    var summaries = List<(Int, Text)>(), histories = Map<Int, List<(Int, Text)>>()
    for number in 1..editions.size {
      (earlier, edition) = (editions[number - 1], editions[number])
      expect_works(number, edition)
      expect_explanations(number, earlier, edition)
      expect_records(number, edition)
      expect_decisions(number, edition)
      expect_citers(number, edition)
      expect_citer_changes(number, earlier, edition)
      for route in ["citations", "citation-changes"] {
        expect_old_identifiers(number, edition, route)
      }

      for (id, change) in expect_changes(number, earlier, edition) {
        histories.get_or_insert(id, []).push((number, change))
      }

      summaries.push((number, copy anonymous().get("/editions/{number}").body))
    }

    expect_list("/editions", summaries)
    for id, history in histories { expect_list("/works/W{id}/history", history) }

    // A route that's given no edition reads the latest, and there's none beyond that.
    for path in [
      "/works", "/works/W1", "/works/W1/citations", "/works/W1/citation-changes", "/records/r0",
    ] {
      expect anonymous().get(path).body == anonymous().get("{path}?edition=4").body
      expect anonymous().get("{path}?edition=5").status() == 404
    }

    for path in ["/editions/5", "/editions/5/changes", "/editions/5/decisions"] {
      expect anonymous().get(path).status() == 404
    }
  })
}

// What each reader's route says of an edition, even about works and records that only come later.
// The routes are the server's own list, so one that's added is covered too.
fn told_about(number: Int) -> List<(Text, Text)> {
  names = List.filled_by(16, at => "W{at + 1}") + List.filled_by(8, at => "r{at}")
  var told = List<(Text, Text)>()
  for (method, pattern) in served_routes() {
    if method != "GET" or pattern.starts_with("/draft/") { continue }
    for path in fill_in_path(pattern.replace(":number", "{number}"), names) {
      reply = anonymous().get("{path}?edition={number}")
      if pattern is "/editions" | "/works/:id/history" {
        // These lists grow with each edition, so only this one's items are kept.
        items = if reply.status() == 404 { [] } else { items_of(reply) }
        own = items.filter(item => json.parse(item).at("edition").int() == number)
        told.push((path, own.join(",")))
      } else {
        told.push((path, "{reply.status()} {reply.body}"))
      }
    }
  }

  told
}

test "what a reader is told about an edition is the same after any later one" (seed: u32)
    with scenarios {
  set_time_limit(5m)
  with_server(() => {
    chief = log_in("chief")
    var rng = random.new(seed), latest = model.empty_edition()
    var as_released = List<List<(Text, Text)>>()
    for number in 1..=4 {
      latest = release_at_random(chief, latest, edit rng)
      for at, then in as_released {
        for line, now in told_about(at + 1) { expect now == then[line] }
      }

      as_released.push(told_about(number))
      expect as_released[number - 1].any(((path, reply)) => {
        path == "/records/r0" and reply.starts_with("200")
      })
    }
  })
}
