// The lists of the works that make up a count, and of those that changed it.
import json
import tasks
import server/scenarios { TestClient, anonymous, kill, set_disk_fault, start }
import ../main { with_server }
import ./replies { changes_in, changes_of, citers_in, citers_of, refusal, without_revision }
import ./steps { add_curator, add_records, decide, log_in, post_records, release, revision_of }

// Releases a first edition, in which a, m, p, q, r and s are W1 to W6.
fn release_six_papers(chief: TestClient) {
  _ = add_records(chief, ["a", "m a", "p a", "q m a", "r m", "s a"])
  manuscript = `{"key":"m","kind":"manuscript","title":"Paper m","cites":["a"]}`
  expect chief.put("/draft/records/m", manuscript).status() == 204
  release(chief)
}

fn draft_second_edition(chief: TestClient) {
  _ = add_records(chief, ["t m"])
  expect decide(chief, ["merge a m", "merge p s", "retract q"]).status() == 201
}

test "a reader sees which works make up a count" with scenarios {
  with_server(() => {
    (chief, reader) = (log_in("chief"), anonymous())
    expect reader.get("/works/W1/citations").status() == 404
    release_six_papers(chief)
    first = reader.get("/works/W1/citations")
    expect citers_in(first) == "W1 has 4 in 1: W2 m>a; W3 p>a; W4 q>a; W6 s>a"
    expect first.json_at("items.0")
      == `{"id":"W2","title":"Paper m","retracted":false,"citing_records":["m"],"cited_records":["a"]}`
    expect reader.get("/works/W1/citations?limit=3").int_at("next") == 6
    expect citers_of("W1", "from=6") == "W1 has 4 in 1: W6 s>a"
    expect citers_of("W2") == "W2 has 2 in 1: W4 q>m; W5 r>m"
    expect reader.get("/works/W3/citations").body
      == `{"work":"W3","edition":1,"citations":0,"items":[],"next":null}`

    draft_second_edition(chief)
    expect reader.get("/works/W1/citations").body == first.body
    for path in [
      "W7/citations", "W01/citations", "W1/citations?edition=2", "W1/citations?edition=0",
    ] {
      expect reader.get("/works/{path}").status() == 404
    }

    release(chief)
    second = "W1 has 4 in 2: W3 p,s>a; W4 retracted q>a,m; W5 r>m; W7 t>m"
    expect citers_of("W1") == second and citers_of("W2") == second
    expect reader.get("/works/W7/citations?edition=1").status() == 404
    expect citers_of("W1", "retracted=true") == "W1 has 4 in 2: W4 retracted q>a,m"
    page = reader.get("/works/W1/citations?retracted=false&limit=1")
    expect citers_in(page) == "W1 has 4 in 2: W3 p,s>a"
    expect citers_of("W1", "retracted=false&limit=1&from={page.int_at("next")}")
      == "W1 has 4 in 2: W5 r>m"
    for value in ["maybe", "", "1", "0", "on", "TRUE"] {
      expect reader.get("/works/W1/citations?retracted={value}").status() == 400
    }

    _ = decide(chief, ["split m", "reinstate q"])
    release(chief)
    several = reader.get("/works/W1/citations")
    expect refusal(several) == "409 several_works"
    expect several.text_at("message") == "this identifier leads to several works: W8, W9"
    expect citers_of("W8") == "W8 has 3 in 3: W3 p,s>a; W4 q>a; W9 m>a"
    expect citers_of("W2") == "W9 has 3 in 3: W4 q>m; W5 r>m; W7 t>m"

    // The lists don't depend on anything that a start has to save.
    kill()
    if each(false, true) { set_disk_fault(:full, optional: true) }
    start([])
    expect reader.get("/works/W1/citations?edition=1").body == first.body
    expect citers_of("W1", "edition=2") == second
    expect citers_of("W9") == "W9 has 3 in 3: W4 q>m; W5 r>m; W7 t>m"
  })
}

const second_changes =
  "W1 has 4 in 2, after W1 had 4: W2 lost to W1; W4 retracted; W5 gained; W6 lost to W3; W7 gained"

test "a reader sees which works changed a count" with scenarios {
  with_server(() => {
    chief = log_in("chief")
    expect changes_of("W1").status() == 404
    release_six_papers(chief)
    first = changes_of("W1")
    expect changes_in(first) == "W1 has 4 in 1: W2 gained; W3 gained; W4 gained; W6 gained"
    expect not first.body.contains("previous")

    draft_second_edition(chief)
    expect changes_of("W1").body == first.body
    expect changes_of("W7").status() == 404 and changes_of("W1", "edition=2").status() == 404

    release(chief)
    second = changes_of("W1")
    expect changes_in(second) == second_changes and changes_of("W2").body == second.body

    _ = decide(chief, ["split m", "reinstate q"])
    release(chief)
    expect refusal(changes_of("W1")) == "409 several_works"
    expect changes_of("W1").text_at("message").ends_with("W8, W9")
    (article, manuscript) = (changes_of("W8"), changes_of("W9"))
    expect changes_in(article)
      == "W8 has 3 in 3, after W1 had 4: W4 reinstated; W5 lost to W5; W7 lost to W7; W9 gained"
    expect changes_in(manuscript) == "W9 has 3 in 3, after W1 had 4: W3 lost to W3; W4 reinstated"
    expect citers_in(manuscript) == "W9 has 3 in 3: W3 p,s>a; W4 q>m"
    expect changes_of("W2").body == manuscript.body

    // W9's list changes, though its count and its history don't.
    _ = decide(chief, ["merge p r"])
    release(chief)
    expect anonymous().get("/works/W9/history?from=4").int_at("items.size") == 0
    expect changes_in(changes_of("W9")) == "W9 has 3 in 4, after W9 had 3: W3 gained; W5 lost to W3"
    expect citers_in(changes_of("W9")) == "W9 has 3 in 4: W3 r>m; W5 r>m"
    expect changes_in(changes_of("W8")) == "W8 has 3 in 4, after W8 had 3: "

    kill()
    start([])
    expect changes_of("W1", "edition=1").body == first.body
    expect changes_of(each("W1", "W2"), "edition=2").body == second.body
    expect refusal(changes_of("W1", "edition=3")) == "409 several_works"
    expect changes_of("W8", "edition=3").body == article.body
    expect changes_of("W9", "edition=3").body == manuscript.body
    expect changes_in(chief.get("/draft/citation-changes/m")) == "W9 has 3 in 5, after W9 had 3: "
  })
}

test "a curator sees the lists that a release would make" with scenarios {
  with_server(() => {
    chief = log_in("chief")
    ann = add_curator(chief, "ann")
    release_six_papers(chief)
    draft_second_edition(chief)
    for route in ["citations", "citation-changes"] {
      expect anonymous().get("/draft/{route}/m").status() == 401
      expect ann.get("/draft/{route}/nothing").status() == 404
      expect ann.get("/draft/{route}/m").int_at("revision")
        == ann.get("/draft/preview").int_at("revision")
    }

    (list, changes) = (ann.get("/draft/citations/m"), ann.get("/draft/citation-changes/m"))
    expect citers_in(list) == "W1 has 4 in 2: W3 p,s>a; W4 retracted q>a,m; W5 r>m; W7 t>m"
    expect changes_in(changes) == second_changes
    expect citers_in(ann.get("/draft/citations/t")) == "W7 has 0 in 2: "
    expect changes_in(ann.get("/draft/citation-changes/t")) == "W7 has 0 in 2: "
    expect citers_in(ann.get("/draft/citations/a?retracted=true"))
      == "W1 has 4 in 2: W4 retracted q>a,m"
    expect ann.get("/draft/citations/a?retracted=maybe").status() == 400

    release(chief)
    for id in ["W1", "W2"] {
      expect anonymous().get("/works/{id}/citations").body == without_revision(list)
      expect changes_of(id).body == without_revision(changes)
    }
  })
}

test "the lists follow a record that's corrected or withdrawn" with scenarios {
  with_server(() => {
    chief = log_in("chief")
    _ = add_records(chief, ["10.1/a", "slip 10.1/a", "b 10.1/a", "c"])
    path = "/draft/citations/10.1%2Fa"
    expect citers_in(chief.get(path)) == "W1 has 2 in 1: W2 slip>10.1/a; W3 b>10.1/a"

    _ = chief.delete("/draft/records/slip")
    _ = chief.put("/draft/records/b", `{"key":"b","kind":"article","title":"B"}`)
    _ = chief.put("/draft/records/c", `{"key":"c","kind":"article","title":"C","cites":["10.1/a"]}`)
    expect citers_in(chief.get(path)) == "W1 has 1 in 1: W3 c>10.1/a"
    expect changes_in(chief.get("/draft/citation-changes/10.1%2Fa")) == "W1 has 1 in 1: W3 gained"
    release(chief)
    expect citers_of("W1") == "W1 has 1 in 1: W3 c>10.1/a"
  })
}

test "a list that races a release is of one edition or the other" with scenarios {
  with_server(() => {
    chief = log_in("chief")
    release_six_papers(chief)
    draft_second_edition(chief)
    (before, drafted) = (citers_of("W1"), citers_in(chief.get("/draft/citations/a")))
    previewed = revision_of(chief)
    replies = simulate(only: [], () => {
      tasks.map_index(3, at => match at {
        0 => chief.post("/editions", previewed)
        1 => anonymous().get("/works/W1/citations")
        else => chief.get("/draft/citation-changes/a")
      })
    })

    expect replies[0].status() == 201
    expect citers_in(replies[1]) == before or citers_in(replies[1]) == drafted
    expect changes_in(replies[2]) == second_changes
      or changes_in(replies[2]) == "W1 has 4 in 3, after W1 had 4: "
  })
}

test "a work that takes in an older record is still compared with itself" with scenarios {
  with_server(() => {
    chief = log_in("chief")
    _ = add_records(chief, ["a", "b", "c", "x a", "y c"])
    _ = decide(chief, ["merge a b"])
    release(chief)
    _ = decide(chief, ["split a", "merge a c"])
    release(chief)
    expect changes_in(changes_of("W2")) == "W2 has 2 in 2, after W2 had 1: W3 gained"
    expect changes_in(changes_of("W5")) == "W5 has 0 in 2, after W1 had 1: W3 lost to W3"
  })
}

test "a citing work has the title and year that it had in that edition" with scenarios {
  with_server(() => {
    chief = log_in("chief")
    _ = add_records(chief, ["a"])
    _ = post_records(chief, [
      `{"key":"typo","kind":"reference","title":"Trens","cites":["a"]}`,
      `{"key":"early","kind":"manuscript","title":"On terns","year":2019}`,
      `{"key":"final","kind":"article","title":"Terns","year":2021}`,
      `{"key":"reprint","kind":"article","title":"Terns again","year":2022}`,
    ])
    _ = decide(chief, ["merge typo early"])
    release(chief)
    _ = decide(chief, ["merge reprint typo", "merge final typo"])
    release(chief)

    for (number, title, year) in [(1, "On terns", 2019), (2, "Terns", 2021)] {
      page = anonymous().get("/works/W1/citations?edition={number}")
      expect page.text_at("items.0.title") == title and page.int_at("items.0.year") == year
      expect page.json_at("items.0.citing_records") == `["typo"]`
    }
  })
}

test "a work whose oldest article has no year shows none, in a list too" with scenarios {
  with_server(() => {
    (chief, reader) = (log_in("chief"), anonymous())
    _ = add_records(chief, ["x"])
    _ = post_records(chief, [
      `{"key":"m","kind":"manuscript","title":"Early","year":2019,"cites":["x"]}`,
      `{"key":"p","kind":"article","title":"Final"}`,
      `{"key":"q","kind":"article","title":"Reprint","year":2022}`,
    ])
    _ = decide(chief, ["merge q m", "merge q p"])
    release(chief)

    citing = reader.get("/works/W1/citations")
    expect citing.int_at("items.size") == 1
    for shown in [reader.get("/works/W2").json_at("works.0"), citing.json_at("items.0")] {
      work = json.parse(shown)
      expect work.at("id").text() == "W2" and work.at("title").text() == "Final"
      expect not shown.contains("year")
    }
  })
}
