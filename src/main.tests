// These tests run the real server on a simulated network, disk and clock.
import json
import server/scenarios { Reply, TestClient, anonymous, as_user, kill, start }

fn with_server(scene: fn()) {
  scenarios.run(main, settings: ["CHIEF_NAME=chief", "CHIEF_PASSWORD=chief password"], scene)
}

fn credentials(name: Str) -> Text {
  json.object().put("name", name).put("password", "{name} password").finish()
}

fn log_in(name: Str) -> TestClient {
  as_user(name).with_login(anonymous().post("/login", credentials(name)))
}

fn add_curator(chief: TestClient, name: Str) -> TestClient {
  expect chief.post("/curators", credentials(name)).status() == 201
  log_in(name)
}

// Adds a record for each line such as "a b c", which means that a cites b and c.
fn add_records(client: TestClient, lines: [Str]) -> Reply {
  records = lines.map(line => {
    words = line.words().map(word => copy word)
    json.object()
      .put("key", words[0])
      .put("kind", "article")
      .put("title", "Paper {words[0]}")
      .put("cites", copy words[1..])
      .finish()
  })

  client.post("/draft/records", "\{\"records\":[{records.join(",")}]}")
}

// A refusal's status and code, as in "409 key_taken".
fn refusal(reply: Reply) -> Text { "{reply.status()} {reply.text_at("error")}" }

test "a batch of records is saved whole or not at all, and survives a crash" with scenarios {
  with_server(() => {
    chief = log_in("chief")
    expect add_records(anonymous(), ["a"]).status() == 401

    unknown = add_records(chief, ["a", "b a missing"])
    expect refusal(unknown) == "400 unknown_record"
    expect unknown.text_at("field") == "records[1].cites[1]"
    expect refusal(add_records(chief, ["a", "a"])) == "409 key_taken"
    expect add_records(chief, ["a b", "b a"]).int_at("added") == 2

    kill()
    start([])
    expect refusal(add_records(chief, ["b"])) == "409 key_taken"
    expect add_records(chief, ["c a b"]).status() == 201
  })
}

test "only the chief adds and dismisses curators" with scenarios {
  with_server(() => {
    chief = log_in("chief")
    ann = add_curator(chief, "ann")
    expect add_records(ann, ["a"]).status() == 201
    expect anonymous().post("/curators", credentials("bo")).status() == 401
    expect ann.post("/curators", credentials("bo")).status() == 403
    expect ann.delete("/curators/chief").status() == 403
    expect chief.delete("/curators/chief").status() == 403

    expect chief.delete("/curators/ann").status() == 204
    expect add_records(ann, ["b"]).status() == 401
    expect anonymous().post("/login", credentials("ann")).status() == 401
  })
}

test "a curator replaces the password that the chief gave them" with scenarios {
  with_server(() => {
    ann = add_curator(log_in("chief"), "ann")
    change = `{"old_password":"ann password","new_password":"only ann knows"}`
    expect ann.post("/password", change).status() == 200
    expect anonymous().post("/login", credentials("ann")).status() == 401
    expect anonymous().post("/login", `{"name":"ann","password":"only ann knows"}`).status() == 200
  })
}
