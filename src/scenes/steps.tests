// What curators do in a scene.
import json { Json }
import server/scenarios { Reply, TestClient, anonymous, as_user }
import ./replies { contents, refusal }

pub fn credentials(name: Str) -> Text {
  json.object().put("name", name).put("password", "{name} password").finish()
}

pub fn log_in(name: Str) -> TestClient {
  as_user(name).with_login(anonymous().post("/login", credentials(name)))
}

pub fn add_curator(chief: TestClient, name: Str) -> TestClient {
  expect chief.post("/curators", credentials(name)).status() == 201
  log_in(name)
}

// Adds a record for each line such as "a b c", which means that a cites b and c.
pub fn add_records(client: TestClient, lines: [Str]) -> Reply {
  records = lines.map(line => {
    words = line.words().map(word => copy word)
    json.object()
      .put("key", words[0])
      .put("kind", "article")
      .put("title", "Paper {words[0]}")
      .put("cites", copy words[1..])
      .finish()
  })

  post_records(client, records)
}

pub fn post_records(client: TestClient, batch: List<Text>) -> Reply {
  client.post("/draft/records", "\{\"records\":[{batch.join(",")}]}")
}

// Drafts a decision for each line, such as "merge a b".
pub fn decide(client: TestClient, lines: [Str]) -> Reply {
  batch = lines.map(line => {
    words = line.words().map(word => copy word)
    decision_json(words[0], words[1..])
  })

  post_decisions(client, batch)
}

pub fn retitle(client: TestClient, key: Str, title: Str) -> Reply {
  post_decisions(client, [decision_json("retitle", [key], title)])
}

pub fn post_decisions(client: TestClient, batch: List<Text>) -> Reply {
  client.post("/draft/decisions", "\{\"decisions\":[{batch.join(",")}]}")
}

// A decision as a curator sends it, or with its `id`, as a reader is shown it.
pub fn decision_json(action: Str, records: [Text], title: Text? = none, id: Int? = none) -> Text {
  reason = "Why we {action} {records.join(" ")}"
  json.encode(DecisionFields { id, action, records: copy records, title, reason })
}

data DecisionFields is Json {
  id: Int?,
  action: Text,
  records: List<Text>,
  title: Text?,
  reason: Text,
}

pub fn revision_of(client: TestClient) -> Text {
  json.object().put("revision", client.get("/draft/preview").int_at("revision")).finish()
}

pub fn release(chief: TestClient) {
  expect chief.post("/editions", revision_of(chief)).status() == 201
}

// The decision that a refused withdrawal names, or none if the withdrawal is allowed.
pub fn dependent_of(client: TestClient, id: Int) -> Int? {
  before = contents(client)
  reply = client.delete("/draft/decisions/{id}")
  if reply.status() == 204 { return none }

  expect refusal(reply) == "409 depended_on" and contents(client) == before
  named = reply.text_at("message").words().filter_map(word => word.to_int())
  expect named.size == 1
  named[0]
}
