// Drafts and releases at random, on the server and in the plain model side by side.
import random
import server/scenarios { TestClient, anonymous }
import ../model { Model, ModelDecision, ModelEdition }
import ./replies { without_revision }
import ./steps { add_records, decision_json, post_decisions, release }

pub fn keys(records: [Int]) -> List<Text> { records.map(record => "r{record}") }

// An action is listed more often to make it likelier.
const usual_actions: List<Text> = [
  "merge", "merge", "merge", "split", "split", "split", "distinct", "retract", "reinstate",
]

// One of these actions, and as many records as it takes. The decision may not fit.
fn draw_decision(actions: [Text], record_count: Int, edit rng: random.Rng) -> (Text, List<Int>) {
  action = actions[rng.below(actions.size)]
  count = match action {
    "merge" | "distinct" => 2
    "split" => 1 + rng.below(2)
    else => 1
  }

  (action, List.filled_by(count, _ => Int(rng.below(record_count))))
}

// Tries random decisions, mostly merges and splits, and drafts those that the model allows.
pub fn draft_regroupings(
  chief: TestClient,
  start: Model,
  edit rng: random.Rng,
) -> List<ModelDecision> {
  var now = copy start, draft = List<ModelDecision>()
  for _ in 0..20 {
    (action, records) = draw_decision(usual_actions, start.cites.size, edit rng)
    now = now.after(action, records, "") else continue
    id = post_decisions(chief, [decision_json(action, keys(records))]).int_at("ids.0")
    draft.push(ModelDecision { id, action, records, title: none })
  }

  draft
}

// Adds some records that cite at random, drafts random decisions, and releases them. The server has
// to accept just the decisions that the model does.
pub fn release_at_random(
  chief: TestClient,
  earlier: ModelEdition,
  edit rng: random.Rng,
) -> ModelEdition {
  var start = Model { ..earlier.model(), released: earlier.model().cites.size }
  var lines = List<Text>()
  size = start.cites.size + if start.cites.is_empty() { 5 } else { 1 }
  for record in start.cites.size..size {
    cites = List.filled_by(rng.below(4), _ => Int(rng.below(size)))
    lines.push(keys([Int(record)] + cites).join(" "))
    start.add("Paper r{record}", cites)
  }

  expect add_records(chief, lines.map(line => line[..])).status() == 201

  var steps: List<Model> = [start], decisions = List<ModelDecision>()
  for _ in 0..rng.below(12) {
    (action, records) =
      draw_decision(usual_actions + ["retitle", "retitle", "retitle"], size, edit rng)
    title: Text? = if action == "retitle" { "Title {rng.below(100)}" } else { none }
    reply = post_decisions(chief, [decision_json(action, keys(records), title)])
    next = steps[steps.size - 1].after(action, records, title else "")
    expect reply.status() == if next is none { 409 } else { 201 }
    steps.push(next else continue)
    decisions.push(ModelDecision { id: reply.int_at("ids.0"), action, records, title })
  }

  release_as_previewed(chief, keys(List.filled_by(size, record => Int(record))))
  identifiers = model.next_identifiers(earlier.identifiers, steps[steps.size - 1])
  ModelEdition { steps, decisions, identifiers }
}

// Readers then get just the lists that the draft showed for these records.
fn release_as_previewed(chief: TestClient, records: [Text]) {
  var previewed = List<(Text, Text, Text, Text)>()
  for key in records {
    for (route, query) in [
      ("citations", ""),
      ("citations", "retracted=false&from=3&limit=1"),
      ("citation-changes", ""),
      ("citation-changes", "from=3&limit=1"),
    ] {
      reply = chief.get("/draft/{route}/{key}?{query}")
      previewed.push((key, route, query, without_revision(reply)))
    }
  }

  release(chief)
  for (key, route, query, body) in previewed {
    id = anonymous().get("/records/{key}").text_at("work")
    expect anonymous().get("/works/{id}/{route}?{query}").body == body
  }
}
