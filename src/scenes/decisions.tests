// Adding decisions to the draft, and withdrawing them.
import random
import tasks
import server/scenarios { TestClient, anonymous }
import ../main { with_server }
import ../model { Model }
import ./random_drafts { draft_regroupings, keys }
import ./replies { drafted_work, refusal }
import ./steps { add_curator, add_records, decide, dependent_of, log_in, release }

test "a batch of decisions is drafted whole or not at all" with scenarios {
  with_server(() => {
    ann = add_curator(log_in("chief"), "ann")
    _ = add_records(ann, ["a", "b", "c"])
    expect refusal(decide(ann, ["merge a b", "merge a"])) == "400 record_count"
    expect refusal(decide(ann, ["merge a b", "merge a missing"])) == "400 unknown_record"

    chain = decide(ann, ["distinct c a", "merge a b", "merge b c"])
    expect refusal(chain) == "409 declared_distinct" and chain.text_at("field") == "decisions[2]"
    expect ann.get("/draft/decisions").int_at("items.size") == 0

    expect decide(ann, ["distinct c a", "merge a b"]).json_at("ids") == "[1,2]"
    expect decide(ann, ["merge b c"]).json_at("distinct") == `["a","c"]`
    expect ann.get("/draft/decisions?limit=1").int_at("next") == 2
    expect ann.get("/draft/decisions?from=2").json_at("items")
      == `[{"id":2,"action":"merge","records":["a","b"],"reason":"Why we merge a b","curator":"ann"}]`
  })
}

fn draft_merge_and_marks(chief: TestClient) {
  _ = add_records(chief, ["a", "b", "c"])
  expect decide(chief, ["merge a b", "distinct a c", "retract a"]).status() == 201
}

test "a decision that doesn't fit is refused, and says why" with scenarios {
  with_server(() => {
    chief = log_in("chief")
    draft_merge_and_marks(chief)
    for (line, code) in [
      ("split a c", "not_one_work"),
      ("split a b", "nothing_left"),
      ("distinct c a", "already_distinct"),
      ("retract a", "already_retracted"),
      ("reinstate b", "not_retracted"),
    ] {
      reply = decide(chief, [line])
      expect refusal(reply) == "409 {code}" and reply.text_at("field") == "decisions[0]"
    }
  })
}

test "a retraction marks one record, and readers see its work as retracted" with scenarios {
  with_server(() => {
    chief = log_in("chief")
    draft_merge_and_marks(chief)
    for is_released in [false, true] {
      if is_released { release(chief) }
      for (key, is_retracted) in [("a", true), ("b", false)] {
        shown = chief.get("/draft/records/{key}")
        expect shown.json_at("retracted") == "{is_retracted}"
        expect shown.json_at("released") == "{is_released}"
      }
    }

    expect anonymous().get("/works/W1").json_at("works.0.retracted") == "true"
  })
}

test "records stay distinct in later editions" with scenarios {
  with_server(() => {
    chief = log_in("chief")
    _ = add_records(chief, ["a", "b", "c", "d"])
    _ = decide(chief, ["distinct a d", "merge a b"])
    release(chief)
    _ = decide(chief, ["merge c d"])
    release(chief)
    expect refusal(decide(chief, ["merge b c"])) == "409 declared_distinct"
  })
}

test "two curators can't each add half of a forbidden chain at once" with scenarios {
  with_server(() => {
    chief = log_in("chief")
    drafters = [(add_curator(chief, "ann"), "merge a b"), (add_curator(chief, "bo"), "merge b c")]
    _ = add_records(chief, ["a", "b", "c"])
    _ = decide(chief, ["distinct a c"])
    statuses = simulate(only: [], () => {
      tasks.map_index(2, at => decide(drafters[at].0, [drafters[at].1]).status())
    })

    expect statuses.sorted() == [201, 409]
  })
}

test "a decision can be withdrawn, unless a later one depends on it" with scenarios {
  with_server(() => {
    chief = log_in("chief")
    _ = add_records(chief, ["a", "b", "c"])
    expect decide(chief, ["distinct a c", "merge a b", "split b", "merge b c"]).status() == 201

    // Without the split, the last merge would join a to c.
    expect refusal(chief.delete("/draft/decisions/3")) == "409 depended_on"
    expect chief.delete("/draft/decisions/1").status() == 204
    expect chief.delete("/draft/decisions/1").status() == 404

    // That's so even once they're no longer declared distinct.
    expect refusal(chief.delete("/draft/decisions/3")) == "409 depended_on"
    expect chief.delete("/draft/decisions/4").status() == 204
    expect chief.delete("/draft/decisions/3").status() == 204
    expect refusal(decide(chief, ["distinct a b"])) == "409 same_work"
    expect decide(chief, ["retract a"]).json_at("ids") == "[5]"
  })
}

test "a split can't be withdrawn if a later merge would then join more" with scenarios {
  with_server(() => {
    chief = log_in("chief")
    _ = add_records(chief, ["a", "b", "c"])
    _ = decide(chief, ["merge a b"])
    release(chief)
    expect decide(chief, ["split b", "merge b c"]).json_at("ids") == "[2,3]"
    expect dependent_of(chief, 2) == 3 and drafted_work(chief, "a") == "a"
    expect dependent_of(chief, 3) is none and dependent_of(chief, 2) is none

    // The merge names only what the split left behind, and is itself undone.
    expect decide(chief, ["split b", "merge a c", "split c"]).json_at("ids") == "[4,5,6]"
    expect dependent_of(chief, 4) == 5
  })
}

test "a decision can be withdrawn if the later merges join no more than they did" with scenarios {
  with_server(() => {
    chief = log_in("chief")
    _ = add_records(chief, ["a", "b", "c", "d", "e"])
    _ = decide(chief, ["merge a b", "merge a c"])
    release(chief)
    expect decide(chief, ["split c", "split b", "merge b d"]).json_at("ids") == "[3,4,5]"
    expect dependent_of(chief, 3) is none
    expect drafted_work(chief, "a") == "a c" and drafted_work(chief, "b") == "b d"

    _ = decide(chief, ["merge d e"])
    expect dependent_of(chief, 5) is none
    expect drafted_work(chief, "b") == "b" and drafted_work(chief, "d") == "d e"
  })
}

test "a withdrawal is refused just when a later decision depends on it" (seed: u32) with scenarios {
  set_time_limit(5m)
  with_server(() => {
    chief = log_in("chief")
    var rng = random.new(seed), start = Model {}
    for record in 0..6 {
      _ = add_records(chief, ["r{record}"])
      start.add("Paper r{record}", [])
    }

    released = draft_regroupings(chief, start, edit rng)
    start = copy start.steps(released)[released.size]
    release(chief)

    // Nothing depends on a draft's last decision, so each draft ends up empty.
    for _ in 0..3 {
      var draft = draft_regroupings(chief, start, edit rng)
      while not draft.is_empty() {
        at = rng.below(draft.size)
        dependent = start.first_dependent(draft, at)
        expect dependent_of(chief, draft[at].id) == dependent
        if dependent is none { _ = draft.remove(at) }
        for work in start.steps(draft)[draft.size].works {
          expect drafted_work(chief, "r{work[0]}") == keys(work).join(" ")
        }
      }
    }
  })
}
