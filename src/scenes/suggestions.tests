// The route that suggests duplicates. The unit tests have the details of what looks alike.
import server/scenarios { anonymous }
import ../main { with_server }
import ./steps { decide, log_in, post_records, release }

test "duplicates are suggested until they're merged or declared distinct" with scenarios {
  with_server(() => {
    chief = log_in("chief")
    _ = post_records(chief, [
      `{"key":"early","kind":"manuscript","title":"How terns migrate","authors":["Ann Lee"],"year":2019}`,
      `{"key":"final","kind":"article","title":"How Terns Migrate","authors":["Lee, A."],"year":2021}`,
      `{"key":"other","kind":"article","title":"How gulls nest","authors":["Ann Lee"],"year":2021}`,
    ])
    release(chief)
    _ = post_records(chief, [`{"key":"typo","kind":"reference","title":"How trens migrate"}`])
    expect anonymous().get("/draft/suggestions").status() == 401

    all = chief.get("/draft/suggestions")
    expect all.int_at("items.size") == 2 and all.text_at("items.0.record.key") == "final"
    expect all.text_at("items.0.matches.0.record.key") == "early"
    expect all.int_at("items.0.matches.0.score") == 96
    expect chief.get("/draft/suggestions?new_only=true").text_at("items.0.record.key") == "typo"

    _ = decide(chief, ["merge early final", "distinct typo early"])
    expect chief.get("/draft/suggestions").int_at("items.size") == 0
  })
}
