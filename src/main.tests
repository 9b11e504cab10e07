// A scene runs the real server on a simulated network, disk and clock. This file has the ways to
// start one, and the search that covers every route. The others are in scenes/, by subject.
import server/access_test { Customer }
import server/request_search
import server/scenarios { run_command, start }
import ./scenes/steps { add_curator, add_records, decide, log_in, release, retitle }

pub fn with_server(scene: fn()) {
  scenarios.run(main, settings: ["CHIEF_NAME=chief", "CHIEF_PASSWORD=chief password"], scene)
}

// Runs a scene that starts the server itself.
pub fn before_first_start(scene: fn()) { scenarios.run(main, autostart: false, scene) }

// Adds a chief beside any others, as a start did before it replaced them.
fn older_build(_program: Str) -> u8 {
  {
    with saved_state.Store = database.open() {
      members.add_admin_from_env("CHIEF_NAME", "CHIEF_PASSWORD", database, role: chief_role)
    }
  } catch _ {
    return 1
  }

  0
}

// Runs a scene on data that already has these chiefs.
pub fn with_chiefs(names: [Text], scene: fn()) {
  scenarios.run(main, autostart: false, other_programs: older_build, () => {
    for name in names {
      settings = "DATA=data CHIEF_NAME={name} CHIEF_PASSWORD='{name} password'"
      expect run_command(settings, program: "older").exit_code == 0
    }

    start([])
    scene()
  })
}

// Takes one curator's records through every route, for the next test to copy and vary.
fn set_up_curator(name: Str) -> Customer {
  chief = log_in("chief")
  (curator, spare) = (add_curator(chief, name), add_curator(chief, "{name}spare"))
  (a, b, c, d) = ("{name}a", "{name}b", "{name}c", "{name}d")
  _ = add_records(curator, [a, "{b} {a}", "{c} {a} {b}"])
  _ = decide(curator, ["merge {a} {b}", "distinct {a} {c}"])
  release(chief)
  _ = add_records(curator, ["{d} {a}", "{name}e"])
  _ = curator.put("/draft/records/{d}", `{"kind":"article","title":"T","key":"` + d + `"}`)
  _ = decide(curator, ["split {b}", "merge {b} {c}", "retract {a}"])
  _ = retitle(curator, a, "Mended")
  for path in ["/works/W1", "/works/W1/history", "/records/{a}", "/draft/records/{a}"] {
    _ = curator.get(path)
  }

  for route in ["citations", "citation-changes"] {
    _ = curator.get("/works/W1/{route}")
    _ = curator.get("/draft/{route}/{a}")
  }

  Customer {
    people: [curator],
    staff: [chief],
    leavers: [(spare, chief.new_request("DELETE", "/curators/{name}spare", ""))],
  }
}

// This sends thousands of generated requests, and fails if one breaks one of `State.rules`, causes
// a panic or gets a 500.
test "no sequence of requests breaks a rule" (seed: request_search.Seed) with scenarios {
  set_time_limit(5m)
  request_search.run(with_server, seed, set_up_curator)
}
