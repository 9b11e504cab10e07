// Curators' accounts, and what the chief alone may do with them.
import server/scenarios { anonymous, kill, start }
import ../main { with_server }
import ./replies { refusal }
import ./steps { add_curator, add_records, credentials, log_in }

test "only the chief adds and dismisses curators" with scenarios {
  with_server(() => {
    chief = log_in("chief")
    ann = add_curator(chief, "ann")
    expect add_records(ann, ["a"]).status() == 201
    expect anonymous().post("/curators", credentials("bo")).status() == 401
    expect ann.post("/curators", credentials("bo")).status() == 403
    expect ann.delete("/curators/chief").status() == 403
    expect chief.delete("/curators/chief").status() == 403

    expect chief.delete("/curators/ann").status() == 204
    expect add_records(ann, ["b"]).status() == 401
    expect anonymous().post("/login", credentials("ann")).status() == 401
  })
}

test "a curator replaces the password that the chief gave them" with scenarios {
  with_server(() => {
    ann = add_curator(log_in("chief"), "ann")
    change = `{"old_password":"ann password","new_password":"only ann knows"}`
    expect ann.post("/password", change).status() == 200
    expect anonymous().post("/login", credentials("ann")).status() == 401
    expect anonymous().post("/login", `{"name":"ann","password":"only ann knows"}`).status() == 200
  })
}

test "logging out ends one session, and leaves the other" with scenarios {
  with_server(() => {
    (first, second) = (log_in("chief"), log_in("chief"))
    expect first.post("/logout", "").status() == 204
    expect first.get("/draft/preview").status() == 401
    expect second.get("/draft/preview").status() == 200

    kill()
    start([])
    expect first.get("/draft/preview").status() == 401
    expect second.get("/draft/preview").status() == 200
  })
}

test "a repeated request to add a curator gets 409, since it has a password" with scenarios {
  with_server(() => {
    keyed = log_in("chief").with_header("idempotency-key", "add ann")
    expect keyed.post("/curators", credentials("ann")).status() == 201
    expect refusal(keyed.post("/curators", credentials("ann"))) == "409 already_done"
  })
}
