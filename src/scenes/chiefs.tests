// Replacing the chief, which takes a restart with a new name.
import json
import system
import server/scenarios { Reply, TestClient, anonymous, as_user, becomes_true, kill, start }
import ../main { before_first_start, with_chiefs, with_server }
import ./replies { contents }
import ./steps { add_curator, add_records, credentials, decide, log_in, release, revision_of }

// Restarts the server on the same data. An empty setting counts as none.
fn restart_with(name: Str, password: Str) {
  start(["CHIEF_NAME={name}", "CHIEF_PASSWORD={password}"])
}

fn login_status(name: Str) -> Int { anonymous().post("/login", credentials(name)).status() }

test "a new chief replaces the old one, and no other start changes an account" with scenarios {
  with_server(() => {
    chief = log_in("chief")
    bob = add_curator(chief, "bob")
    _ = add_records(chief, ["a"])
    previewed = revision_of(chief)
    expect previewed == `{"revision":1}`

    restart_with("dana", "dana password")
    expect chief.post("/editions", previewed).status() == 401
    expect chief.get("/draft/preview").status() == 401
    expect chief.post("/curators", credentials("eve")).status() == 401
    expect chief.delete("/curators/bob").status() == 401
    expect login_status("chief") == 401

    preview = bob.get("/draft/preview")
    expect preview.int_at("revision") == 1 and preview.int_at("new_records") == 1
    expect bob.post("/editions", previewed).status() == 403
    dana = log_in("dana")
    released = dana.post("/editions", previewed)
    expect released.status() == 201
    expect released.int_at("edition") == 1 and released.int_at("records") == 1

    // The first settings don't bring the former chief back.
    restart_with("chief", "chief password")
    expect login_status("chief") == 401
    expect dana.post("/curators", credentials("eve")).status() == 201

    for at, (name, password) in [
      ("bob", "bob password"),
      ("fay", "short"),
      ("dana", "another password"),
      ("", ""),
    ] {
      restart_with(name, password)
      expect log_in("dana").post("/curators", credentials("added{at}")).status() == 201
      expect bob.post("/curators", credentials("gil")).status() == 403
      expect anonymous().post("/login", `{"name":"fay","password":"short"}`).status() == 401
    }

    // Nor do they promote a curator who has the former chief's name.
    namesake = add_curator(dana, "chief")
    restart_with("chief", "chief password")
    expect namesake.post("/curators", credentials("gil")).status() == 403
    expect dana.post("/curators", credentials("gil")).status() == 201
  })
}

// A setting that was saved as these bytes, as the server reads it.
fn saved_as(bytes: [u8]) -> Text { system.decode_file_name(bytes) }

fn warned_of_name(since: scenarios.Checkpoint) -> Bool {
  since.log_lines().any(line => line.contains("WARNING") and line.contains("CHIEF_NAME"))
}

test "a chief isn't replaced by a name that was saved in Latin-1" with scenarios {
  with_server(() => {
    chief = log_in("chief")
    since = scenarios.checkpoint()
    restart_with(saved_as(['J', 'o', 's', 0xe9]), "José password")
    expect chief.post("/curators", credentials("ann")).status() == 201
    expect login_status("chief") == 200 and login_status("José") == 401
    expect warned_of_name(since)

    restart_with("José", "José password")
    expect login_status("José") == 200 and login_status("chief") == 401
  })
}

test "a first start with a name in Latin-1 warns, and adds nobody" with scenarios {
  before_first_start(() => {
    (since, name) = (scenarios.checkpoint(), saved_as(['J', 'o', 's', 0xe9]))
    restart_with(name, "José password")
    expect try_password(name, "José password").status() == 401 and warned_of_name(since)

    restart_with("José", "José password")
    expect login_status("José") == 200
  })
}

// Some of what a file of settings can hold, whether or not it's UTF-8.
type Oddity =
  | byte(u8)
  | char(Char)
  | accent
  | cut_off
  | escape
  | space
  | line_end
  | order_mark
  | long

fn Oddity.bytes(self) -> List<u8> {
  match self {
    :byte(byte) => [max(byte, 1)]  // No setting can hold a 0.
    :char(char) => concat([if Int(char) == 0 { "0" } else { "{char}" }])
    :accent => concat(["e\u{301}"])
    :cut_off => copy "王".bytes[..2]
    :escape => concat([saved_as([0xe9])])  // It's valid UTF-8, but isn't read as itself.
    :space => concat([" "])
    :line_end => concat(["\r"])
    :order_mark => concat(["\u{feff}"])
    :long => concat(["\u{23a}".repeat(30)])  // It's longer still in lower case.
  }
}

type Oddities = List<Oddity> where it.size <= 3

// Restarts with a new name and password. Either they log in as they were written, and are the only
// chief's, or the log has a warning and the old chief stays.
fn expect_a_chief_after(name: [u8], password: [u8]) {
  with_server(() => {
    earlier = log_in("chief")
    since = scenarios.checkpoint()
    restart_with(saved_as(name), saved_as(password))
    login = try_password(name.utf8_lossy(), password.utf8_lossy())
    if login.status() == 200 {
      expect standing_of(as_user("new").with_login(login)) is :chief
      expect standing_of(earlier) is :dismissed
    } else {
      expect standing_of(earlier) is :chief and login_status("chief") == 200
      expect since.log_lines().any(line => line.contains("WARNING"))
    }
  })
}

test "whatever a start is given, a chief can log in" (in_name: Bool, oddities: Oddities)
    with scenarios {
  set_time_limit(5m)
  odd = oddities.flat_map(it => it.bytes())
  if in_name {
    expect_a_chief_after(concat(["dana", odd]), "dana password")
  } else {
    expect_a_chief_after("dana", concat(["dana password", odd]))
  }
}

type Standing = chief | curator | dismissed

// Tries each of the chief's routes, with a request that can't change anything. They have to agree.
fn standing_of(client: TestClient) -> Standing {
  statuses = [
    client.post("/editions", `{"revision":-1}`).status(),
    client.post("/curators", `{"name":"nobody","password":"short"}`).status(),
    client.delete("/curators/nobody").status(),
  ]

  if statuses == [409, 400, 404] { return :chief }
  if statuses == [403, 403, 403] { return :curator }
  expect statuses == [401, 401, 401]
  :dismissed
}

type Person = ann | bo | cy | di
type Spelling = plain | capitals | padded
type GivenPassword = usual | other | short | missing

type AccountStep =
  | start(Person, Spelling, GivenPassword)
  | start_unnamed
  | add(Person)
  | dismiss(Person)

// An account that was ever made, and what it should be now.
type Account { name: Text, password: Text, client: TestClient, standing: Standing }

fn try_password(name: Str, password: Str) -> Reply {
  anonymous().post("/login", json.object().put("name", name).put("password", password).finish())
}

fn Account.new(name: Str, password: Str, standing: Standing) -> Account {
  login = try_password(name, password)
  expect login.status() == 200
  Account { name, password, client: as_user(name).with_login(login), standing }
}

// Takes the steps on data that begins with `chiefs`. After each, every account has to have just the
// rights that README.md gives it, and the draft and the editions have to be as they were.
fn expect_succession(chiefs: [Text], steps: [AccountStep]) {
  with_chiefs(chiefs, () => {
    var accounts = chiefs.map(name => Account(name, "{name} password", :chief))
    var ever_chief = Set.of(chiefs)
    first = copy accounts[0].client
    witness = add_curator(first, "witness")
    _ = add_records(first, ["a", "b a"])
    release(first)
    _ = add_records(first, ["c a"])
    _ = decide(first, ["merge a b"])
    before = contents(witness)

    for step in steps {
      chief = copy (accounts.first_where(it => it.standing is :chief) else panic("no chief")).client
      match step {
        :start(person, spelling, given) => {
          name = copy person.name
          spelled: Text = match spelling {
            :plain => name
            :capitals => name.upper_ascii()
            :padded => " {name}"  // It finds an account, but a new one can't have it.
          }

          password: Text = match given {
            :usual => "{name} password"
            :other => "another password"
            :short => "short"
            :missing => ""
          }

          restart_with(spelled, password)
          is_new = not ever_chief.has(name)
            and accounts.all(it => it.name != name or it.standing is :dismissed)
          if is_new and spelling is not :padded and given is :usual | :other {
            for edit it in accounts {
              if it.standing is :chief { it.standing = :dismissed }
            }

            accounts.push(Account(name, password, :chief))
            ever_chief.add(name)
          }
        }
        :start_unnamed => restart_with("", "another password")
        :add(person) => {
          is_taken = accounts.any(it => it.name == person.name and it.standing is not :dismissed)
          expect chief.post("/curators", credentials(person.name)).status()
            == if is_taken { 409 } else { 201 }
          if not is_taken {
            accounts.push(Account(person.name, "{person.name} password", :curator))
          }
        }
        :dismiss(person) => {
          reply = chief.delete("/curators/{person.name}")
          at = accounts.find_where(it => it.name == person.name and it.standing is :curator)
          expect (reply.status() == 204) == (at is not none)
          if at is some(found) { accounts[found].standing = :dismissed }
        }
      }

      for it in accounts { expect standing_of(it.client) == it.standing }
      expect standing_of(witness) is :curator and contents(witness) == before
    }

    // Only the accounts that are left can log in, and only with their own passwords.
    for person in Person.all {
      for password in ["{person.name} password", "another password"] {
        is_valid = accounts.any(it => {
          it.name == person.name and it.password == password and it.standing is not :dismissed
        })

        expect try_password(person.name, password).status() == if is_valid { 200 } else { 401 }
      }
    }
  })
}

type AccountSteps = List<AccountStep> where it.size <= 12

test "after any starts, the last new name is the only chief" (has_two: Bool, steps: AccountSteps)
    with scenarios {
  set_time_limit(5m)
  expect_succession(if has_two { ["ann", "bo"] } else { ["ann"] }, steps)
}

test "several chiefs stay until a new one replaces them all" with scenarios {
  expect_succession(
    ["ann", "bo", "cy"],
    [
      :start(:cy, :plain, :usual),
      :start(:di, :plain, :missing),
      :start(:di, :plain, :usual),
      :start(:bo, :capitals, :usual),
    ],
  )
}

test "a start that names a curator doesn't use the name up" with scenarios {
  expect_succession(
    ["ann"],
    [
      :add(:bo),
      :start(:bo, each(Spelling.all), each(GivenPassword.all)),
      :dismiss(:bo),
      :start(:bo, :plain, :other),
    ],
  )
}

test "whatever fails, the chiefs are replaced all at once or not at all" with scenarios {
  with_chiefs(["ann", "bo"], () => {
    earlier = [log_in("ann"), log_in("bo")]
    kill()

    // The second start names nobody, so it can't finish what the first left half done.
    simulate(() => {
      restart_with("dana", "dana password")
      kill()
      restart_with("", "")
    })

    // Inside a simulation, `start` can return before the server listens, since the simulator may
    // pause it for seconds at a file operation.
    expect becomes_true(30s, () => anonymous().get("/healthz").end is :status(200))

    // After a crash on a full disk, the store is read-only until it has copied its journal.
    expect becomes_true(30s, () => earlier[0].delete("/curators/nobody").status() != 507)
    is_replaced = login_status("dana") == 200
    if is_replaced { expect standing_of(log_in("dana")) is :chief }
    for client in earlier {
      expect standing_of(client) == if is_replaced { Standing.dismissed } else { :chief }
    }

    // If nothing was saved, the name can still be used.
    restart_with("dana", "dana password")
    expect standing_of(log_in("dana")) is :chief
    expect earlier.all(client => standing_of(client) is :dismissed)
  })
}
