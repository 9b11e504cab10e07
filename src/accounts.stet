// Accounts. Readers need none, so everyone who is signed in is a curator. Nobody joins by
// themselves: the chief curator comes from the settings, and adds the others.
import error
import json { Json }
import settings
import server/account
import server/http { Anyone, Created, NoLimit, Reply, Request, Response, SignedIn, Staff }
import server/members
import server/saved_state { Draft }
import server/verbs { Verbs }
import ./state { chief_role, database }

pub fn add_routes(edit router: http.Router<Text>) {
  router.write("POST /logout", log_out)
  router.write("DELETE /curators/:name", dismiss)

  // These hash a password, so they get a longer time limit.
  router.with(members.slow, group => {
    group.write("POST /login", log_in)
    group.write("POST /password", change_password)
    group.write("POST /curators", add_curator)
  })
}

// Makes CHIEF_NAME the only chief, if it has no account and was never a chief's. The earlier chiefs
// are dismissed in the change that adds the new one, so a crash can't leave both or neither.
pub fn appoint_chief() {
  name = settings.text("CHIEF_NAME") else ""

  // Bytes that aren't UTF-8 are read as escapes, which server/members would accept as a name.
  if name.bytes != name.exact_bytes() {
    Log.line(
      "WARNING: nobody could log in with CHIEF_NAME, so no account changes. Give it in UTF-8"
    )
    return
  }

  // server/members takes each name only once, and would count a curator's as taken for good.
  if database.members().by_name(name) is some(member) and member.role < chief_role {
    Log.line("WARNING: CHIEF_NAME is a curator's, so the chief isn't replaced. Give a new name")
    return
  }

  members.add_admin_from_env_with(
    "CHIEF_NAME",
    "CHIEF_PASSWORD",
    database,
    role: chief_role,
    on_added: (Draft { tx, .. }, chief) => {
      earlier = tx.members.list().items.filter(it => it.role >= chief_role and it.id != chief.id)
      for member in earlier {
        members.remove_account(edit tx, member.id, members.allowed_by_app(), database)
      }
    },
  )
}

// server/members limits this itself.
fn log_in(_: Anyone<NoLimit>, request: Request) -> Response {
  members.log_in_by_name(request, database)
}

fn log_out(caller: SignedIn<Text>, request: Request) -> Response {
  members.log_out(request, caller, database)
}

data PasswordChange is Json { old_password: account.Password, new_password: account.Password }

fn change_password(caller: SignedIn<Text>, request: Request, change: PasswordChange) -> Response {
  members.new_password(
    request,
    caller,
    change.old_password,
    change.new_password,
    database,
    (_, member) => member.to_response(),
  )
}

data NewCurator is Json { name: Text, password: Text }
data Curator is Json { name: Text }

fn add_curator(chief: Staff<Text>, request: Request, new: NewCurator) -> Response {
  password = members.hash_password(new.password, database)
  database.write(request, chief, (_, tx) => {
    member = members.add_account(edit tx, new.name, password, database)
    Created(Curator { name: member.name }).respond()
  })
}

// Their work stays in the draft, where the other curators can withdraw it.
fn dismiss(chief: Staff<Text>, request: Request, name: Str) -> Response {
  database.write(request, chief, (_, tx) => {
    member = error.found(tx.members.any_by_name(name))
    members.remove_account(edit tx, member.id, members.as_staff(chief), database)
    http.empty(204)
  })
}
