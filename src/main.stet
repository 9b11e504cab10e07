// A citation index. Curators prepare a draft in private, and the chief curator releases it as an
// edition that anyone can read. NOTES.md lists the rules that must always hold.
import cores
import settings
import system
import server/auth
import server/config
import server/http
import server/members
import server/rules
import server/saved_state
import ./accounts
import ./decisions
import ./imports
import ./readers
import ./releases
import ./state { chief_role, database }
import ./suggestions

fn add_routes(edit router: http.Router<Text>) {
  accounts.add_routes(edit router)
  imports.add_routes(edit router)
  suggestions.add_routes(edit router)
  decisions.add_routes(edit router)
  releases.add_routes(edit router)
  readers.add_routes(edit router)
  router.health("/healthz", () => true)
}

fn sign_in(request: http.SignInRequest) -> auth.SignIn<Text> {
  members.identify_caller(request, database.members())
}

// Readers get the same answers without it, only more slowly, so the server starts all the same.
fn cache_catalog() {
  database.change(rules.no_caller(), (state, _) => state.cache_catalog()) catch e {
    Log.line("WARNING: lists of citing works will be slow until the next release or start: {e}")
  }
}

fn main() {
  system.private_file_modes()  // so that this machine's other users can't read the draft
  host = settings.host("HOST") else "127.0.0.1"
  port = settings.port("PORT") else 8080
  http_config = http.Config { max_body: 65_536, staff_role: chief_role }

  // Check the settings first, since opening the data may upgrade it, and that can't be undone.
  http_config.validate(host)
  with saved_state.Store = database.open() {
    accounts.appoint_chief()
    cache_catalog()
    cores.each(config.core_count(port), _ => {
      http.serve(
        host,
        port,
        http_config,
        sign_in,
        http.coded_errors,
        add_routes,
        store: database.upkeep(),
      )
    })
  }
}
