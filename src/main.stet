// A service that keeps a wine merchant's cellar and prints price lists from it. NOTES.md has the
// rules that must always hold, and README.md says what checks each of them.

import cores
import settings
import system
import server/auth
import server/config
import server/http
import server/members
import server/saved_state
import ./access
import ./ownership
import ./routes/accounts
import ./routes/fields
import ./routes/wines
import ./routes/bottles
import ./routes/templates
import ./routes/lists
import ./routes/sheet
import ./state { database }

fn add_routes(edit router: http.Router<Text>) {
  // A stranger can only log in, or ask whether the server is up.
  claim before http.Router.adds(_, route, _) {
    route.entry is :credential | :staff
      or route.text == "POST /login"
      or route.text == "GET /healthz"
  }

  accounts.add_routes(edit router)
  fields.add_routes(edit router)
  wines.add_routes(edit router)
  bottles.add_routes(edit router)
  templates.add_routes(edit router)
  lists.add_routes(edit router)
  sheet.add_routes(edit router)
  router.health("/healthz", () => true)
}

fn sign_in(request: http.SignInRequest) -> auth.SignIn<Text> {
  members.identify_caller(request, database.members())
}

// HOSTS lists the names that the server answers to, and DATA is the folder for its data.
fn main() {
  system.private_file_modes()  // so that this machine's other users can't read what it saves
  host = settings.host("HOST") else "127.0.0.1"
  port = settings.port("PORT") else 8080

  http_config = http.Config {
    max_body: 262_144,
    staff_role: access.owner_role,
    logged_params: ["id", "name"],
  }

  // Check the settings first, since opening the data may upgrade it, and that can't be undone.
  http_config.validate(host)

  // One sheet can rewrite every wine and bottle, which is about 260 MB with the longest values.
  with saved_state.Store = database.open(saved_state.Options { max_change_bytes: 512 << 20 }) {
    ownership.settle()
    cores.each(config.core_count(port), _ => {
      http.serve(
        host,
        port,
        http_config,
        sign_in,
        http.coded_errors,
        add_routes,
        store: database.upkeep(),
      )
    })
  }
}
