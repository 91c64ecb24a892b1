// Starts the real server on a simulated network, disk and clock, for the tests in scenes/.
import server/scenarios

// Runs a scene on a new server, whose owner is odile.
pub fn with_server(scene: fn()) {
  scenarios.run(main, settings: ["OWNER_NAME=odile", "OWNER_PASSWORD=odile password"], scene)
}

// Runs a scene on a server that has yet to be started. It starts as the earlier releases did, until
// a start sets RELEASE to "this".
pub fn with_earlier_release(scene: fn()) {
  scenarios.run(either_release, autostart: false, settings: ["RELEASE=earlier"], scene)
}

fn either_release() -> u8 {
  if Env.get("RELEASE") != "earlier" { return main() }
  earlier_release() catch _ { return 1 }
  0
}

// Starts as the earlier releases did, which added an owner for each name and removed none.
fn earlier_release() {
  with saved_state.Store = database.open() {
    members.add_admin_from_env("OWNER_NAME", "OWNER_PASSWORD", database, role: 1)
    http_config = http.Config { staff_role: 1 }
    http.serve(
      "127.0.0.1",
      8090,
      http_config,
      sign_in,
      http.coded_errors,
      add_routes,
      store: database.upkeep(),
    )
  }
}
