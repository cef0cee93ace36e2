// Turns a data editor's census tables into story leads for each reporter's beat. NOTES.md lists the
// rules that must always hold, and README.md says what enforces each.

import cores
import settings
import system
import server/auth
import server/config
import server/http
import server/members
import server/saved_state
import ./accounts
import ./beats
import ./inbox
import ./interests
import ./privacy
import ./refusals
import ./releases
import ./state { database, editor_role }
import ./tables

fn add_routes(edit router: http.Router<Text>) {
  add_all_but_totals(edit router)
  beats.add_totals_route(edit router)
}

// This is apart only for privacy.tests, which serves these routes with a simpler one for totals.
// Add new routes here, so that it tries them too.
pub fn add_all_but_totals(edit router: http.Router<Text>) {
  accounts.add_routes(edit router)
  tables.add_routes(edit router)
  releases.add_routes(edit router)
  beats.add_routes(edit router)
  interests.add_routes(edit router)
  inbox.add_routes(edit router)
  router.health("/healthz", () => true)
}

pub fn sign_in(request: http.SignInRequest) -> auth.SignIn<Text> {
  members.identify_caller(request, database.members())
}

// HOSTS lists the names that the server answers to, and DATA is the folder for its data.
// EDITOR_NAME and EDITOR_PASSWORD make an editor's account, and REMOVE_EDITOR removes one.
// MAX_MEMBERS changes the ceiling on members.
fn main() {
  system.private_file_modes()  // so that this machine's other users can't read what it saves
  host = settings.host("HOST") else "127.0.0.1"
  port = settings.port("PORT") else 8080
  ceiling = accounts.Ceiling { max_members: settings.int("MAX_MEMBERS", min: 1) else 100 }
  departed_editor = settings.text("REMOVE_EDITOR")

  http_config = http.Config {
    max_body: refusals.max_body,
    staff_role: editor_role,
    logged_params: ["id", "table_id", "year"],
  }

  // A reissue is saved together with all of its corrections, however many reporters get them.
  store_options = saved_state.Options { max_change_bytes: system.no_limit }

  // Check the settings first, since opening the data may upgrade it, and that can't be undone.
  http_config.validate(host)
  with saved_state.Store = database.open(store_options), settings.Given = settings.give(ceiling) {
    members.add_admin_from_env("EDITOR_NAME", "EDITOR_PASSWORD", database, editor_role)
    if departed_editor is some(name) { accounts.remove_editor(name) }
    cores.each(config.core_count(port), _ => {
      http.serve(
        host,
        port,
        http_config,
        sign_in,
        refusals.respond,
        add_routes,
        store: database.upkeep(),
      )
    })
  }
}
