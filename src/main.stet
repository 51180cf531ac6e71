// Follows a dictionary's failed searches to their retries, and tells its editors what to write
// next. NOTES.md lists what must always hold, and README.md says what's proved.

import cores
import settings
import system
import server/config
import server/http
import server/saved_state
import server/saved_state_disk
import ./access
import ./decision_routes
import ./event_routes
import ./headwords
import ./list_routes
import ./policy_routes
import ./redirects
import ./state { database }

fn add_routes(edit router: http.Router<Text>) {
  // Every route is for editors alone, but for the site's two and the health check.
  claim before http.Router.adds(_, route, _) {
    route.entry is :staff
      or (route.text == "POST /events" and route.entry is :credential)
      or (route.text == "GET /redirects" and route.entry is :credential)
      or route.text == "GET /healthz"
  }

  decision_routes.add_routes(edit router)
  event_routes.add_routes(edit router)
  headwords.add_routes(edit router)
  list_routes.add_routes(edit router)
  policy_routes.add_routes(edit router)
  redirects.add_routes(edit router)
  router.health("/healthz", () => true)
}

pub fn main() {
  system.private_file_modes()  // so that this machine's other users can't read what it saves
  host = settings.host("HOST") else "127.0.0.1"
  port = settings.port("PORT") else 8080
  tokens = access.Tokens.from_env()
  http_config = http.Config { staff_role: access.editor_role }

  // Check the settings first, since opening the data may upgrade it, and that can't be undone.
  http_config.validate(host)
  with saved_state.Store = saved_state_disk.open(database) {
    cores.each(config.core_count(port), _ => {
      http.serve(
        host,
        port,
        http_config,
        request => tokens.sign_in(request),
        http.coded_errors,
        add_routes,
        store: database.upkeep(),
      )
    })
  }
}
