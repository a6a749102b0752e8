// A service that releases a family of color themes only when all of them pass the designer's
// checks. NOTES.md lists what must always hold, and README.md says what makes sure of each.

import cores
import settings
import system
import server/auth
import server/config
import server/http
import server/members
import server/saved_state
import server/saved_state_disk
import ./accounts
import ./drafts
import ./previews
import ./releases
import ./repairs
import ./state { database, designer_role }
import ./themes

fn add_routes(edit router: http.Router<Text>) {
  accounts.add_routes(edit router)

  // A report or a repair may take seconds. Other requests are served meanwhile.
  router.with(http.Options { cpu: 30s, memory: 512 << 20 }, group => {
    drafts.add_routes(edit group)
    previews.add_routes(edit group)
    releases.add_routes(edit group)
    repairs.add_routes(edit group)
  })

  themes.add_routes(edit router)
  router.health("/healthz", () => true)
}

fn sign_in(request: http.SignInRequest) -> auth.SignIn<Text> {
  members.identify_caller(request, database.members())
}

pub fn main() {
  system.private_file_modes()  // so that this machine's other users can't read what it saves
  host = settings.host("HOST") else "127.0.0.1"
  port = settings.port("PORT") else 8080
  http_config = http.Config { max_body: 65_536, staff_role: designer_role, logged_params: ["id"] }

  // Check the settings first, since opening the data may upgrade it, and that can't be undone.
  http_config.validate(host)
  with saved_state.Store = saved_state_disk.open(database) {
    accounts.add_designer()
    cores.each(config.core_count(port), _ => {
      http.serve(
        host,
        port,
        http_config,
        sign_in,
        http.coded_errors,
        add_routes,
        store: database.upkeep(),
      )
    })
  }
}
