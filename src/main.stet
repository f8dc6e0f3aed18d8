// A service that arranges factory notices into rotations for shared screens. NOTES.md lists the
// rules that must always hold, and README.md says what checks each of them.

import cores
import settings
import system
import server/config
import server/http
import server/saved_state
import server/saved_state_disk
import ./access
import ./acknowledgements
import ./crews
import ./displays
import ./keeping_up
import ./keys
import ./notices
import ./patterns
import ./reach
import ./rotations
import ./screens
import ./sightings
import ./skipped
import ./state { database }
import ./stays
import ./unplaced
import ./wrong_clock

fn add_routes(edit router: http.Router<Text>) {
  keys.add_routes(edit router)
  screens.add_routes(edit router)
  crews.add_routes(edit router)
  stays.add_routes(edit router)
  patterns.add_routes(edit router)
  skipped.add_routes(edit router)
  keeping_up.add_task(edit router)
  notices.add_routes(edit router)
  rotations.add_routes(edit router)
  displays.add_routes(edit router)
  acknowledgements.add_routes(edit router)
  wrong_clock.add_task(edit router)
  unplaced.add_routes(edit router)
  reach.add_routes(edit router)
  router.health("/healthz", () => true)
}

fn main() {
  system.private_file_modes()  // so that this machine's other users can't read what it saves
  host = settings.host("HOST") else "127.0.0.1"
  port = settings.port("PORT") else 8080
  admin = config.token_from_env("ADMIN_TOKEN", "admin")
  http_config = http.Config { max_body: 65_536, logged_params: ["id"] }

  // Check the settings first, since opening the data may upgrade it, and that can't be undone.
  http_config.validate(host)
  with saved_state.Store = saved_state_disk.open(database) {
    database.upkeep().run(() => sightings.fill_in())
    cores.each(config.core_count(port), _ => {
      http.serve(
        host,
        port,
        http_config,
        request => access.sign_in(admin, request),
        http.coded_errors,
        add_routes,
        store: database.upkeep(),
      )
    })
  }
}
