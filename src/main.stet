// A render coordinator. It merges the samples that workers return, and sends further work to the
// parts of the picture that are still noisy. NOTES.md lists the rules that must always hold.

import cores
import settings
import system
import server/config
import server/http
import server/saved_state
import server/saved_state_disk
import ./access
import ./picture_routes
import ./render_routes
import ./state { database, owner_role }
import ./work/upgrading
import ./work_routes
import ./worker_routes

fn add_routes(edit router: http.Router<Text>) {
  worker_routes.add_routes(edit router)
  render_routes.add_routes(edit router)
  work_routes.add_routes(edit router)
  picture_routes.add_routes(edit router)
  router.health("/healthz", () => true)
}

fn main() {
  system.private_file_modes()  // so that this machine's other users can't read what it saves
  host = settings.host("HOST") else "127.0.0.1"
  port = settings.port("PORT") else 8080
  owner_key = access.owner_key()
  http_config = http.Config {
    max_body: 65_536,
    staff_role: owner_role,
    logged_params: ["id", "name"],
  }

  // Check the settings first, since opening the data may upgrade it, and that can't be undone.
  http_config.validate(host)
  with saved_state.Store = saved_state_disk.open(database) {
    upgrading.count_old_tiles()
    cores.each(config.core_count(port), _ => {
      http.serve(
        host,
        port,
        http_config,
        request => access.sign_in(request, owner_key),
        http.coded_errors,
        add_routes,
        store: database.upkeep(),
      )
    })
  }
}
