// Turns a bicycle garage's rack sensors into free-space signs. NOTES.md lists what must always
// hold, and README.md says what makes sure of it.

import cores
import settings
import system
import server/config
import server/http
import server/saved_state
import ./access
import ./api/depot
import ./api/keys
import ./api/labels
import ./api/layout
import ./api/reports
import ./api/rounds
import ./api/signs
import ./policy { Policy }
import ./saving { Saves, Saving }
import ./state { database }

fn add_endpoints(edit router: http.Router<Text>) {
  layout.add_endpoints(edit router)
  keys.add_endpoints(edit router)
  reports.add_endpoints(edit router)
  rounds.add_endpoints(edit router)
  labels.add_endpoints(edit router)
  signs.add_endpoints(edit router)
  depot.add_endpoints(edit router)
  router.health("/healthz", () => Saving.is_working(Clock.monotonic()))
}

fn main() {
  system.private_file_modes()
  host = settings.host("HOST") else "127.0.0.1"
  port = settings.port("PORT") else 8080
  admins = config.tokens_from_env("ADMIN_TOKENS")
  policy = Policy.from_settings()
  http_config = http.Config { max_body: 65_536 }

  // Check the settings first, since opening the data may upgrade it, and that can't be undone.
  http_config.validate(host)
  with saved_state.Store = database.open(),
      settings.Given = settings.give(policy),
      Saving = Saves() {
    cores.each(config.core_count(port), _ => {
      http.serve(
        host,
        port,
        http_config,
        request => access.sign_in(admins, request),
        http.coded_errors,
        add_endpoints,
        store: database.upkeep(),
      )
    })
  }
}
