// An attachment store that gives support agents scrubbed copies of logs, and keeps the originals
// for the privacy officer. NOTES.md lists the rules that must always hold, and README.md says what
// checks each of them.

import cores
import settings
import system
import server/auth
import server/config
import server/http
import server/members
import server/private_rows
import server/saved_state
import server/saved_state_disk
import ./access
import ./batches
import ./files
import ./harmless
import ./people
import ./releases
import ./scrubber
import ./state { database }
import ./term_list
import ./tickets

// There's no other way to look inside a file, or at its name.
claim never uses private_rows.read_as except [
  access.reveal_row,
  batches.load,
  scrubber.Scrubber.load,
  scrubber.Scrubber.name,
  scrubber.Scrubber.file,
  scrubber.last_scan,
]

fn add_routes(edit router: http.Router<Text>) {
  people.add_routes(edit router)
  tickets.add_routes(edit router)
  files.add_routes(edit router)
  releases.add_routes(edit router)
  term_list.add_routes(edit router)
  harmless.add_routes(edit router)
  router.health("/healthz", () => true)
}

fn sign_in(request: http.SignInRequest) -> auth.SignIn<Text> {
  members.identify_caller(request, database.members())
}

fn main() {
  system.private_file_modes()  // so that this machine's other users can't read the originals
  host = settings.host("HOST") else "127.0.0.1"
  port = settings.port("PORT") else 8080
  http_config = http.Config { max_body: 65_536, logged_params: ["id", "file"] }

  // Check the settings first, since opening the data may upgrade it, and that can't be undone.
  http_config.validate(host)
  with saved_state.Store = saved_state_disk.open(database) {
    members.add_admin_from_env(
      "OFFICER_NAME",
      "OFFICER_PASSWORD",
      database,
      role: access.Role.officer.rank,
    )
    cores.each(config.core_count(port), _ => {
      http.serve(
        host,
        port,
        http_config,
        sign_in,
        http.coded_errors,
        add_routes,
        store: database.upkeep(),
      )
    })
  }
}
