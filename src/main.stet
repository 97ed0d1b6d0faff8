// A server that drafts and publishes fire station response cards. NOTES.md lists the rules that
// must always hold, and README.md says what is proved and what is only tested.

import cores
import settings
import system
import server/auth
import server/config
import server/http
import server/members
import server/saved_state
import server/saved_state_disk
import server/slots
import ./access { Role }
import ./accounts
import ./drafts
import ./editions
import ./holders
import ./lookups
import ./releases
import ./reviews
import ./state { database }

// A book may take 60 MB, and it may all be one district's. So no route loads or calculates pages
// until it's that request's turn.
claim before state.State.book(_, _) inside slots.run_when_free { true }
claim before lookups.page_in_force(_, _, _) inside slots.run_when_free { true }
claim before editions.calculate(_, _, _) inside slots.run_when_free { true }

fn add_routes(edit router: http.Router<Text>) {
  accounts.add_routes(edit router)
  drafts.add_routes(edit router)
  reviews.add_routes(edit router)
  releases.add_routes(edit router)
  lookups.add_routes(edit router)
  holders.add_routes(edit router)
  router.health("/healthz", () => true)
}

fn sign_in(request: http.SignInRequest) -> auth.SignIn<Text> {
  members.identify_caller(request, database.members())
}

// HOSTS lists the names that the server answers to, and DATA is the folder for its data.
fn main() {
  system.private_file_modes()  // so that this machine's other users can't read what it saves
  host = settings.host("HOST") else "127.0.0.1"
  port = settings.port("PORT") else 8080

  http_config = http.Config {
    max_body: 65_536,
    staff_role: Role.admin.rank,
    logged_params: ["id"],  // The log shows each write's :id, so it mustn't be a secret.
  }

  // Check the settings first, since opening the data may upgrade it, and that can't be undone.
  http_config.validate(host)
  with slots.Slots = slots.SlotTable.new(), saved_state.Store = saved_state_disk.open(database) {
    members.add_admin_from_env("ADMIN_NAME", "ADMIN_PASSWORD", database, Role.admin.rank)
    cores.each(config.core_count(port), _ => {
      http.serve(
        host,
        port,
        http_config,
        sign_in,
        http.coded_errors,
        add_routes,
        store: database.upkeep(),
      )
    })
  }
}
