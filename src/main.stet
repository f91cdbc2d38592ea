// A server that publishes the reference for a programming interface. NOTES.md lists the rules that
// must always hold.
//
// The core is pure. description.stet has what's published, and differences.stet and comparison.stet
// compare two descriptions. tracing.stet finds the operations that a change affects, and
// merging.stet brings later editions into a draft.
//
// retirement.stet has the record of a notice, and status.stet decides whether a draft can be
// published. Each rule about notices has a module:
// - coverage.stet: the draft's breaks were announced.
// - promises.stet: it keeps to the routes and the types in its own notices.
// - contradiction.stet: an optional input keeps to the type in any draft's notice.
// - waiting.stet, with holders.stet: no change comes before any notice's date for it.
//
// state.stet has the stored data, rules.stet the rules for changing it, and access.stet the roles.
// The other modules have routes, and proofs/ has the terms of each module's claims.

import cores
import settings
import system
import server/auth
import server/config
import server/http
import server/members
import server/private_rows
import server/saved_state
import ./access { Role }
import ./accounts
import ./drafts
import ./editions
import ./notices
import ./partners
import ./reference_page
import ./retirement
import ./review
import ./state { database }

// With the claims in access.stet, this says that registrations are only read for their owner.
claim never uses private_rows.read_as except [access.viewer_for, access.writer_for]

fn add_routes(edit router: http.Router<Text>) {
  accounts.add_routes(edit router)
  drafts.add_routes(edit router)
  editions.add_routes(edit router)
  notices.add_routes(edit router)
  partners.add_routes(edit router)
  reference_page.add_routes(edit router)
  review.add_routes(edit router)
  router.health("/healthz", () => true)
}

fn sign_in(request: http.SignInRequest) -> auth.SignIn<Text> {
  members.identify_caller(request, database.members())
}

// HOSTS lists the names that the server answers to, and DATA is the folder for its data.
fn main() {
  system.private_file_modes()  // so that this machine's other users can't read what it saves
  host = settings.host("HOST") else "127.0.0.1"
  port = settings.port("PORT") else 8080
  policy = notices.Policy { min_days: settings.int("NOTICE_DAYS", 1, retirement.max_days) else 30 }

  http_config = http.Config {
    max_body: 65_536,
    staff_role: Role.admin.rank,
    logged_params: ["id"],  // The log shows each write's :id, so it mustn't be a secret.
  }

  // Check the settings first, since opening the data may upgrade it, and that can't be undone.
  http_config.validate(host)
  with saved_state.Store = database.open(), settings.Given = settings.give(policy) {
    members.add_admin_from_env("ADMIN_NAME", "ADMIN_PASSWORD", database, role: Role.admin.rank)
    cores.each(config.core_count(port), _ => {
      http.serve(
        host,
        port,
        http_config,
        sign_in,
        http.coded_errors,
        add_routes,
        store: database.upkeep(),
      )
    })
  }
}
