// Moving Day Chains follows the home sales behind each move into a retirement village. Any number
// of copies can share the database. NOTES.md lists the rules that must always hold.

import cores
import keys
import settings
import system
import server/config
import server/db { Db, Tx }
import server/http
import ./access { Role }
import ./account_routes
import ./agreement_routes
import ./amendment_routes
import ./apartment_routes
import ./calendar
import ./chain_routes
import ./closing_routes
import ./database
import ./household_routes
import ./refusals
import ./writing

// Every other write to a chain goes through `writing.change`, so a new route can't strand anyone or
// spoil agreed dates. A new chain has nobody to strand, `Chain.close` judges a closing, and taking
// one back corrects a fact. Those two see to the chain's agreement themselves.
claim never uses writing.unchecked_permit except [
  chain_routes.add_chain,
  closing_routes.close,
  closing_routes.reopen,
]

fn add_routes(edit router: http.Router<Text>) {
  account_routes.add_routes(edit router)
  chain_routes.add_routes(edit router)
  amendment_routes.add_routes(edit router)
  household_routes.add_routes(edit router)
  agreement_routes.add_routes(edit router)
  closing_routes.add_routes(edit router)
  apartment_routes.add_routes(edit router)
  router.health("/healthz", () => true)
}

// HOSTS lists the names that the server answers to, and DATABASE_URL names the database.
fn main() {
  system.private_file_modes()  // so that this machine's other users can't read what it saves
  host = settings.host("HOST") else "127.0.0.1"
  port = settings.port("PORT") else 8080
  admin_token = Keys.get("ADMIN_TOKEN") else fail config.invalid("ADMIN_TOKEN", "it isn't set")
  if not keys.has_min_size(admin_token, 16) {
    fail config.invalid("ADMIN_TOKEN", "it's under 16 bytes, so it could be guessed")
  }

  village_zone = calendar.zone_from_settings()
  http_config = http.Config { max_body: 65_536, staff_role: Int(Role.staff) }

  // Check the settings first, since a migration can't be undone.
  http_config.validate(host)

  // Transactions behave as if they ran one at a time, across all copies of the server. So what a
  // handler has checked is still true when it commits.
  var opened = db.open_from_settings(db.all_serializable())
  opened.migrate<database.Migrations>()

  // Up to four cores serve requests. They share what's created above, and the database's
  // connections. Each has its own copy of anything that's created inside this call.
  cores.each(config.core_count(port), _ => {
    with Db = opened, settings.Given = settings.give(village_zone) {
      http.serve(
        host,
        port,
        http_config,
        request => access.sign_in(request, admin_token),
        refusals.reply,
        add_routes,
      )
    }
  })
}
