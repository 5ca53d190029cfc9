// A service that matches a rescue's animals with foster homes. NOTES.md lists what must always
// hold, and README.md says what checks each of those rules.

import cores
import settings
import system
import server/auth
import server/config
import server/http
import server/members
import server/private_rows
import server/saved_state
import ./access
import ./accounts
import ./animal_routes
import ./bond_routes
import ./copy_routes
import ./field_routes
import ./home_routes
import ./match_routes
import ./offer_routes
import ./own_offer_routes
import ./placement_routes
import ./question_routes
import ./requirement_routes
import ./state { database, Role }

// With the claims in access.stet, this means that a saved home is only read for its fosterer or a
// coordinator. It trusts sign-in, and doesn't follow a profile once that has been read.
claim never uses private_rows.read_as except [access.read_home]

// That's where the last admin is refused, so no route may remove an account in another way.
claim never uses members.remove_account except [accounts.remove_member]
claim never uses members.delete_account

// Anywhere else, the library only lets staff act on a member of a lower role.
claim never uses members.allowed_by_app except [accounts.permission_over]

// Nobody may set another's password.
claim never uses members.set_password

fn add_routes(edit router: http.Router<Text>) {
  accounts.add_routes(edit router)
  field_routes.add_routes(edit router)
  animal_routes.add_routes(edit router)
  copy_routes.add_routes(edit router)
  bond_routes.add_routes(edit router)
  home_routes.add_routes(edit router)
  requirement_routes.add_routes(edit router)
  match_routes.add_routes(edit router)
  placement_routes.add_routes(edit router)
  offer_routes.add_routes(edit router)
  own_offer_routes.add_routes(edit router)
  question_routes.add_routes(edit router)
  router.health("/healthz", () => true)
}

fn sign_in(request: http.SignInRequest) -> auth.SignIn<Text> {
  members.identify_caller(request, database.members())
}

pub fn main() {
  system.private_file_modes()  // so that this machine's other users can't read what it saves
  host = settings.host("HOST") else "127.0.0.1"
  port = settings.port("PORT") else 8080
  admin_name = accounts.AdminName { name: settings.text("ADMIN_NAME").map(name => "{name}") }
  http_config = http.Config {
    max_body: 65_536,
    time_limit: 2m,  // for GET /questions, in a large rescue on a slow machine
    staff_role: Role.coordinator.rank,
    logged_params: ["id"],
  }

  // Check the settings first, since opening the data may upgrade it, and that can't be undone.
  http_config.validate(host)
  with saved_state.Store = database.open(), settings.Given = settings.give(admin_name) {
    // If this role went to whoever joined first, a stranger could take over a new server.
    members.add_admin_from_env("ADMIN_NAME", "ADMIN_PASSWORD", database, role: Role.admin.rank)
    cores.each(config.core_count(port), _ => {
      http.serve(
        host,
        port,
        http_config,
        sign_in,
        http.coded_errors,
        add_routes,
        store: database.upkeep(),
      )
    })
  }
}
