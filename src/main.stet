// A service that turns sellers' titles into structured listings. NOTES.md lists the rules that must
// always hold, and README.md says what checks each of them.
import cores
import settings
import system
import server/account
import server/auth
import server/config
import server/http
import server/members
import server/private_rows
import server/rules
import server/saved_state
import ./access
import ./accounts
import ./admission
import ./categories
import ./listings
import ./roles { Role }
import ./state { database }

// A listing can only be read for its seller, or for a manager once it has a confirmed value. That
// takes these claims and those in access.stet.
claim never uses private_rows.read_as except [
  access.viewer_for,
  access.writer_for,
  access.read_for_trial,
  state.State.rules,
]

claim never uses access.read_for_trial except [categories.try_out]

// The rules only let a confirmed value be dropped once its withdrawal has been noted.
claim never uses state.State.note_withdrawal except [listings.withdraw]

// A listing only goes when its seller deletes it, or their account.
claim never uses state.State.delete_listing except [listings.delete]
claim never uses state.State.remove_member except [accounts.add_cleanup]

// Apart from the admin in the settings, an account only comes from joining.
claim never uses account.sign_up_with_rules except [accounts.join]
claim never uses members.add_account
claim never uses members.sign_up_with_identity
claim never uses members.sign_up_as_guest

// An account only goes by the route that keeps the last admin. `State.rules` can't see to that,
// since it isn't run for the library's own changes to members.
claim never uses members.remove_account except [accounts.leave]
claim never uses members.delete_account

fn add_routes(edit router: http.Router<Text>) {
  accounts.add_routes(edit router)
  categories.add_routes(edit router)
  listings.add_routes(edit router)
  router.health("/healthz", () => true)
}

fn sign_in(request: http.SignInRequest) -> auth.SignIn<Text> {
  members.identify_caller(request, database.members())
}

// HOSTS lists the names that the server answers to, and DATA is the folder for its data.
fn main() {
  system.private_file_modes()  // so that this machine's other users can't read what it saves
  host = settings.host("HOST") else "127.0.0.1"
  port = settings.port("PORT") else 8080
  who_may_join = admission.from_settings()

  http_config = http.Config {
    max_body: 65_536,
    staff_role: Role.manager.rank,
    logged_params: ["id"],  // The log shows each write's :id, so it mustn't be a secret.
  }

  // Check the settings first, since opening the data may upgrade it, and that can't be undone.
  http_config.validate(host)
  with saved_state.Store = database.open(), settings.Given = settings.give(who_may_join) {
    database.change(rules.no_caller(), (state, _) => state.make_matchers())
    members.add_admin_from_env("ADMIN_NAME", "ADMIN_PASSWORD", database, role: Role.admin.rank)
    cores.each(config.core_count(port), _ => {
      http.serve(
        host,
        port,
        http_config,
        sign_in,
        http.coded_errors,
        add_routes,
        store: database.upkeep(),
      )
    })
  }
}
