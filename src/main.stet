// Keep the Freighter Level: a tramp shipping game, served over HTTP. NOTES.md has the rules that
// must always hold, and README.md says what checks each of them.

import cores
import settings
import system
import server/auth
import server/config
import server/http
import server/members
import server/saved_state
import server/saved_state_disk
import ./accounts
import ./capacity
import ./proofs/voyages  // so that it's proved
import ./refusals
import ./routes
import ./state { database }

// A ship goes only with her player's account, and this is the only way that an account goes.
claim never uses members.remove_account except [accounts.leave]

// Any other write would leave its reply to the library, which doesn't always keep it.
claim never uses saved_state.Database.write except [state.save_order]

fn add_routes(edit router: http.Router<Text>) {
  accounts.add_routes(edit router)
  routes.add_routes(edit router)
  state.add_arrivals(edit router)
  state.add_expiry(edit router)
  state.add_removals(edit router)
  router.health("/healthz", () => true)
}

fn sign_in(request: http.SignInRequest) -> auth.SignIn<Text> {
  members.identify_caller(request, database.members())
}

// HOSTS lists the names that the server answers to, and DATA is the folder for its data.
fn main() {
  system.private_file_modes()  // so that this machine's other users can't read what it saves
  host = settings.host("HOST") else "127.0.0.1"
  port = settings.port("PORT") else 8080

  http_config = http.Config {
    max_body: 262_144,      // enough to restow the most loads that fit, each across every hold
    logged_params: ["id"],  // The log shows each write's :id, so it mustn't be a secret.
  }

  store_options = saved_state.Options {
    members: members.Options { max_members: capacity.max_accounts() },
    idempotency_key_ttl: capacity.key_lifetime,
    max_idempotency_keys_per_caller: capacity.max_keys_per_player,
  }

  // Check the settings first, since opening the data may upgrade it, and that can't be undone.
  http_config.validate(host)
  capacity.check_memory()
  with saved_state.Store = saved_state_disk.open(database, store_options) {
    cores.each(config.core_count(port), _ => {
      http.serve(
        host,
        port,
        http_config,
        sign_in,
        refusals.reply_for_any_route,
        add_routes,
        store: database.upkeep(),
      )
    })
  }
}
