// Links an airline's customer calls into problems, and reports which answers lead to another call.
// NOTES.md lists what must never happen, and README.md says what checks each of those rules.

import cores
import settings
import system
import server/config
import server/http
import server/saved_state
import ./feed
import ./keys
import ./lookups
import ./problems { Window }
import ./reports
import ./state { database }

fn add_routes(edit router: http.Router<Text>) {
  keys.add_routes(edit router)
  feed.add_routes(edit router)
  lookups.add_routes(edit router)
  reports.add_routes(edit router)
  router.health("/healthz", () => true)
}

pub fn main() {
  system.private_file_modes()  // so that this machine's other users can't read what it saves
  host = settings.host("HOST") else "127.0.0.1"
  port = settings.port("PORT") else 8080
  admins = config.tokens_from_env("ADMIN_TOKENS")
  follow_up_days = settings.int("FOLLOW_UP_DAYS", 1, 365) else 7
  payment_days = settings.int("PAYMENT_FOLLOW_UP_DAYS", follow_up_days, 365) else follow_up_days
  window = Window { ordinary_length: follow_up_days * 24h, payment_length: payment_days * 24h }
  http_config = http.Config { max_body: 65_536 }

  // A feed may give every post a key of its own, and a call that's refused is missing from the
  // figures.
  store_options = saved_state.Options { max_idempotency_keys_per_caller: system.no_limit }

  // Check the settings first, since opening the data may upgrade it, and that can't be undone.
  http_config.validate(host)
  with saved_state.Store = database.open(store_options), settings.Given = settings.give(window) {
    cores.each(config.core_count(port), _ => {
      http.serve(
        host,
        port,
        http_config,
        request => keys.sign_in(admins, request),
        http.coded_errors,
        add_routes,
        store: database.upkeep(),
      )
    })
  }
}
