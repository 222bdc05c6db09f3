// Reviews claims for reduced withholding tax. README.md has the API, and NOTES.md lists what must
// never happen.

import cores
import net
import settings
import system
import server/auth
import server/config
import server/http
import server/members
import server/saved_state
import server/saved_state_disk
import ./headroom { HoldersAtStart }
import ./routes/accounts
import ./routes/corrections
import ./routes/filings
import ./routes/fund_corrections
import ./routes/fund_payments
import ./routes/funds
import ./routes/payments
import ./routes/people
import ./routes/rate_tables
import ./routes/reviews
import ./routes/submissions
import ./state { admin_role, database }

fn add_all_routes(edit router: http.Router<Text>) {
  add_withholding_routes(edit router)
  filings.add_routes(edit router)
}

// These are all that lead up to a filing. Add a new module here, where privacy.tests finds it.
pub fn add_withholding_routes(edit router: http.Router<Text>) {
  accounts.add_routes(edit router)
  people.add_routes(edit router)
  funds.add_routes(edit router)
  rate_tables.add_routes(edit router)
  submissions.add_routes(edit router)
  reviews.add_routes(edit router)
  payments.add_routes(edit router)
  corrections.add_routes(edit router)
  fund_payments.add_routes(edit router)
  fund_corrections.add_routes(edit router)
  router.health("/healthz", () => true)
}

fn sign_in(request: http.SignInRequest) -> auth.SignIn<Text> {
  members.identify_caller(request, database.members())
}

// A filing is one change, however many entries it has.
pub const store_options = saved_state.Options { max_change_bytes: system.no_limit }

fn main() {
  system.private_file_modes()  // so that this machine's other users can't read what it saves

  // Check the settings first, since opening the data may upgrade it, and that can't be undone.
  site = Site.from_settings()
  with saved_state.Store = saved_state_disk.open(database, store_options) {
    people.add_admin_from_env()
    with settings.Given = settings.give(HoldersAtStart(database.state().papers)) {
      site.serve(add_all_routes)
    }
  }
}

// Where and how the server listens.
pub type Site { host: Host, port: net.Port, http_config: http.Config }

pub fn Site.from_settings() -> Site {
  host = settings.host("HOST") else "127.0.0.1"
  port = settings.port("PORT") else 8080
  http_config = http.Config {
    max_body: 65_536,
    staff_role: admin_role,
    logged_params: ["id", "fund", "country", "currency", "from"],
  }

  http_config.validate(host)
  Site { host, port, http_config }
}

pub fn Site.serve(self, add_routes: readonly fn(edit http.Router<Text>)) {
  cores.each(config.core_count(@port), _ => {
    http.serve(
      @host,
      @port,
      @http_config,
      sign_in,
      http.coded_errors,
      add_routes,
      store: database.upkeep(),
    )
  })
}
