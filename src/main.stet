// Reviews claims for reduced withholding tax. README.md has the API, and NOTES.md lists what must
// never happen.

import cores
import settings
import system
import server/auth
import server/config
import server/http
import server/members
import server/saved_state
import server/saved_state_disk
import ./headroom
import ./routes/accounts
import ./routes/corrections
import ./routes/filings
import ./routes/fund_corrections
import ./routes/fund_payments
import ./routes/funds
import ./routes/payments
import ./routes/people
import ./routes/rate_tables
import ./routes/reviews
import ./routes/submissions
import ./state { admin_role, database }

fn add_routes(edit router: http.Router<Text>, has_filings: Bool) {
  accounts.add_routes(edit router)
  people.add_routes(edit router)
  funds.add_routes(edit router)
  rate_tables.add_routes(edit router)
  submissions.add_routes(edit router)
  reviews.add_routes(edit router)
  payments.add_routes(edit router)
  corrections.add_routes(edit router)
  fund_payments.add_routes(edit router)
  fund_corrections.add_routes(edit router)
  if has_filings { filings.add_routes(edit router) }
  router.health("/healthz", () => true)
}

fn sign_in(request: http.SignInRequest) -> auth.SignIn<Text> {
  members.identify_caller(request, database.members())
}

// A filing is one change, however many entries it has.
const store_options = saved_state.Options { max_change_bytes: system.no_limit }

fn main() { serve(has_filings: true) }

// Only privacy.tests leaves the filings out, and it says why.
pub fn serve(has_filings: Bool) {
  system.private_file_modes()  // so that this machine's other users can't read what it saves
  host = settings.host("HOST") else "127.0.0.1"
  port = settings.port("PORT") else 8080
  http_config = http.Config {
    max_body: 65_536,
    staff_role: admin_role,
    logged_params: ["id", "fund", "country", "currency", "from"],
  }

  // Check the settings first, since opening the data may upgrade it, and that can't be undone.
  http_config.validate(host)
  with saved_state.Store = saved_state_disk.open(database, store_options) {
    people.add_admin_from_env()
    holders_at_start = headroom.HoldersAtStart(database.state().papers)
    cores.each(config.core_count(port), _ => {
      with settings.Given = settings.give(holders_at_start) {
        http.serve(
          host,
          port,
          http_config,
          sign_in,
          http.coded_errors,
          router => add_routes(edit router, has_filings),
          store: database.upkeep(),
        )
      }
    })
  }
}
