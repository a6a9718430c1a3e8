// A service for building tenders, whose target price comes from the bidders' own blind picks.
// NOTES.md lists the rules that must always hold, and README.md says what checks each of them.

import cores
import settings
import system
import server/auth
import server/config
import server/http
import server/members
import server/private_rows
import server/saved_state
import ./access
import ./accounts
import ./awards
import ./bids
import ./closing
import ./firms
import ./held_jobs
import ./outcome
import ./privacy
import ./results
import ./schedule
import ./state { admin_role, database }
import ./target
import ./tenders

// These are the only ways to open a stored bid. Its owner, and whatever `BidIndexes` copies out of
// it, are there for any code to read.
claim never uses private_rows.read_as except [
  access.read_bid,
  access.unseal_agreed_bids,
  state.State.rules,
]

// Prices and outcomes come from nowhere else.
claim never uses target.draw_prices except [closing.close]
claim never uses outcome.decide except [closing.close]

fn add_routes(edit router: http.Router<Text>) {
  accounts.add_routes(edit router)
  awards.add_routes(edit router)
  bids.add_routes(edit router)
  firms.add_routes(edit router)
  held_jobs.add_routes(edit router)
  results.add_routes(edit router)
  tenders.add_routes(edit router)
  schedule.add_tasks(edit router)
  router.health("/healthz", () => true)
}

fn sign_in(request: http.SignInRequest) -> auth.SignIn<Text> {
  members.identify_caller(request, database.members())
}

pub fn main() {
  system.private_file_modes()  // so that this machine's other users can't read what it saves
  host = settings.host("HOST") else "127.0.0.1"
  port = settings.port("PORT") else 8080

  http_config = http.Config { max_body: 65_536, staff_role: admin_role }

  // Check the settings first, since opening the data may upgrade it, and that can't be undone.
  http_config.validate(host)
  with saved_state.Store = database.open() {
    accounts.add_admin()
    cores.each(config.core_count(port), _ => {
      http.serve(
        host,
        port,
        http_config,
        sign_in,
        http.coded_errors,
        add_routes,
        store: database.upkeep(),
      )
    })
  }
}
