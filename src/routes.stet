// The server's routes.
import server/backend
import server/http
import ./account
import ./account_mail
import ./allowance
import ./board
import ./families
import ./family_week
import ./group
import ./hard_weeks
import ./mail_switches
import ./morning_mail
import ./notes
import ./outbox
import ./overview
import ./people
import ./plan
import ./reset
import ./state { database }
import ./turning_away
import ./visits
import ./volunteers

// To keep one user from filling the server, add `calls_per_tenant` (`stet doc OVERLOAD`).
pub fn config() -> http.Config {
  http.Config {
    logged_params: ["id"],  // The log shows each mutation's id, so it mustn't be a secret.
  }
}

// A file's add_routes serves its queries and mutations.
pub fn add(edit router: backend.Router) {
  account.add_routes(edit router)
  allowance.add_routes(edit router)
  board.add_routes(edit router)
  families.add_routes(edit router)
  family_week.add_routes(edit router)
  group.add_routes(edit router)
  hard_weeks.add_routes(edit router)
  mail_switches.add_routes(edit router)
  notes.add_routes(edit router)
  overview.add_routes(edit router)
  people.add_routes(edit router)
  plan.add_routes(edit router)
  reset.add_routes(edit router)
  turning_away.add_routes(edit router)
  visits.add_routes(edit router)
  volunteers.add_routes(edit router)
  backend.add_sign_out(edit router, database)
  router.background(() => account_mail.send_codes(database))
  router.background(() => account_mail.send_links(database))
  router.background(() => outbox.send_letters())
  router.background(() => morning_mail.run())
}

// Says who sent each request.
pub fn identify(request: backend.Credentials) -> backend.Identity {
  backend.identify(request, database.members())
}
