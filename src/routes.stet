// The server's routes.
import server/backend
import server/http
import ./accession
import ./account
import ./account_mail
import ./bench
import ./catalog
import ./confirmation
import ./desk
import ./holds
import ./loans
import ./masters
import ./notice_mail
import ./notices
import ./people
import ./register
import ./reminders
import ./repayments
import ./reports
import ./reset
import ./samples
import ./state { database }
import ./strains
import ./waiting

// To keep one user from filling the server, add `calls_per_tenant` (`stet doc OVERLOAD`).
pub fn config() -> http.Config {
  http.Config {
    logged_params: ["id"],  // The log shows each mutation's id, so it mustn't be a secret.
  }
}

// A file's add_routes serves its queries and mutations.
pub fn add(edit router: backend.Router) {
  accession.add_routes(edit router)
  account.add_routes(edit router)
  bench.add_routes(edit router)
  catalog.add_routes(edit router)
  confirmation.add_routes(edit router)
  desk.add_routes(edit router)
  holds.add_routes(edit router)
  loans.add_routes(edit router)
  masters.add_routes(edit router)
  notices.add_routes(edit router)
  people.add_routes(edit router)
  register.add_routes(edit router)
  repayments.add_routes(edit router)
  reports.add_routes(edit router)
  reset.add_routes(edit router)
  samples.add_routes(edit router)
  strains.add_routes(edit router)
  waiting.add_routes(edit router)
  backend.add_sign_out(edit router, database)
  router.background(() => loans.end_lapsed_reservations())
  router.background(() => reminders.send_when_due())
  router.background(() => notice_mail.send_letters())
  router.background(() => account_mail.send_links(database))
}

// Says who sent each request.
pub fn identify(request: backend.Credentials) -> backend.Identity {
  backend.identify(request, database.members())
}
