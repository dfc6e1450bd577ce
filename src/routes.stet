// The server's routes.
import server/backend
import server/http
import ./account
import ./account_mail
import ./attendance
import ./board
import ./bookings
import ./day_sheet
import ./excuses
import ./history
import ./home
import ./house_rules
import ./newcomers
import ./people
import ./pitches
import ./reset
import ./rounds
import ./standings
import ./state { database }
import ./time_away
import ./usual_week
import ./vendors

// To keep one user from filling the server, add `calls_per_tenant` (`stet doc OVERLOAD`).
pub fn config() -> http.Config {
  http.Config {
    logged_params: ["id"],  // The log shows each mutation's id, so it mustn't be a secret.
  }
}

// A file's add_routes serves its queries and mutations.
pub fn add(edit router: backend.Router) {
  account.add_routes(edit router)
  attendance.add_routes(edit router)
  board.add_routes(edit router)
  bookings.add_routes(edit router)
  day_sheet.add_routes(edit router)
  excuses.add_routes(edit router)
  history.add_routes(edit router)
  home.add_routes(edit router)
  house_rules.add_routes(edit router)
  newcomers.add_routes(edit router)
  people.add_routes(edit router)
  pitches.add_routes(edit router)
  reset.add_routes(edit router)
  standings.add_routes(edit router)
  time_away.add_routes(edit router)
  usual_week.add_routes(edit router)
  vendors.add_routes(edit router)
  backend.add_sign_out(edit router, database)
  router.background(() => account_mail.send_codes(database))
  router.background(() => account_mail.send_links(database))
  router.background(() => rounds.run_rounds())
  router.background(() => rounds.watch_the_clock())
}

// Says who sent each request.
pub fn identify(request: backend.Credentials) -> backend.Identity {
  backend.identify(request, database.members())
}
