// The server's routes.
import server/backend
import server/http
import ./account
import ./account_mail
import ./answers
import ./checkpoints
import ./class_settings
import ./classes
import ./days_off
import ./logs
import ./people
import ./questions
import ./reading
import ./reset
import ./responses
import ./roster
import ./shelf
import ./snow_days
import ./state { database }

// To keep one user from filling the server, add `calls_per_tenant` (`stet doc OVERLOAD`).
pub fn config() -> http.Config {
  http.Config {
    logged_params: ["id", "class_id"],  // The log shows these, so they mustn't be secrets.
  }
}

// A file's add_routes serves its queries and mutations.
pub fn add(edit router: backend.Router) {
  account.add_routes(edit router)
  answers.add_routes(edit router)
  checkpoints.add_routes(edit router)
  class_settings.add_routes(edit router)
  classes.add_routes(edit router)
  days_off.add_routes(edit router)
  logs.add_routes(edit router)
  people.add_routes(edit router)
  questions.add_routes(edit router)
  reading.add_routes(edit router)
  reset.add_routes(edit router)
  responses.add_routes(edit router)
  roster.add_routes(edit router)
  shelf.add_routes(edit router)
  snow_days.add_routes(edit router)
  backend.add_sign_out(edit router, database)
  router.background(() => account_mail.send_codes(database))
  router.background(() => account_mail.send_links(database))
}

// Says who sent each request.
pub fn identify(request: backend.Credentials) -> backend.Identity {
  backend.identify(request, database.members())
}
