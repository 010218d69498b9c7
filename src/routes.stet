// The server's routes.
import server/backend
import server/http
import server/verbs { Verbs }
import ./account
import ./account_mail
import ./archive
import ./conflicts
import ./desk
import ./latest
import ./matters
import ./notes
import ./outside
import ./overview
import ./people
import ./reset
import ./staffing
import ./state { database }
import ./ties
import ./trail

pub fn config() -> http.Config {
  http.Config {
    logged_params: ["id"],  // The log shows each mutation's id, so it mustn't be a secret.
  }
}

// A file's add_routes serves its queries and mutations.
pub fn add(edit router: backend.Router) {
  account.add_routes(edit router)
  archive.add_routes(edit router)
  conflicts.add_routes(edit router)
  desk.add_routes(edit router)
  latest.add_routes(edit router)
  matters.add_routes(edit router)
  notes.add_routes(edit router)
  outside.add_routes(edit router)
  overview.add_routes(edit router)
  people.add_routes(edit router)
  reset.add_routes(edit router)
  staffing.add_routes(edit router)
  ties.add_routes(edit router)
  trail.add_routes(edit router)
  router.read("GET /audit-trail.csv", trail.download)
  backend.add_sign_out(edit router, database)
  router.background(() => account_mail.send_links(database))
}

// Says who sent each request.
pub fn identify(request: backend.Credentials) -> backend.Identity {
  backend.identify(request, database.members())
}
