// The server's routes.
import server/backend
import server/http
import ./account
import ./account_mail
import ./cores
import ./handover
import ./history
import ./markers
import ./people
import ./reset
import ./revision_lists
import ./revisions
import ./samples
import ./shifting
import ./state { database }

// To keep one user from filling the server, add `calls_per_tenant` (`stet doc OVERLOAD`).
pub fn config() -> http.Config {
  http.Config {
    logged_params: ["id"],  // The log shows each mutation's id, so it mustn't be a secret.
  }
}

// A decision sends the whole review back, which takes up to 2.4 KB for each core that's in it.
const largest_review = 24_000_000

// A file's add_routes serves its queries and mutations.
pub fn add(edit router: backend.Router) {
  account.add_routes(edit router)
  cores.add_routes(edit router)
  handover.add_routes(edit router)
  history.add_routes(edit router)
  markers.add_routes(edit router)
  people.add_routes(edit router)
  reset.add_routes(edit router)
  revision_lists.add_routes(edit router)
  router.with(http.Options { max_body: largest_review }, group => revisions.add_routes(edit group))
  samples.add_routes(edit router)
  shifting.add_routes(edit router)
  backend.add_sign_out(edit router, database)
  router.background(() => account_mail.send_links(database))
}

// Says who sent each request.
pub fn identify(request: backend.Credentials) -> backend.Identity {
  backend.identify(request, database.members())
}
