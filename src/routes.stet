// The server's routes.
import server/backend
import server/http
import ./account
import ./account_mail
import ./drafts
import ./jobs
import ./lists
import ./nights
import ./outlooks
import ./people
import ./reset
import ./skies
import ./stages
import ./state { database }

pub fn config() -> http.Config {
  http.Config {
    logged_params: ["id"],  // The log shows the `id` of each mutation that takes one.
  }
}

// A file's add_routes serves its queries and mutations.
pub fn add(edit router: backend.Router) {
  account.add_routes(edit router)
  drafts.add_routes(edit router)
  jobs.add_routes(edit router)
  lists.add_routes(edit router)
  nights.add_routes(edit router)
  outlooks.add_routes(edit router)
  people.add_routes(edit router)
  reset.add_routes(edit router)
  skies.add_routes(edit router)
  stages.add_routes(edit router)
  backend.add_sign_out(edit router, database)
  router.background(() => account_mail.send_links(database))
}

// Says who sent each request.
pub fn identify(request: backend.Credentials) -> backend.Identity {
  backend.identify(request, database.members())
}
