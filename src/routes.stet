// The server's routes.
import server/backend
import server/http
import ./account
import ./chapters
import ./entries
import ./people
import ./register
import ./roster
import ./state { database }
import ./students

pub fn config() -> http.Config {
  http.Config {
    logged_params: ["id"],  // The log shows each mutation's id, so it mustn't be a secret.
  }
}

// A file's add_routes serves its queries and mutations.
pub fn add(edit router: backend.Router) {
  // Someone who isn't signed in can only sign in or out, or use a code.
  claim before http.Router.adds(_, route, _) {
    route.entry is :credential | :staff
      or route.text is "POST /_calls/account/sign_in" | "POST /_calls/account/choose_password"
        | "POST /_calls/sign_out"
  }

  // Only a teacher reaches the list of people, or anything else in that file.
  claim before http.Router.adds(_, route, _) {
    if route.text.contains("/people/") { route.entry is :staff }
  }

  account.add_routes(edit router)
  chapters.add_routes(edit router)
  entries.add_routes(edit router)
  people.add_routes(edit router)
  register.add_routes(edit router)
  roster.add_routes(edit router)
  students.add_routes(edit router)
  backend.add_sign_out(edit router, database)
}

// Says who sent each request.
pub fn identify(request: backend.Credentials) -> backend.Identity {
  backend.identify(request, database.members())
}
