// The server's routes.
import server/backend
import server/http
import server/verbs { Verbs }
import ./account
import ./account_mail
import ./advice
import ./bench
import ./board
import ./build_list
import ./guide
import ./jigs
import ./operations
import ./people
import ./photos
import ./posts
import ./reset
import ./starter_set
import ./state { database }

pub fn config() -> http.Config {
  http.Config {
    // The log shows who called each mutation, and its argument of this name. So one that changes a
    // bench or a build list has to call its argument something else, as privacy.tests checks.
    logged_params: ["id"],
  }
}

// A file's add_routes serves its queries and mutations.
pub fn add(edit router: backend.Router) {
  account.add_routes(edit router)
  advice.add_routes(edit router)
  bench.add_routes(edit router)
  board.add_routes(edit router)
  build_list.add_routes(edit router)
  guide.add_routes(edit router)
  jigs.add_routes(edit router)
  operations.add_routes(edit router)
  people.add_routes(edit router)
  photos.add_routes(edit router)
  posts.add_routes(edit router)
  reset.add_routes(edit router)
  starter_set.add_routes(edit router)
  router.stream("GET /photos/:id", photos.send)
  backend.add_sign_out(edit router, database)
  router.background(() => account_mail.send_codes(database))
  router.background(() => account_mail.send_links(database))
}

// Says who sent each request.
pub fn identify(request: backend.Credentials) -> backend.Identity {
  backend.identify(request, database.members())
}
