// The server's routes.
import server/backend
import server/http
import ./history
import ./reading
import ./postponing
import ./deciding
import ./drafting
import ./drafts
import ./account
import ./account_mail
import ./amendments
import ./people
import ./reset
import ./together
import ./withdrawing
import ./state { database }

// To keep one user from filling the server, add `calls_per_tenant` (`stet doc OVERLOAD`).
pub fn config() -> http.Config {
  http.Config {
    logged_params: ["id"],  // The log shows each mutation's id, so it mustn't be a secret.
  }
}

// A book of the greatest size can be 64 MB, and comparing two days holds several copies of it.
const room_to_read = http.Options { memory: 512 << 20, cpu: 30s }

// A file's add_routes serves its queries and mutations.
pub fn add(edit router: backend.Router) {
  account.add_routes(edit router)
  amendments.add_routes(edit router)
  deciding.add_routes(edit router)
  drafting.add_routes(edit router)
  drafts.add_routes(edit router)
  people.add_routes(edit router)
  postponing.add_routes(edit router)
  reset.add_routes(edit router)
  together.add_routes(edit router)
  withdrawing.add_routes(edit router)
  router.with(room_to_read, group => {
    history.add_routes(edit group)
    reading.add_routes(edit group)
  })

  backend.add_sign_out(edit router, database)
  router.background(() => account_mail.send_codes(database))
  router.background(() => account_mail.send_links(database))
}

// Says who sent each request.
pub fn identify(request: backend.Credentials) -> backend.Identity {
  backend.identify(request, database.members())
}
