// The server's routes.
import server/backend
import server/http
import ./account
import ./account_mail
import ./bills
import ./gift_records
import ./gifts
import ./givers
import ./increases
import ./minutes
import ./overview
import ./people
import ./proposals
import ./purchases
import ./purposes
import ./refunds
import ./reset
import ./state { database }
import ./statement
import ./votes

// To keep one user from filling the server, add `calls_per_tenant` (`stet doc OVERLOAD`).
pub fn config() -> http.Config {
  http.Config {
    logged_params: ["id"],  // The log shows each mutation's id, so it mustn't be a secret.
  }
}

// A file's add_routes serves its queries and mutations.
pub fn add(edit router: backend.Router) {
  account.add_routes(edit router)
  bills.add_routes(edit router)
  gift_records.add_routes(edit router)
  gifts.add_routes(edit router)
  givers.add_routes(edit router)
  increases.add_routes(edit router)
  minutes.add_routes(edit router)
  overview.add_routes(edit router)
  people.add_routes(edit router)
  proposals.add_routes(edit router)
  purchases.add_routes(edit router)
  purposes.add_routes(edit router)
  refunds.add_routes(edit router)
  reset.add_routes(edit router)
  statement.add_routes(edit router)
  votes.add_routes(edit router)
  backend.add_sign_out(edit router, database)
  router.background(() => account_mail.send_links(database))
}

// Says who sent each request.
pub fn identify(request: backend.Credentials) -> backend.Identity {
  backend.identify(request, database.members())
}
