// The server's routes.
import server/backend
import server/http
import server/verbs { Verbs }
import ./account
import ./account_mail
import ./bills
import ./essentials
import ./families
import ./lines
import ./people
import ./receipts
import ./reset
import ./sheets
import ./sign_ins
import ./state { database }
import ./to_do

pub fn config() -> http.Config {
  http.Config {
    logged_params: ["id"],  // The log shows each mutation's id, so it mustn't be a secret.
  }
}

// A file's add_routes serves its queries and mutations.
pub fn add(edit router: backend.Router) {
  account.add_routes(edit router)
  bills.add_routes(edit router)
  essentials.add_routes(edit router)
  families.add_routes(edit router)
  lines.add_routes(edit router)
  people.add_routes(edit router)
  receipts.add_routes(edit router)
  reset.add_routes(edit router)
  sheets.add_routes(edit router)
  sign_ins.add_routes(edit router)
  to_do.add_routes(edit router)
  router.stream("GET /receipts/:family_id/:id", receipts.send)
  backend.add_sign_out(edit router, database)
  router.background(() => account_mail.send_links(database))
}

// Says who sent each request.
pub fn identify(request: backend.Credentials) -> backend.Identity {
  backend.identify(request, database.members())
}
