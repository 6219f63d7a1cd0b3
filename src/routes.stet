// The server's routes.
import server/backend
import server/http
import ./account
import ./account_mail
import ./forms
import ./hand_ins
import ./invitations
import ./leaving
import ./lists
import ./notices
import ./pairs
import ./people
import ./renewals
import ./reset
import ./results
import ./state { database }

pub fn config() -> http.Config {
  http.Config {
    logged_params: ["id"],  // So the log says which list, pair or account a mutation was about.
  }
}

// A file's add_routes serves its queries and mutations.
pub fn add(edit router: backend.Router) {
  account.add_routes(edit router)
  forms.add_routes(edit router)
  hand_ins.add_routes(edit router)
  invitations.add_routes(edit router)
  leaving.add_routes(edit router)
  lists.add_routes(edit router)
  pairs.add_routes(edit router)
  people.add_routes(edit router)
  reset.add_routes(edit router)
  results.add_routes(edit router)
  backend.add_sign_out(edit router, database)
  router.background(() => account_mail.send_codes(database))
  router.background(() => account_mail.send_links(database))
  router.background(() => renewals.renew_all())
  notices.add_senders(edit router)
}

// Says who sent each request.
pub fn identify(request: backend.Credentials) -> backend.Identity {
  backend.identify(request, database.members())
}
