// The server's routes.
import server/backend
import server/http
import server/jobs
import ./absence_mail
import ./absences
import ./account
import ./account_mail
import ./answers
import ./capacity
import ./contacts
import ./decisions
import ./earlier_answers
import ./history
import ./note_mail
import ./notes
import ./order_mail
import ./orders
import ./people
import ./questions
import ./reset
import ./residents
import ./state { database }
import ./turn_mail

// To keep one user from filling the server, add `calls_per_tenant` (`stet doc OVERLOAD`).
pub fn config() -> http.Config {
  http.Config {
    logged_params: ["id"],  // The log shows each mutation's id, so it mustn't be a secret.
  }
}

// A file's add_routes serves its queries and mutations.
pub fn add(edit router: backend.Router) {
  absences.add_routes(edit router)
  account.add_routes(edit router)
  answers.add_routes(edit router)
  capacity.add_routes(edit router)
  contacts.add_routes(edit router)
  decisions.add_routes(edit router)
  earlier_answers.add_routes(edit router)
  history.add_routes(edit router)
  notes.add_routes(edit router)
  orders.add_routes(edit router)
  people.add_routes(edit router)
  questions.add_routes(edit router)
  reset.add_routes(edit router)
  residents.add_routes(edit router)
  backend.add_sign_out(edit router, database)
  router.background(() => account_mail.send_links(database))
  router.background(() => turn_mail.send_queued())
  router.background(() => order_mail.send_queued())
  router.background(() => note_mail.send_queued())
  router.background(() => absence_mail.send_queued())
  router.background(
    () => jobs.when_due(database, db => db.absences.times(it => it.ends), absences.run_out)
  )
  router.background(
    () => jobs.when_due(database, db => db.notes.times(it => it.expires), notes.expire)
  )
}

// Says who sent each request.
pub fn identify(request: backend.Credentials) -> backend.Identity {
  backend.identify(request, database.members())
}
