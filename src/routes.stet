// The server's routes.
import server/backend
import server/http
import ./account
import ./account_mail
import ./class_list
import ./classes
import ./corrections
import ./exams
import ./home
import ./listing
import ./marks
import ./papers
import ./people
import ./points_import
import ./points_preview
import ./reminder_mail
import ./reminders
import ./roster
import ./reset
import ./results
import ./reviews
import ./state { database }
import ./stranded

pub fn config() -> http.Config {
  http.Config {
    // A tenant is one account. Each cell of the sheet may cost a save and the screen's seven
    // queries, so this allows for typing seven cells a second.
    calls_per_tenant_per_second: 60,
    logged_params: ["id"],  // The log shows each mutation's id, so it mustn't be a secret.
  }
}

// A file's add_routes serves its queries and mutations.
pub fn add(edit router: backend.Router) {
  account.add_routes(edit router)
  class_list.add_routes(edit router)
  classes.add_routes(edit router)
  corrections.add_routes(edit router)
  exams.add_routes(edit router)
  home.add_routes(edit router)
  listing.add_routes(edit router)
  marks.add_routes(edit router)
  papers.add_routes(edit router)
  people.add_routes(edit router)
  points_import.add_routes(edit router)
  points_preview.add_routes(edit router)
  reminders.add_routes(edit router)
  roster.add_routes(edit router)
  reset.add_routes(edit router)
  results.add_routes(edit router)
  reviews.add_routes(edit router)
  stranded.add_routes(edit router)
  backend.add_sign_out(edit router, database)
  router.background(() => account_mail.send_codes(database))
  router.background(() => account_mail.send_links(database))
  router.background(() => reminder_mail.send_queued())
}

// Says who sent each request.
pub fn identify(request: backend.Credentials) -> backend.Identity {
  backend.identify(request, database.members())
}
