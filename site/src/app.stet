// The page. Each screen is a view with an address. To add one, write it in a file of its own and
// import that file here.
import calls { CallError }
import site
import ../../src/marks
import ./layout { Layout }
import ./account_screen
import ./class_screen
import ./desk_screen
import ./exam_screen
import ./home_screen
import ./list_import_screen
import ./paper_screen
import ./people_screen
import ./points_import_screen
import ./reset_screens
import ./setup_form
import ./sheet_entries
import ./welcome { Welcome }

// A school's devices are shared, and the next person could read a draft that was left on one.
const config = site.Config { erase_unsent_at_sign_out: true }

// So no screen can send points that haven't been through blanking.stet.
claim never uses marks.enter except [sheet_entries.send, sheet_entries.on_their_way]

// This takes a screen's place if there's no such address, or if a query that the screen awaits is
// refused.
view ErrorPage(error: CallError) at else in Layout {
  // If a session has just ended, the layout is already offering a sign-in.
  if error.kind is :signed_out and not Server.session_ended {
    <Welcome/>
  } else {
    <main class="flow narrow">
      <h1>{error.message}</h1>
      <a href="/">"Back to your classes"</a>
    </main>
  }
}
