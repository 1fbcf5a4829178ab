// The page. Each screen is a view with an address, in one of the files that's imported here.
import calls { CallError }
import site
import ./layout { Layout, Welcome }
import ./account_screen
import ./ask_screen
import ./decisions_screen
import ./home_screen
import ./note_screen
import ./people_screen
import ./question_screen
import ./reset_screens
import ./resident_screen
import ./residents_screen
import ./sign_in { SignInForm }

const config = site.Config {}

// This takes a screen's place if there's no such address, or if a query that the screen awaits is
// refused.
view ErrorPage(error: CallError) at else in Layout {
  <Welcome>
    // If a session has just ended, the layout is already offering a sign-in.
    if error.kind is :signed_out and not Server.session_ended {
      <SignInForm/>
    } else {
      <h1>{error.message}</h1>
      <a href="/">"Back to the questions"</a>
    }
  </Welcome>
}
