// The page. Each screen is a view with an address, in a file that has to be imported here.
import calls { CallError }
import site
import ./layout { Doorway, Layout }
import ./account_screen
import ./essentials_screen
import ./home_screen
import ./line_screen
import ./people_screen
import ./reset_screens
import ./sheet_screen
import ./sign_in { SignInForm }
import ./statement_screen
import ./to_do_screen
import ./words { say }

const config = site.Config {}

// This takes a screen's place if there's no such address, or if a query that the screen awaits is
// refused.
view ErrorPage(error: CallError) at else in Layout {
  <Doorway>
    // If a session has just ended, the layout is already offering a sign-in.
    if error.kind is :signed_out and not Server.session_ended {
      <SignInForm/>
    } else {
      <h1>{error.message}</h1>
      <a href="/">{say(:first_page)}</a>
    }
  </Doorway>
}
