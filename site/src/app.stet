// The page. Each screen is a view with an address, in one of the files that's imported here.
import calls { CallError }
import site
import ./layout { Layout, Welcome }
import ./account_screen
import ./box_screen
import ./packing_screen
import ./people_screen
import ./plan_screens
import ./reset_screens
import ./shortfall_screen
import ./sign_in { SignInForm }
import ./week_screen
import ./weeks_screen

// The page's settings, which an ordinary app leaves as they are.
const config = site.Config {}

// This takes a screen's place if there's no such address, or if a query that the screen awaits is
// refused.
view ErrorPage(error: CallError) at else in Layout {
  // If a session has just ended, the layout is already offering a sign-in.
  if error.kind is :signed_out and not Server.session_ended {
    <Welcome><SignInForm/></Welcome>
  } else {
    <div class="empty">
      <h1>{error.message}</h1>
      <a href="/">"Back to the farm"</a>
    </div>
  }
}
