// The page. Each screen is a view with an address, in one of the files that's imported here.
import calls { CallError }
import site
import ./account_screen
import ./assign_screen
import ./brief_screen
import ./home_screen
import ./layout { Layout, Lobby }
import ./matter_screen
import ./matters_screen
import ./people_screen
import ./person_screen
import ./reset_screens
import ./sign_in { SignInForm }
import ./trail_screen
import ./walls_screen

const config = site.Config {}

// This takes a screen's place if there's no such address, or if a query that the screen awaits is
// refused.
view ErrorPage(error: CallError) at else in Layout {
  <Lobby>
    // If a session has just ended, the layout is already offering a sign-in.
    if error.kind is :signed_out and not Server.session_ended {
      <SignInForm/>
    } else {
      <div class="card stack">
        <h1>{error.message}</h1>
        <a href="/">"Back to the start"</a>
      </div>
    }
  </Lobby>
}
