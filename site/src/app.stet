// The page. Each screen is a view with an address. To add one, write it in a file of its own and
// import that file here.
import calls { CallError }
import site
import ./layout { Doorway, Shell }
import ./account_screen
import ./core_screen
import ./cores_screen
import ./depths_screen
import ./edit_samples_screen
import ./marker_screen
import ./markers_screen
import ./overview_screen
import ./people_screen
import ./propose_screen
import ./reset_screens
import ./revision_screen
import ./revisions_screen
import ./sign_in { SignInForm }

const config = site.Config {}

// This takes a screen's place if there's no such address, or if a query that the screen awaits is
// refused. A visitor is refused the Shell's queries too, so they get this without it.
view ErrorPage(error: CallError) at else in Shell {
  // If a session has just ended, the layout is already offering a sign-in.
  if error.kind is :signed_out and not Server.session_ended {
    <Doorway><SignInForm/></Doorway>
  } else {
    <h1>{error.message}</h1>
    <a href="/">"Back to the overview"</a>
  }
}
