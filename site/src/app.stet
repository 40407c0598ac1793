// The page. Each screen is a view with an address. To add one, write it in a file of its own and
// import that file here.
import calls { CallError }
import site
import ./doorway { Refusal, Welcome }
import ./layout { Layout }
import ./account_screen
import ./roster_screen
import ./activity_screen
import ./board_screen
import ./check_in_screen
import ./fighter_screen
import ./pairing_screen
import ./people_screen
import ./planning_screen
import ./playtest_screens
import ./reset_screens
import ./session_screen

const config = site.Config {}

// This takes a screen's place if there's no such address, or if a query that the screen awaits is
// refused.
view ErrorPage(error: CallError) at else in Layout {
  // If a session has just ended, the layout is already offering a sign-in.
  if error.kind is :signed_out and not Server.session_ended {
    <Welcome/>
  } else {
    <Refusal error={error}/>
  }
}
