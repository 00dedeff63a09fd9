// The page. Each screen is a view with an address, in one of the files that's imported here.
import calls { CallError }
import site
import widgets/dialog
import ../../share/trail_warning { Warned }
import ../../src/plans
import ../../src/publishing
import ../../src/trails
import ./layout { Narrow }
import ./account_screen
import ./calendar_screen
import ./closure_screen
import ./closures_screen
import ./gap_question
import ./park_screen
import ./people_screen
import ./planner
import ./reset_screens
import ./review_screen
import ./season_screen
import ./sign_in { SignInForm }
import ./trail_editor
import ./trails_screen

// Rules 8 and 14, on the page: no screen tells the server that someone was warned of a gap unless
// they've said yes to a question.
claim before Server.plans.add(warned_of: shown) { shown.is_empty() or dialog.confirm returned true }

claim before Server.plans.change(warned_of: shown) {
  shown.is_empty() or dialog.confirm returned true
}

claim before Server.plans.restore(warned_of: shown) {
  shown.is_empty() or dialog.confirm returned true
}

claim before Server.publishing.publish(warned_of: shown) {
  shown.is_empty() or dialog.confirm returned true
}

claim before Server.publishing.publish_ticked(warned_of: shown) {
  shown.is_empty() or gap_question.confirm returned true
}

claim before Server.trails.add(warned: shown) {
  shown == Warned {} or gap_question.confirm returned true
}

claim before Server.trails.change(warned: shown) {
  shown == Warned {} or gap_question.confirm returned true
}

const config = site.Config {}

// This takes a screen's place if there's no such address, or if a query that the screen awaits is
// refused.
view ErrorPage(error: CallError) at else in Narrow {
  // If a session has just ended, the layout is already offering a sign-in.
  if error.kind is :signed_out and not Server.session_ended {
    <SignInForm/>
  } else {
    <h1>{error.message}</h1>
  }
  <p><a href="/">"Go to the calendar"</a></p>
}
