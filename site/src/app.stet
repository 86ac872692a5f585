// The page. Each screen is a view with an address, in one of the files that's imported here.
import calls { CallError }
import router
import site
import ../../src/account { Me }
import ./layout { Doorway, Layout, Shell }
import ./account_screen
import ./agenda_screen
import ./days_away_screen
import ./handover_screen
import ./handovers_screen
import ./people_screen
import ./reset_screens
import ./sign_in { SignInForm }
import ./start_screen
import ./task_screen

const config = site.Config {}

// Sends each person on to the screen that they're most likely to want.
view Home() at "/" in Shell {
  live me = await Server.account.me()

  task go_on { router.replace(first_screen(@me)) }

  <title>"Handover"</title>
}

fn first_screen(me: Me) -> Href {
  if me.has_handover { return "/handovers/{me.id}" }
  if me.is_admin { return "/handovers" }
  if me.is_staff and not me.is_learner { "/start" } else { "/dates" }
}

// This takes a screen's place if there's no such address, or if a query that the screen awaits is
// refused.
view ErrorPage(error: CallError) at else in Layout {
  <Doorway>
    // If a session has just ended, the layout is already offering a sign-in.
    if error.kind is :signed_out and not Server.session_ended {
      <SignInForm/>
    } else {
      <div class="empty">
        <h1>{error.message}</h1>
        <a href="/">"Go to your first screen"</a>
      </div>
    }
  </Doorway>
}
