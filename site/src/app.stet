// The page. Each screen is a view with an address, in one of the files that's imported here.
import calls { CallError }
import router
import site
import ../../src/account
import ./layout { Doorway, Layout, Shell }
import ./account_screen
import ./allowances_screen
import ./counter_screen
import ./forecast_screen
import ./log_screen
import ./my_workwear_screen
import ./people_screen
import ./reset_screens
import ./shelf_screen
import ./sign_in { SignInForm }
import ./waiting_screen
import ./worker_screen

// The page's settings, which an ordinary app leaves as they are.
const config = site.Config {}

// Sends each person to the screen that they use most.
view Home() at "/" in Shell {
  live me = await Server.account.me()

  task go_on {
    router.replace(if @me.keeps_store { "/counter" } else { "/my-workwear" })
  }
}

// This takes a screen's place if there's no such address, or if a query that the screen awaits is
// refused.
view ErrorPage(error: CallError) at else in Layout {
  // If a session has just ended, the layout is already offering a sign-in.
  if error.kind is :signed_out and not Server.session_ended {
    <Doorway><SignInForm/></Doorway>
  } else {
    <div class="dead-end">
      <h1>{error.message}</h1>
      <a href="/">"Back to the start"</a>
    </div>
  }
}
