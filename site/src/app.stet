// The page. Each screen is a view with an address. To add one, write it in a file of its own and
// import that file here.
import calls { CallError }
import router
import site
import ../../src/account
import ./layout { Layout, Shell }
import ./account_screen
import ./complaint_screen
import ./desk_screen
import ./fares_screen
import ./my_complaints_screen
import ./people_screen
import ./records_screen
import ./refunds_screen
import ./report_screens
import ./reset_screens
import ./review_screen
import ./welcome { Welcome }

// An unsent complaint says where someone went, so it doesn't stay behind on a shared device.
const config = site.Config { erase_unsent_at_sign_out: true }

view Start() at "/" in Shell {
  live me = await Server.account.me()

  task move_on {
    router.replace(if @me.role is :rider { "/complaints" } else { "/desk" })
  }
}

// This takes a screen's place if there's no such address, or if a query that the screen awaits is
// refused.
view ErrorPage(error: CallError) at else in Layout {
  // If a session has just ended, the layout is already offering a sign-in.
  if error.kind is :signed_out and not Server.session_ended {
    <Welcome/>
  } else {
    <main class="flow narrow">
      <h1>{error.message}</h1>
      <a href="/">"Back to the start"</a>
    </main>
  }
}
