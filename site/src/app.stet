// The page. Each screen is a view with an address. To add one, write it in a file of its own and
// import that file here.
import calls { CallError }
import site
import ../../src/inbox
import ./away_views { AwayBanner }
import ./layout { Layout }
import ./account_screen
import ./ask_screen
import ./board_screen
import ./inbox_screen
import ./people_screen
import ./question_screen
import ./reset_screens
import ./sign_in { SignInForm }
import ./topic_screen
import ./topics_screen

// Colleagues may share a browser, so an unsent question doesn't stay on it after a sign-out.
const config = site.Config { erase_unsent_at_sign_out: true }

// This takes a screen's place if there's no such address, or if a query that the screen awaits is
// refused.
view ErrorPage(error: CallError) at else in Layout {
  <main class="flow narrow">
    // If a session has just ended, the layout is already offering a sign-in.
    if error.kind is :signed_out and not Server.session_ended {
      <SignInForm/>
    } else {
      if error.kind is not :signed_out { <OwnAwayBanner/> }
      <h1>{error.message}</h1>
      <a href="/">"Back to Ripple"</a>
    }
  </main>
}

// The error page is outside the shell, which has the banner for the other screens.
view OwnAwayBanner() {
  live mine = Server.inbox.mine()

  <AwayBanner absence={@mine?.away}/>
}
