// The page. Each screen is a view with an address, in one of the files that's imported here.
import calls { CallError }
import site
import ./layout { Entrance, Layout }
import ./account_screen
import ./chapters_screen
import ./home_screen
import ./people_screen
import ./record_screen
import ./register_screen
import ./verses_screen
import ./welcome_screen
import ./sign_in { SignInForm }

// Boarders share computers, so nothing that one typed is left behind for the next.
const config = site.Config { erase_unsent_at_sign_out: true }

// This takes a screen's place if there's no such address, or if a query that the screen awaits is
// refused.
view ErrorPage(error: CallError) at else in Layout {
  // If a session has just ended, the layout is already offering a sign-in.
  if error.kind is :signed_out and not Server.session_ended {
    <Entrance><SignInForm/></Entrance>
  } else {
    <main class="flow narrow">
      <h1>{error.message}</h1>
      <a href="/">"Go to the first page"</a>
    </main>
  }
}
