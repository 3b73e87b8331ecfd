// The page. Each screen is a view with an address. To add one, write it in a file of its own and
// import that file here.
import calls { CallError }
import site
import ./layout { Layout }
import ./account_screen
import ./games_screen
import ./pairs_screen
import ./people_screen
import ./play_screen
import ./reset_screens
import ./room_screen
import ./scorecard_screen
import ./seating_screen
import ./sign_in { Welcome }
import ./standings_screen
import ./traveller_screen

// The page uses Stet's default settings.
const config = site.Config {}

// This takes a screen's place if there's no such address, or if a query that the screen awaits is
// refused.
view ErrorPage(error: CallError) at else in Layout {
  // If a session has just ended, the layout is already offering a sign-in.
  if error.kind is :signed_out and not Server.session_ended {
    <Welcome/>
  } else {
    <div class="empty">
      <h1>{error.message}</h1>
      <a href="/">"Go to the games"</a>
    </div>
  }
}
