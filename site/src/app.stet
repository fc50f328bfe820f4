// The page. Each screen is a view with an address. To add one, write it in a file of its own and
// import that file here.
import calls { CallError }
import site
import ./account_screen
import ./gift_form
import ./gift_screen
import ./gifts_screen
import ./increase_form
import ./layout { Doorway }
import ./minutes_screen
import ./overview_screen
import ./people_screen
import ./proposal_form
import ./purchase_screen
import ./purchases_screen
import ./purposes_screen
import ./reset_screens
import ./sign_in { SignInForm }
import ./statement_screen

const config = site.Config { language: "en-GB" }

// This takes a screen's place if there's no such address, or if a query that the screen awaits is
// refused.
view ErrorPage(error: CallError) at else in Doorway {
  // If a session has just ended, the layout is already offering a sign-in.
  if error.kind is :signed_out and not Server.session_ended {
    <SignInForm/>
  } else {
    <h1>{error.message}</h1>
    <a href="/">"Go to the overview"</a>
  }
}
