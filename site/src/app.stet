// The page. Each screen is a view with an address. To add one, write it in a file of its own and
// import that file here.
import calls { CallError }
import site
import ./layout { Doorway, Shell }
import ./account_screen
import ./desk_screen
import ./ledger_screen
import ./order_form
import ./order_screen
import ./orders_screen
import ./people_screen
import ./reset_screens
import ./return_screen
import ./returns_screen
import ./sign_in { SignInForm }

// A desk's computer may be shared with an inspector, and a draft can name a customer.
const config = site.Config { erase_unsent_at_sign_out: true }

// This takes a screen's place if there's no such address, or if a query that the screen awaits is
// refused.
view ErrorPage(error: CallError) at else in Shell {
  // A visitor gets no Shell, since its own query is refused too. If a session has just ended, the
  // layout is already offering a sign-in.
  if error.kind is :signed_out and not Server.session_ended {
    <Doorway><SignInForm/></Doorway>
  } else {
    <div class="empty">
      <h1>{error.message}</h1>
      <a href="/">"Go to the desk"</a>
    </div>
  }
}
