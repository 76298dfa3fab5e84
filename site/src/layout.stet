// The frame that goes around the screens.
import avatar { Avatar }
import drafts
import icons { Icon }
import router
import widgets/dialog
import widgets/menus
import widgets/toasts
import ../../src/account
import ../../src/roles { Role }
import ./sign_in { SignInAgain }

// Goes around every screen, including the sign-in form.
pub view Layout(children: view()) {
  <title>"Returns Desk"</title>
  if Server.session_ended { <SignInAgain/> }

  // An invisible screen keeps its typing and its scroll position.
  <div class.signed-out={Server.session_ended}>children()</div>

  // The last title wins, and the screen's may be private.
  if Server.session_ended { <title>"Sign in again"</title> }
}

// Goes around the screens that need an account.
pub view Shell(children: view()) in Layout {
  live me = await Server.account.me()

  task live { await Server.follow_changes() }

  <div class="shell">
    <header>
      <a class="brand" href="/"><Icon name={icons.package_open}/>"Returns Desk"</a>
      <nav>
        <NavLink href="/"><Icon name={icons.inbox}/>"Desk"</NavLink>
        <NavLink href="/returns"><Icon name={icons.package}/>"Returns"</NavLink>
        if @me.duties.has(:serve) {
          <NavLink href="/orders"><Icon name={icons.receipt_text}/>"Orders"</NavLink>
          <NavLink href="/ledger"><Icon name={icons.book_open_text}/>"Ledger"</NavLink>
        }
        if @me.duties.has(:manage) {
          <NavLink href="/people"><Icon name={icons.users}/>"People"</NavLink>
        }
      </nav>
      <menus.Menu class="ghost" aria-label="Your menu">
        view label() {
          <Avatar name={@me.name}/>
          <span class="wide-only">
            {@me.name} <span class="muted">" · {role_name(@me.role)}"</span>
          </span>
        }
        <menus.MenuLink href="/account">"Change password"</menus.MenuLink>
        <menus.MenuItem on.click={Server.sign_out("/")}>"Sign out"</menus.MenuItem>
      </menus.Menu>
    </header>
    <main class="flow">
      children()
      <div class="unprinted"><drafts.UnsavedDrafts/></div>
    </main>
  </div>
  <dialog.ConfirmDialog/>
  <toasts.ToastList/>
}

view NavLink(href: Href, children: view()) {
  live section: Text = "/{router.segments().first() else ""}"

  <a href={href} aria-current={if @section == "{href}" { "page" }}>
    children()
  </a>
}

// Goes around the screens that a visitor can see.
pub view VisitorLayout(children: view()) in Layout { <Doorway>children()</Doorway> }

pub view Doorway(children: view()) {
  <main class="flow doorway">
    <p class="doorway-brand"><Icon name={icons.package_open}/>"Returns Desk"</p>
    children()
  </main>
}

// An input and its label. If what's typed is refused, Stet puts the reason after the label, inside
// the div.
pub view Field(label: Str, ...input) {<div><label>{label} <input .../></label></div>}

pub table role_name(role: Role) -> Str {
  :agent     => "Agent"
  :inspector => "Inspector"
  :manager   => "Manager"
}
