// What the screens share.
import avatar { Avatar }
import drafts
import icons { Icon }
import router
import widgets/dialog
import widgets/menus
import widgets/toasts
import ../../src/account
import ./sign_in { SignInAgain }

// Goes around every screen, including the welcome page.
pub view Layout(children: view()) {
  <title>"Invented Language Relay"</title>
  if Server.session_ended { <SignInAgain/> }

  // An invisible screen keeps its typing and its scroll position.
  <div class.signed-out={Server.session_ended}>
    children()
    <dialog.ConfirmDialog/>
    <toasts.ToastList/>
  </div>

  // The last title wins, and the screen's may be private.
  if Server.session_ended { <title>"Sign in again"</title> }
}

// Goes around the screens that need an account.
pub view Shell(children: view()) in Layout {
  live name = await Server.account.my_name()
  live section = router.segments().first() else "relays"

  task live { await Server.follow_changes() }

  <div class="shell">
    <header>
      <a class="brand" href="/"><Icon name={icons.flame}/>"Language Relay"</a>
      <nav>
        <a href="/" aria-current={if @section == "relays" { "page" }}>
          <Icon name={icons.route}/>"Relays"
        </a>
        <a href="/my-languages" aria-current={if @section == "my-languages" { "page" }}>
          <Icon name={icons.feather}/>"My languages"
        </a>
        <a href="/languages" aria-current={if @section == "languages" { "page" }}>
          <Icon name={icons.network}/>"Catalog"
        </a>
        <a href="/away" aria-current={if @section == "away" { "page" }}>
          <Icon name={icons.calendar_off}/>"Away"
        </a>
      </nav>
      <menus.Menu class="ghost" aria-label="Account menu">
        view label() {
          <Avatar name={@name}/> <span class="wide-only">{@name}</span>
        }
        <menus.MenuLink href="/account">"Your account"</menus.MenuLink>
        // This waits for unfinished saves itself, and holds even if the tab is closed meanwhile.
        <menus.MenuItem on.click={Server.sign_out("/")}>"Sign out"</menus.MenuItem>
      </menus.Menu>
    </header>
    <main class="flow">
      children()
      <drafts.UnsavedDrafts/>
    </main>
  </div>
}

// Goes around a short screen that needs no account.
pub view Plain(children: view()) in Layout { <main class="flow narrow">children()</main> }

// An input and its label. If what's typed is refused, Stet puts the reason after the label, inside
// the div.
pub view Field(label: Str, ...input) {<div><label>{label} <input .../></label></div>}
