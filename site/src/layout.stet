// The frames that go around the screens.
import avatar { Avatar }
import icons { Icon }
import router
import widgets/dialog
import widgets/toasts
import ../../src/account
import ./sign_in { SignInAgain }

view Layout(children: view()) {
  <title>"Chapel Spending Book"</title>
  if Server.session_ended { <SignInAgain/> }

  // An invisible screen keeps its typing and its scroll position.
  <div class.signed-out={Server.session_ended}>children()</div>
  <dialog.ConfirmDialog/>
  <toasts.ToastList/>

  // The last title wins, and the screen's may be private.
  if Server.session_ended { <title>"Sign in again"</title> }
}

// Goes around the screens that need no account.
pub view Doorway(children: view()) in Layout { <main class="flow narrow doorway">children()</main> }

// Goes around the book itself.
pub view Shell(children: view()) in Layout {
  live me = await Server.account.me()

  // Shows what the others do meanwhile.
  task live { await Server.follow_changes() }

  <div class="shell side">
    <header>
      <a class="brand" href="/"><Icon name={icons.church}/>"Spending Book"</a>
      <nav>
        <a href="/" aria-current={current("")}><Icon name={icons.house}/>"Overview"</a>
        <a href="/purchases" aria-current={current("purchases")}>
          <Icon name={icons.receipt_pound_sterling}/>"Purchases"
        </a>
        <a href="/gifts" aria-current={current("gifts")}><Icon name={icons.hand_heart}/>"Gifts"</a>
        <a href="/purposes" aria-current={current("purposes")}>
          <Icon name={icons.tags}/>"Purposes"
        </a>
        <a href="/statement" aria-current={current("statement")}>
          <Icon name={icons.file_spreadsheet}/>"Statement"
        </a>
        <a href="/minutes" aria-current={current("minutes")}>
          <Icon name={icons.scroll_text}/>"Minutes"
        </a>
        if @me.is_admin {
          <a href="/people" aria-current={current("people")}><Icon name={icons.users}/>"People"</a>
        }
      </nav>
      <div class="row screen-only">
        <a class="row own-account" href="/account" aria-label="Your account">
          <Avatar name={@me.name}/>
          <span class="wide-only">{@me.name}</span>
        </a>
        <button class="ghost small" on.click={Server.sign_out("/")}>"Sign out"</button>
      </div>
    </header>
    <main class="flow">children()</main>
  </div>
}

fn current(section: Str) -> Literal? {
  if (router.segments().first() else "") == section { "page" } else { none }
}
