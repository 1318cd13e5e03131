// The layouts that go around the screens.
import drafts
import icons { Icon }
import router
import widgets/dialog
import widgets/toasts
import ../../src/account
import ./sign_in { SignInAgain }
import ./sign_out { sign_out }

// Goes around every screen.
pub view Layout(children: view()) {
  <title>"Closing the Traverse"</title>
  if Server.session_ended { <SignInAgain/> }

  // An invisible screen keeps its typing and its scroll position.
  <div class.signed-out={Server.session_ended}>children()</div>

  // The last title wins, and the screen's may be private.
  if Server.session_ended { <title>"Sign in again"</title> }
}

// Goes around the screens that need no account.
pub view VisitorLayout(children: view()) in Layout {
  <main class="flow narrow">children()</main>
  <dialog.ConfirmDialog/>
}

// Goes around the screens that need an account.
pub view Shell(children: view()) in Layout {
  live name = await Server.account.my_name()
  live is_instructor = await Server.account.is_instructor()
  live section = router.segments().first() else ""

  task live { await Server.follow_changes() }

  <div class="shell">
    <header>
      <a class="brand" href="/"><Icon name={icons.compass}/>"Closing the Traverse"</a>
      <nav>
        <a href="/" aria-current={if @section is not "people" | "account" { "page" }}>
          <Icon name={icons.waypoints}/>"Exercises"
        </a>
        if @is_instructor {
          <a href="/people" aria-current={if @section == "people" { "page" }}>
            <Icon name={icons.users}/>"People"
          </a>
        }
        <a href="/account" aria-current={if @section == "account" { "page" }}>
          <Icon name={icons.circle_user}/>"Account"
        </a>
      </nav>
      <div class="row">
        <span class="muted wide-only">{@name}</span>
        <button class="ghost small" on.click={await sign_out()}>"Sign out"</button>
      </div>
    </header>
    <main class="flow">children() <drafts.UnsavedDrafts/></main>
  </div>
  <dialog.ConfirmDialog/>
  <toasts.ToastList/>
}
