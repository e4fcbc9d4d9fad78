// The frames that go around the screens.
import avatar { Avatar }
import icons { Icon }
import router
import widgets/dialog
import widgets/toasts
import widgets/tooltips
import ../../src/account
import ./sign_in { SignInAgain }

// Goes around every screen.
pub view Layout(children: view()) {
  <title>"Workwear"</title>
  if Server.session_ended { <SignInAgain/> }

  // An invisible screen keeps its typing and its scroll position.
  <div class.signed-out={Server.session_ended}>
    children()
    <dialog.ConfirmDialog/>
    <toasts.ToastList/>
    <tooltips.Tooltips/>
  </div>

  // The last title wins, and the screen's may be private.
  if Server.session_ended { <title>"Sign in again"</title> }
}

// Goes around the screens that need no account.
pub view Doorway(children: view()) {
  <div class="doorway">
    <aside class="dark">
      <p class="wordmark"><Icon name={icons.shirt}/>"Workwear"</p>
      <p>"See what you can draw today, and when your next piece comes free."</p>
    </aside>
    <main class="stack">children()</main>
  </div>
}

// Goes around the screens of someone who is signed in.
pub view Shell(children: view()) in Layout {
  live me = await Server.account.me()

  task live { await Server.follow_changes() }

  <div class="shell side">
    <header class="dark">
      <a class="brand" href="/"><Icon name={icons.shirt}/>"Workwear"</a>
      <nav class.wide-only={not @me.keeps_store}>
        if @me.keeps_store {
          <NavLink section="counter"><Icon name={icons.store}/>"Counter"</NavLink>
          <NavLink section="waiting"><Icon name={icons.hourglass}/>"Waiting"</NavLink>
          <NavLink section="shelf"><Icon name={icons.boxes}/>"Shelf"</NavLink>
          <NavLink section="log"><Icon name={icons.scroll_text}/>"Log"</NavLink>
        }
        if @me.supervises {
          <NavLink section="next-month"><Icon name={icons.calendar_clock}/>"Next month"</NavLink>
          <NavLink section="allowances"><Icon name={icons.hard_hat}/>"Allowances"</NavLink>
          <NavLink section="people"><Icon name={icons.users}/>"People"</NavLink>
        }
        <NavLink section="my-workwear"><Icon name={icons.shirt}/>"My workwear"</NavLink>
      </nav>
      <div class="row whoami">
        <a href="/account" aria-label="Your account">
          <Avatar name={@me.name}/>
          <span class="wide-only">{@me.name} <small>{@me.role.name}</small></span>
        </a>
        <button
          class="ghost icon"
          aria-label="Sign out"
          data-tip="Sign out"
          on.click={Server.sign_out("/")}
        >
          <Icon name={icons.log_out}/>
        </button>
      </div>
    </header>
    <main class="flow">children()</main>
  </div>
}

view NavLink(section: Str, children: view()) {
  <a href="/{section}" aria-current={if router.segments().first() == section { "page" }}>
    children()
  </a>
}
