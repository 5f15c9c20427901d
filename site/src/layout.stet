// The frames that go around the screens.
import avatar { Avatar }
import icons { Icon }
import router
import widgets/dialog
import widgets/toasts
import ../../src/account
import ./sign_in { SignInAgain }

// Goes around everything, including the sign-in form.
pub view Layout(children: view()) {
  <title>"Help That Tapers Off"</title>
  if Server.session_ended { <SignInAgain/> }

  // An invisible screen keeps its typing and its scroll position.
  <div class.signed-out={Server.session_ended}>children()</div>
  <dialog.ConfirmDialog/>
  <toasts.ToastList/>

  // The last title wins, and the screen's may be private.
  if Server.session_ended { <title>"Sign in again"</title> }
}

// Goes around a screen that needs no account.
pub view Plain(children: view()) in Layout { <main class="flow narrow">children()</main> }

// Goes around the screens that need an account.
pub view Shell(children: view()) in Layout {
  live me = await Server.account.me()

  task live { await Server.follow_changes() }

  <div class="shell">
    <header>
      <a class="brand" href="/" aria-label="Help That Tapers Off">
        <Icon name={icons.hand_heart}/><span>"Help That Tapers Off"</span>
      </a>
      <Sections me={@me}/>
      <div class="row">
        <a class="me row wide-only" href="/account" aria-label="Your account">
          <Avatar name={@me.name}/><span class="my-name">{@me.name}</span>
        </a>
        <button class="ghost small" on.click={Server.sign_out("/")}>"Sign out"</button>
      </div>
    </header>
    <main class="flow">children()</main>
  </div>
}

view Sections(me: account.Me) {
  <nav>
    if me.is_coordinator {
      <a href="/plan" aria-current={current("plan")}>
        <Icon name={icons.calendar_heart}/>"This week"
      </a>
      <a href="/members" aria-current={current("members") else current("people")}>
        <Icon name={icons.users}/>"Members"
        if me.newcomers > 0 {
          <span class="badge primary" title="Waiting to be welcomed">"{me.newcomers}"</span>
        }
      </a>
      <a href="/allowance" aria-current={current("allowance")}>
        <Icon name={icons.chart_no_axes_column_decreasing}/>"Allowance"
      </a>
    }
    if me.family is not none {
      <a href="/family" aria-current={current("family")}><Icon name={icons.baby}/>"Our family"</a>
    }
    if me.volunteer is not none {
      <a href="/volunteer" aria-current={current("volunteer")}>
        <Icon name={icons.hand_helping}/>"Volunteering"
      </a>
    }
    <a class="narrow-only" href="/account" aria-current={current("account")}>
      <Icon name={icons.circle_user}/>"Account"
    </a>
  </nav>
}

fn current(section: Str) -> Literal? {
  if router.segments().first() == section { "page" } else { none }
}

// An input and its label. If what's typed is refused, Stet puts the reason after the label, inside
// the div.
pub view Field(label: Str, hint: Str = "", ...input) {
  <div>
    <label>{label} <input .../></label>
    if not hint.is_empty() { <small class="hint">{hint}</small> }
  </div>
}
