// A user's own account.
import editing { Draft }
import widgets/toasts
import ../../src/account
import ../../src/mail_switches
import ../../src/state { MailKind, UserName }
import ./home_screen { WaysToJoin }
import ./layout { Field, Shell }

view AccountScreen() at "/account" in Shell {
  live me = await Server.account.me()
  live switches = await Server.mail_switches.mine()

  <title>"Your account"</title>
  <h1>"Your account"</h1>
  if @me.family is none or @me.volunteer is none { <WaysToJoin me={@me}/> }
  <div class="columns halves">
    <NameForm saved={@me.name}/>
    <PasswordForm/>
    <section id="mail" class="card stack">
      <h2>"Email"</h2>
      <MailSwitch
        kind={:changes}
        is_on={@switches.changes}
        label="Mail about changes"
        hint="Such as when one of your visits is taken, moved or canceled."
      />
      <MailSwitch
        kind={:morning}
        is_on={@switches.morning}
        label="The morning mail"
        hint="At 8:00, if you have a visit that day or there's something to do."
      />
    </section>
  </div>
}

view MailSwitch(kind: MailKind, is_on: Bool, label: Str, hint: Str) {
  live shown_as_on = Server.mail_switches.set.pending_for(kind)?.is_on else is_on

  <div>
    <label>
      <input
        type="checkbox"
        role="switch"
        checked={@shown_as_on}
        on.change={Server.mail_switches.set(kind, checked)}
      />
      {label}
    </label>
    <small class="hint">{hint}</small>
  </div>
}

view NameForm(saved: UserName) {
  var draft = Draft.of(saved)

  <form
    class="card"
    edits={edit @draft}
    key={1}
    on.submit={
      await Server.account.rename(form)
      toasts.show("Your name has been saved.", kind: :success)
    }
  >
    <Field
      label="Your name"
      hint="If you volunteer, families see this."
      value={edit @draft}
      required
    />
    <button>"Save name"</button>
  </form>
}

view PasswordForm() {
  var is_changed = false

  <form
    class="card"
    on.submit={
      @is_changed = false
      await Server.account.change_password(form)
      form.reset()
      @is_changed = true
    }
  >
    <Field
      label="Current password"
      name="old_password"
      type="password"
      required
      autocomplete="current-password"
    />
    <Field
      label="New password"
      name="new_password"
      type="password"
      required
      autocomplete="new-password"
    />
    <button>"Change password"</button>
    <p role="status">
      if @is_changed { "Your password has been changed." }
    </p>
  </form>
}
