// The coordinators' list of accounts. For anyone else the query is refused, and they get the error
// page.
import widgets/dialog
import ../../src/account
import ../../src/people { Person }
import ../../src/roles { Role }
import ./layout { Field, Shell }

view PeopleScreen() at "/people" in Shell {
  live everyone = await Server.people.list()
  live is_admin = await Server.account.is_admin()

  <title>"Accounts"</title>
  <hgroup>
    <h1>"Accounts"</h1>
    <p>"Coordinators and admins can read every family's private notes."</p>
  </hgroup>
  <ul class="list">
    for person in @everyone { <PersonRow person={person} is_admin={@is_admin}/> }
  </ul>
  <h2>"Invite someone"</h2>
  <form
    class="card slim"
    on.submit={
      await Server.people.invite(form)
      form.reset()
    }
  >
    <Field label="Their name" name="name" required autocomplete="off"/>
    <Field label="Their email" name="email" type="email" required autocomplete="off"/>
    <label>
      "Their role"
      <select name="role">
        for role in Role.all.filter(it => @is_admin or it is :member) key role {
          <option value={role}>{role.name}</option>
        }
      </select>
    </label>
    if @is_admin {
      <p class="muted">"An admin can demote or disable any other admin, including you."</p>
    }
    <button class="primary">"Invite"</button>
  </form>
}

view PersonRow(person: Person, is_admin: Bool) {
  fn set_disabled(is_disabled: Bool) {
    is_sure = not is_disabled
      or await dialog.confirm(
        "Disable {person.name}?",
        detail: "This signs them out, takes them out of the group and cancels their planned visits. They won't be mailed. Enabling the account again brings back neither their place nor their visits.",
        accept: "Disable",
        is_destructive: true,
      )
    if is_sure { await Server.people.set_disabled(person.id, is_disabled) }
  }

  <li tabindex="-1">
    <div>
      <strong>{person.name}</strong>
      <small>
        "{person.email} · {person.role.name}"
        if person.is_invited { ", invited" }
        if person.is_disabled { ", disabled" }
      </small>
      if not person.is_disabled and removed_as(person) is some(roles) {
        <small class="out-of-group">
          "Out of the group as {roles}. You can welcome them back under "
          <a href="/members">"Members"</a>"."
        </small>
      }
    </div>
    if person.may_change {
      for role in Role.all.filter(it => is_admin and it != person.role) key role {
        <button
          class="small ghost"
          aria-label="Make {person.email} {role.name}"
          on.click={await Server.people.set_role(person.id, role)}
        >
          "Make {role.name}"
        </button>
      }
      verb = if person.is_disabled { "Enable" } else { "Disable" }
      <button
        class="small ghost"
        aria-label="{verb} {person.email}"
        on.click={await set_disabled(not person.is_disabled)}
      >
        {verb}
      </button>
      if person.is_invited {
        <button
          class="small ghost"
          aria-label="Delete {person.email}"
          on.click={await Server.people.withdraw(person.id)}
        >
          "Delete"
        </button>
      }
    }
  </li>
}

fn removed_as(person: Person) -> Str? {
  match (person.is_family_removed, person.is_volunteer_removed) {
    (true, true) => "a family and as a volunteer"
    (true, false) => "a family"
    (false, true) => "a volunteer"
    (false, false) => none
  }
}
