// Where a coordinator welcomes families and volunteers, or removes them.
import calls
import locale
import extra/data_table
import widgets/dialog
import ../../src/group { FamilyEntry, Roster, VolunteerEntry }
import ../../src/people
import ../../src/state { Standing }
import ./layout { Shell }
import ./parts { StandingBadge }
import ./wording

view MembersScreen() at "/members" in Shell {
  live roster = await Server.group.roster()
  live accounts = await Server.people.list()
  live emails = Map.of(@accounts, account => (account.id, account.email))

  <title>"Members"</title>
  <header>
    <hgroup>
      <h1>"Members"</h1>
      <p>"Volunteers visit people's homes, so check who someone is before you welcome them."</p>
    </hgroup>
    <a class="button" href="/people">"Accounts and invitations"</a>
  </header>
  <section id="families">
    <h2>"Families"</h2><FamilyTable roster={@roster} emails={@emails}/>
  </section>
  <section id="volunteers">
    <h2>"Volunteers"</h2><VolunteerTable roster={@roster} emails={@emails}/>
  </section>
}

// Both tables start with the people who are waiting.
view FamilyTable(roster: Roster, emails: Map<Text, Text>) {
  live columns = [
    data_table.column("details.name", "Family", cell_class: "wrap"),
    data_table.column("email", "Email", has_data: false),
    data_table.column("details.arrival", "Baby"),
    data_table.column("standing", "Standing"),
    data_table.actions_column("Decision", width: 200),
  ]
  live table = data_table.table(
    roster.families,
    family => family.id,
    @columns,
    default_sort: "standing,-details.arrival",
  )

  <data_table.DataTable table={@table} label="Families" empty="No family has signed up yet.">
    view cell(family, field) {
      arrival = family.details.arrival
      match field {
        "details.name" => <a href="/members/{family.id}"><strong>{family.details.name}</strong></a>
        "email" => "{emails.get(family.id) else ""}"
        "details.arrival" => {
          <span>
            {wording.baby_age(arrival, roster.today)}
            if arrival <= roster.today { <span class="muted">" · {locale.date(arrival)}"</span> }
          </span>
        }
        "standing" => <StandingBadge standing={family.standing}/>
        else => <FamilyDecision family={family}/>
      }
    }
  </data_table.DataTable>
}

view VolunteerTable(roster: Roster, emails: Map<Text, Text>) {
  live columns = [
    data_table.column("name", "Volunteer"),
    data_table.column("email", "Email", has_data: false),
    data_table.column("standing", "Standing"),
    data_table.actions_column("Decision", width: 200),
  ]
  live table = data_table.table(
    roster.volunteers,
    volunteer => volunteer.id,
    @columns,
    default_sort: "standing,name",
  )

  <data_table.DataTable table={@table} label="Volunteers" empty="Nobody has signed up to help yet.">
    view cell(volunteer, field) {
      match field {
        "name" => <strong>{volunteer.name}</strong>
        "email" => "{emails.get(volunteer.id) else ""}"
        "standing" => <StandingBadge standing={volunteer.standing}/>
        else => <VolunteerDecision volunteer={volunteer}/>
      }
    }
  </data_table.DataTable>
}

view FamilyDecision(family: FamilyEntry) {
  live decision = calls.deciding_on(family)

  <DecisionButtons
    name={family.details.name}
    standing={family.standing}
    on.decide={await Server.group.decide_family(@decision.seen, value)}
  />
}

view VolunteerDecision(volunteer: VolunteerEntry) {
  live decision = calls.deciding_on(volunteer)

  <DecisionButtons
    name={volunteer.name}
    standing={volunteer.standing}
    on.decide={await Server.group.decide_volunteer(@decision.seen, value)}
  />
}

// `on.decide` is told whether they're to be in the group.
view DecisionButtons(name: Str, standing: Standing, on.decide: Bool) {
  fn remove() {
    detail = "Their planned visits will be canceled. You can welcome them back later."
    if await dialog.confirm(
      "Remove {name}?",
      detail: detail,
      accept: "Remove",
      is_destructive: true,
    ) {
      await on.decide(false)
    }
  }

  <div class="row decision">
    if standing is not :active {
      <button
        class="small"
        class.primary={standing is :waiting}
        aria-label="Welcome {name}"
        on.click={await on.decide(true)}
      >
        "Welcome"
      </button>
    }
    if standing is not :removed {
      <button class="small ghost" aria-label="Remove {name}" on.click={await remove()}>
        "Remove"
      </button>
    }
  </div>
}
