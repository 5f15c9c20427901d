// Where a coordinator welcomes families and volunteers, or removes them.
import calls
import fields
import locale
import extra/data_table
import widgets/dialog
import ../../src/group { FamilyEntry, Roster, VolunteerEntry }
import ../../src/people
import ../../src/state { Standing }
import ./layout { Shell }
import ./parts { StandingBadge }
import ./wording

view MembersScreen() at "/members" in Shell {
  live roster = await Server.group.roster()
  live accounts = await Server.people.list()
  live emails = Map.of(@accounts, account => (account.id, account.email))

  <title>"Members"</title>
  <header>
    <hgroup>
      <h1>"Members"</h1>
      <p>"Volunteers visit people's homes, so check who someone is before you welcome them."</p>
    </hgroup>
    <a class="button" href="/people">"Accounts and invitations"</a>
  </header>
  <section id="families">
    <h2>"Families"</h2><FamilyTable roster={@roster} emails={@emails}/>
  </section>
  <section id="volunteers">
    <h2>"Volunteers"</h2><VolunteerTable roster={@roster} emails={@emails}/>
  </section>
}

// A table only searches its rows' fields, so these have all the words that the cells draw.
data FamilyRow { entry: FamilyEntry, email: Text, age: Text, badge: Text }
data VolunteerRow { entry: VolunteerEntry, email: Text, badge: Text }

FamilyRow is fields.Fields
VolunteerRow is fields.Fields

// Both tables start with the people who are waiting.
view FamilyTable(roster: Roster, emails: Map<Text, Text>) {
  live rows = roster.families.map(entry => FamilyRow {
    entry,
    email: emails.get(entry.id) else "",
    age: wording.baby_age(entry.details.arrival, roster.today),
    badge: wording.standing(entry.standing),
  })

  live columns = [
    data_table.column("entry.details.name", "Family", cell_class: "wrap"),
    data_table.column("email", "Email"),
    data_table.column("entry.details.arrival", "Baby", also_shows: ["age"]),
    data_table.column("entry.standing", "Standing", also_shows: ["badge"]),
    data_table.actions_column("Decision", width: 200),
  ]
  live table = data_table.table(
    @rows,
    row => row.entry.id,
    @columns,
    default_sort: "entry.standing,-entry.details.arrival",
  )

  <data_table.DataTable table={@table} label="Families" empty="No family has signed up yet.">
    view cell(row, field) {
      family = row.entry
      arrival = family.details.arrival
      match field {
        "entry.details.name" => <a href="/members/{family.id}">
          <strong>{family.details.name}</strong>
        </a>
        "email" => "{row.email}"
        "entry.details.arrival" => {
          <span>
            {row.age}
            if arrival <= roster.today { <span class="muted">" · {locale.date(arrival)}"</span> }
          </span>
        }
        "entry.standing" => <StandingBadge standing={family.standing}/>
        else => <FamilyDecision family={family}/>
      }
    }
  </data_table.DataTable>
}

view VolunteerTable(roster: Roster, emails: Map<Text, Text>) {
  live rows = roster.volunteers.map(entry => VolunteerRow {
    entry,
    email: emails.get(entry.id) else "",
    badge: wording.standing(entry.standing),
  })

  live columns = [
    data_table.column("entry.name", "Volunteer", cell_class: "wrap"),
    data_table.column("email", "Email"),
    data_table.column("entry.standing", "Standing", also_shows: ["badge"]),
    data_table.actions_column("Decision", width: 200),
  ]
  live table = data_table.table(
    @rows,
    row => row.entry.id,
    @columns,
    default_sort: "entry.standing,entry.name",
  )

  <data_table.DataTable table={@table} label="Volunteers" empty="Nobody has signed up to help yet.">
    view cell(row, field) {
      match field {
        "entry.name" => <strong>{row.entry.name}</strong>
        "email" => "{row.email}"
        "entry.standing" => <StandingBadge standing={row.entry.standing}/>
        else => <VolunteerDecision volunteer={row.entry}/>
      }
    }
  </data_table.DataTable>
}

view FamilyDecision(family: FamilyEntry) {
  live decision = calls.deciding_on(family)

  <DecisionButtons
    name={family.details.name}
    standing={family.standing}
    on.decide={await Server.group.decide_family(@decision.seen, value)}
  />
}

view VolunteerDecision(volunteer: VolunteerEntry) {
  live decision = calls.deciding_on(volunteer)

  <DecisionButtons
    name={volunteer.name}
    standing={volunteer.standing}
    on.decide={await Server.group.decide_volunteer(@decision.seen, value)}
  />
}

// `on.decide` is told whether they're to be in the group.
view DecisionButtons(name: Str, standing: Standing, on.decide: Bool) {
  fn remove() {
    detail = "Their planned visits will be canceled. You can welcome them back later."
    if await dialog.confirm(
      "Remove {name}?",
      detail: detail,
      accept: "Remove",
      is_destructive: true,
    ) {
      await on.decide(false)
    }
  }

  <div class="row decision">
    if standing is not :active {
      <button
        class="small"
        class.primary={standing is :waiting}
        aria-label="Welcome {name}"
        on.click={await on.decide(true)}
      >
        "Welcome"
      </button>
    }
    if standing is not :removed {
      <button class="small ghost" aria-label="Remove {name}" on.click={await remove()}>
        "Remove"
      </button>
    }
  </div>
}
