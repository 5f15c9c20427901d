// The families in the order that each round takes them, with a mark for each visit.
import icons { Icon }
import locale
import time
import extra/data_table
import ../../src/hard_weeks
import ../../src/needs { Status }
import ../../src/plan { FamilyLine }
import ./wording

table Mark  | label: Str {
  done      | "Done"
  taken     | "Has a volunteer"
  open      | "Needs a volunteer"
  proposed  | "To be confirmed"
  withdrawn | "To be withdrawn"
  closed    | "Closed for lack of offers"
  unmet     | "Not enough offers"
}

fn mark_for(family: FamilyLine, round: Int) -> Mark {
  if round <= family.done { return :done }
  if round <= family.taken { return :taken }
  if round <= family.confirmed {
    if round > family.confirmed - family.closed { return :closed }
    return if round <= family.proposed { :open } else { :withdrawn }
  }

  if round <= family.proposed { :proposed } else { :unmet }
}

table reason(status: Status) -> Str {
  :not_in_group => "No longer in the group"
  :expecting    => "Still expecting"
  :tapered_off  => "Has tapered off"
  :paused       => "Paused"
  :no_chores    => "Hasn't chosen any chores"
  :asking       => ""
}

pub view RoundsTable(families: List<FamilyLine>, today: time.Date) {
  // The order is the point of this table, so it can't be sorted.
  live columns = [
    data_table.column("name", "Family", sortable: false, width: 280, cell_class: "wrap"),
    data_table.column("arrival", "Baby", sortable: false),
    data_table.column("extra", "Extra", sortable: false, width: 110),
    data_table.column("allowance", "Allowance", sortable: false, width: 100),
    data_table.column("proposed", "Visits", sortable: false, width: 70),
    data_table.column("rounds", "By round", width: 230, cell_class: "wrap", has_data: false),
  ]
  var shows_all = false
  live rows = families
    .filter(family => @shows_all or not has_moved_on(family))
    .sorted_by(family => family.status is not :asking)
  live table = data_table.table(@rows, family => family.id, @columns, is_paged: false)

  <data_table.Table
    table={@table}
    class="in-pane"
    label="Rounds"
    empty="No family has been welcomed yet."
  >
    view cell(family, field) {
      match field {
        "name" => <span class="name">
          <a href="/members/{family.id}"><strong>{family.name}</strong></a>
          if family.is_hard_week { <span class="badge warning">"Hard week"</span> }
          if family.was_hard_last_week { <span class="badge">"Hard last week"</span> }
          if family.changed_from is some(former) {
            <span class="badge warning">"Changed from {locale.date(former)}"</span>
          }
        </span>
        "extra" => if family.status is not :expecting {
          <ExtraPicker family={family} week={today.monday()}/>
        }
        "arrival" => "{wording.baby_age(family.arrival, today)}"
        "allowance" => if family.status is :expecting { "–" } else { "{family.allowance}" }
        "proposed" => <strong>"{family.proposed}"</strong>
        else => <Marks family={family}/>
      }
    }
  </data_table.Table>
  <ul class="legend" aria-hidden="true">
    for mark in Mark.all if is_drawn(mark, families) key mark {
      <li><Dot mark={mark}/>{mark.label}</li>
    }
  </ul>
  if families.any(has_moved_on) {
    <label>
      <input type="checkbox" checked={edit @shows_all}/>
      "Show families whose help has tapered off"
    </label>
  }
}

// There are more of these with each month that the group runs.
fn has_moved_on(family: FamilyLine) -> Bool {
  family.status is :tapered_off
    and not (family.is_hard_week or family.was_hard_last_week)
    and family.changed_from is none
}

view ExtraPicker(family: FamilyLine, week: time.Date) {
  live extra = Server.hard_weeks.set_extra.pending_for(family.id)?.visits else family.extra

  <select
    aria-label="Extra visits for {family.name}"
    value={@extra}
    on.change={Server.hard_weeks.set_extra(family.id, week, value)}
  >
    <option value="0">"None"</option>
    for visits in 1..=3 key visits { <option value="{visits}">"+{visits}"</option> }
  </select>
}

fn marks_of(family: FamilyLine) -> List<Mark> {
  List.filled_by(max(family.limit, family.confirmed), i => mark_for(family, i + 1))
}

fn is_drawn(mark: Mark, families: [FamilyLine]) -> Bool {
  families.any(family => marks_of(family).has(mark))
}

view Marks(family: FamilyLine) {
  <span class="marks">
    for i, mark in marks_of(family) key i {
      label = "Round {i + 1}: {mark.label}"
      <Dot mark={mark} role="img" aria-label={label} title={label}/>
    }
    if family.status is not :asking {
      <span class="muted">{reason(family.status)}</span>
    } else if family.limit < family.allowance {
      <span class="muted">"Asked for {family.limit}"</span>
    }
  </span>
}

view Dot(mark: Mark, ...span) {
  <span class="mark {mark.name}" ...>
    if mark is :done { <Icon name={icons.check}/> }
  </span>
}
