// All of the week's visits, for a coordinator.
import time
import extra/data_table
import ../../src/visits { ListedVisit }
import ./visit_list { ProgressBadge, VisitButtons, only_cancel }
import ./wording

pub view VisitTable(visits: List<ListedVisit>, today: time.Date) {
  live columns = [
    data_table.column("family", "Family", cell_class: "wrap"),
    data_table.column("visit.chore", "Chore", cell_class: "wrap"),
    data_table.column("volunteer", "Volunteer", cell_class: "wrap"),
    data_table.column("visit.day", "Day"),
    data_table.column("visit.progress", "Progress"),
    data_table.actions_column("Actions", width: 120),
  ]
  live table = data_table.table(visits, listed => listed.visit.id, @columns, is_paged: false)

  <data_table.Table table={@table} label="Visits" empty="No volunteer has taken a chore yet.">
    view cell(listed, field) {
      match field {
        "family" => <strong>{listed.family}</strong>
        "visit.chore" => "{listed.visit.chore.label}"
        "volunteer" => "{listed.volunteer}"
        "visit.day" => "{wording.day(listed.visit.day, today)}"
        "visit.progress" => <ProgressBadge listed={listed} today={today}/>
        else => <VisitButtons listed={only_cancel(listed)} today={today}/>
      }
    }
  </data_table.Table>
}
