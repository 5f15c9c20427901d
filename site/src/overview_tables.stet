// The volunteers' offers and the past weeks, for a coordinator.
import extra/data_table
import ../../src/overview { PastWeek, VolunteerLine }
import ./wording

pub view OfferTable(volunteers: List<VolunteerLine>) {
  live columns = [
    data_table.column("name", "Volunteer", cell_class: "wrap"),
    data_table.column("this_week", "This week"),
    data_table.column("taken", "Taken"),
    data_table.column("next_week", "Next week"),
  ]
  live table =
    data_table.table(volunteers, line => line.id, @columns, default_sort: "name", is_paged: false)

  <data_table.Table table={@table} label="Offers" empty="No volunteer has been welcomed yet.">
    view cell(line, field) {
      match field {
        "name" => <strong>{line.name}</strong>
        "this_week" => <Offered visits={line.this_week} is_usual={line.is_this_week_usual}/>
        "taken" => "{line.taken}"
        else => <Offered visits={line.next_week} is_usual={line.is_next_week_usual}/>
      }
    }
  </data_table.Table>
}

view Offered(visits: Int?, is_usual: Bool) {
  if visits is some(count) {
    {wording.offer(count, is_usual)}
  } else {
    <span class="muted">"Hasn't said"</span>
  }
}

pub view PastWeekTable(weeks: List<PastWeek>) {
  live columns = [
    data_table.column("week", "Week"),
    data_table.column("confirmed", "Confirmed"),
    data_table.column("done", "Done"),
    data_table.column("families", "Families"),
  ]
  live table = data_table.table(weeks, past => "{past.week}", @columns, is_paged: false)

  <data_table.Table table={@table} label="Past weeks" empty="Each week is added here as it ends.">
    view cell(past, field) {
      if field == "week" {
        {wording.week_dates(past.week)}
      } else {
        {@table.cell_text(past, field)}
      }
    }
  </data_table.Table>
}
