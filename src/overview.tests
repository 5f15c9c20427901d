import test_tabs { css }
import server/scenarios { wait }
import ./board { confirmed_group }
import ./families { date }
import ./group { decide_on_volunteer, welcomed_volunteer }
import ./main { play }
import ./visits { first_visit }
import ./volunteers
import ../share/chores

with scenarios, test_tabs

test "a coordinator sees who has offered, and later how the week went" {
  play(() => {
    group = confirmed_group()
    _ = (welcomed_volunteer(group.admin, "abe"), welcomed_volunteer(group.admin, "rex"))
    decide_on_volunteer(group.admin, "rex", false)
    group.wes.send(Server.volunteers.offer(date("2027-03-08"), 0))
    group.wes.send(group.taking("bo", :meal))
    for chore in [chores.Chore.meal, chores.Chore.laundry] {
      group.vic.send(group.taking("ann", chore, day: "2027-03-01"))
      group.vic.send(Server.visits.mark_done(first_visit(group.vic)))
    }

    tab = group.admin.open_tab("/plan")
    expect tab.texts(css("#offers tbody tr > *")) == [
      "abe", "Hasn't said", "0", "Hasn't said",
      "vic", "2", "2", "Hasn't said",
      "wes", "2", "1", "0",
    ]
    expect tab.is_visible("Each week is added here as it ends.")

    tab.close()
    wait(24h * 14)
    expect group.admin.open_tab("/plan").texts(css("#past tbody tr > *"))
      == ["Mar 1 – Mar 7", "4", "2", "1"]
  })
}
