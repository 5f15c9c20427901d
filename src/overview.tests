import test_tabs { css }
import server/scenarios { wait }
import ./helpers {
  confirmed_group, date, decide_on_volunteer, first_visit, offering_volunteer, signed_in,
  taking_chore, usual_volunteer, welcomed_volunteer,
}
import ./main { play }
import ./visits
import ./volunteers
import ../share/chores

with scenarios, test_tabs

test "a coordinator sees who has offered, and later how the week went" {
  play(() => {
    group = confirmed_group()
    _ = (welcomed_volunteer(group.admin, "abe"), welcomed_volunteer(group.admin, "rex"))
    decide_on_volunteer(group.admin, "rex", false)
    group.wes.send(Server.volunteers.offer(date("2027-03-08"), 0))
    group.wes.send(taking_chore(group.admin, "bo", :meal, "2027-03-03"))
    for chore in [chores.Chore.meal, chores.Chore.laundry] {
      group.vic.send(taking_chore(group.admin, "ann", chore, "2027-03-01"))
      group.vic.send(Server.visits.mark_done(first_visit(group.vic)))
    }

    tab = group.admin.open_tab("/plan")
    expect tab.texts(css("#offers tbody tr > *")) == [
      "abe", "Hasn't said", "0", "Hasn't said",
      "vic", "2", "2", "Hasn't said",
      "wes", "2", "1", "0",
    ]
    expect tab.is_visible("Each week is added here as it ends.")

    tab.close()
    wait(24h * 14)
    expect group.admin.open_tab("/plan").texts(css("#past tbody tr > *"))
      == ["Mar 1 – Mar 7", "4", "2", "1"]
  })
}

test "the table of offers says which numbers are usual ones" {
  play(() => {
    cat = signed_in("admin")
    wes = offering_volunteer(cat, "wes", 1)
    wes.send(Server.volunteers.set_usual(3))
    _ = (usual_volunteer(cat, "xia", 2), usual_volunteer(cat, "rex", 2))
    decide_on_volunteer(cat, "rex", false)
    usual_volunteer(cat, "yan", 0).send(Server.volunteers.offer(date("2027-03-08"), 4))
    tab = cat.open_tab("/plan")
    expect tab.texts(css("#offers tbody tr > *")) == [
      "wes", "1", "0", "3, usual",
      "xia", "2, usual", "0", "2, usual",
      "yan", "0, usual", "0", "4",
    ]

    wes.send(Server.volunteers.set_usual(none))
    tab.reload()
    expect tab.texts(css("#offers tbody tr > *"))[..4] == ["wes", "1", "0", "Hasn't said"]
  })
}

test "the table of offers sorts by this week's number, and anyone who hasn't said stays last" {
  play(() => {
    cat = signed_in("admin")
    _ = (offering_volunteer(cat, "wes", 1), offering_volunteer(cat, "yan", 2))
    _ = (usual_volunteer(cat, "xia", 3), welcomed_volunteer(cat, "abe"))
    tab = cat.open_tab("/plan")
    (names, heading) = (css("#offers tbody strong"), css("#offers th button", text: "This week"))
    expect tab.texts(names) == ["abe", "wes", "xia", "yan"]
    tab.click(heading)
    expect tab.texts(names) == ["wes", "yan", "xia", "abe"]
    tab.click(heading)
    expect tab.texts(names) == ["xia", "yan", "wes", "abe"]
  })
}
