// What stays open when there are fewer offers than when the week was confirmed.
import test_tabs { css }
import server/scenarios
import ./family_week
import ./helpers {
  confirm_week, day_old, decide_on_volunteer, hungry_family, marks, not_open, offer_as_parent,
  offer_this_week, offering_volunteer, open_to, proposed_visits, signed_in, taking_chore,
  ten_weeks_old, three_weeks_old,
}
import ./main { play }

with scenarios

test "when one of two volunteers withdraws, the newest baby keeps the visit" with test_tabs {
  play(() => {
    admin = signed_in("admin")
    (_, bo) = (hungry_family(admin, "ann", day_old), hungry_family(admin, "bo", ten_weeks_old))
    (wes, xia) = (offering_volunteer(admin, "wes", 1), offering_volunteer(admin, "xia", 1))
    confirm_week(admin)
    offer_this_week(xia, 0)
    expect wes.send(taking_chore(admin, "bo", :meal, "2027-03-01")) fails e
      and e.message == not_open
    home = bo.open_tab("/family")
    expect home.texts(css("#our-week h2, #our-week li")) == ["No visit for you yet"]
    office = admin.open_tab("/plan")
    expect marks(office, "open", 2) == [1, 0] and marks(office, "closed", 2) == [0, 1]
    expect office.has_text(css("#closed"), "1 confirmed chore has closed for lack of offers.")
    wes.send(taking_chore(admin, "ann", :meal, "2027-03-01"))

    tab = xia.open_tab("/volunteer")
    expect tab.has_text(css(".empty"), "More may open if you offer another visit.")
    tab.click("1 visit this week")
    expect tab.is_enabled("Bring a meal for bo")
  })
}

test "chores close by the rounds as offers go, and come back with them" {
  play(() => {
    admin = signed_in("admin")
    _ = hungry_family(admin, "bo", ten_weeks_old)
    _ = hungry_family(admin, "cy", three_weeks_old)
    _ = hungry_family(admin, "ann", day_old)
    wes = offering_volunteer(admin, "wes", 6)
    confirm_week(admin)
    expect open_to(wes) == "ann 3, cy 2, bo 1"
    offer_this_week(wes, 4)
    expect open_to(wes) == "ann 2, cy 1, bo 1"
    offer_this_week(wes, 2)
    expect open_to(wes) == "ann 1, cy 1"
    expect wes.send(taking_chore(admin, "bo", :meal, "2027-03-01")) fails e
      and e.message == not_open
    offer_this_week(wes, 7)
    expect open_to(wes) == "ann 3, cy 2, bo 1" and proposed_visits(admin) == "ann 3, cy 3, bo 1"
  })
}

test "when only a parent's offer is left, it's their own chore that closes" {
  play(() => {
    admin = signed_in("admin")
    (ann, _) = (hungry_family(admin, "ann", day_old), hungry_family(admin, "bo", ten_weeks_old))
    offer_as_parent(admin, ann, "ann", 1)
    _ = offering_volunteer(admin, "wes", 1)
    confirm_week(admin)
    decide_on_volunteer(admin, "wes", false)
    expect ann.send(Server.family_week.ours()).open_chores.is_empty() and open_to(ann) == "bo 1"
    ann.send(taking_chore(admin, "bo", :meal, "2027-03-01"))
  })
}

test "a family that asks late isn't given the chores that close" {
  play(() => {
    admin = signed_in("admin")
    _ = (hungry_family(admin, "cy", three_weeks_old), hungry_family(admin, "bo", ten_weeks_old))
    wes = offering_volunteer(admin, "wes", 4)
    confirm_week(admin)
    _ = hungry_family(admin, "ann", day_old)
    offer_this_week(wes, 3)
    expect open_to(wes) == "cy 2, bo 1"
    expect wes.send(taking_chore(admin, "ann", :meal, "2027-03-01")) fails e
      and e.message == not_open

    // Cy's second visit is still on hold for Ann's first.
    for name in ["cy", "bo"] { wes.send(taking_chore(admin, name, :meal, "2027-03-01")) }
    expect wes.send(taking_chore(admin, "cy", :meal, "2027-03-01")) fails e
      and e.message.contains("still waiting")
  })
}
