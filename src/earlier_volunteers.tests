// A family's list of the volunteers who took its chores in earlier weeks.
import calls { Edit }
import test_tabs { css }
import server/scenarios
import ./account
import ./families
import ./helpers {
  Inboxes, Trio, confirm_week, date, day_old, first_visit, hungry_family, not_open, notes_seen_by,
  offering_volunteer, open_to, proposed_visits, signed_in, taking_chore, ten_weeks_old, texts_at,
  usual_volunteer, wait_until, with_meals_on,
}
import ./main { play }
import ./visits

with scenarios, test_tabs

const listed = "#earlier-volunteers li > div > *"

test "on Monday a family turns away Sunday's volunteer, and later takes him back" {
  play(() => {
    cat = signed_in("admin")
    (ann, wes) = (hungry_family(cat, "ann", day_old), usual_volunteer(cat, "wes", 1))
    confirm_week(cat)
    wes.send(taking_chore(cat, "ann", :meal, "2027-03-07"))
    wait_until(7, "19:00")
    wes.send(Server.visits.mark_done(first_visit(wes)))

    wait_until(8, "09:00")
    home = ann.open_tab("/family")
    expect home.texts(css(listed)) == ["wes", "March 7, 2027"]
    home.click("Turn away wes: March 7, 2027")
    home.click("Turn them away")
    expect home.count(css("#earlier-volunteers")) == 0
    expect home.texts(css("#turned-away li > div > *")) == ["wes"]

    expect proposed_visits(cat) == "ann 1"
    confirm_week(cat)
    taking = taking_chore(cat, "ann", :meal, "2027-03-08")
    expect open_to(wes) == ""
    expect wes.send(taking) fails e and e.message == not_open
    expect notes_seen_by(wes, cat, "ann") is none

    home.click("Take back wes")
    home.click("Take them back")
    expect home.texts(css(listed)) == ["wes", "March 7, 2027"]
    wes.send(taking)
  })
}

test "each family's list has its own volunteers once, by their latest visit, even a canceled one" {
  set_time_limit(2m)
  play(() => {
    cat = signed_in("admin")
    (ann, bo) = (hungry_family(cat, "ann", day_old), hungry_family(cat, "bo", ten_weeks_old))
    wes = offering_volunteer(cat, "wes", 2)
    (xia, yan) = (offering_volunteer(cat, "xia", 1), offering_volunteer(cat, "yan", 1))
    expect proposed_visits(cat) == "ann 3, bo 1"
    confirm_week(cat)
    yan.send(taking_chore(cat, "bo", :meal, "2027-03-02"))
    for day in ["2027-03-02", "2027-03-03"] { wes.send(taking_chore(cat, "ann", :meal, day)) }
    xia.send(taking_chore(cat, "ann", :meal, "2027-03-05"))
    xia.send(Server.visits.cancel(first_visit(xia)))
    expect texts_at(ann, "/family", listed) == [] and texts_at(bo, "/family", listed) == []

    for day in [8, 22] {
      wait_until(day, "09:00")
      expect texts_at(ann, "/family", listed) == ["xia", "March 5, 2027", "wes", "March 3, 2027"]
      expect texts_at(bo, "/family", listed) == ["yan", "March 2, 2027"]
    }

    for family in [ann, bo] {
      tab = family.open_tab("/family")
      tab.resize(320, 740)
      expect not tab.overflows_horizontally(css("html, #earlier-volunteers :is(li, div, small)"))
    }
  })
}

test "volunteers who last came on the same day go by their current names, whatever the case" {
  play(() => {
    cat = signed_in("admin")
    ann = hungry_family(cat, "ann", day_old)
    visitors = ["wes", "xia", "yan"].map(name => offering_volunteer(cat, name, 1))
    confirm_week(cat)
    for visitor in visitors { visitor.send(taking_chore(cat, "ann", :meal, "2027-03-03")) }
    wait_until(8, "09:00")
    _ = visitors[0].send(Server.account.rename(Edit.of("wes", "Zed")))
    _ = visitors[2].send(Server.account.rename(Edit.of("yan", "Émile")))
    expect texts_at(ann, "/family", listed).chunks(2).map(row => row[0]) == ["Émile", "xia", "Zed"]
  })
}

test "turning away an earlier volunteer asks first, and cancels what they've planned this week" {
  play(() => {
    cat = signed_in("admin")
    (ann, wes) = (hungry_family(cat, "ann", day_old), usual_volunteer(cat, "wes", 1))
    confirm_week(cat)
    wes.send(taking_chore(cat, "ann", :meal, "2027-03-01"))
    wes.send(Server.visits.mark_done(first_visit(wes)))
    wait_until(8, "09:00")
    confirm_week(cat)
    wes.send(taking_chore(cat, "ann", :meal, "2027-03-10"))

    var inboxes = Inboxes()
    home = ann.open_tab("/family")
    home.click("Turn away wes: March 1, 2027")
    home.press("escape")
    expect inboxes.news() == [] and home.texts(css(listed)) == ["wes", "March 1, 2027"]
    home.click("Turn away wes: March 1, 2027")
    home.click("Turn them away")
    expect inboxes.news() == ["wes: Canceled for Wednesday, March 10: Bring a meal, for ann."]
  })
}

test "last week's planned visit outlasts a new date and turning away, and can be marked done" {
  play(() => {
    Trio { cat, ann, wes } = with_meals_on(["2027-03-03"])
    wait_until(8, "09:00")
    expect notes_seen_by(wes, cat, "ann") is none

    var inboxes = Inboxes()
    home = ann.open_tab("/family/details")
    home.type("Baby's arrival date", "2027-03-10")
    home.click("Save")
    expect home.address() == "/family"
    expect ann.send(Server.families.mine()).details.arrival == date("2027-03-10")
    home.click("Turn away wes: March 3, 2027")
    home.click("Turn them away")
    expect home.texts(css("#turned-away li > div > *")) == ["wes"]
    expect first_visit(wes).value.progress is :planned and inboxes.news() == []

    wes.send(Server.visits.mark_done(first_visit(wes)))
    expect texts_at(cat, "/plan", "#past tbody tr > *") == ["Mar 1 – Mar 7", "1", "1", "1"]
  })
}

test "a volunteer who comes again is listed by their earlier visit, until this week is over" {
  play(() => {
    cat = signed_in("admin")
    (ann, wes) = (hungry_family(cat, "ann", day_old), usual_volunteer(cat, "wes", 1))
    confirm_week(cat)
    wes.send(taking_chore(cat, "ann", :meal, "2027-03-03"))
    wait_until(8, "09:00")
    expect proposed_visits(cat) == "ann 1"
    confirm_week(cat)
    wes.send(taking_chore(cat, "ann", :meal, "2027-03-10"))

    visits = ".visit :is(strong, small, button)"
    expect texts_at(ann, "/family", visits)
      == ["Bring a meal", "Wednesday · With wes", "Cancel", "Turn away"]
    expect texts_at(ann, "/family", listed) == ["wes", "March 3, 2027"]
    wait_until(15, "09:00")
    expect texts_at(ann, "/family", visits) == []
    expect texts_at(ann, "/family", listed) == ["wes", "March 10, 2027"]
  })
}
