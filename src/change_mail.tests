import calls
import server/scenarios { TestClient, wait }
import ./families
import ./group
import ./hard_weeks
import ./helpers {
  Inboxes, Trio, confirm_week, date, day_old, decide_on_family, decide_on_volunteer, details_of,
  family_with_notes, first_visit, invited, joined, offer_as_parent, offer_this_week,
  offering_volunteer, proposed_visits, reader_of, signed_in, taking_chore, ten_weeks_old,
  three_weeks_old, turn_away_first, welcomed_volunteer, with_meals_on,
}
import ./mail_switches
import ./main { play }
import ./people
import ./visits

with scenarios

test "a family and a volunteer hear of what others do to their visit" {
  play(() => {
    cat = signed_in("admin")
    _ = family_with_notes(cat, "ann", day_old)
    (wes, xia) = (offering_volunteer(cat, "wes", 1), offering_volunteer(cat, "xia", 0))
    var inboxes = Inboxes()
    confirm_week(cat)
    expect inboxes.news() == ["wes: 1 chore is open to you."]

    wes.send(taking_chore(cat, "ann", :meal, "2027-03-03"))
    expect inboxes.news() == ["ann: Planned for Wednesday, March 3: Bring a meal, with wes."]
    wes.send(Server.visits.move(first_visit(wes), date("2027-03-04")))
    expect inboxes.news()
      == ["ann: Moved from Wednesday, March 3 to Thursday, March 4: Bring a meal, with wes."]

    wes.send(Server.visits.move(first_visit(wes), date("2027-03-04")))
    expect xia.send(Server.visits.cancel(first_visit(wes))) fails e and e.kind is :not_found
    expect inboxes.news() == []

    cat.send(Server.visits.cancel(first_visit(wes)))
    expect inboxes.news() == [
      "ann: Canceled for Thursday, March 4: Bring a meal, with wes.",
      "wes: Canceled for Thursday, March 4: Bring a meal, for ann.",
    ]
  })
}

type Ending = by_family | by_coordinator | turning_away | family_removed | volunteer_removed

test "a volunteer's cancellations read the same, whoever canceled and why" {
  ending = each(Ending.all)
  play(() => {
    Trio { cat, ann, wes } = with_meals_on(["2027-03-02", "2027-03-03"])
    var inboxes = Inboxes()
    match ending {
      :by_family => for _ in 0..2 { ann.send(Server.visits.cancel(first_visit(wes))) }
      :by_coordinator => for _ in 0..2 { cat.send(Server.visits.cancel(first_visit(wes))) }
      :turning_away => turn_away_first(ann)
      :family_removed => decide_on_family(cat, "ann", false)
      :volunteer_removed => decide_on_volunteer(cat, "wes", false)
    }

    arrived = inboxes.new_mail()
    to_ann = if ending is :by_family | :turning_away { 0 } else { 2 }
    expect arrived.map(reader_of) == List.filled(to_ann, Text("ann")) + ["wes", "wes"]
    for i, day in ["Tuesday, March 2", "Wednesday, March 3"] {
      expect arrived[to_ann + i].header("subject") == "A visit has been canceled"
      expect arrived[to_ann + i].body.lines() == [
        "Canceled for {day}: Bring a meal, for ann.",
        "https://app.example/volunteer",
        "",
        "To choose which mail you get, open https://app.example/account",
      ]
    }
  })
}

test "a volunteer whose account is disabled isn't told of the cancellation, then or later" {
  play(() => {
    cat = with_meals_on(["2027-03-05"]).cat
    var inboxes = Inboxes()
    id = copy cat.send(Server.group.roster()).volunteers[0].id
    for is_disabled in [true, false] { cat.send(Server.people.set_disabled(id, is_disabled)) }
    expect inboxes.news() == ["ann: Canceled for Friday, March 5: Bring a meal, with wes."]
  })
}

test "marking a visit done and undoing that send nothing, and canceling a done one does" {
  play(() => {
    Trio { cat, wes, .. } = with_meals_on(["2027-03-01"])
    var inboxes = Inboxes()
    wes.send(Server.visits.mark_done(first_visit(wes)))
    wes.send(Server.visits.undo_done(first_visit(wes)))
    wes.send(Server.visits.mark_done(first_visit(wes)))
    expect inboxes.news() == []
    cat.send(Server.visits.cancel(first_visit(wes)))
    expect inboxes.news() == [
      "ann: Canceled for Monday, March 1: Bring a meal, with wes.",
      "wes: Canceled for Monday, March 1: Bring a meal, for ann.",
    ]
  })
}

test "canceling a visit from an earlier week sends nothing" {
  play(() => {
    wes = with_meals_on(["2027-03-07"]).wes
    wait(24h * 7)
    var inboxes = Inboxes()
    wes.send(Server.visits.cancel(first_visit(wes)))
    expect inboxes.news() == []
  })
}

test "confirming only mails a volunteer who had nothing to take" {
  is_taken = each(false, true)
  play(() => {
    cat = signed_in("admin")
    _ = (family_with_notes(cat, "ann", day_old), family_with_notes(cat, "bo", ten_weeks_old))
    wes = offering_volunteer(cat, "wes", 1)
    confirm_week(cat)
    if is_taken { wes.send(taking_chore(cat, "ann", :meal, "2027-03-01")) }
    xia = welcomed_volunteer(cat, "xia")
    var inboxes = Inboxes()

    offer_this_week(xia, 1)
    expect proposed_visits(cat) == "ann 1, bo 1"
    confirm_week(cat)
    expect inboxes.news() == (if is_taken { ["xia: 1 chore is open to you."] } else { [] })
  })
}

test "a count leaves out one's own family, and a coordinator isn't told of their own plan" {
  play(() => {
    cat = signed_in("admin")
    (ann, _) =
      (family_with_notes(cat, "ann", day_old), family_with_notes(cat, "cy", three_weeks_old))
    offer_as_parent(cat, ann, "ann", 2)
    offer_as_parent(cat, cat, "Admin", 3)
    var inboxes = Inboxes()
    expect proposed_visits(cat) == "ann 3, cy 2"
    confirm_week(cat)
    expect inboxes.news() == ["ann: 2 chores are open to you."]
  })
}

test "a count leaves out an eleventh family" {
  play(() => {
    cat = signed_in("admin")
    names = List.filled_by(11, i => "f{i}")
    families = names.map(name => family_with_notes(cat, name, ten_weeks_old))
    (wes, _) = (offering_volunteer(cat, "wes", 7), offering_volunteer(cat, "xia", 7))
    confirm_week(cat)
    for name in names[..10] {
      wes.send(taking_chore(cat, name, :meal, "2027-03-01"))
      wes.send(Server.visits.cancel(first_visit(wes)))
    }

    // Nothing is confirmed while they're all paused, so the next plan raises both counts from zero.
    for family in families { family.send(Server.families.set_paused(true)) }
    confirm_week(cat)
    for family in families { family.send(Server.families.set_paused(false)) }
    var inboxes = Inboxes()
    confirm_week(cat)
    expect inboxes.news() == ["wes: 10 chores are open to you.", "xia: 11 chores are open to you."]
  })
}

fn say_hard(family: TestClient, is_hard: Bool = true, week: Str = "2027-03-01") {
  family.send(Server.hard_weeks.say(date(week), is_hard))
}

const hard_week = "A family has said that its week is hard."

test "a coordinator hears of a hard week once a week for each family, and not whose it is" {
  play(() => {
    cat = signed_in("admin")
    (ann, bo) =
      (family_with_notes(cat, "ann", day_old), family_with_notes(cat, "bo", ten_weeks_old))
    var inboxes = Inboxes()
    for is_hard in [true, false, true] { say_hard(ann, is_hard: is_hard) }
    [told] = inboxes.new_mail() else panic("that isn't one mail")
    expect reader_of(told) == "admin"
    expect told.header("subject") == "A family is having a hard week"
    expect told.body.lines()[..2] == [hard_week, "https://app.example/plan"]

    cat.send(Server.mail_switches.set(:changes, false))
    say_hard(bo)
    cat.send(Server.mail_switches.set(:changes, true))
    expect inboxes.news() == []

    wait(24h * 7)
    inboxes = Inboxes()
    say_hard(ann, week: "2027-03-08")
    expect inboxes.news() == ["admin: {hard_week}"]
  })
}

test "a hard week is told to every other coordinator, once its family is in the group" {
  play(() => {
    (cat, (di, _)) = (signed_in("admin"), invited("di", :coordinator))
    _ = (invited("ed", :coordinator), joined("mal"))
    cat.send(Server.people.invite("Flo", "flo@example.com", :coordinator))
    di.send(Server.families.sign_up(details_of("di", "2027-02-28")))
    var inboxes = Inboxes()
    say_hard(di)
    expect inboxes.news() == []

    decide_on_family(cat, "di", true)
    say_hard(di, is_hard: false)
    expect inboxes.news() == []
    say_hard(di)
    expect inboxes.news() == ["admin: {hard_week}", "ed: {hard_week}"]
  })
}
