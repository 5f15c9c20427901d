import calls { Edit }
import server/scenarios { TestClient, kill, start, wait }
import ./allowance
import ./board
import ./families
import ./group
import ./hard_weeks
import ./helpers {
  Inboxes, Trio, change_date, confirm_week, date, day_old, decide_on_volunteer, details_of,
  family_with_notes, joined, listed_family, offer_as_parent, offer_this_week, offering_volunteer,
  proposed_visits, reader_of, signed_in, taking_chore, ten_weeks_old, three_weeks_old,
  turn_away_first, usual_volunteer, wait_until, welcomed_volunteer, with_meals_on,
}
import ./mail_switches
import ./main { play }
import ./state
import ./volunteers

with scenarios

// Returns the mail that comes at 8:00 UTC on this day of March.
fn morning(day: Int) -> List<Text> {
  wait_until(day, "07:59")
  var inboxes = Inboxes()
  wait(1m)
  inboxes.news()
}

test "each person is told of their day, and a visit that isn't marked done is mentioned once" {
  play(() => {
    cat = signed_in("admin")
    _ = family_with_notes(cat, "ann", day_old)
    _ = family_with_notes(cat, "bo", ten_weeks_old)
    _ = family_with_notes(cat, "cy", three_weeks_old)
    (wes, xia) = (offering_volunteer(cat, "wes", 5), offering_volunteer(cat, "xia", 1))
    var inboxes = Inboxes()
    expect proposed_visits(cat) == "ann 3, cy 2, bo 1"
    confirm_week(cat)
    expect inboxes.news() == ["wes: 6 chores are open to you.", "xia: 6 chores are open to you."]
    wes.send(taking_chore(cat, "ann", :meal, "2027-03-02"))
    xia.send(taking_chore(cat, "cy", :meal, "2027-03-05"))

    expect morning(2) == [
      "admin: bo has no volunteer this week.",
      "ann: Today: Bring a meal, with wes.",
      "wes: Today: Bring a meal, for ann. 1 chore is open to you.",
    ]
    expect morning(3) == [
      "admin: bo has no volunteer this week.",
      "wes: Not marked done since Tuesday, March 2: Bring a meal, for ann. 1 chore is open to you.",
    ]
    expect morning(4) == ["admin: bo has no volunteer this week.", "wes: 1 chore is open to you."]
  })
}

test "after a volunteer is turned away, the morning only says that the family has none" {
  play(() => {
    turn_away_first(with_meals_on(["2027-03-02", "2027-03-03"]).ann)
    expect morning(2) == ["admin: ann has no volunteer this week."]
  })
}

test "the morning mail says nothing of hard weeks, and has a switch of its own" {
  play(() => {
    cat = signed_in("admin")
    cat.send(Server.mail_switches.set(:changes, false))
    saying = Server.hard_weeks.say(date("2027-03-01"), true)
    family_with_notes(cat, "bo", ten_weeks_old).send(saying)
    family_with_notes(cat, "ann", day_old).send(saying)
    expect morning(2) == ["admin: ann has no volunteer this week. bo has no volunteer this week."]
    cat.send(Server.mail_switches.set(:changes, true))
    cat.send(Server.mail_switches.set(:morning, false))
    expect morning(3) == []
  })
}

test "on Saturday, a volunteer in the group is reminded if they haven't answered for next week" {
  play(() => {
    cat = with_meals_on(["2027-03-05"]).cat
    welcomed_volunteer(cat, "xia").send(Server.volunteers.offer(date("2027-03-08"), 0))
    _ = welcomed_volunteer(cat, "yan")
    var inboxes = Inboxes()
    decide_on_volunteer(cat, "wes", false)
    expect inboxes.news() == [
      "ann: Canceled for Friday, March 5: Bring a meal, with wes.",
      "wes: Canceled for Friday, March 5: Bring a meal, for ann.",
    ]

    // His offer has gone, so the plan is now smaller than the one that was confirmed.
    to_cat: Text = "admin: There's a plan to confirm. ann has no volunteer this week."
    expect morning(5) == [to_cat]
    expect morning(6) == [
      to_cat,
      "yan: You haven't said how many visits you can make next week. Zero is an answer too.",
    ]
    expect morning(7) == [to_cat]
  })
}

test "on Saturday, a usual number above zero is told in place of the reminder" {
  play(() => {
    cat = signed_in("admin")
    _ = (
      usual_volunteer(cat, "wes", 2),
      usual_volunteer(cat, "xia", 0),
      welcomed_volunteer(cat, "yan"),
    )
    usual_volunteer(cat, "zed", 2).send(Server.volunteers.offer(date("2027-03-08"), 1))
    expect morning(5) == []
    expect morning(6) == [
      "wes: You're down for 2 visits next week, your usual number. If you'll be away, change it for that week.",
      "yan: You haven't said how many visits you can make next week. Zero is an answer too.",
    ]
    expect morning(7) == []
  })
}

test "a volunteer is only told their usual number while they're in the group" {
  play(() => {
    cat = signed_in("admin")
    wes = usual_volunteer(cat, "wes", 2)
    decide_on_volunteer(cat, "wes", false)
    expect morning(6) == []
    decide_on_volunteer(cat, "wes", true)
    wes.send(Server.volunteers.set_usual(1))
    wait_until(13, "07:59")
    var inboxes = Inboxes()
    wait(1m)
    expect inboxes.new_mail().map(it => it.body.lines()[..2].join(" ")) == [
      "You're down for 1 visit next week, your usual number. If you'll be away, change it for that week. https://app.example/volunteer",
    ]
  })
}

test "Monday's mail has Sunday's visit, if it's still planned" {
  play(() => {
    _ = with_meals_on(["2027-03-07"])
    expect morning(8) == [
      "admin: ann has no volunteer this week.",
      "wes: Not marked done since Sunday, March 7: Bring a meal, for ann.",
    ]
  })
}

test "someone with every role gets one mail, with a link for each" {
  play(() => {
    Trio { cat, ann, wes } = with_meals_on(["2027-03-02"])
    cat.send(Server.families.sign_up(details_of("The Cats", "2027-02-20")))
    cat.send(Server.families.place_chore(:dog, none))
    entry = listed_family(cat, "The Cats")
    cat.send(Server.group.decide_family(calls.Seen.of(entry), true))
    offer_as_parent(cat, cat, "Admin", 2)
    offer_this_week(wes, 2)
    confirm_week(cat)
    wes.send(Server.board.take_chore(entry.id, :dog, date("2027-03-02")))
    cat.send(taking_chore(cat, "ann", :meal, "2027-03-02"))

    _ = family_with_notes(cat, "bo", ten_weeks_old)
    change_date(ann, "2027-02-27")
    mal = joined("mal")
    mal.send(Server.volunteers.sign_up())
    mal.send(Server.families.sign_up(details_of("mal", "2027-02-20")))

    wait_until(2, "07:59")
    var inboxes = Inboxes()
    wait(1m)
    arrived = inboxes.new_mail()
    expect arrived.map(reader_of) == ["admin", "ann", "wes"]
    expect arrived[0].header("subject") == "Your day: Tuesday, March 2"
    expect arrived[0].body.lines() == [
      "Today: Walk the dog, with wes.",
      "https://app.example/family",
      "",
      "Today: Bring a meal, for ann.",
      "https://app.example/volunteer",
      "",
      "There's a plan to confirm.",
      "There's a changed arrival date to confirm.",
      "bo has no volunteer this week.",
      "2 sign-ups are waiting to be welcomed.",
      "https://app.example/plan",
      "",
      "To choose which mail you get, open https://app.example/account",
    ]
  })
}

fn choose_zone(coordinator: TestClient, name: Str) {
  saved = coordinator.send(Server.allowance.settings()).zone
  _ = coordinator.send(Server.allowance.set_zone(Edit.of(some(saved), some(Text(name)))))
}

fn Inboxes.subjects(edit self) -> List<Text> { @new_mail().map(it => it.header("subject")) }

// New York is five hours behind.
test "neither a restart nor a new zone repeats a date, and one that's missed isn't made up" {
  play(() => {
    cat = signed_in("admin")
    _ = family_with_notes(cat, "ann", day_old)
    var inboxes = Inboxes()
    wait_until(2, "07:59")
    expect inboxes.subjects() == []
    wait_until(2, "08:00")
    expect inboxes.subjects() == ["Your day: Tuesday, March 2"]

    wait_until(2, "09:00")
    choose_zone(cat, "America/New_York")
    wait_until(2, "14:00")
    start([])
    wait_until(3, "12:00")
    expect inboxes.subjects() == []
    kill()
    wait_until(3, "15:00")
    start([])
    expect inboxes.subjects() == ["Your day: Wednesday, March 3"]

    wait_until(4, "03:00")
    kill()
    wait_until(5, "12:00")
    start([])
    wait_until(5, "12:59")
    expect inboxes.subjects() == []
    wait_until(5, "13:00")
    expect inboxes.subjects() == ["Your day: Friday, March 5"]
  })
}

test "a new zone where it's past 8:00 on a new date brings that date's mail at once" {
  play(() => {
    cat = signed_in("admin")
    _ = family_with_notes(cat, "ann", day_old)
    wait_until(1, "19:00")
    var inboxes = Inboxes()
    choose_zone(cat, "Pacific/Kiritimati")
    expect inboxes.subjects() == ["Your day: Tuesday, March 2"]
    choose_zone(cat, "UTC")
    wait_until(3, "08:00")
    expect inboxes.subjects() == ["Your day: Wednesday, March 3"]
  })
}

// New York's clocks go forward on Sunday, March 14, 2027, and back on Sunday, November 7.
test "8:00 follows the clocks" {
  db = State { policy: state.Policy { zone: "America/New_York" } }
  days = ["2027-03-13", "2027-03-14", "2027-11-06", "2027-11-07"]
  expect days.map(it => Int(time.time_of_day(eight_on(db, date(it))).hour)) == [13, 12, 12, 13]
}
