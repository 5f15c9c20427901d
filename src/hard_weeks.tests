import test_tabs { css }
import server/scenarios { wait }
import server/two_worlds
import ./account
import ./board
import ./families
import ./family_week
import ./helpers {
  Inboxes, asking_family, confirm_week, date, day_old, decide_on_family, hungry_family,
  listed_family, make_awkward_calls, offer_this_week, offering_volunteer, proposed_visits,
  signed_in, ten_weeks_old, texts_at, usual_volunteer, wait_until,
}
import ./main { play }
import ./plan

with scenarios

const monday = date("2027-03-01")

test "a family says that its week is hard, and is given extra for that week" with test_tabs {
  play(() => {
    admin = signed_in("admin")
    (ann, vic) = (asking_family(admin, "ann", "2026-11-01"), offering_volunteer(admin, "vic", 5))
    ann.open_tab("/family").click("We're having a hard week")

    office = admin.open_tab("/plan")
    expect office.texts(css("#rounds .badge")) == ["Hard week"]
      and proposed_visits(admin) == "ann 0"
    office.type("Extra visits for ann", "2")
    expect proposed_visits(admin) == "ann 2"

    office.close()
    wait(24h * 7)
    offer_this_week(vic, 5)
    expect proposed_visits(admin) == "ann 0" and not ann.send(Server.family_week.ours()).is_hard
    expect admin.send(
      Server.hard_weeks.set_extra(listed_family(admin, "ann").id, monday, 1)
    ) fails e and e.message == "That isn't this week any more."
  })
}

test "extra doesn't jump the line, and only a coordinator can add it" {
  play(() => {
    admin = signed_in("admin")
    (_, bo) = (asking_family(admin, "ann", "2027-02-26"), asking_family(admin, "bo", "2027-01-01"))
    vic = offering_volunteer(admin, "vic", 3)
    adding = Server.hard_weeks.set_extra(listed_family(admin, "bo").id, monday, 3)
    expect bo.send(adding) fails e and e.kind is :forbidden
    admin.send(adding)
    expect proposed_visits(admin) == "ann 2, bo 1"
    offer_this_week(vic, 7)
    expect proposed_visits(admin) == "ann 4, bo 3"
  })
}

test "extra can be taken away until a volunteer has taken it" {
  play(() => {
    admin = signed_in("admin")
    (_, vic) = (asking_family(admin, "ann", "2026-11-01"), offering_volunteer(admin, "vic", 5))
    id = listed_family(admin, "ann").id
    admin.send(Server.hard_weeks.set_extra(id, monday, 2))
    confirm_week(admin)
    vic.send(Server.board.take_chore(id, :meal, monday))

    expect admin.send(Server.hard_weeks.set_extra(id, monday, 0)) fails e
      and e.message.contains("has to stay")
    admin.send(Server.hard_weeks.set_extra(id, monday, 1))
    expect vic.send(Server.board.take_chore(id, :laundry, monday)) fails e
      and e.message.contains("isn't open")
  })
}

// Each family that the plan shows at first, followed by its marks.
const names_and_marks = "#rounds .name :is(strong, .badge)"

test "a week that ended hard is marked for all of the next, and changes nothing" with test_tabs {
  set_time_limit(2m)
  play(() => {
    cat = signed_in("admin")
    (ann, bo) = (hungry_family(cat, "ann", day_old), hungry_family(cat, "bo", ten_weeks_old))
    wait_until(2, "09:00")
    bo.send(Server.hard_weeks.say(monday, true))
    wait_until(3, "09:00")
    bo.send(Server.hard_weeks.say(monday, false))
    wait_until(7, "23:00")
    ann.send(Server.hard_weeks.say(monday, true))

    var inboxes = Inboxes()
    for (day, clock) in [(8, "00:00"), (11, "12:00"), (14, "23:00")] {
      wait_until(day, clock)
      expect texts_at(cat, "/plan", names_and_marks) == ["ann", "Hard last week", "bo"]
      ours = ann.send(Server.family_week.ours())
      expect (ours.allowance, ours.extra, ours.is_hard) == (4, 0, false)
    }

    expect not inboxes.news().any(it => it.contains("hard"))
    bo.send(Server.hard_weeks.say(date("2027-03-08"), true))
    wait_until(15, "00:00")
    expect texts_at(cat, "/plan", names_and_marks) == ["ann", "bo", "Hard last week"]
    expect cat.send(Server.plan.this_week()).families[1].status is :tapered_off
  })
}

// The mail doesn't name the family, so the plan has to, however late in the week it was sent.
test "whoever says that its week is hard, and whenever, the plan has a week to show it"
    with test_tabs {
  set_time_limit(2m)
  (day, clock) = each((1, "10:00"), (4, "12:00"), (7, "23:59"))
  play(() => {
    cat = signed_in("admin")
    arrivals = [
      ("asking", "2027-02-28"), ("paused", "2027-02-27"), ("ending", "2026-12-14"),
      ("ended", "2026-11-01"),
    ]
    families = arrivals.map(((name, arrival)) => asking_family(cat, name, arrival))
    families[1].send(Server.families.set_paused(true))
    wait_until(day, clock)
    for family in families { family.send(Server.hard_weeks.say(monday, true)) }

    for _ in 0..7 {
      wait(24h)
      rows = texts_at(cat, "/plan", names_and_marks).chunks(2)
      expect rows.map(row => row[0]).sorted() == ["asking", "ended", "ending", "paused"]
      expect rows.all(row => row.last()?.starts_with("Hard") == true)
    }
  })
}

test "a family that's having two hard weeks has both marks" with test_tabs {
  play(() => {
    cat = signed_in("admin")
    ann = hungry_family(cat, "ann", day_old)
    ann.send(Server.hard_weeks.say(monday, true))
    wait(24h * 7)
    ann.send(Server.hard_weeks.say(date("2027-03-08"), true))
    expect texts_at(cat, "/plan", names_and_marks) == ["ann", "Hard week", "Hard last week"]
    ann.send(Server.hard_weeks.say(date("2027-03-08"), false))
    expect texts_at(cat, "/plan", names_and_marks) == ["ann", "Hard last week"]
  })
}

test "a removed family's hard last week isn't shown until it's welcomed back" with test_tabs {
  play(() => {
    cat = signed_in("admin")
    hungry_family(cat, "ann", day_old).send(Server.hard_weeks.say(monday, true))
    decide_on_family(cat, "ann", false)
    wait_until(8, "09:00")
    expect texts_at(cat, "/plan", names_and_marks) == [] and proposed_visits(cat) == ""
    decide_on_family(cat, "ann", true)
    expect texts_at(cat, "/plan", names_and_marks) == ["ann", "Hard last week"]
  })
}

// notes.tests does the same within the week.
test "no other member can tell that a family's last week was hard" {
  set_time_limit(5m)
  two_worlds.run(play, worlds => {
    cat = signed_in("admin")
    (ann, bo) = (hungry_family(cat, "ann", day_old), hungry_family(cat, "bo", ten_weeks_old))
    wes = usual_volunteer(cat, "wes", 2)
    _ = worlds.secretly_either(
      owner: cat,  // By then only the plan shows it.
      outsiders: [bo, wes],
      () => ann.post_call(Server.hard_weeks.say(monday, true)),
      () => ann.post_call(Server.hard_weeks.say(monday, false)),
    )
    wait(24h * 7)
    confirm_week(cat)
    make_awkward_calls([bo, wes])
    _ = bo.post_call(Server.account.rename(calls.Edit.of("bo", "Bo")))
    _ = wes.post_call(Server.account.rename(calls.Edit.of("wes", "Wes")))
  })
}
