import calls
import tasks
import server/scenarios {
  Behavior, OutgoingCall, TestClient, checkpoint, kill, set_peer, set_peer_behavior, start,
  stored_rows, wait,
}
import ./hard_weeks
import ./helpers {
  Inboxes, Trio, confirm_week, date, day_old, decide_on_volunteer, family_with_notes, first_visit,
  invited, mailed_code, offer_as_parent, offering_volunteer, reader_of, signed_in, taking_chore,
  ten_weeks_old, wait_until, with_meals_on,
}
import ./mail_switches
import ./main { play }
import ./people
import ./reset
import ./turning_away
import ./visits
import ./volunteers

with scenarios

// Returns the mail that has come by the time that everything has been tried again.
fn Inboxes.after_outage(edit self) -> List<Text> {
  set_peer("smtp", :ok, optional: true)
  wait(6m)
  @news()
}

fn moving_visit(volunteer: TestClient, day: Str) -> calls.ExportCall<()> {
  Server.visits.move(first_visit(volunteer), date(day))
}

test "mail waits out an outage and a restart, and then comes once and in order" {
  trouble = each(scenarios.PeerResponse.down, :stall)
  play(() => {
    cat = signed_in("admin")
    (_, bo) = (family_with_notes(cat, "ann", day_old), family_with_notes(cat, "bo", ten_weeks_old))
    (wes, xia) = (offering_volunteer(cat, "wes", 1), offering_volunteer(cat, "xia", 1))
    confirm_week(cat)
    var inboxes = Inboxes()

    set_peer("smtp", trouble)
    wes.send(taking_chore(cat, "ann", :meal, "2027-03-03"))
    wes.send(moving_visit(wes, "2027-03-04"))
    xia.send(taking_chore(cat, "bo", :meal, "2027-03-05"))
    expect checkpoint().at - inboxes.since.at < 1_000

    kill()
    start([])
    bo.send(Server.mail_switches.set(:changes, false))
    wait(1h)
    inboxes = Inboxes()
    expect inboxes.after_outage() == [
      "ann: Planned for Wednesday, March 3: Bring a meal, with wes.",
      "ann: Moved from Wednesday, March 3 to Thursday, March 4: Bring a meal, with wes.",
    ]
    expect stored_rows("outbox").is_empty()
  })
}

test "a morning mail is dropped when its day ends, and any other after 48 hours" {
  play(() => {
    Trio { wes, .. } = with_meals_on(["2027-03-02"])
    var inboxes = Inboxes()
    set_peer("smtp", :down)
    wait_until(2, "09:00")
    wes.send(moving_visit(wes, "2027-03-06"))
    wait_until(2, "10:00")
    wes.send(moving_visit(wes, "2027-03-07"))
    wait_until(4, "09:01")
    expect inboxes.after_outage()
      == ["ann: Moved from Saturday, March 6 to Sunday, March 7: Bring a meal, with wes."]

    wait_until(7, "07:00")
    set_peer("smtp", :down)
    wait_until(7, "23:50")
    inboxes = Inboxes()
    expect inboxes.after_outage()
      == ["ann: Today: Bring a meal, with wes.", "wes: Today: Bring a meal, for ann."]
  })
}

test "mail that was held up has only what its reader may still have" {
  play(() => {
    Trio { cat, ann, wes } = with_meals_on(["2027-03-02"])
    ((di, di_id), (_, ed_id)) = (invited("di", :coordinator), invited("ed", :coordinator))
    offer_as_parent(cat, di, "di", 1)
    confirm_week(cat)
    _ = family_with_notes(cat, "bo", ten_weeks_old)
    di.send(Server.volunteers.offer(date("2027-03-08"), 0))
    var inboxes = Inboxes()

    set_peer("smtp", :down)
    confirm_week(cat)
    ann.send(Server.hard_weeks.say(date("2027-03-01"), true))
    wait_until(2, "09:00")
    cat.send(Server.people.set_role(di_id, :member))
    cat.send(Server.people.set_disabled(ed_id, true))
    decide_on_volunteer(cat, "wes", false)
    ann.send(Server.mail_switches.set(:morning, false))
    expect inboxes.after_outage() == [
      "admin: A family has said that its week is hard.",
      "admin: bo has no volunteer this week.",
      "ann: Canceled for Tuesday, March 2: Bring a meal, with wes.",
      "di: 1 chore is open to you.",
      "di: 1 chore is open to you.",
      "wes: Canceled for Tuesday, March 2: Bring a meal, for ann.",
    ]
  })
}

// The scene's own relay is only slow once it has the whole mail, so this one is played by hand.
test "switching off stops a mail that a slow relay has begun to take" {
  is_on = each(true, false)
  play(() => {
    Trio { ann, wes, .. } = with_meals_on(["2027-03-03"])
    wait(2s)
    scenarios.listen_at("relay", 2525)
    start(["SMTP=127.0.0.1:2525"])
    wes.send(moving_visit(wes, "2027-03-04"))
    for reply in ["220 Hello", "250 Hello", "250 Sender", "250 Reader"] {
      _ = scenarios.write("relay", "{reply}\r\n", 2s)
    }

    ann.send(Server.mail_switches.set(:changes, is_on))
    heard = scenarios.write("relay", "354 Go on\r\n", 2s).map(it => it.body).join("")
    expect heard.ends_with("\r\n.\r\n") == is_on
  })
}

test "one bad address holds up nobody else, and its mail is kept in case it's mended" {
  response = each(scenarios.PeerResponse.status(550), :status(450))
  play(() => {
    Trio { cat, wes, .. } = with_meals_on(["2027-03-03"])
    var inboxes = Inboxes()
    set_peer_behavior("smtp", Behavior { response, path: "ann@example.com" })
    wes.send(moving_visit(wes, "2027-03-04"))
    cat.send(Server.visits.cancel(first_visit(wes)))
    expect inboxes.news() == ["wes: Canceled for Thursday, March 4: Bring a meal, for ann."]

    wait(1h)
    inboxes = Inboxes()
    set_peer_behavior("smtp", Behavior { path: "ann@example.com" })
    expect inboxes.after_outage() == [
      "ann: Moved from Wednesday, March 3 to Thursday, March 4: Bring a meal, with wes.",
      "ann: Canceled for Thursday, March 4: Bring a meal, with wes.",
    ]
  })
}

test "mail about accounts ignores the switches" {
  play(() => {
    cat = signed_in("admin")
    for kind in state.MailKind.all { cat.send(Server.mail_switches.set(kind, false)) }
    since = checkpoint()
    cat.send(Server.reset.send_link("admin@example.com"))
    expect not mailed_code("admin", since).is_empty()
  })
}

// A crash may repeat a mail, but only with the same id, and not after a later one.
fn without_repeats(arrived: [OutgoingCall]) -> List<Text> {
  var found = List<Text>()
  for i, one in arrived {
    if i > 0 and one.header("message-id") == arrived[i - 1].header("message-id") { continue }
    found.push("{reader_of(one)}: {one.header("subject")}")
  }

  found
}

test "whatever fails while two people change a visit, just what was saved is mailed" {
  set_time_limit(2m)
  play(() => {
    Trio { cat, ann, wes } = with_meals_on(["2027-03-03"])
    move = moving_visit(wes, "2027-03-04")
    turning = Server.turning_away.turn_away(first_visit(wes).value.id)
    var inboxes = Inboxes()
    simulate(() => {
      _ = tasks.map_index(2, i => if i == 0 { wes.post_call(move) } else { ann.post_call(turning) })
      wait(1s)
    })

    wait(15m)
    saved = copy cat.send(Server.visits.this_week())[0].visit
    var expected = List<Text>()
    if saved.day == date("2027-03-04") { expected.push("ann: A visit has moved") }
    if saved.progress is :canceled { expected.push("wes: A visit has been canceled") }
    expect without_repeats(inboxes.new_mail()) == expected
  })
}

test "whatever fails at 8:00, there's one morning mail, and a later change comes after it" {
  set_time_limit(2m)
  play(() => {
    Trio { wes, .. } = with_meals_on(["2027-03-02"])
    wait_until(2, "07:59")
    var inboxes = Inboxes()
    wait(57s)
    simulate(() => wait(2s))
    wait(2m)
    wes.send(moving_visit(wes, "2027-03-04"))
    wait(15m)
    expect without_repeats(inboxes.new_mail()) == [
      "ann: Your day: Tuesday, March 2",
      "ann: A visit has moved",
      "wes: Your day: Tuesday, March 2",
    ]
  })
}
