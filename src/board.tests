import tasks
import test_tabs { css }
import server/scenarios { TestClient, becomes_true, kill, start, wait }
import ./families
import ./helpers {
  asking_family, confirm_week, confirmed_group, decide_on_volunteer, first_visit, hungry_family,
  joined, marks, offer_this_week, offering_volunteer, proposed_visits, signed_in, taking_chore,
  ten_weeks_old,
}
import ./main { play }
import ./visits
import ./volunteers

with scenarios

test "a volunteer takes first visits, which opens the second ones" with test_tabs {
  play(() => {
    group = confirmed_group()
    tab = group.vic.open_tab("/volunteer")
    expect tab.texts(css("#first h4, #first p, #first span, #first small")) == [
      "ann", "3 days old · Hillside", "Bring a meal", "Choice 1", "Do the laundry", "Choice 2",
      "bo", "2 weeks old · Hillside", "Bring a meal", "Choice 1", "Do the laundry", "Choice 2",
    ]

    tab.click("Do the laundry for ann")
    tab.click("Today")
    tab.click("I'll do it")
    expect tab.texts(css("#further h4, #further span")) == ["ann", "Bring a meal"]
    expect tab.is_disabled("Bring a meal for ann")
      and tab.is_visible("You can take 1 more. Press a chore to take it.")

    office = group.admin.open_tab("/plan")
    expect office.texts(css("#hold-up"))
      == ["Second visits are on hold until there's a volunteer for bo."]

    expect tab.is_visible("These open once every family has a volunteer.")
    group.wes.send(taking_chore(group.admin, "bo", :meal, "2027-03-03"))
    expect becomes_true(5s, () => not tab.is_disabled("Bring a meal for ann"))
    tab.click("Bring a meal for ann")
    tab.click("Today")
    tab.click("I'll do it")
    expect tab.is_disabled("Do the laundry for bo") and tab.is_disabled("1 visit this week")

    office.reload()
    expect office.count(css("#hold-up")) == 0
    expect marks(office, "taken", 2) == [2, 1] and marks(office, "open", 2) == [0, 1]
    expect office.is_visible("You've confirmed 4 visits.")
  })
}

test "nobody gets a second visit before a family that asked late has its first" {
  play(() => {
    group = confirmed_group()
    group.vic.send(taking_chore(group.admin, "ann", :meal, "2027-03-03"))
    expect group.vic.send(taking_chore(group.admin, "ann", :laundry, "2027-03-03")) fails e
      and e.message.contains("still waiting for its first")
    group.vic.send(taking_chore(group.admin, "bo", :meal, "2027-03-03"))

    _ = asking_family(group.admin, "cy", "2027-01-01")
    expect group.wes.send(taking_chore(group.admin, "ann", :laundry, "2027-03-03")) fails e
      and e.message.contains("still waiting for its first")
    expect group.wes.send(taking_chore(group.admin, "cy", :meal, "2027-03-03")) fails e
      and e.message.contains("isn't open")

    expect proposed_visits(group.admin) == "ann 2, bo 1, cy 1"
    confirm_week(group.admin)
    group.wes.send(taking_chore(group.admin, "cy", :meal, "2027-03-03"))
    group.wes.send(taking_chore(group.admin, "ann", :laundry, "2027-03-03"))
  })
}

test "a chore has to be open, on a day that's left, and within the volunteer's offer" {
  play(() => {
    group = confirmed_group()
    wait(48h)
    expect group.vic.send(taking_chore(group.admin, "ann", :dog, "2027-03-03")) fails e
      and e.message.contains("isn't open")
    expect group.vic.send(taking_chore(group.admin, "ann", :meal, "2027-03-02")) fails e
      and e.message.contains("has passed")
    expect group.vic.send(taking_chore(group.admin, "ann", :meal, "2027-03-08")) fails e
      and e.message.contains("in this week")

    for family in ["ann", "bo"] {
      group.vic.send(taking_chore(group.admin, family, :meal, "2027-03-03"))
    }

    expect group.vic.send(taking_chore(group.admin, "ann", :laundry, "2027-03-03")) fails e
      and e.message.contains("no visits left")
    expect offer_this_week(group.vic, 1) fails e and e.message.contains("already taken 2 visits")

    group.bo.send(Server.families.set_paused(true))
    expect group.wes.send(taking_chore(group.admin, "bo", :laundry, "2027-03-03")) fails e
      and e.message.contains("isn't open")

    wait(24h * 5)
    offer_this_week(group.wes, 2)
    expect group.wes.send(taking_chore(group.admin, "ann", :meal, "2027-03-08")) fails e
      and e.message.contains("isn't open")
  })
}

test "only volunteers see and take chores, and not their own family's" {
  play(() => {
    group = confirmed_group()
    for person in [joined("mal"), copy group.bo] {
      expect person.send(Server.board.open_chores()).families.is_empty()
      expect person.send(taking_chore(group.admin, "ann", :meal, "2027-03-03")) fails e
        and e.kind is :forbidden
    }

    group.ann.send(Server.volunteers.sign_up())
    decide_on_volunteer(group.admin, "ann", true)
    offer_this_week(group.ann, 1)
    expect group.ann.send(Server.board.open_chores()).families.map(it => it.name) == ["bo"]
    expect group.ann.send(taking_chore(group.admin, "ann", :meal, "2027-03-03")) fails e
      and e.message.contains("your own")
  })
}

test "of four volunteers who race for one family's chores, one wins" {
  play(() => {
    group = confirmed_group()
    racers =
      ["xan", "yo"].map(name => offering_volunteer(group.admin, name, 1)) + [group.vic, group.wes]
    takings = [Chore.meal, Chore.laundry].map(
      chore => taking_chore(group.admin, "ann", chore, "2027-03-03")
    )
    simulate(only: [], () => {
      replies = tasks.map_index(4, i => racers[i].post_call(takings[i % 2]))
      expect replies.count(reply => reply.status() == 200) == 1
    })
  })
}

test "a volunteer who is overtaken is told so" with test_tabs {
  play(() => {
    group = confirmed_group()
    tab = group.vic.open_tab("/volunteer")
    tab.click("Bring a meal for ann")
    group.wes.send(taking_chore(group.admin, "bo", :meal, "2027-03-03"))
    group.wes.send(taking_chore(group.admin, "ann", :meal, "2027-03-03"))
    wait(5s)
    tab.click("Today")
    tab.click("I'll do it")
    expect tab.has_text(css("dialog"), "Someone may have just taken it")
  })
}

test "a chore is taken once, though the reply is lost or the server crashes" {
  play(() => {
    group = confirmed_group()
    (same_call, taking) = (
      group.vic.with_header("idempotency-key", "k1"),
      taking_chore(group.admin, "ann", :meal, "2027-03-03"),
    )
    _ = simulate(() => same_call.post_call(taking))
    same_call.send(taking)
    kill()
    start([])
    expect group.vic.send(Server.board.open_chores()).spare == 1
  })
}

test "a volunteer who has nothing to take is told why" with test_tabs {
  play(() => {
    admin = signed_in("admin")
    (ann, vic) = (asking_family(admin, "ann", "2027-02-26"), offering_volunteer(admin, "vic", 2))
    tab = vic.open_tab("/volunteer")
    expect tab.has_text(css(".empty"), "once a coordinator has confirmed")

    confirm_week(admin)
    vic.send(taking_chore(admin, "ann", :meal, "2027-03-01"))
    _ = asking_family(admin, "bo", "2027-02-15")
    tab.reload()
    expect tab.has_text(css("main"), "a family that isn't on your list still has no visit")

    ann.send(Server.families.set_paused(true))
    tab.reload()
    expect tab.has_text(css(".empty"), "There's no chore left to take.")
  })
}

test "pressing the button takes one chore, whatever the network does" with test_tabs {
  play(() => {
    admin = signed_in("admin")
    asking_family(admin, "ann", "2027-02-26").send(Server.families.drop_chore(:laundry))
    vic = offering_volunteer(admin, "vic", 2)
    confirm_week(admin)

    // Both of Ann's visits are meals, so a call that was made twice would take them both.
    tab = vic.open_tab("/volunteer")
    tab.click(css(".open-chore:first-of-type"))
    tab.click("Today")
    tab.set_network(each(:lost_request(1), :lost_reply(1), :repeat(5s)))
    tab.click("I'll do it")
    wait(45s)
    expect tab.count(css(".visit")) == 1 and tab.count(css(".open-chore")) == 1
  })
}

// Families "0", "1" and so on, which are each allowed one visit a week until March 14.
fn many_families(admin: TestClient, count: Size) -> List<TestClient> {
  List.filled_by(count, i => hungry_family(admin, "{i}", ten_weeks_old))
}

test "a volunteer can take chores from ten families in a week, even if they cancel" with test_tabs {
  play(() => {
    admin = signed_in("admin")
    _ = many_families(admin, 11)
    (wes, xia) = (offering_volunteer(admin, "wes", 7), offering_volunteer(admin, "xia", 4))
    confirm_week(admin)
    for family in 0..10 {
      wes.send(taking_chore(admin, "{family}", :meal, "2027-03-01"))
      wes.send(Server.visits.cancel(first_visit(wes)))
    }

    tab = wes.open_tab("/volunteer")
    tab.click("Bring a meal for 10")
    tab.click("Today")
    tab.click("I'll do it")
    expect tab.has_text(css("dialog"), "10 different families this week, counting canceled visits")
    tab.close()
    wes.send(taking_chore(admin, "0", :meal, "2027-03-01"))
    xia.send(taking_chore(admin, "10", :meal, "2027-03-01"))

    wait(24h * 7)
    for (volunteer, visits) in [(copy wes, 7), (copy xia, 4)] { offer_this_week(volunteer, visits) }
    confirm_week(admin)
    wes.send(taking_chore(admin, "10", :meal, "2027-03-08"))
  })
}

test "a volunteer who races for three more families only gets a tenth" {
  play(() => {
    admin = signed_in("admin")
    _ = many_families(admin, 12)
    (wes, _) = (offering_volunteer(admin, "wes", 7), offering_volunteer(admin, "xia", 5))
    confirm_week(admin)
    takings = List.filled_by(12, family => taking_chore(admin, "{family}", :meal, "2027-03-01"))
    for taking in takings[3..] {
      wes.send(taking)
      wes.send(Server.visits.cancel(first_visit(wes)))
    }

    simulate(only: [], () => {
      replies = tasks.map_index(3, i => wes.post_call(takings[i]))
      expect replies.count(reply => reply.status() == 200) == 1
    })
  })
}
