// A volunteer's usual number of visits. Ann is allowed four until March 15, and Bo one.
import calls
import tasks
import server/scenarios { kill, start }
import ./helpers {
  Inboxes, confirm_week, date, day_old, decide_on_volunteer, hungry_family, joined, offer_this_week,
  open_to, proposed_visits, signed_in, taking_chore, ten_weeks_old, usual_volunteer, wait_until,
  welcomed_volunteer,
}
import ./main { play }
import ./plan
import ./state
import ./visits
import ./volunteers

with scenarios

test "a usual number is offered every week, and each week still has to be confirmed" {
  play(() => {
    cat = signed_in("admin")
    (_, wes) = (hungry_family(cat, "ann", day_old), welcomed_volunteer(cat, "wes"))
    var inboxes = Inboxes()
    wes.send(Server.volunteers.set_usual(2))
    expect proposed_visits(cat) == "ann 2" and open_to(wes) == "" and inboxes.news() == []
    confirm_week(cat)
    expect inboxes.news() == ["wes: 2 chores are open to you."]
    for _ in 0..2 { wes.send(taking_chore(cat, "ann", :meal, "2027-03-01")) }

    kill()
    start([])
    for monday in [8, 15] {
      wait_until(monday, "09:00")
      expect proposed_visits(cat) == "ann 2" and open_to(wes) == ""
      confirm_week(cat)
      expect open_to(wes) == "ann 2"
    }
  })
}

test "a week's own number wins over the usual one, even if it's zero" {
  play(() => {
    cat = signed_in("admin")
    (_, wes) = (hungry_family(cat, "ann", day_old), usual_volunteer(cat, "wes", 2))
    wes.send(Server.volunteers.offer(date("2027-03-08"), 0))
    expect proposed_visits(cat) == "ann 2"
    wait_until(8, "09:00")
    expect proposed_visits(cat) == "ann 0"
    wait_until(15, "09:00")
    expect proposed_visits(cat) == "ann 2"
  })
}

test "chores close and come back as a usual number changes, and nobody is mailed" {
  play(() => {
    cat = signed_in("admin")
    (_, wes) = (hungry_family(cat, "ann", day_old), usual_volunteer(cat, "wes", 3))
    confirm_week(cat)
    var inboxes = Inboxes()
    wes.send(Server.volunteers.set_usual(1))
    expect open_to(wes) == "ann 1" and cat.send(Server.plan.this_week()).families[0].closed == 2
    wes.send(Server.volunteers.set_usual(3))
    expect open_to(wes) == "ann 3" and inboxes.news() == []

    wes.send(taking_chore(cat, "ann", :meal, "2027-03-01"))
    wes.send(Server.volunteers.set_usual(5))
    expect proposed_visits(cat) == "ann 4" and open_to(wes) == "ann 2"
  })
}

test "a usual number counts for nothing while its volunteer is removed" {
  play(() => {
    cat = signed_in("admin")
    (_, wes) = (hungry_family(cat, "ann", day_old), usual_volunteer(cat, "wes", 2))
    decide_on_volunteer(cat, "wes", false)
    expect proposed_visits(cat) == "ann 0"
    expect wes.send(Server.volunteers.set_usual(each(3, none))) fails e and e.kind is :forbidden
    decide_on_volunteer(cat, "wes", true)
    expect proposed_visits(cat) == "ann 2"
  })
}

test "only a volunteer who is in the group can choose a usual number" {
  play(() => {
    cat = signed_in("admin")
    (ann, xia) = (hungry_family(cat, "ann", day_old), joined("xia"))
    xia.send(Server.volunteers.sign_up())
    for person in [ann, xia, cat] {
      expect person.send(Server.volunteers.set_usual(2)) fails e and e.kind is :forbidden
    }
  })
}

// These are written as JSON, since the page's own calls can't hold such a number.
test "a usual number is from zero to seven" {
  play(() => {
    cat = signed_in("admin")
    (_, wes) = (hungry_family(cat, "ann", day_old), usual_volunteer(cat, "wes", 2))
    path = "/_calls/volunteers/set_usual"
    for visits in [8, -1] {
      expect wes.post(path, "\{\"visits\":{visits}}").status() == 400
    }

    expect proposed_visits(cat) == "ann 2"
    for visits in [0, 7] {
      expect wes.post(path, "\{\"visits\":{visits}}").status() == 200
      expect cat.send(Server.plan.this_week()).spare == visits
    }
  })
}

test "a parent's usual number isn't given to their own family" {
  play(() => {
    cat = signed_in("admin")
    (ann, _) = (hungry_family(cat, "ann", day_old), hungry_family(cat, "bo", ten_weeks_old))
    ann.send(Server.volunteers.sign_up())
    decide_on_volunteer(cat, "ann", true)
    ann.send(Server.volunteers.set_usual(2))
    expect proposed_visits(cat) == "ann 0, bo 1"
  })
}

test "a usual number can't go below the visits that were taken with it this week" {
  (lower, way_out) =
    (each(state.OfferedVisits.of(1), 0, none), each("own number", "cancel", "wait"))
  play(() => {
    cat = signed_in("admin")
    (_, wes) = (hungry_family(cat, "ann", day_old), usual_volunteer(cat, "wes", 3))
    confirm_week(cat)
    for _ in 0..2 { wes.send(taking_chore(cat, "ann", :meal, "2027-03-01")) }
    expect wes.send(Server.volunteers.set_usual(lower)) fails e
      and e.message
        == "You've already taken 2 visits this week. Give this week its own number first."
    expect proposed_visits(cat) == "ann 3"
    wes.send(Server.volunteers.set_usual(2))

    match way_out {
      "own number" => offer_this_week(wes, 2)
      "cancel" => for listed in wes.send(Server.visits.to_make()) {
        wes.send(Server.visits.cancel(calls.Seen.of(listed.visit)))
      }
      else => wait_until(8, "09:00")
    }

    wes.send(Server.volunteers.set_usual(lower))
    wait_until(9, "09:00")
    expect proposed_visits(cat) == "ann {lower else 0}"
  })
}

test "of taking a chore and clearing the usual number at once, just one works" {
  play(() => {
    cat = signed_in("admin")
    (_, wes) = (hungry_family(cat, "ann", day_old), usual_volunteer(cat, "wes", 1))
    confirm_week(cat)
    acts = [taking_chore(cat, "ann", :meal, "2027-03-01"), Server.volunteers.set_usual(none)]
    simulate(only: [], () => {
      replies = tasks.map_index(2, i => wes.post_call(acts[i]))
      expect replies.map(reply => reply.status()).sorted() == [200, 400]
    })
  })
}
