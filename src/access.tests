import server/access_test { Customer }
import server/scenarios { TestClient, anonymous }
import server/two_worlds
import ./board
import ./families
import ./group
import ./hard_weeks
import ./helpers {
  asking_family, confirm_week, date, decide_on_family, details_of, first_visit, invited, joined,
  listed_family, make_awkward_calls, offering_volunteer, signed_in, taking_chore, turn_away_first,
  writing,
}
import ./main { play }
import ./people
import ./plan
import ./turning_away
import ./visits
import ./volunteers

// This fails if a user can see or change what's another's, or use what's only for coordinators. It
// finds each export by itself. The board is shared, since every volunteer may help every family.
test "each route keeps users apart" with scenarios {
  set_time_limit(5m)
  access_test.run(play_with_stand_in, set_up_users, [
    :shared("/_calls/account/join"),
    :shared("/_calls/reset/*"),
    :shared("/_calls/board/*"),
  ])
}

// The test above lets a `:shared` route send anything. This one plays a scene twice, changing only
// a secret, and fails if any route then sends an outsider something different. notes.tests does
// the same for a family's notes.
test "only a coordinator can tell what a member's email address is" with scenarios {
  set_time_limit(5m)
  two_worlds.run(play, worlds => {
    (admin, (bo, _)) = (signed_in("admin"), invited("bo"))
    _ = worlds.secretly_either(
      owner: admin,
      outsiders: [bo, anonymous()],
      () => admin.post_call(Server.people.invite("Ann", "ann@example.com", :member)),
      () => admin.post_call(Server.people.invite("Ann", "amy@example.com", :member)),
    )
    make_awkward_calls([bo, anonymous()])
  })
}

// In one world Ann is waiting for a confirmed visit, and in the other there's no plan at all.
test "someone who hasn't been welcomed can't tell how the group's week is going" with scenarios {
  set_time_limit(5m)
  two_worlds.run(play, worlds => {
    (admin, newcomer) = (signed_in("admin"), joined("mal"))
    newcomer.send(Server.volunteers.sign_up())
    newcomer.send(Server.families.sign_up(details_of("mal", "2027-02-20")))
    _ = asking_family(admin, "ann", "2027-02-26")
    _ = offering_volunteer(admin, "vic", 2)
    _ = worlds.secretly_either(
      owner: admin,
      outsiders: [newcomer],
      () => pause_and_confirm(admin, false),
      () => pause_and_confirm(admin, true),
    )
    make_awkward_calls([newcomer])
  })
}

fn pause_and_confirm(admin: TestClient, is_paused: Bool) -> scenarios.Reply {
  admin.send(Server.group.set_paused(listed_family(admin, "ann").id, is_paused))
  admin.post_call(Server.plan.confirm(calls.Seen.of(admin.send(Server.plan.this_week()).proposal)))
}

// List what a lower role may use after `except`, so that a route that's added later is refused too.
const only_for_admins = """
  /_calls/people/* except /_calls/people/list /_calls/people/invite /_calls/people/withdraw
  /_calls/people/set_disabled
  """

// Both set-ups have to confirm a plan of the same length. This family makes up the numbers in the
// first, and is removed before the second.
fn play_with_stand_in(scene: fn()) {
  play(() => {
    _ = asking_family(signed_in("admin"), "stand-in", "2027-01-01")
    scene()
  })
}

// This is called twice on one server. Each time it makes a family, and a volunteer who helps it.
fn set_up_users(name: Str) -> Customer {
  (signed_out, admin) = (joined("old-{name}"), signed_in("admin"))
  expect signed_out.post("/_calls/sign_out", "").status() == 204
  ((clerk, _), (leaver, leaver_id)) =
    (invited("clerk-{name}", :coordinator), invited("left-{name}", :coordinator))

  family = asking_family(admin, name, "2027-02-26")
  _ = family.send(writing("{name} keeps a key under the mat"))
  family.send(Server.hard_weeks.say(date("2027-03-01"), true))

  // Visits come from one pool. With plenty to go round, a family's share doesn't depend on others'.
  family.send(Server.families.set_most_visits(2))
  volunteer = offering_volunteer(admin, "helper-{name}", 4)
  volunteer.send(Server.volunteers.set_usual(3))
  confirm_week(admin)
  decide_on_family(admin, "stand-in", false)
  make_visits(volunteer, listed_family(admin, name).id)
  turn_away_and_back(family)
  volunteer.send(taking_chore(admin, name, :meal, "2027-03-03"))

  Customer {
    people: [family, volunteer],
    staff: [copy admin, copy clerk],  // They may see every user's data.
    staff_only: [
      "/_calls/people/*", "/_calls/group/*", "/_calls/plan/*", "/_calls/visits/this_week",
      "/_calls/allowance/*", "/_calls/overview/*", "/_calls/hard_weeks/set_extra",
    ],
    refused: [(signed_out, "/_calls/account/me"), (clerk, only_for_admins)],
    leavers: [(leaver, admin.new_call(Server.people.set_disabled(leaver_id, true)))],
  }
}

// Takes a visit through each of its steps.
fn make_visits(volunteer: TestClient, family_id: Str) {
  volunteer.send(Server.board.take_chore(family_id, :meal, date("2027-03-03")))
  volunteer.send(Server.visits.move(first_visit(volunteer), date("2027-03-01")))
  volunteer.send(Server.visits.mark_done(first_visit(volunteer)))
  volunteer.send(Server.visits.undo_done(first_visit(volunteer)))
  volunteer.send(Server.visits.cancel(first_visit(volunteer)))
}

fn turn_away_and_back(family: TestClient) {
  turn_away_first(family)
  family.send(Server.turning_away.take_back(family.send(Server.families.mine()).turned_away[0].id))
}
