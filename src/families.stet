// What a family tells the group about itself.
import calls { Edit }
import time
import server/backend { Now, Tx, User }
import ../share/chores { Chore, placed }
import ./access
import ./needs
import ./state { Family, FamilyDetails, Standing, State, VisitCount, Wishes }
import ./turning_away { EarlierVolunteer, TurnedAway }
import ./visits

// `earlier_volunteers` comes with the family, and not by a query of its own, because an open page
// runs each of its queries again after every save. One more on this page also takes a scene that
// leaves it open for a week, as in hard_weeks.tests, past Stet's limit of 1000 requests.
pub data OwnFamily {
  details: FamilyDetails,
  standing: Standing,
  wishes: Wishes,
  is_paused: Bool,
  earlier_volunteers: List<EarlierVolunteer>,
  turned_away: List<TurnedAway>,
}

export query mine(user: User, db: State, now: Now) -> OwnFamily {
  Family { details, standing, wishes, is_paused, .. } = access.own_family(db, user)
  OwnFamily {
    details,
    standing,
    wishes,
    is_paused,
    earlier_volunteers: turning_away.earlier_volunteers(db, user, db.today(now).monday()),
    turned_away: turning_away.list_of(db, user.id),
  }
}

export mutation sign_up(user: User, edit db: State, edit tx: Tx, details: FamilyDetails) {
  if db.families.has(user.id) { fail calls.invalid("You've already signed up as a family.") }
  check_arrival(details.arrival, db.today(tx.now))
  db.families.insert(user.id, Family { details, signed_up: tx.now })
}

// How many planned visits this arrival date would cancel, so that the page can ask first.
export query visits_lost_by(user: User, db: State, now: Now, arrival: time.Date) -> Int {
  today = db.today(now)
  if not is_put_off(access.own_family(db, user), arrival, today) { return 0 }
  check_arrival(arrival, today)
  db.planned_visits_to(today.monday(), user.id).size
}

// `may_cancel` says that they've agreed to lose their planned visits.
export mutation change_details(
  user: User,
  edit db: State,
  edit tx: Tx,
  change: Edit<FamilyDetails>,
  may_cancel: Bool = false,
) -> FamilyDetails {
  // No visit is lost unless the family has agreed, or by changing anything but the date.
  spec former = old db.families.row(user.id)?.details.arrival
  claim if succeeds and (not may_cancel or result.arrival == former) {
    every id: Text { db.visits.row(id) == old db.visits.row(id) }
  }

  (family, today) = (access.own_family(db, user), db.today(tx.now))
  details = change.over(family.details)
  if details.arrival != family.details.arrival { check_arrival(details.arrival, today) }
  if is_put_off(family, details.arrival, today) {
    give_up_visits(edit db, user.id, tx.now, may_cancel)
  }

  db.families.put(user.id, Family { ..family, details })
  mark_date(edit db, user.id, from: family.details.arrival, to: details.arrival)
  check_allowance(db, user.id, today)
  details
}

fn is_put_off(family: Family, arrival: time.Date, today: time.Date) -> Bool {
  arrival != family.details.arrival and arrival > today
}

fn give_up_visits(edit db: State, id: Str, now: Moment, has_agreed: Bool) {
  if not has_agreed and not db.planned_visits_to(db.today(now).monday(), id).is_empty() {
    fail calls.invalid(
      "A volunteer has just planned a visit, which that date would cancel. Save again if the date is right."
    )
  }

  visits.cancel_planned(edit db, now, visit => visit.family_id == id)
}

// A new date applies at once, since due dates are often wrong. So the plan is marked with the last
// one that a coordinator saw, unless the date has gone back to that.
fn mark_date(edit db: State, id: Str, from: time.Date, to: time.Date) {
  seen = db.former_arrivals.get(id) else from
  if to == seen { db.former_arrivals.remove(id) } else { db.former_arrivals.put(id, seen) }
}

fn check_allowance(db: State, id: Str, today: time.Date) {
  if needs.is_over_allowance(db, today.monday(), id) {
    fail calls.invalid(
      "That date allows fewer visits than you have this week. Cancel one, or change it next week.",
      field: "arrival",
    )
  }
}

// A date that's further off than these has most likely been mistyped.
const most_days_ahead = 280
const most_days_ago = 730

fn check_arrival(arrival: time.Date, today: time.Date) {
  days_ahead = time.days_between(today, arrival)
  if days_ahead > most_days_ahead {
    fail calls.invalid("That's more than 40 weeks away. Check the year.", field: "arrival")
  }

  if -days_ahead > most_days_ago {
    fail calls.invalid("That's more than two years ago. Check the year.", field: "arrival")
  }
}

// Adds a chore to the ranking, or moves it. Two parents may be doing that at once, so the page
// sends each move and not the whole list.
export mutation place_chore(user: User, edit db: State, chore: Chore, next: Chore?) {
  var family = access.own_family(db, user)
  family.wishes.chores = placed(family.wishes.chores, chore, next)
  db.families.put(user.id, family)
}

export mutation drop_chore(user: User, edit db: State, chore: Chore) {
  var family = access.own_family(db, user)
  family.wishes.chores.retain(it => it != chore)
  db.families.put(user.id, family)
}

export mutation set_most_visits(user: User, edit db: State, most_visits: VisitCount?) {
  var family = access.own_family(db, user)
  family.wishes.most_visits = most_visits
  db.families.put(user.id, family)
}

export mutation set_paused(user: User, edit db: State, is_paused: Bool) {
  db.families.put(user.id, Family { ..access.own_family(db, user), is_paused })
}
