// Where a family stands in a week: what it's allowed, what it has asked for, and what it has.
import time
import ../share/chores { Chore }
import ../share/taper { weeks_old }
import ./state { ExtraVisits, Family, State, Week, previous_week }
import ./terms

// Why a family isn't in line for visits, or that it is.
pub type Status = not_in_group | expecting | tapered_off | paused | no_chores | asking

pub fn allowance(db: State, week: Week, id: Str) -> Size {
  claim result == terms.allowance(db, week, id)

  family = db.families.get(id) else return 0
  db.policy.taper_in(week).visits_at(weeks_old(family.details.arrival, week)) + extra(db, week, id)
}

pub fn extra(db: State, week: Week, id: Str) -> ExtraVisits { db.extras.get((week, id)) else 0 }

pub fn is_over_allowance(db: State, week: Week, id: Str) -> Bool {
  claim result == (terms.visits_to(db, week, id) > terms.allowance(db, week, id))

  db.taken_for(week, id) > allowance(db, week, id)
}

pub fn status(db: State, today: time.Date, id: Str) -> Status {
  claim (result is :asking) == terms.is_asking(db, today, id)

  family = db.families.get(id) else return :not_in_group
  if family.standing is not :active { return :not_in_group }
  if family.details.arrival > today { return :expecting }
  if allowance(db, today.monday(), id) == 0 { return :tapered_off }
  if family.is_paused { return :paused }
  if family.wishes.chores.is_empty() { :no_chores } else { :asking }
}

// The most visits that a family may be given this week.
pub fn limit(db: State, today: time.Date, id: Str) -> Size {
  claim result == terms.limit(db, today, id)
  claim result <= allowance(db, today.monday(), id)
  claim (result > 0) == (status(db, today, id) is :asking)

  if status(db, today, id) is not :asking { return 0 }
  allowed = allowance(db, today.monday(), id)
  min(allowed, db.families.get(id)?.wishes.most_visits else allowed)
}

// How many visits a coordinator has confirmed for a family, less any that it can no longer have.
// One that already has a volunteer always counts.
pub fn confirmed(db: State, today: time.Date, id: Str) -> Size {
  claim result == terms.confirmed(db, today, id)

  week = today.monday()
  max(db.taken_for(week, id), min(db.shares.get((week, id)) else 0, limit(db, today, id)))
}

pub fn unfilled(db: State, today: time.Date) -> Int {
  claim result == terms.unfilled(db, today)

  ids = db.families.all().keys()
  counts = ids.map(id => confirmed(db, today, id) - db.taken_for(today.monday(), id))
  prove counts == db.families.entries()
    .map(((id, _)) => terms.confirmed(db, today, id) - terms.visits_to(db, today.monday(), id))
  counts.sum()
}

// A chore for each of a family's `visits` that has no volunteer. They go down its ranking, and
// start again from the top if there are more visits than chores.
pub fn open_chores(db: State, today: time.Date, id: Str, visits: Int) -> List<Chore> {
  ranking = db.families.get(id)?.wishes.chores else return []
  taken = db.visits.all_with_key(it => it.family, (today.monday(), id)).values()
  var chores = taken.map(visit => visit.chore)
  for _ in taken.size..visits {
    chores.push(ranking.min_by(chore => chores.count(it => it == chore)) else break)
  }

  chores[taken.size..]
}

// Whether a family that's asking has no volunteer for any visit this week.
pub fn is_anyone_waiting(db: State, today: time.Date) -> Bool {
  claim result == terms.is_anyone_waiting(db, today)

  db.families.all().keys().any(id => is_waiting(db, today, id))
}

pub fn is_waiting(db: State, today: time.Date, id: Str) -> Bool {
  status(db, today, id) is :asking and db.taken_for(today.monday(), id) == 0
}

// Every family, in the order that each round takes them. The newest baby is first. Between two that
// came on the same day, the family that was given fewer visits last week goes first.
pub fn line(db: State, week: Week) -> List<(Text, Family)> {
  claim is_permutation(result, db.families.entries())
  claim every i in 0..result.size {
    every j in 0..result.size { i == j or result[i].0 != result[j].0 }
  }

  claim every i in 1..result.size {
    result[i - 1].1.details.arrival.day_number() >= result[i].1.details.arrival.day_number()
  }

  claim every i in 0..result.size {
    every j in 0..result.size {
      if terms.goes_before(db, week, result[i].0, result[j].0) { i < j }
    }
  }

  last_week = previous_week(week)
  db.families.all()
    .to_list()
    .sorted_by(
      ((id, family)) => (
        -family.details.arrival.day_number(),
        db.shares.get((last_week, id)) else 0,
        family.signed_up,
      )
    )
}

// How many visits the volunteers who are in the group can still make.
pub fn spare_visits(db: State, week: Week) -> Size {
  claim result == terms.spare_visits(db, week)

  db.volunteers.all().keys().sum(id => spare_visits_of(db, week, id))
}

pub fn spare_visits_of(db: State, week: Week, volunteer_id: Str) -> Size {
  claim result == terms.spare_visits_of(db, week, volunteer_id)

  if db.volunteers.get(volunteer_id) != :active { return 0 }
  max(0, (db.offered(week, volunteer_id) else 0) - db.taken_by(week, volunteer_id))
}
