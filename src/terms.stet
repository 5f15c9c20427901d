// What NOTES.md means by a family's allowance and its visits, worked out from the saved rows alone.
// The code and `State.rules` share the functions in needs.stet, and each of those is proved to
// agree with this file. So keep it apart from them, and call none of them here.
import time
import server/members { Member }
import ../share/taper { Taper }
import ./letters { Letter, News }
import ./roles { Role }
import ./state { State, Visit, Week }

// The latest setting, unless the one before it was kept on until the end of this week or later.
pub spec fn setting(db: State, week: Week) -> Taper {
  kept = db.policy.outgoing else return db.policy.taper
  if week.day_number() > kept.last_week.day_number() { db.policy.taper } else { kept.taper }
}

// A baby who came after Monday is allowed as much as one who came on it.
spec fn visits_after(taper: Taper, days: Int) -> Int {
  opaque

  claim result >= 0

  if days >= 7 * taper.length { return 0 }
  steps_down = max(0, days) / (7 * taper.step)
  taper.first_visits - min(steps_down, taper.first_visits - 1)
}

pub spec fn allowance(db: State, week: Week, id: Str) -> Int {
  family = db.families.row(id) else return 0
  days = week.day_number() - family.details.arrival.day_number()
  visits_after(setting(db, week), days) + (db.extras.row((week, id)) else 0)
}

// A family is eligible once it's welcomed and its baby has come, while it has any allowance. It has
// asked if it has listed a chore and isn't paused.
pub spec fn is_asking(db: State, today: time.Date, id: Str) -> Bool {
  db.families.row(id) is some(family)
    and family.standing is :active
    and family.details.arrival <= today
    and allowance(db, today.monday(), id) > 0
    and not family.is_paused
    and family.wishes.chores.size > 0
}

// Its allowance, or as many as it asked for if that's fewer.
pub spec fn limit(db: State, today: time.Date, id: Str) -> Int {
  if not is_asking(db, today, id) { return 0 }
  allowed = allowance(db, today.monday(), id)
  if db.families.row(id)?.wishes.most_visits is some(most) and most < allowed {
    most
  } else {
    allowed
  }
}

// The store counts no higher than this.
const most_counted = 1 << 50

// A visit counts for its family and its volunteer from when it's taken, unless it's canceled.
pub spec fn visits_to(db: State, week: Week, family_id: Str) -> Int {
  opaque

  theirs = db.visits.contents().filter((_, visit) => is_to(visit, week, family_id))
  min(theirs.size(), most_counted)
}

spec fn is_to(row: Visit?, week: Week, family_id: Str) -> Bool {
  row is some(visit)
    and visit.week == week
    and visit.family_id == family_id
    and visit.progress is :planned | :done
}

pub spec fn visits_by(db: State, week: Week, volunteer_id: Str) -> Int {
  opaque

  theirs = db.visits.contents().filter((_, visit) => is_by(visit, week, volunteer_id))
  min(theirs.size(), most_counted)
}

spec fn is_by(row: Visit?, week: Week, volunteer_id: Str) -> Bool {
  row is some(visit)
    and visit.week == week
    and visit.volunteer_id == volunteer_id
    and visit.progress is :planned | :done
}

// Unlike the counts above, this includes canceled visits.
pub spec fn has_taken_from(db: State, week: Week, volunteer_id: Str, family_id: Str) -> Bool {
  opaque

  any id: Text {
    db.visits.row(id) is some(visit)
      and visit.week == week
      and visit.volunteer_id == volunteer_id
      and visit.family_id == family_id
  }
}

pub spec fn families_taken_from(db: State, week: Week, volunteer_id: Str) -> Int {
  opaque

  db.families.entries().count(((id, _)) => has_taken_from(db, week, volunteer_id, id))
}

pub spec fn is_anyone_waiting(db: State, today: time.Date) -> Bool {
  any id: Text {
    is_asking(db, today, id) and visits_to(db, today.monday(), id) == 0
  }
}

// A week's own number wins over the usual one, even if it's zero.
pub spec fn offer(db: State, week: Week, id: Str) -> Int {
  db.offers.row((week, id)) else (db.usual_offers.row(id) else 0)
}

// What a volunteer who is in the group has offered, and not yet taken.
pub spec fn spare_visits_of(db: State, week: Week, id: Str) -> Int {
  offered = if db.volunteers.row(id) == :active { offer(db, week, id) } else { 0 }
  offered - min(offered, visits_by(db, week, id))
}

pub spec fn spare_visits(db: State, week: Week) -> Int {
  opaque

  db.volunteers.entries().sum(((id, _)) => spare_visits_of(db, week, id))
}

// Nobody can visit their own family, so a parent's offer is only of use to the others.
pub spec fn spare_visits_for(db: State, week: Week, family_id: Str) -> Int {
  spare_visits(db, week) - spare_visits_of(db, week, family_id)
}

// How many visits a coordinator has confirmed for a family.
pub spec fn share(db: State, week: Week, id: Str) -> Int {
  if id.size > Size.max_items() { return 0 }  // Only a proof's text can be so long.
  db.shares.row((week, id)) else 0
}

// Those that it can still have, and any that already have a volunteer.
pub spec fn confirmed(db: State, today: time.Date, id: Str) -> Int {
  week = today.monday()
  max(visits_to(db, week, id), min(share(db, week, id), limit(db, today, id)))
}

// How many of the group's confirmed visits have no volunteer.
pub spec fn unfilled(db: State, today: time.Date) -> Int {
  opaque

  db.families.entries()
    .sum(((id, _)) => confirmed(db, today, id) - visits_to(db, today.monday(), id))
}

// Whether family `a` has its turn before `b` in each round. Two that tie on all three counts may go
// in either order.
pub spec fn goes_before(db: State, week: Week, a: Str, b: Str) -> Bool {
  opaque

  one = db.families.row(a) else return false
  other = db.families.row(b) else return false
  (came, other_came) = (one.details.arrival.day_number(), other.details.arrival.day_number())
  if came != other_came { return came > other_came }
  last_week = week.plus_days(-7) else week
  if share(db, last_week, a) != share(db, last_week, b) {
    return share(db, last_week, a) < share(db, last_week, b)
  }

  one.signed_up < other.signed_up
}

// A volunteer holds a chore from taking it until it's done or canceled, or its week ends.
pub spec fn held_chore(db: State, week: Week, visit_id: Str) -> Visit? {
  visit = try db.visits.row(visit_id)
  is_held = visit.progress is :planned
    and visit.week == week
    and db.volunteers.row(visit.volunteer_id) == :active
  if is_held { visit } else { none }
}

pub spec fn holds_a_chore(db: State, week: Week, volunteer_id: Str, family_id: Str) -> Bool {
  any id: Text {
    held_chore(db, week, id) is some(held)
      and held.volunteer_id == volunteer_id
      and held.family_id == family_id
  }
}

// Whether someone may be mailed this piece of a letter, going by their account, their switches and
// their standing.
pub spec fn may_be_mailed(db: State, reader: Member, letter: Letter, news: News) -> Bool {
  switches = db.mail_switches.row(reader.id)
  is_on = (if letter.morning_of is none { switches?.changes } else { switches?.morning }) != false
  is_family = db.families.row(reader.id)?.standing == :active
  is_volunteer = db.volunteers.row(reader.id) == :active
  has_standing = match news {
    :visit_to_us(told) => is_family or told.event is :canceled
    :visit_to_make(told) => is_volunteer or told.event is :canceled
    :chores_to_take(_) | :no_offer | :usual_offer(_) => is_volunteer
    else => reader.role >= Role.coordinator.rank()
  }

  is_on and has_standing and not reader.disabled and not reader.invited
}

// ## Lemmas about counting visits

pub proof fn more_takes_a_new_visit(before: State, after: State, week: Week, family_id: Str) {
  claim if visits_to(after, week, family_id) > visits_to(before, week, family_id) {
    any id: Text {
      is_to(after.visits.row(id), week, family_id)
        and not is_to(before.visits.row(id), week, family_id)
    }
  }

  more_has_another_key(
    after.visits.contents().filter((_, visit) => is_to(visit, week, family_id)),
    before.visits.contents().filter((_, visit) => is_to(visit, week, family_id)),
  )
}

pub proof fn making_more_takes_a_new_visit(
  before: State,
  after: State,
  week: Week,
  volunteer_id: Str,
) {
  claim if visits_by(after, week, volunteer_id) > visits_by(before, week, volunteer_id) {
    any id: Text {
      is_by(after.visits.row(id), week, volunteer_id)
        and not is_by(before.visits.row(id), week, volunteer_id)
    }
  }

  more_has_another_key(
    after.visits.contents().filter((_, visit) => is_by(visit, week, volunteer_id)),
    before.visits.contents().filter((_, visit) => is_by(visit, week, volunteer_id)),
  )
}

pub proof fn one_row_adds_one_visit(
  before: State,
  after: State,
  week: Week,
  family_id: Str,
  id: Text,
) {
  require after.visits.differs_only_at(before.visits, id)
  claim visits_to(after, week, family_id) <= visits_to(before, week, family_id) + 1

  more_has_another_key(
    after.visits.contents().filter((_, visit) => is_to(visit, week, family_id)).without(id),
    before.visits.contents().filter((_, visit) => is_to(visit, week, family_id)),
  )
}

pub proof fn one_row_adds_one_to_make(
  before: State,
  after: State,
  week: Week,
  volunteer_id: Str,
  id: Text,
) {
  require after.visits.differs_only_at(before.visits, id)
  claim visits_by(after, week, volunteer_id) <= visits_by(before, week, volunteer_id) + 1

  more_has_another_key(
    after.visits.contents().filter((_, visit) => is_by(visit, week, volunteer_id)).without(id),
    before.visits.contents().filter((_, visit) => is_by(visit, week, volunteer_id)),
  )
}

proof fn more_has_another_key(more: SpecMap<Text, Visit>, fewer: SpecMap<Text, Visit>) {
  decreases more.size()
  claim if more.size() > fewer.size() {
    any id: Text { more.has(id) and not fewer.has(id) }
  }

  if more.keys().first() is some(id) { more_has_another_key(more.without(id), fewer.without(id)) }
}
