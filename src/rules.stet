// The tests behind `State.rules`. Each compares the data before a change with the data after it.
// They have the same names and the same order here, in state.stet and in rules.tests.
import time
import ./access { Caller }
import ./letters { Letter, News }
import ./needs
import ./rounds
import ./state { Family, State, Visit, Week }
import ./tables { is_unchanged }
import ./terms

// ## Families

pub fn own_families(before: State, after: State, author: Caller) -> Bool {
  after.families.all_changes(before.families, (id, was, family) => {
    id == author.id
      or (author.is_coordinator
        and was?.details == family?.details
        and was?.wishes == family?.wishes)
  })
}

// Its visits would be left with no allowance to be counted against.
pub fn families_stay(before: State, after: State) -> Bool {
  after.families.all_changes(before.families, (_, _, family) => family is not none)
}

pub fn own_hard_weeks(before: State, after: State, author: Caller) -> Bool {
  after.hard_weeks.all_changes(before.hard_weeks, (key, _, _) => key.1 == author.id)
}

pub fn own_notes(before: State, after: State, author: Caller) -> Bool {
  after.notes.all_changes(before.notes, (id, _, notes) => id == author.id and notes?.owner == id)
}

pub fn own_turned_away(before: State, after: State, author: Caller) -> Bool {
  after.turned_away.all_changes(before.turned_away, (key, _, _) => key.0 == author.id)
}

// ## Members

pub fn own_names(before: State, after: State, author: Caller) -> Bool {
  author.is_coordinator or after.names.all_changes(before.names, (id, _, _) => id == author.id)
}

pub fn coordinator_decides_standing(before: State, after: State, author: Caller) -> Bool {
  if author.is_coordinator { return true }
  after.families.all_changes(before.families, (_, was, family) => {
    family?.standing == (was?.standing else :waiting)
  })
    and after.volunteers.all_changes(before.volunteers, (id, was, standing) => {
      id == author.id and standing == (was else :waiting)
    })
}

// ## Arrival dates

pub fn changed_dates_stay_marked(before: State, after: State, author: Caller) -> Bool {
  after.families.all_changes(
    before.families,
    (id, _, _) => keeps_seen_date(before, after, author, id),
  )
    and after.former_arrivals.all_changes(
      before.former_arrivals,
      (id, _, _) => keeps_seen_date(before, after, author, id),
    )
}

// Only a coordinator moves it on, and only to the date that was there for them to see.
fn keeps_seen_date(before: State, after: State, author: Caller, id: Str) -> Bool {
  family = before.families.get(id) else return true
  seen_date(after, id) == seen_date(before, id)
    or (author.is_coordinator and seen_date(after, id) == family.details.arrival)
}

fn seen_date(db: State, id: Str) -> time.Date? {
  if db.former_arrivals.get(id) is some(former) {
    former
  } else {
    db.families.get(id)?.details.arrival
  }
}

// Returns the family's arrival date, if this change has replaced it.
fn new_arrival(was: Family?, family: Family?) -> time.Date? {
  (former, arrival) = (try was?.details.arrival, try family?.details.arrival)
  if arrival == former { none } else { arrival }
}

pub fn later_date_leaves_no_visit(before: State, after: State, today: time.Date) -> Bool {
  after.families.all_changes(before.families, (id, was, family) => {
    arrival = new_arrival(was, family) else return true
    arrival <= today or not has_planned_visit(after, today.monday(), id)
  })
}

fn has_planned_visit(db: State, week: Week, family_id: Str) -> Bool {
  claim result == (any id: Text {
    db.visits.row(id) is some(visit)
      and visit.week == week
      and visit.family_id == family_id
      and visit.progress is :planned
  })

  db.visits_in(week)
    .any(((_, visit)) => visit.family_id == family_id and visit.progress is :planned)
}

pub fn new_date_cancels_no_more(before: State, after: State, today: time.Date) -> Bool {
  after.families.all_changes(before.families, (id, was, family) => {
    arrival = new_arrival(was, family) else return true
    after.visits.all_changes(before.visits, (_, earlier, visit) => {
      planned = earlier else return false
      arrival > today
        and planned.family_id == id
        and planned.week == today.monday()
        and planned.progress is :planned
        and visit == Visit { ..planned, progress: :canceled }
    })
  })
}

// ## Visits

fn all_new_visits(before: State, after: State, is_allowed: fn(Visit) -> Bool) -> Bool {
  after.visits.all_changes(before.visits, (_, was, visit) => {
    was is not none or (visit is some(added) and is_allowed(added))
  })
}

pub fn own_visits(before: State, after: State, author: Caller) -> Bool {
  all_new_visits(before, after, visit => {
    visit.volunteer_id == author.id
      and visit.family_id != author.id
      and before.volunteers.get(author.id) == :active
  })
}

// The rules about new visits rest on this one, since an edit could otherwise get round them.
pub fn visits_stay(before: State, after: State) -> Bool {
  after.visits.all_changes(before.visits, (_, was, visit) => {
    earlier = was else return true
    later = visit else return false
    later == Visit { ..earlier, day: later.day, progress: later.progress }
      and (earlier.progress is not :canceled or later.progress is :canceled)
  })
}

pub fn volunteer_reports_progress(before: State, after: State, author: Caller, week: Week) -> Bool {
  after.visits.all_changes(before.visits, (_, was, visit) => {
    earlier = was else return true
    may_cancel = if earlier.progress is :planned {
      author.is_coordinator or author.id == earlier.family_id
    } else {
      author.is_coordinator and earlier.week == week
    }

    author.id == earlier.volunteer_id
      or (may_cancel and visit == Visit { ..earlier, progress: :canceled })
  })
}

pub fn nothing_done_early(before: State, after: State, today: time.Date) -> Bool {
  after.visits.all_changes(before.visits, (_, _, visit) => {
    visit is not some(saved) or saved.progress is not :done or saved.day <= today
  })
}

// ## Allowances and weeks

pub fn coordinator_sets_allowance(before: State, after: State, author: Caller) -> Bool {
  author.is_coordinator
    or (after.policy == before.policy and is_unchanged(before.extras, after.extras))
}

// Going back would give a volunteer the notes again, and judge old visits by a newer allowance. A
// visit that was left in a later week would escape the rules, which look at this week's.
pub fn weeks_stay_over(after: State, old_week: Week, week: Week) -> Bool {
  week == old_week or not after.has_visits_from(week)
}

// This can be broken by taking a chore, by anything that lowers an allowance, or by a change to
// which week it is.
pub fn within_allowances(before: State, after: State, old_week: Week, week: Week) -> Bool {
  all_new_visits(before, after, visit => not needs.is_over_allowance(after, week, visit.family_id))
    and after.families.all().keys().all(id => {
      is_lowered = needs.allowance(after, week, id) < needs.allowance(before, week, id)
      not ((is_lowered or week != old_week) and needs.is_over_allowance(after, week, id))
    })
}

// ## Offers

pub fn own_offers(before: State, after: State, author: Caller) -> Bool {
  after.offers.all_changes(before.offers, (key, _, _) => {
    key.1 == author.id and before.volunteers.get(author.id) == :active
  })
}

pub fn own_usual_offers(before: State, after: State, author: Caller) -> Bool {
  after.usual_offers.all_changes(before.usual_offers, (id, _, _) => {
    id == author.id and before.volunteers.get(id) == :active
  })
}

pub fn weekly_offers_stay(before: State, after: State) -> Bool {
  is_unchanged(before.usual_offers, after.usual_offers) or is_unchanged(before.offers, after.offers)
}

// This can be broken by taking a chore, or by lowering an offer or a usual number.
pub fn within_offers(before: State, after: State, week: Week) -> Bool {
  all_new_visits(before, after, visit => is_within_offer(after, visit.week, visit.volunteer_id))
    and after.offers.all_changes(before.offers, (key, _, _) => is_within_offer(after, key.0, key.1))
    and after.usual_offers.all_changes(
      before.usual_offers,
      (id, _, _) => is_within_offer(after, week, id),
    )
}

fn is_within_offer(db: State, week: Week, volunteer_id: Str) -> Bool {
  claim result == (terms.visits_by(db, week, volunteer_id) <= terms.offer(db, week, volunteer_id))

  db.taken_by(week, volunteer_id) <= (db.offered(week, volunteer_id) else 0)
}

// ## Plans

pub fn coordinator_confirms(before: State, after: State, author: Caller) -> Bool {
  after.shares.all_changes(before.shares, (_, _, _) => author.is_coordinator)
}

// What a saved plan gives a family. `own_offer` is what its own parent has to spare, and the lowest
// `place` goes first in each round.
data Portion { share: Int, taken: Int, limit: Int, own_offer: Int, place: (Int, Int, Moment) }

// This judges a saved plan without the line or the sharing that made it.
pub fn plan_is_fair(before: State, after: State, today: time.Date) -> Bool {
  if is_unchanged(before.shares, after.shares) { return true }

  week = today.monday()
  portions = after.families.all().keys().map(id => portion(after, today, id))
  given = portions.filter(it => it.share > it.taken)
  spare = needs.spare_visits(after, week)
  unmet = portions.filter(it => it.share < min(it.limit, it.taken + spare - it.own_offer))
  left_over = spare - portions.sum(it => it.share - it.taken)
  has_second_visit = given.any(it => it.share > 1)
  is_anyone_left_out = portions.any(it => it.limit > 0 and it.share == 0)

  after.shares.all_changes(before.shares, (key, _, _) => key.0 == week)
    and portions.all(it => it.taken <= it.share <= max(it.limit, it.taken))
    and given.all(it => it.share - it.taken <= spare - it.own_offer)
    and not (has_second_visit and is_anyone_left_out)
    and not given.any(one => unmet.any(other => has_jumped(one, other)))
    and left_over >= 0
    and (left_over == 0 or unmet.all(it => it.share > 0 and is_anyone_left_out))
}

// Whether one family's last visit comes later in the rounds than another's next one would.
fn has_jumped(one: Portion, other: Portion) -> Bool {
  (one.share, one.place) > (other.share + 1, other.place)
}

fn portion(db: State, today: time.Date, id: Str) -> Portion {
  family = db.families.get(id) else panic("that isn't a family")
  week = today.monday()
  last_share = if week.plus_days(-7) is some(last_week) {
    db.shares.get((last_week, id)) else 0
  } else {
    0
  }

  Portion {
    share: db.shares.get((week, id)) else 0,
    taken: db.taken_for(week, id),
    limit: needs.limit(db, today, id),
    own_offer: needs.spare_visits_of(db, week, id),
    place: (time.days_between(family.details.arrival, week), last_share, family.signed_up),
  }
}

// ## Taking a chore

pub fn only_confirmed_visits(before: State, after: State, today: time.Date) -> Bool {
  week = today.monday()
  all_new_visits(before, after, visit => {
    visit.week == week
      and after.taken_for(week, visit.family_id)
        <= (after.shares.get((week, visit.family_id)) else 0)
  })
}

pub fn only_open_chores(before: State, after: State, today: time.Date) -> Bool {
  all_new_visits(before, after, visit => {
    after.taken_for(visit.week, visit.family_id)
      <= rounds.in_force_for(before, today, visit.family_id)
  })
}

pub fn first_visits_come_first(before: State, after: State, today: time.Date) -> Bool {
  all_new_visits(before, after, visit => {
    after.taken_for(visit.week, visit.family_id) <= 1 or not needs.is_anyone_waiting(before, today)
  })
}

// Going back to a family is always allowed, since that opens no more notes.
pub fn within_ten_families(before: State, after: State) -> Bool {
  all_new_visits(before, after, visit => {
    before.has_taken_from(visit.week, visit.volunteer_id, visit.family_id)
      or after.families_taken_from(visit.week, visit.volunteer_id) <= 10
  })
}

// ## Mail

pub fn own_switches(before: State, after: State, author: Caller) -> Bool {
  after.mail_switches.all_changes(before.mail_switches, (id, _, _) => id == author.id)
}

// A letter that has been edited counts as new.
fn all_new_letters(before: State, after: State, is_allowed: fn(Text, Letter) -> Bool) -> Bool {
  after.outbox.all_changes(before.outbox, (key, _, letter) => {
    letter is not some(added) or is_allowed(key.0, added)
  })
}

pub fn visit_mail_is_true(before: State, after: State) -> Bool {
  all_new_letters(before, after, (reader_id, letter) => {
    letter.news.all(news => is_true_and_theirs(before, after, letter.morning_of, reader_id, news))
  })
}

pub fn is_true_and_theirs(
  before: State,
  after: State,
  morning_of: time.Date?,
  reader_id: Str,
  news: News,
) -> Bool {
  told = news.visit() else return true
  (was, visit) =
    (before.visits.get(told.visit_id), after.visits.get(told.visit_id) else return false)
  is_theirs = if news is :visit_to_us(_) {
    reader_id == visit.family_id
      and told.other_name == (after.names.get(visit.volunteer_id) else "")
  } else {
    reader_id == visit.volunteer_id
      and told.other_name == (after.families.get(visit.family_id)?.details.name else "")
  }

  has_happened = match told.event {
    :taken => was is none
    :moved(from) => was?.day == from and from != visit.day
    :canceled => was?.progress != :canceled and visit.progress is :canceled
    :today => visit.progress is :planned and visit.day == morning_of
    :not_done =>
      visit.progress is :planned and visit.day.day_number() + 1 == morning_of?.day_number()
  }

  is_theirs and has_happened and told.chore == visit.chore and told.day == visit.day
}

pub fn nobody_hears_of_own_act(before: State, after: State, author: Caller) -> Bool {
  all_new_letters(before, after, (reader_id, letter) => {
    letter.morning_of is not none or reader_id != author.id
  })
}

// A morning's letters are all written in the change that records its date. That's kept for good, so
// no old row may be edited or removed.
pub fn each_morning_once(before: State, after: State, today: time.Date) -> Bool {
  after.mornings.all_old_rows(before.mornings, _ => false)
    and all_new_letters(before, after, (_, letter) => {
      letter.morning_of is not some(date)
        or (date == today and after.mornings.has(date) and not before.mornings.has(date))
    })
}
