// What families rely on, using the definitions in terms.stet. None of this runs. `State.rules` ends
// by having each promise proved for every change.
import time
import ./rounds { Ceiling }
import ./state { State, Week }
import ./terms

// No visit is in a later week, so each week begins with none.
pub spec fn has_no_later_visits(db: State, this_week: Week) -> Bool {
  every id: Text {
    if db.visits.row(id) is some(visit) { visit.week <= this_week }
  }
}

// No family has more visits this week than its allowance.
pub spec fn is_within_allowances(db: State, this_week: Week) -> Bool {
  every id: Text { is_within_allowance(db, this_week, id) }
}

spec fn is_within_allowance(db: State, week: Week, id: Str) -> Bool {
  terms.visits_to(db, week, id) <= terms.allowance(db, week, id)
}

// No volunteer has more visits this week than they're offering, however that was said.
pub spec fn is_within_offers(db: State, this_week: Week) -> Bool {
  every id: Text { is_within_offer(db, this_week, id) }
}

spec fn is_within_offer(db: State, week: Week, id: Str) -> Bool {
  terms.visits_by(db, week, id) <= terms.offer(db, week, id)
}

// Whoever has left the group has no visit still planned for this week.
pub spec fn has_only_members_visits(db: State, this_week: Week) -> Bool {
  every id: Text {
    if db.visits.row(id) is some(visit) and visit.week == this_week and visit.progress is :planned {
      db.volunteers.row(visit.volunteer_id) == :active
        and db.families.row(visit.family_id)?.standing == :active
    }
  }
}

// No family has a visit planned for this week by a volunteer whom it has turned away.
pub spec fn has_no_turned_away_visits(db: State, this_week: Week) -> Bool {
  every id: Text {
    if db.visits.row(id) is some(visit) and visit.week == this_week and visit.progress is :planned {
      db.turned_away.row((visit.family_id, visit.volunteer_id)) is none
    }
  }
}

// Holding a chore opens a family's notes, so nobody may come to hold one by someone else's change,
// such as a new time zone or being welcomed back.
pub spec fn only_gives_chores_to(
  author_id: Str,
  before: State,
  after: State,
  old_week: Week,
  week: Week,
) -> Bool {
  every id: Text {
    if terms.held_chore(after, week, id) is some(holding) and holding.volunteer_id != author_id {
      terms.held_chore(before, old_week, id) == holding
    }
  }
}

pub spec fn ceiling(db: State, today: time.Date, up_to: Ceiling, id: Str) -> Int {
  match up_to {
    :limit => terms.limit(db, today, id)
    :confirmed => min(terms.limit(db, today, id), terms.share(db, today.monday(), id))
  }
}

// `share` gives each family's visits in a plan for this week, including those that are taken.
pub spec fn is_fair_plan(
  db: State,
  today: time.Date,
  up_to: Ceiling,
  share: fn(Text) -> Int,
) -> Bool {
  week = today.monday()
  given = db.families.entries().sum(((id, _)) => share(id) - terms.visits_to(db, week, id))

  // A family keeps the visits that are taken, and is given no others beyond its ceiling.
  keeps_limits = every id: Text {
    taken = if db.families.row(id) is none { 0 } else { terms.visits_to(db, week, id) }
    taken <= share(id) <= max(taken, ceiling(db, today, up_to, id))
  }

  // Volunteers can make all the visits at once. Each of them can go to any family but their own, so
  // it's enough that there are offers for the whole plan, and for each family by itself.
  can_be_made = given <= terms.spare_visits(db, week)
    and (every id: Text {
      share(id) <= terms.visits_to(db, week, id) + terms.spare_visits_for(db, week, id)
    })

  is_anyone_left_out = any id: Text { ceiling(db, today, up_to, id) > 0 and share(id) == 0 }
  firsts_come_first = not is_anyone_left_out
    or (every id: Text { share(id) <= max(1, terms.visits_to(db, week, id)) })

  // If a family is given a visit, each one that could have had more has had its turn in the earlier
  // rounds, and in that round too if it goes first.
  is_in_rounds = every a: Text {
    every b: Text {
      if share(a) > terms.visits_to(db, week, a)
          and could_have_more(db, today, up_to, b, share(b)) {
        share(b) >= (if terms.goes_before(db, week, b, a) { share(a) } else { share(a) - 1 })
      }
    }
  }

  // An offer is only left over if no family could have it, other than as a second visit too soon.
  holds_none_back = given == terms.spare_visits(db, week)
    or (every id: Text {
      if could_have_more(db, today, up_to, id, share(id)) { share(id) > 0 and is_anyone_left_out }
    })

  keeps_limits and can_be_made and firsts_come_first and is_in_rounds and holds_none_back
}

spec fn could_have_more(db: State, today: time.Date, up_to: Ceiling, id: Str, share: Int) -> Bool {
  week = today.monday()
  share < ceiling(db, today, up_to, id)
    and share < terms.visits_to(db, week, id) + terms.spare_visits_for(db, week, id)
}

// `share` gives each family's visits that are taken or open. All that's confirmed is open, unless
// that's more than the volunteers can still make. Their offers then go by the rounds.
pub spec fn is_in_force(db: State, today: time.Date, share: fn(Text) -> Int) -> Bool {
  if terms.unfilled(db, today) > terms.spare_visits(db, today.monday()) {
    return is_fair_plan(db, today, :confirmed, share)
  }

  every id: Text {
    share(id) == (if db.families.row(id) is none { 0 } else { terms.confirmed(db, today, id) })
  }
}

// Once a chore of this family is taken, there's still an offer for each one ahead of it in line
// that is waiting for a confirmed first visit, and that someone could go to.
pub spec fn leaves_enough_for_those_ahead(db: State, today: time.Date, family_id: Str) -> Bool {
  ahead = db.families.entries().sum(((id, _)) => Int(is_waiting_ahead(db, today, id, family_id)))
  ahead < terms.spare_visits(db, today.monday())
}

pub spec fn is_waiting_ahead(db: State, today: time.Date, id: Str, of: Str) -> Bool {
  week = today.monday()
  terms.goes_before(db, week, id, of)
    and terms.visits_to(db, week, id) == 0
    and terms.confirmed(db, today, id) > 0
    and terms.spare_visits_for(db, week, id) > 0
}

// The harms that the rounds are there to prevent. `plan` is the data once a plan is saved.
pub proof fn a_fair_plan_passes_nobody_over(
  db: State,
  today: time.Date,
  a: Text,
  b: Text,
  plan: State,
) {
  spec week = today.monday()

  require is_fair_plan(db, today, :limit, id => terms.share(plan, week, id))
  require terms.is_asking(db, today, b) and terms.share(plan, week, b) == 0
  require terms.share(plan, week, a) > terms.visits_to(db, week, a)

  // While family `b` gets nothing, no other is given a second visit.
  claim terms.share(plan, week, a) == 1

  // Nor is an older baby given any, if there's a volunteer who could go to `b`.
  claim if terms.spare_visits_for(db, week, b) > 0 {
    db.families.row(a) is some(given)
      and db.families.row(b) is some(left_out)
      and given.details.arrival.day_number() >= left_out.details.arrival.day_number()
  }
}

pub proof fn a_new_group_keeps_the_promises(week: Week) {
  claim has_no_later_visits(State {}, week)
  claim is_within_allowances(State {}, week) and is_within_offers(State {}, week)
  claim has_only_members_visits(State {}, week) and has_no_turned_away_visits(State {}, week)
}

// A week ends without any change being made.
pub proof fn the_promises_last_as_time_passes(db: State, week: Week, later: Week) {
  require has_no_later_visits(db, week) and week <= later

  claim has_no_later_visits(db, later)
  claim if is_within_allowances(db, week) { is_within_allowances(db, later) }
  claim if is_within_offers(db, week) { is_within_offers(db, later) }
  claim if has_only_members_visits(db, week) { has_only_members_visits(db, later) }
  claim if has_no_turned_away_visits(db, week) { has_no_turned_away_visits(db, later) }

  if later == week { return }
  prove every id: Text { terms.visits_to(db, later, id) == 0 } by {
    terms.more_takes_a_new_visit(State {}, db, later, id)
  }

  prove every id: Text { terms.visits_by(db, later, id) == 0 } by {
    terms.making_more_takes_a_new_visit(State {}, db, later, id)
  }
}

// Each `require` is something that a rule in rules.stet gives.
pub proof fn the_rules_keep_it_within_allowances(
  before: State,
  after: State,
  old_week: Week,
  week: Week,
) {
  require every id: Text {
    before.families.row(id) is none or after.families.row(id) is not none
  }

  require every id: Text {
    if after.visits.row(id) is some(visit) {
      match before.visits.row(id) {
        some(was) => was.week == visit.week
          and was.family_id == visit.family_id
          and (was.progress is not :canceled or visit.progress is :canceled)
        none => visit.week == old_week and is_within_allowance(after, week, visit.family_id)
      }
    }
  }

  require week == old_week
    or (every id: Text {
      if after.visits.row(id) is some(visit) { visit.week < week }
    })

  require every id: Text {
    if after.families.row(id) is not none
        and terms.allowance(after, week, id) < terms.allowance(before, week, id) {
      is_within_allowance(after, week, id)
    }
  }

  claim if is_within_allowances(before, old_week) { is_within_allowances(after, week) }

  if not is_within_allowances(before, old_week) { return }
  prove every id: Text { is_within_allowance(after, week, id) } by {
    terms.more_takes_a_new_visit(before, after, week, id)
    terms.more_takes_a_new_visit(State {}, after, week, id)
  }
}

pub proof fn the_rules_keep_it_within_offers(
  before: State,
  after: State,
  old_week: Week,
  week: Week,
) {
  require every id: Text {
    if after.visits.row(id) is some(visit) {
      match before.visits.row(id) {
        some(was) => was.week == visit.week
          and was.volunteer_id == visit.volunteer_id
          and (was.progress is not :canceled or visit.progress is :canceled)
        none => is_within_offer(after, week, visit.volunteer_id)
      }
    }
  }

  require week == old_week
    or (every id: Text {
      if after.visits.row(id) is some(visit) { visit.week < week }
    })

  require every id: Text {
    if terms.offer(after, week, id) < terms.offer(before, week, id) {
      is_within_offer(after, week, id)
    }
  }

  claim if is_within_offers(before, old_week) { is_within_offers(after, week) }

  if not is_within_offers(before, old_week) { return }
  prove every id: Text { is_within_offer(after, week, id) } by {
    terms.making_more_takes_a_new_visit(before, after, week, id)
    terms.making_more_takes_a_new_visit(State {}, after, week, id)
  }
}
