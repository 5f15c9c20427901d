// What families rely on, in the terms of terms.stet. `State.rules` proves that every change keeps
// these, where the rules in rules.stet only look at what a change touched.
import ./state { State, Week }
import ./terms

// No family is over its allowance. No visit is in a later week, so each week begins with none.
pub spec fn is_sound(db: State, this_week: Week) -> Bool {
  (every id: Text { is_within_allowance(db, this_week, id) })
    and (every id: Text {
      if db.visits.row(id) is some(visit) { visit.week <= this_week }
    })
}

spec fn is_within_allowance(db: State, week: Week, id: Str) -> Bool {
  terms.visits_to(db, week, id) <= terms.allowance(db, week, id)
}

// Whoever has left the group has no visit still planned for this week.
pub spec fn has_only_members_visits(db: State, this_week: Week) -> Bool {
  every id: Text {
    if db.visits.row(id) is some(visit) and visit.week == this_week and visit.progress is :planned {
      db.volunteers.row(visit.volunteer_id) == :active
        and db.families.row(visit.family_id)?.standing == :active
    }
  }
}

// Holding a chore opens a family's notes, so nobody may come to hold one by someone else's change,
// such as a new time zone or being welcomed back.
pub spec fn only_gives_chores_to(
  author_id: Str,
  before: State,
  after: State,
  old_week: Week,
  week: Week,
) -> Bool {
  every id: Text {
    if terms.held_chore(after, week, id) is some(holding) and holding.volunteer_id != author_id {
      terms.held_chore(before, old_week, id) == holding
    }
  }
}

pub proof fn a_new_group_is_sound(week: Week) {
  claim is_sound(State {}, week) and has_only_members_visits(State {}, week)
}

// A week ends without any change being made.
pub proof fn it_stays_sound_as_time_passes(db: State, week: Week, later: Week) {
  claim if is_sound(db, week) and week <= later { is_sound(db, later) }
  claim if is_sound(db, week) and has_only_members_visits(db, week) and week <= later {
    has_only_members_visits(db, later)
  }
}

// Each `require` is something that a rule in rules.stet gives.
pub proof fn the_rules_keep_it_sound(before: State, after: State, old_week: Week, week: Week) {
  require every id: Text {
    before.families.row(id) is none or after.families.row(id) is not none
  }

  require every id: Text {
    if after.visits.row(id) is some(visit) {
      match before.visits.row(id) {
        some(was) => was.week == visit.week
          and was.family_id == visit.family_id
          and (was.progress is not :canceled or visit.progress is :canceled)
        none => visit.week == old_week and is_within_allowance(after, week, visit.family_id)
      }
    }
  }

  require week == old_week
    or (every id: Text {
      if after.visits.row(id) is some(visit) { visit.week < week }
    })

  require every id: Text {
    if after.families.row(id) is not none
        and terms.allowance(after, week, id) < terms.allowance(before, week, id) {
      is_within_allowance(after, week, id)
    }
  }

  claim if is_sound(before, old_week) { is_sound(after, week) }

  if not is_sound(before, old_week) { return }
  prove every id: Text { is_within_allowance(after, week, id) } by {
    terms.more_takes_a_new_visit(before, after, week, id)
    prove terms.allowance(after, week, id) >= 0
    prove if week != old_week { terms.visits_to(after, week, id) == 0 } by {
      prove after.taken_for(week, id) == 0
    }

    prove if week == old_week
        and terms.visits_to(after, week, id) > terms.visits_to(before, week, id) {
      is_within_allowance(after, week, id)
    }

    prove if week == old_week
        and terms.visits_to(after, week, id) <= terms.visits_to(before, week, id) {
      is_within_allowance(after, week, id)
    }
  }
}
