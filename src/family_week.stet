// What a family is told about its own week.
import time
import server/backend { Now, User }
import ../share/chores { Chore }
import ../share/taper { Taper, weeks_old }
import ./access
import ./needs
import ./needs { Status }
import ./rounds
import ./state { State }

// `visits` is how many are taken or open, and `open_chores` has those that still need a volunteer.
pub data FamilyWeek {
  today: time.Date,
  status: Status,
  taper: Taper,
  weeks_old: Int,
  allowance: Int,
  extra: Int,
  is_hard: Bool,
  limit: Int,
  is_confirmed: Bool,
  visits: Int,
  open_chores: List<Chore>,
}

export query ours(user: User, db: State, now: Now) -> FamilyWeek {
  (family, today) = (access.own_family(db, user), db.today(now))
  week = today.monday()
  visits = rounds.in_force_for(db, today, user.id)
  FamilyWeek {
    today,
    status: needs.status(db, today, user.id),
    taper: db.policy.taper_in(week),
    weeks_old: weeks_old(family.details.arrival, week),
    allowance: needs.allowance(db, week, user.id),
    extra: needs.extra(db, week, user.id),
    is_hard: db.hard_weeks.has((week, user.id)),
    limit: needs.limit(db, today, user.id),
    is_confirmed: family.standing is :active and db.is_confirmed(week),
    visits,
    open_chores: needs.open_chores(db, today, user.id, visits),
  }
}
