// Visits that have a volunteer: listing them, marking them done, moving and canceling them.
import calls { Seen }
import fields
import time
import server/backend { Now, Staff, Tx, User }
import ../share/chores { Chore }
import ./access
import ./access { Caller, VisitAction }
import ./account
import ./board
import ./state { Progress, State, Visit, Week }

// A visit as someone saw it. If it has changed since, what they decided is refused.
pub data SeenVisit { key id: Text, chore: Chore, day: time.Date, progress: Progress }

// `actions` has what this user may do to it.
pub data ListedVisit {
  visit: SeenVisit,
  family_id: Text,
  family: Text,
  volunteer: Text,
  actions: List<VisitAction>,
  may_turn_away: Bool,
}

pub SeenVisit is fields.Fields
pub ListedVisit is fields.Fields

fn as_seen(id: Str, visit: Visit) -> SeenVisit {
  SeenVisit { id, chore: visit.chore, day: visit.day, progress: visit.progress }
}

fn listed(db: State, caller: Caller, today: time.Date, rows: [(Text, Visit)]) -> List<ListedVisit> {
  claim succeeds and every row in rows {
    any it in result {
      it.visit.id == row.0 and it.may_turn_away == access.may_turn_away(db, caller, row.1)
    }
  }

  in_order = rows.sorted_by(((_, visit)) => (Int(visit.progress), visit.day))
  in_order.map(((id, visit)) => ListedVisit {
    visit: as_seen(id, visit),
    family_id: visit.family_id,
    family: db.family_name(visit.family_id),
    volunteer: account.name_of(db, visit.volunteer_id),
    actions: VisitAction.all.filter(
      it => access.visit_refusal(db, caller, today, visit, it) is none
    ),
    may_turn_away: access.may_turn_away(db, caller, visit),
  })
}

export query to_make(user: User, db: State, now: Now) -> List<ListedVisit> {
  today = db.today(now)
  listed(db, Caller.of(user), today, access.visits_by(db, user, today.monday()))
}

export query to_us(user: User, db: State, now: Now) -> List<ListedVisit> {
  // It has only this family's visits. Each of this week's can turn its volunteer away, unless
  // that's been done. turning_away.earlier_volunteers has the other weeks'.
  claim succeeds and every it in result {
    db.visits.row(it.visit.id) is some(visit)
      and visit.family_id == user.id
      and it.volunteer == (db.names.row(visit.volunteer_id) else "")
  }

  claim succeeds and every id: Text {
    if db.visits.row(id) is some(visit)
        and visit.family_id == user.id
        and visit.week == db.today(now).monday() {
      db.turned_away.row((user.id, visit.volunteer_id)) is not none
        or (any it in result { it.visit.id == id and it.may_turn_away })
    }
  }

  today = db.today(now)
  listed(db, Caller.of(user), today, access.visits_to(db, user, today.monday()))
}

export query this_week(staff: Staff, db: State, now: Now) -> List<ListedVisit> {
  today = db.today(now)
  listed(db, Caller.of(User.of_staff(staff)), today, db.visits_in(today.monday()))
}

// For a coordinator, who may be about to pause this family.
pub fn planned_for(staff: Staff, db: State, today: time.Date, family_id: Str) -> List<ListedVisit> {
  planned = db.planned_visits_to(today.monday(), family_id)
  listed(db, Caller.of(User.of_staff(staff)), today, planned)
}

// Returns the saved visit, if the caller may do this to it and it's still as they saw it.
fn checked(db: State, tx: Tx, seen: Seen<SeenVisit>, action: VisitAction) -> Visit {
  visit = access.visit(db, Caller.making(tx), db.today(tx.now), seen.value.id, action)
  seen.check_unchanged(as_seen(seen.value.id, visit))
  visit
}

export mutation mark_done(edit db: State, edit tx: Tx, seen: Seen<SeenVisit>) {
  db.visits.put(seen.value.id, Visit { ..checked(db, tx, seen, :mark_done), progress: :done })
}

export mutation undo_done(edit db: State, edit tx: Tx, seen: Seen<SeenVisit>) {
  db.visits.put(seen.value.id, Visit { ..checked(db, tx, seen, :undo_done), progress: :planned })
}

export mutation move(edit db: State, edit tx: Tx, seen: Seen<SeenVisit>, day: time.Date) {
  visit = checked(db, tx, seen, :move)
  board.check_day(day, db.today(tx.now))
  db.visits.put(seen.value.id, Visit { ..visit, day })
}

// The chore is then open to any volunteer again.
export mutation cancel(edit db: State, edit tx: Tx, seen: Seen<SeenVisit>) {
  db.visits.put(seen.value.id, Visit { ..checked(db, tx, seen, :cancel), progress: :canceled })
}

// Cancels some of this week's planned visits, for a removal, a later arrival date or turning
// someone away. It doesn't test who is asking, so its caller has to.
pub fn cancel_planned(edit db: State, now: Moment, is_theirs: fn(Visit) -> Bool) {
  claim has_only_canceled(old db, db, old db.today(now).monday(), is_theirs)
  claim every id: Text {
    if db.visits.row(id) is some(left) and left.week == old db.today(now).monday() {
      not (left.progress is :planned and is_theirs(left))
    }
  }

  ids = db.visits.all_with_key(it => it.week, db.today(now).monday()).keys()
  for done, id in ids {
    invariant has_only_canceled(old db, db, old db.today(now).monday(), is_theirs)
    invariant every i in 0..done {
      if db.visits.row(ids[i]) is some(left) { not (left.progress is :planned and is_theirs(left)) }
    }

    visit = db.visits.get(id) else continue
    if visit.progress is :planned and is_theirs(visit) {
      db.visits.put(id, Visit { ..visit, progress: :canceled })
    }
  }
}

// This is what the proofs of `State.rules` need to know about that loop.
spec fn has_only_canceled(
  before: State,
  after: State,
  week: Week,
  is_theirs: fn(Visit) -> Bool,
) -> Bool {
  identical(after, State { ..before, visits: after.visits })
    and (every id: Text {
      after.visits.row(id) == before.visits.row(id)
        or (before.visits.row(id) is some(visit)
          and visit.week == week
          and visit.progress is :planned
          and is_theirs(visit)
          and after.visits.row(id) == Visit { ..visit, progress: :canceled })
    })
}
