// The week's plan, which the app proposes and a coordinator confirms.
import calls { Seen }
import fields
import time
import server/backend { Now, Staff, Tx }
import server/store
import ./needs
import ./needs { Status }
import ./promises
import ./rounds
import ./rounds { Share, names_each_once, visits_for }
import ./state { State, Week, previous_week }
import ./terms

pub data DateChange { key family_id: Text, former: time.Date, arrival: time.Date }

// What a coordinator is asked to confirm. `shares` leaves out the families that would get nothing.
pub data Proposal { week: Week, shares: List<Share>, date_changes: List<DateChange> }

// The proposal is always worked out afresh, so it follows late families and changed offers.
// Visits that have a volunteer stay where they are, and the rest are shared again.
fn proposal(db: State, today: time.Date) -> Proposal {
  claim result.week == today.monday()
  claim names_each_once(result.shares)
  claim promises.is_fair_plan(db, today, :limit, id => visits_for(result.shares, id))

  week = today.monday()
  Proposal {
    week,
    shares: rounds.share_out(db, today, :limit),
    date_changes: date_changes(db, week),
  }
}

// Whether the proposal differs from what's confirmed, which is when the page asks for that.
pub fn has_visits_to_confirm(db: State, today: time.Date) -> Bool {
  proposed = proposal(db, today).shares
  db.families.all().keys().any(id => visits_for(proposed, id) != needs.confirmed(db, today, id))
}

fn is_in_plan(db: State, week: Week, id: Str) -> Bool {
  db.families.get(id)?.standing == :active or db.taken_for(week, id) > 0
}

pub fn date_changes(db: State, week: Week) -> List<DateChange> {
  claim every change in result { is_as_saved(db, change) }

  db.former_arrivals.all()
    .keys()
    .filter(id => is_in_plan(db, week, id))
    .filter_map(id => some(DateChange {
      family_id: id,
      former: try db.former_arrivals.get(id),
      arrival: try db.families.get(id)?.details.arrival,
    }))
}

spec fn is_as_saved(db: State, change: DateChange) -> Bool {
  db.former_arrivals.row(change.family_id) == change.former
    and db.families.row(change.family_id)?.details.arrival == change.arrival
}

// `own_offer` is how many of the spare visits the family's own parent has offered. `closed` is
// how many of its confirmed visits have closed for lack of offers.
pub data FamilyLine {
  key id: Text,
  name: Text,
  arrival: time.Date,
  changed_from: time.Date?,
  status: Status,
  is_hard_week: Bool,
  was_hard_last_week: Bool,
  extra: Int,
  allowance: Int,
  limit: Int,
  own_offer: Int,
  proposed: Int,
  confirmed: Int,
  closed: Int,
  taken: Int,
  done: Int,
}

pub FamilyLine is fields.Fields

pub data Plan { today: time.Date, proposal: Proposal, families: List<FamilyLine>, spare: Int }

export query this_week(_: Staff, db: State, now: Now) -> Plan {
  today = db.today(now)
  proposed = proposal(db, today)
  visits = db.visits_in(proposed.week)
  in_force = rounds.in_force(db, today)
  var families = List<FamilyLine>()
  for (id, family) in needs.line(db, proposed.week) {
    if not is_in_plan(db, proposed.week, id) { continue }
    confirmed = needs.confirmed(db, today, id)
    families.push(FamilyLine {
      id,
      name: family.details.name,
      arrival: family.details.arrival,
      changed_from: db.former_arrivals.get(id),
      status: needs.status(db, today, id),
      is_hard_week: db.hard_weeks.has((proposed.week, id)),
      was_hard_last_week: db.hard_weeks.has((previous_week(proposed.week), id)),
      extra: needs.extra(db, proposed.week, id),
      allowance: needs.allowance(db, proposed.week, id),
      limit: needs.limit(db, today, id),
      own_offer: needs.spare_visits_of(db, proposed.week, id),
      proposed: visits_for(proposed.shares, id),
      confirmed,
      closed: confirmed - visits_for(in_force, id),
      taken: db.taken_for(proposed.week, id),
      done: visits.count(((_, visit)) => visit.family_id == id and visit.progress is :done),
    })
  }

  Plan { today, spare: needs.spare_visits(db, proposed.week), proposal: proposed, families }
}

// `seen` comes from the browser, so it's only compared with the proposal as it is now.
export mutation confirm(_: Staff, edit db: State, edit tx: Tx, seen: Seen<Proposal>) {
  // What's saved is just what the coordinator was shown.
  claim if succeeds {
    every id: Text {
      terms.share(db, seen.value.week, id) == visits_for(seen.value.shares, id)
    }
  }

  // A family only loses its mark if they were shown it, with the date that it has now.
  claim if succeeds {
    every id: Text {
      db.former_arrivals.row(id) == old db.former_arrivals.row(id)
        or (any change in seen.value.date_changes {
          change.family_id == id and is_as_saved(old db, change)
        })
    }
  }

  today = db.today(tx.now)
  proposed = proposal(db, today)
  seen.check_unchanged(
    proposed,
    message: "The plan has changed since you saw it. Have another look.",
  )
  save(edit db, today, proposed)
  unmark(edit db.former_arrivals, proposed.date_changes)
}

fn unmark(edit former_arrivals: store.Table<Text, time.Date>, changes: [DateChange]) {
  claim every id: Text {
    former_arrivals.row(id)
      == (if changes.any(it => it.family_id == id) { none } else { old former_arrivals.row(id) })
  }

  for change in changes { former_arrivals.remove(change.family_id) }
}

// Replaces whatever was confirmed for that week.
fn save(edit db: State, today: time.Date, plan: Proposal) {
  proved require plan.week == today.monday() and names_each_once(plan.shares)
  proved require promises.is_fair_plan(db, today, :limit, id => visits_for(plan.shares, id))
  claim promises.is_fair_plan(old db, today, :limit, id => terms.share(db, today.monday(), id))
  claim identical(db, State { ..old db, shares: db.shares })
  claim every id: Text {
    terms.share(db, plan.week, id) == visits_for(plan.shares, id)
  }

  keys = db.shares.all().under(plan.week).keys()
  for done, key in keys {
    invariant identical(db, State { ..old db, shares: db.shares })
    invariant every i in 0..done { db.shares.row(keys[i]) is none }
    invariant every other: (Week, Text) {
      db.shares.row(other) is none or old db.shares.row(other) is not none
    }

    db.shares.remove(key)
  }

  for done, share in plan.shares {
    invariant identical(db, State { ..old db, shares: db.shares })
    invariant every i in 0..done {
      terms.share(db, plan.week, plan.shares[i].family_id) == plan.shares[i].visits
    }

    invariant every id: Text {
      db.shares.row((plan.week, id)) is none or any i in 0..done { plan.shares[i].family_id == id }
    }

    db.shares.put((plan.week, share.family_id), share.visits)
  }

  proof same_shares_are_as_fair(old db, today, plan.shares, db)
}

proof fn same_shares_are_as_fair(db: State, today: time.Date, shares: [Share], after: State) {
  spec week = today.monday()

  require promises.is_fair_plan(db, today, :limit, id => visits_for(shares, id))
  require every id: Text { terms.share(after, week, id) == visits_for(shares, id) }

  claim promises.is_fair_plan(db, today, :limit, id => terms.share(after, week, id))

  sum_same(
    db.families.entries(),
    ((id, _)) => visits_for(shares, id) - terms.visits_to(db, week, id),
    ((id, _)) => terms.share(after, week, id) - terms.visits_to(db, week, id),
  )
}
