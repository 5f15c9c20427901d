// The week's plan, which the app proposes and a coordinator confirms.
part plan_proofs

import calls { Seen }
import fields
import time
import server/backend { Now, Staff, Tx }
import ./needs
import ./needs { Status }
import ./promises
import ./sharing { Need }
import ./state { Family, State, Week }
import ./terms

pub data Share { key family_id: Text, visits: Int }

// What a coordinator is asked to confirm. It leaves out the families that would get nothing.
pub data Proposal { week: Week, shares: List<Share> }

spec fn visits_for(shares: [Share], id: Str) -> Int {
  shares.first_where(share => share.family_id == id)?.visits else 0
}

spec fn names_each_once(shares: [Share]) -> Bool {
  every i in 0..shares.size {
    every j in 0..shares.size { i == j or shares[i].family_id != shares[j].family_id }
  }
}

// The proposal is always worked out afresh, so it follows late families and changed offers.
// Visits that have a volunteer stay where they are, and the rest are shared again.
fn proposal(db: State, today: time.Date) -> Proposal {
  claim result.week == today.monday()
  claim names_each_once(result.shares)
  claim promises.is_fair_plan(db, today, id => visits_for(result.shares, id))

  week = today.monday()
  line = needs.line(db, week)
  wanted = line.map(((id, _)) => Need {
    taken: db.taken_for(week, id),
    limit: needs.limit(db, today, id),
    own_offer: needs.spare_visits_of(db, week, id),
  })

  spare = needs.spare_visits(db, week)
  visits = sharing.share(wanted, spare)
  everyone = List.filled_by(line.size, i => Share { family_id: line[i].0, visits: visits[i] })
  shares = everyone.filter(share => share.visits > 0)

  proof dropping_the_zeros_changes_nothing(everyone)
  proof sharing_down_the_line_is_fair(db, today, line, wanted, spare, visits, shares)
  Proposal { week, shares }
}

// `own_offer` is how many of the spare visits the family's own parent has offered.
pub data FamilyLine {
  key id: Text,
  name: Text,
  arrival: time.Date,
  status: Status,
  is_hard_week: Bool,
  extra: Int,
  allowance: Int,
  limit: Int,
  own_offer: Int,
  proposed: Int,
  confirmed: Int,
  taken: Int,
  done: Int,
}

pub FamilyLine is fields.Fields

pub data Plan { today: time.Date, proposal: Proposal, families: List<FamilyLine>, spare: Int }

export query this_week(_: Staff, db: State, now: Now) -> Plan {
  today = db.today(now)
  proposed = proposal(db, today)
  visits = db.visits_in(proposed.week)
  var families = List<FamilyLine>()
  for (id, family) in needs.line(db, proposed.week) {
    taken = db.taken_for(proposed.week, id)
    if family.standing is not :active and taken == 0 { continue }
    families.push(FamilyLine {
      id,
      name: family.details.name,
      arrival: family.details.arrival,
      status: needs.status(db, today, id),
      is_hard_week: db.hard_weeks.has((proposed.week, id)),
      extra: needs.extra(db, proposed.week, id),
      allowance: needs.allowance(db, proposed.week, id),
      limit: needs.limit(db, today, id),
      own_offer: needs.spare_visits_of(db, proposed.week, id),
      proposed: proposed.shares.first_where(share => share.family_id == id)?.visits else 0,
      confirmed: needs.confirmed(db, today, id),
      taken,
      done: visits.count(((_, visit)) => visit.family_id == id and visit.progress is :done),
    })
  }

  Plan { today, spare: needs.spare_visits(db, proposed.week), proposal: proposed, families }
}

// `seen` comes from the browser, so it's only compared with the proposal as it is now.
export mutation confirm(_: Staff, edit db: State, edit tx: Tx, seen: Seen<Proposal>) {
  // What's saved is just what the coordinator was shown.
  claim if succeeds {
    every id: Text {
      terms.share(db, seen.value.week, id) == visits_for(seen.value.shares, id)
    }
  }

  today = db.today(tx.now)
  proposed = proposal(db, today)
  seen.check_unchanged(
    proposed,
    message: "The plan has changed since you saw it. Have another look.",
  )
  save(edit db, today, proposed)
}

// Replaces whatever was confirmed for that week.
fn save(edit db: State, today: time.Date, plan: Proposal) {
  proved require plan.week == today.monday() and names_each_once(plan.shares)
  proved require promises.is_fair_plan(db, today, id => visits_for(plan.shares, id))
  claim promises.is_fair_plan(old db, today, id => terms.share(db, today.monday(), id))
  claim identical(db, State { ..old db, shares: db.shares })
  claim every id: Text {
    terms.share(db, plan.week, id) == visits_for(plan.shares, id)
  }

  keys = db.shares.all().under(plan.week).keys()
  for done, key in keys {
    invariant identical(db, State { ..old db, shares: db.shares })
    invariant every i in 0..done { db.shares.row(keys[i]) is none }
    invariant every other: (Week, Text) {
      db.shares.row(other) is none or old db.shares.row(other) is not none
    }

    db.shares.remove(key)
  }

  for done, share in plan.shares {
    invariant identical(db, State { ..old db, shares: db.shares })
    invariant every i in 0..done {
      terms.share(db, plan.week, plan.shares[i].family_id) == plan.shares[i].visits
    }

    invariant every id: Text {
      db.shares.row((plan.week, id)) is none or any i in 0..done { plan.shares[i].family_id == id }
    }

    db.shares.put((plan.week, share.family_id), share.visits)
  }

  proof same_shares_are_as_fair(old db, today, plan.shares, db)
}
