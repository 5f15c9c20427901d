// Shares the visits that are on offer among the group's families: for a plan, and again whenever
// there are too few for what was confirmed.
part rounds_proofs

import time
import ./needs
import ./promises
import ./sharing { Need }
import ./state { Family, State }
import ./terms

pub data Share { key family_id: Text, visits: Int }

pub fn visits_for(shares: [Share], id: Str) -> Int {
  shares.first_where(share => share.family_id == id)?.visits else 0
}

pub spec fn names_each_once(shares: [Share]) -> Bool {
  every i in 0..shares.size {
    every j in 0..shares.size { i == j or shares[i].family_id != shares[j].family_id }
  }
}

// The most that the rounds may give a family: its limit, or what's confirmed for it.
pub type Ceiling = limit | confirmed

fn ceiling(db: State, today: time.Date, up_to: Ceiling, id: Str) -> Size {
  claim result == promises.ceiling(db, today, up_to, id)

  limit = needs.limit(db, today, id)
  if up_to is :limit { limit } else { min(limit, db.shares.get((today.monday(), id)) else 0) }
}

// Visits that have a volunteer stay where they are. It leaves out the families that get nothing.
pub fn share_out(db: State, today: time.Date, up_to: Ceiling) -> List<Share> {
  claim names_each_once(result)
  claim promises.is_fair_plan(db, today, up_to, id => visits_for(result, id))

  week = today.monday()
  line = needs.line(db, week)
  wanted = line.map(((id, _)) => Need {
    taken: db.taken_for(week, id),
    limit: ceiling(db, today, up_to, id),
    own_offer: needs.spare_visits_of(db, week, id),
  })

  spare = needs.spare_visits(db, week)
  visits = sharing.share(wanted, spare)
  everyone = List.filled_by(line.size, i => Share { family_id: line[i].0, visits: visits[i] })
  shares = everyone.filter(share => share.visits > 0)

  proof dropping_the_zeros_changes_nothing(everyone)
  proof sharing_down_the_line_is_fair(db, today, up_to, line, wanted, spare, visits, shares)
  shares
}

// Each family's visits that are taken or open. Those are the confirmed ones, unless the open chores
// would outnumber the offers. It's never saved, so chores come back when the offers do.
pub fn in_force(db: State, today: time.Date) -> List<Share> {
  claim promises.is_in_force(db, today, id => visits_for(result, id))

  if needs.unfilled(db, today) > needs.spare_visits(db, today.monday()) {
    return share_out(db, today, :confirmed)
  }

  everyone = db.families.all()
    .keys()
    .map(id => Share { family_id: id, visits: needs.confirmed(db, today, id) })
  proof dropping_the_zeros_changes_nothing(everyone)
  everyone.filter(share => share.visits > 0)
}

pub fn in_force_for(db: State, today: time.Date, id: Str) -> Int {
  claim result == visits_for(in_force(db, today), id)
  claim result <= terms.confirmed(db, today, id)
  claim if result > terms.visits_to(db, today.monday(), id) {
    promises.leaves_enough_for_those_ahead(db, today, id)
  }

  shares = in_force(db, today)
  proof an_open_chore_leaves_enough(db, today, shares, id)
  visits_for(shares, id)
}
