// Shares the visits that are on offer among the group's families.
part rounds_proofs

import time
import ./needs
import ./promises
import ./sharing { Need }
import ./state { Family, State }
import ./terms

pub data Share { key family_id: Text, visits: Int }

pub fn visits_for(shares: [Share], id: Str) -> Int {
  shares.first_where(share => share.family_id == id)?.visits else 0
}

pub spec fn names_each_once(shares: [Share]) -> Bool {
  every i in 0..shares.size {
    every j in 0..shares.size { i == j or shares[i].family_id != shares[j].family_id }
  }
}

// The most that the rounds may give a family: its limit, or what's confirmed for it.
pub type Ceiling = limit | confirmed

fn ceiling(db: State, today: time.Date, up_to: Ceiling, id: Str) -> Size {
  claim result == promises.ceiling(db, today, up_to, id)

  limit = needs.limit(db, today, id)
  if up_to is :limit { limit } else { min(limit, db.shares.get((today.monday(), id)) else 0) }
}

// Visits that have a volunteer stay where they are. It leaves out the families that get nothing.
pub fn share_out(db: State, today: time.Date, up_to: Ceiling) -> List<Share> {
  claim names_each_once(result)
  claim promises.is_fair_plan(db, today, up_to, id => visits_for(result, id))

  week = today.monday()
  line = needs.line(db, week)
  wanted = line.map(((id, _)) => Need {
    taken: db.taken_for(week, id),
    limit: ceiling(db, today, up_to, id),
    own_offer: needs.spare_visits_of(db, week, id),
  })

  spare = needs.spare_visits(db, week)
  visits = sharing.share(wanted, spare)
  everyone = List.filled_by(line.size, i => Share { family_id: line[i].0, visits: visits[i] })
  shares = everyone.filter(share => share.visits > 0)

  proof dropping_the_zeros_changes_nothing(everyone)
  proof sharing_down_the_line_is_fair(db, today, up_to, line, wanted, spare, visits, shares)
  shares
}
