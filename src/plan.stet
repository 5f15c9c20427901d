// The week's plan, which the app proposes and a coordinator confirms.
import calls { Seen }
import fields
import time
import server/backend { Now, Staff, Tx }
import ./needs
import ./needs { Status }
import ./sharing { Need }
import ./state { State, Week }

pub data Share { key family_id: Text, visits: Int }

// What a coordinator is asked to confirm. It leaves out the families that would get nothing.
pub data Proposal { week: Week, shares: List<Share> }

// The proposal is always worked out afresh, so it follows late families and changed offers.
// Visits that have a volunteer stay where they are, and the rest are shared again.
fn proposal(db: State, today: time.Date) -> Proposal {
  week = today.monday()
  ids = needs.line(db, week).map(((id, _)) => id)
  visits = sharing.share(
    ids.map(id => Need { taken: db.taken_for(week, id), limit: needs.limit(db, today, id) }),
    needs.spare_visits(db, week),
  )
  shares = List.filled_by(ids.size, i => Share { family_id: ids[i], visits: visits[i] })
  Proposal { week, shares: shares.filter(share => share.visits > 0) }
}

pub data FamilyLine {
  key id: Text,
  name: Text,
  arrival: time.Date,
  status: Status,
  is_hard_week: Bool,
  extra: Int,
  allowance: Int,
  limit: Int,
  proposed: Int,
  confirmed: Int,
  taken: Int,
  done: Int,
}

pub FamilyLine is fields.Fields

pub data Plan { today: time.Date, proposal: Proposal, families: List<FamilyLine>, spare: Int }

export query this_week(_: Staff, db: State, now: Now) -> Plan {
  today = db.today(now)
  proposed = proposal(db, today)
  visits = db.visits_in(proposed.week)
  var families = List<FamilyLine>()
  for (id, family) in needs.line(db, proposed.week) {
    taken = db.taken_for(proposed.week, id)
    if family.standing is not :active and taken == 0 { continue }
    families.push(FamilyLine {
      id,
      name: family.details.name,
      arrival: family.details.arrival,
      status: needs.status(db, today, id),
      is_hard_week: db.hard_weeks.has((proposed.week, id)),
      extra: needs.extra(db, proposed.week, id),
      allowance: needs.allowance(db, proposed.week, id),
      limit: needs.limit(db, today, id),
      proposed: proposed.shares.first_where(share => share.family_id == id)?.visits else 0,
      confirmed: needs.confirmed(db, today, id),
      taken,
      done: visits.count(((_, visit)) => visit.family_id == id and visit.progress is :done),
    })
  }

  Plan { today, spare: needs.spare_visits(db, proposed.week), proposal: proposed, families }
}

// `seen` comes from the browser, so it's only compared with the proposal as it is now.
export mutation confirm(_: Staff, edit db: State, edit tx: Tx, seen: Seen<Proposal>) {
  proposed = proposal(db, db.today(tx.now))
  seen.check_unchanged(
    proposed,
    message: "The plan has changed since you saw it. Have another look.",
  )
  for key in db.shares.all().under(proposed.week).keys() { db.shares.remove(key) }
  for share in proposed.shares {
    db.shares.put((proposed.week, share.family_id), share.visits)
  }
}
