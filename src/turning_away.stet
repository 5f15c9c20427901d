// A family can turn a volunteer away, until it takes them back.
import calls
import time
import server/backend { Tx, User }
import ./access
import ./account
import ./state { State, Visit, Week }
import ./visits

// `known_as` was their name when they were turned away, since they may have taken someone else's.
pub data TurnedAway { key id: Text, name: Text, known_as: Text }

pub fn list_of(db: State, family_id: Str) -> List<TurnedAway> {
  db.turned_away.all()
    .under(family_id)
    .to_list()
    .map((((_, id), known_as)) => TurnedAway { id, name: account.name_of(db, id), known_as })
}

// `visit_id` and `day` are those of their latest visit to this family before this week.
pub data EarlierVolunteer { key id: Text, name: Text, visit_id: Text, day: time.Date }

pub fn earlier_volunteers(db: State, user: User, week: Week) -> List<EarlierVolunteer> {
  // It names nobody but this family's own volunteers, and each of them once.
  claim every it in result { is_from_a_visit(db, user.id, week, it) }
  claim every i in 0..result.size {
    every j in 0..result.size { i == j or result[i].id != result[j].id }
  }

  // It leaves none of them out, and has each one's latest day.
  claim every id: Text {
    if db.visits.row(id) is some(visit) and is_earlier(db, user.id, week, visit) {
      any it in result { it.id == visit.volunteer_id and it.day >= visit.day }
    }
  }

  var latest = Map<Text, EarlierVolunteer>()
  earlier = access.earlier_visits_to(db, user, week)
  for done, (visit_id, visit) in earlier {
    invariant every id, it in latest { it.id == id and is_from_a_visit(db, user.id, week, it) }
    invariant every i in 0..done {
      latest.get(earlier[i].1.volunteer_id) is some(it) and it.day >= earlier[i].1.day
    }

    (id, day) = (visit.volunteer_id, visit.day)
    if latest.get(id) is some(found) and found.day >= day { continue }
    latest[id] = EarlierVolunteer { id, name: account.name_of(db, id), visit_id, day }
  }

  latest.values()
}

// Any other week counts, so that these and this week's are all of a family's visits, whatever has
// been saved. `access.earlier_visits_to` says how one could be in a later week.
spec fn is_earlier(db: State, family_id: Str, this_week: Week, visit: Visit) -> Bool {
  visit.family_id == family_id
    and visit.week != this_week
    and db.turned_away.row((family_id, visit.volunteer_id)) is none
}

spec fn is_from_a_visit(db: State, family_id: Str, this_week: Week, it: EarlierVolunteer) -> Bool {
  db.visits.row(it.visit_id) is some(visit)
    and is_earlier(db, family_id, this_week, visit)
    and it.id == visit.volunteer_id
    and it.day == visit.day
    and it.name == (db.names.row(it.id) else "")
}

// This takes no `Seen`, or a volunteer could fend it off by changing the visit.
export mutation turn_away(edit db: State, edit tx: Tx, visit_id: Text) {
  // Any of a family's visits will do, whatever its week and whatever became of it.
  spec chosen = old db.visits.row(visit_id)
  claim succeeds == (chosen?.family_id == old tx.user_id)
  claim if succeeds and chosen is some(visit) {
    db.turned_away.row((visit.family_id, visit.volunteer_id)) is not none
      and db.turned_away.differs_only_at(old db.turned_away, (visit.family_id, visit.volunteer_id))
  }

  Visit { family_id, volunteer_id, .. } = access.visit_to_us(db, tx.user_id, visit_id)
  if not db.has_turned_away(family_id, volunteer_id) {
    db.turned_away.put((family_id, volunteer_id), account.name_of(db, volunteer_id))
  }

  visits.cancel_planned(edit db, tx.now, visit => {
    visit.family_id == family_id and visit.volunteer_id == volunteer_id
  })
}

export mutation take_back(edit db: State, edit tx: Tx, volunteer_id: Text) {
  if not db.has_turned_away(tx.user_id, volunteer_id) {
    fail calls.not_found("That volunteer isn't on your list.")
  }

  db.turned_away.remove((tx.user_id, volunteer_id))
}
