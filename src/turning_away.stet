// A family can turn a volunteer away, until it takes them back.
import calls
import time
import server/backend { Tx, User }
import ./access
import ./account
import ./group
import ./state { State, Visit, Week }

// `known_as` was their name when they were turned away, since they may have taken someone else's.
pub data TurnedAway { key id: Text, name: Text, known_as: Text }

pub fn list_of(db: State, family_id: Str) -> List<TurnedAway> {
  db.turned_away.all()
    .under(family_id)
    .to_list()
    .map((((_, id), known_as)) => TurnedAway { id, name: account.name_of(db, id), known_as })
}

// `visit_id` and `day` are those of their latest visit to this family before this week.
pub data EarlierVolunteer { key id: Text, name: Text, visit_id: Text, day: time.Date }

pub fn earlier_volunteers(db: State, user: User, week: Week) -> List<EarlierVolunteer> {
  var latest = Map<Text, EarlierVolunteer>()
  for (visit_id, visit) in access.earlier_visits_to(db, user, week) {
    (id, day) = (visit.volunteer_id, visit.day)
    if latest.get(id) is some(found) and found.day >= day { continue }
    latest[id] = EarlierVolunteer { id, name: account.name_of(db, id), visit_id, day }
  }

  latest.values()
}

// This takes no `Seen`, or a volunteer could fend it off by changing the visit.
export mutation turn_away(edit db: State, edit tx: Tx, visit_id: Text) {
  Visit { family_id, volunteer_id, .. } = access.visit_to_us(db, tx.user_id, visit_id)
  if not db.has_turned_away(family_id, volunteer_id) {
    db.turned_away.put((family_id, volunteer_id), account.name_of(db, volunteer_id))
  }

  group.cancel_planned(edit db, tx.now, visit => {
    visit.family_id == family_id and visit.volunteer_id == volunteer_id
  })
}

export mutation take_back(edit db: State, edit tx: Tx, volunteer_id: Text) {
  if not db.has_turned_away(tx.user_id, volunteer_id) {
    fail calls.not_found("That volunteer isn't on your list.")
  }

  db.turned_away.remove((tx.user_id, volunteer_id))
}
