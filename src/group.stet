// Who is in the group. Only coordinators can call these.
import calls { Seen }
import fields
import time
import server/backend { Now, Staff, Tx }
import ./account
import ./state { Family, FamilyDetails, Standing, State, Wishes }
import ./turning_away { TurnedAway }
import ./visits { ListedVisit }

// What a coordinator goes by when they welcome or remove someone. If any of it has changed since it
// was shown, the decision is refused.
pub data FamilyEntry { key id: Text, details: FamilyDetails, standing: Standing }
pub data VolunteerEntry { key id: Text, name: Text, standing: Standing }

pub FamilyEntry is fields.Fields
pub VolunteerEntry is fields.Fields

pub data Roster { today: time.Date, families: List<FamilyEntry>, volunteers: List<VolunteerEntry> }

export query roster(_: Staff, db: State, now: Now) -> Roster {
  Roster {
    today: db.today(now),
    families: db.families.all().keys().map(id => family_entry(db, id)),
    volunteers: db.volunteers.all().keys().map(id => volunteer_entry(db, id)),
  }
}

pub data FamilyPage {
  entry: FamilyEntry,
  wishes: Wishes,
  is_paused: Bool,
  planned: List<ListedVisit>,
  turned_away: List<TurnedAway>,
  today: time.Date,
}

export query family_page(staff: Staff, db: State, now: Now, id: Text) -> FamilyPage {
  Family { wishes, is_paused, .. } = db.family(id)
  turned_away = turning_away.list_of(db, id)
  today = db.today(now)
  planned = visits.planned_for(staff, db, today, id)
  FamilyPage { entry: family_entry(db, id), wishes, is_paused, planned, turned_away, today }
}

// A family that's away and hasn't paused would otherwise hold up everyone's second visits.
export mutation set_paused(_: Staff, edit db: State, id: Text, is_paused: Bool) {
  db.families.put(id, Family { ..db.family(id), is_paused })
}

fn family_entry(db: State, id: Str) -> FamilyEntry {
  family = db.family(id)
  FamilyEntry { id, details: family.details, standing: family.standing }
}

fn volunteer_entry(db: State, id: Str) -> VolunteerEntry {
  standing = db.volunteers.get(id) else fail calls.not_found("There's no such volunteer.")
  VolunteerEntry { id, name: account.name_of(db, id), standing }
}

export mutation decide_family(
  _: Staff,
  edit db: State,
  edit tx: Tx,
  seen: Seen<FamilyEntry>,
  is_in: Bool,
) {
  id = seen.value.id
  seen.check_unchanged(family_entry(db, id))
  if is_in {
    check_can_sign_in(tx, id)
    _ = db.families.update(id, family => { family.standing = :active })
    db.former_arrivals.remove(id)  // They have just seen its date.
  } else {
    remove_family(edit db, id, tx.now)
  }
}

export mutation decide_volunteer(
  _: Staff,
  edit db: State,
  edit tx: Tx,
  seen: Seen<VolunteerEntry>,
  is_in: Bool,
) {
  id = seen.value.id
  seen.check_unchanged(volunteer_entry(db, id))
  if is_in {
    check_can_sign_in(tx, id)
    db.volunteers.put(id, :active)
  } else {
    remove_volunteer(edit db, id, tx.now)
  }
}

fn check_can_sign_in(tx: Tx, id: Str) {
  if tx.members.get(id)?.disabled == true {
    fail calls.invalid("Their account is disabled. Enable it under Accounts first.")
  }
}

pub fn remove_family(edit db: State, id: Str, now: Moment) {
  _ = db.families.update(id, family => { family.standing = :removed })
  visits.cancel_planned(edit db, now, visit => visit.family_id == id)
}

pub fn remove_volunteer(edit db: State, id: Str, now: Moment) {
  if db.volunteers.has(id) { db.volunteers.put(id, :removed) }
  visits.cancel_planned(edit db, now, visit => visit.volunteer_id == id)
}
