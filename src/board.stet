// The confirmed chores that still need a volunteer, and taking one.
import calls
import time
import server/backend { Now, Tx, User }
import ../share/chores { Chore }
import ./access
import ./needs
import ./rounds
import ./state { State, Visit, Week }
import ./terms

// `rank` is 1 for the family's first choice.
pub data OpenChore { chore: Chore, rank: Int }

// All that volunteers are told of a family before they take one of its chores.
pub data OpenFamily {
  key id: Text,
  name: Text,
  neighborhood: Text,
  arrival: time.Date,
  has_volunteer: Bool,
  chores: List<OpenChore>,
}

pub data Board {
  today: time.Date,
  is_confirmed: Bool,
  is_anyone_waiting: Bool,
  spare: Int,
  families: List<OpenFamily>,
}

export query open_chores(user: User, db: State, now: Now) -> Board {
  today = db.today(now)
  week = today.monday()
  in_line = access.families_to_help(db, user, week) else return Board {
    today,
    is_confirmed: false,
    is_anyone_waiting: false,
    spare: 0,
    families: [],
  }

  shares = rounds.in_force(db, today)
  var families = List<OpenFamily>()
  for (id, family) in in_line {
    chores = needs.open_chores(db, today, id, rounds.visits_for(shares, id))
    if chores.is_empty() { continue }
    families.push(OpenFamily {
      id,
      name: family.details.name,
      neighborhood: family.details.neighborhood,
      arrival: family.details.arrival,
      has_volunteer: db.taken_for(week, id) > 0,
      chores: chores.map(chore => OpenChore {
        chore,
        rank: (family.wishes.chores.find(chore) else 0) + 1,
      }),
    })
  }

  Board {
    today,
    is_confirmed: db.is_confirmed(week),
    is_anyone_waiting: needs.is_anyone_waiting(db, today),
    spare: needs.spare_visits_of(db, week, user.id),
    families,
  }
}

// Taking a chore opens a family's notes, so canceling it doesn't give this back.
const most_families = 10

// Each volunteer's count: how many chores on their board they could take now, judging each alone.
pub fn counts(db: State, today: time.Date) -> Map<Text, Int> {
  (week, is_anyone_waiting) = (today.monday(), needs.is_anyone_waiting(db, today))
  open = rounds.in_force(db, today)
    .filter(share => not (is_anyone_waiting and db.taken_for(week, share.family_id) > 0))
    .map(
      share => (
        share.family_id,
        Int(needs.open_chores(db, today, share.family_id, share.visits).size),
      )
    )

  Map.of(db.volunteers.all().keys(), id => (id, count_among(db, week, id, open)))
}

// `open` has how many chores are open for each family that isn't on hold.
fn count_among(db: State, week: Week, volunteer_id: Str, open: [(Text, Int)]) -> Int {
  if needs.spare_visits_of(db, week, volunteer_id) == 0 { return 0 }
  may_add_family = db.families_taken_from(week, volunteer_id) < most_families
  open
    .filter(((id, _)) => access.may_visit(db, volunteer_id, id))
    .filter(((id, _)) => may_add_family or db.has_taken_from(week, volunteer_id, id))
    .sum(((_, chores)) => chores)
}

export mutation take_chore(
  edit db: State,
  edit tx: Tx,
  family_id: Text,
  chore: Chore,
  day: time.Date,
) {
  spec week = old db.today(tx.now).monday()
  claim if succeeds {
    terms.visits_to(db, week, family_id) <= terms.allowance(db, week, family_id)
  }

  claim if succeeds {
    terms.visits_by(db, week, tx.user_id) <= terms.offer(db, week, tx.user_id)
  }

  today = db.today(tx.now)
  access.check_may_help(db, tx.user_id, family_id)
  check_day(day, today)
  visits = rounds.in_force_for(db, today, family_id)
  check_turn(db, today, tx.user_id, family_id, visits)
  if not needs.open_chores(db, today, family_id, visits).has(chore) { fail no_longer_open() }

  visit = Visit { week: today.monday(), family_id, volunteer_id: tx.user_id, chore, day }
  is_new_family = not db.has_taken_from(visit.week, tx.user_id, family_id)
  spec before = db
  id = tx.new_id()
  db.visits.insert(id, visit)
  proof terms.one_row_adds_one_visit(before, db, today.monday(), family_id, id)
  proof terms.one_row_adds_one_to_make(before, db, today.monday(), tx.user_id, id)
  if is_new_family and db.families_taken_from(today.monday(), tx.user_id) > most_families {
    fail calls.invalid(
      "You've taken chores from {most_families} different families this week, counting canceled visits. That's the limit, so choose one of those families."
    )
  }
}

pub fn check_day(day: time.Date, today: time.Date) {
  if day < today { fail calls.invalid("That day has passed. Choose another.") }
  if day.monday() != today.monday() { fail calls.invalid("Choose a day in this week.") }
}

// `visits` is how many the family has in force.
fn check_turn(db: State, today: time.Date, volunteer_id: Str, family_id: Str, visits: Int) {
  proved require visits <= terms.confirmed(db, today, family_id)
  spec had = terms.visits_to(db, today.monday(), family_id)
  claim succeeds
    == (terms.spare_visits_of(db, today.monday(), volunteer_id) > 0
      and db.turned_away.row((family_id, volunteer_id)) is none
      and had < visits
      and had < (db.shares.row((today.monday(), family_id)) else 0)
      and had < terms.limit(db, today, family_id)
      and (had == 0 or not terms.is_anyone_waiting(db, today)))

  week = today.monday()
  if needs.spare_visits_of(db, week, volunteer_id) == 0 {
    fail calls.invalid("You have no visits left this week. Offer another first.")
  }

  // To a volunteer whom the family has turned away, its chores are like any that aren't open.
  taken = db.taken_for(week, family_id)
  if taken >= visits or db.has_turned_away(family_id, volunteer_id) { fail no_longer_open() }

  if taken > 0 and needs.is_anyone_waiting(db, today) {
    fail calls.invalid(
      "This family already has a visit, and another is still waiting for its first."
    )
  }
}

fn no_longer_open() -> calls.CallError {
  calls.invalid("That chore isn't open. Someone may have just taken it, or the plan has changed.")
}
