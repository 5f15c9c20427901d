// Who may see and do what. Queries and mutations get their rows from these functions, and don't
// test the user themselves. An export that only coordinators may call takes `Staff` instead.
import calls
import time
import server/backend { Tx, User }
import server/members { Member }
import server/private_rows
import ./letters { Letter, News }
import ./needs
import ./roles { Role }
import ./state { Family, Notes, Progress, State, Visit, Week }
import ./terms

// Whoever is asking, or making a change.
pub type Caller { pub readonly id: Text, pub readonly is_coordinator: Bool }

pub fn Caller.of(user: User) -> Caller {
  Caller { id: user.id, is_coordinator: user.role >= Role.coordinator.rank() }
}

pub fn Caller.making(tx: Tx) -> Caller {
  Caller { id: tx.user_id, is_coordinator: tx.role >= Role.coordinator.rank() }
}

pub fn own_family(db: State, user: User) -> Family {
  db.families.get(user.id) else fail calls.not_found("You haven't signed up as a family.")
}

pub fn newcomer_count(db: State, user: User) -> Int {
  if Caller.of(user).is_coordinator { db.newcomer_count() } else { 0 }
}

pub fn check_volunteer(db: State, user_id: Str) {
  if db.volunteers.get(user_id) != :active {
    fail calls.forbidden("That's for volunteers whom a coordinator has welcomed.")
  }
}

// The families whose open chores this user may see, newest first. Returns none if they may not see
// the board at all.
pub fn families_to_help(db: State, user: User, week: Week) -> List<(Text, Family)>? {
  if db.volunteers.get(user.id) != :active { return none }
  needs.line(db, week).filter(((id, _)) => may_visit(db, user.id, id))
}

pub fn may_visit(db: State, volunteer_id: Str, family_id: Str) -> Bool {
  family_id != volunteer_id and not db.has_turned_away(family_id, volunteer_id)
}

pub fn check_may_help(db: State, user_id: Str, family_id: Str) {
  check_volunteer(db, user_id)
  if family_id == user_id {
    fail calls.forbidden("You can't take your own family's chore.")
  }
}

// ## Private notes

// Returns none unless this user may read them. No other function can look inside saved notes.
pub fn notes(db: State, user: User, now: Moment, family_id: Str) -> Notes? {
  claim (result is not none)
    == (user.id == family_id
      or user.role >= Role.coordinator.rank()
      or (terms.holds_a_chore(db, db.today(now).monday(), user.id, family_id)
        and db.turned_away.row((family_id, user.id)) is none))

  caller = Caller.of(user)
  is_holder = holds_chore(db, user.id, db.today(now).monday(), family_id)
  if not (caller.id == family_id or caller.is_coordinator or is_holder) { return none }
  stored = db.notes.get(family_id) else return Notes {}
  stored.read(private_rows.read_as(family_id)) else Notes {}
}

fn holds_chore(db: State, volunteer_id: Str, week: Week, family_id: Str) -> Bool {
  planned = db.visits.all_with_key(it => it.planned_by, volunteer_id).values()
  db.volunteers.get(volunteer_id) == :active
    and not db.has_turned_away(family_id, volunteer_id)
    and planned.any(held => held.family_id == family_id and held.week == week)
}

// ## Visits

// A volunteer's visits this week, and any earlier ones that they haven't marked done. A canceled
// one is listed too, since it may be the family that canceled it.
pub fn visits_by(db: State, user: User, week: Week) -> List<(Text, Visit)> {
  if db.volunteers.get(user.id) != :active { return [] }
  planned = db.visits.all_with_key(it => it.planned_by, user.id).to_list()
  planned.filter(((_, earlier)) => earlier.week != week)
    + db.visits_in(week).filter(((_, current)) => current.volunteer_id == user.id)
}

pub fn visits_to(db: State, user: User, week: Week) -> List<(Text, Visit)> {
  claim every id: Text {
    if db.visits.row(id) is some(saved) and saved.family_id == user.id and saved.week == week {
      result.has((id, saved))
    }
  }

  db.visits_in(week).filter(((_, current)) => current.family_id == user.id)
}

// A family's visits that `visits_to` leaves out, apart from those by someone it has turned away.
// "Earlier" takes in any other week. No change can leave a visit in a later one, but an old release
// could, or a clock that's set back, and its family still has to be able to turn that volunteer
// away.
pub fn earlier_visits_to(db: State, user: User, week: Week) -> List<(Text, Visit)> {
  claim every id: Text {
    if db.visits.row(id) is some(saved) and saved.family_id == user.id and saved.week != week {
      db.has_turned_away(user.id, saved.volunteer_id) or result.has((id, saved))
    }
  }

  ours = db.visits.all_with_key(it => it.family_ever, user.id).to_list()
  ours.filter(((_, saved)) => saved.week != week and may_turn_away(db, Caller.of(user), saved))
}

pub fn visit_to_us(db: State, user_id: Str, id: Str) -> Visit {
  saved = db.visits.get(id) else fail calls.not_found()
  if saved.family_id != user_id { fail calls.not_found() }
  saved
}

pub fn may_turn_away(db: State, caller: Caller, saved: Visit) -> Bool {
  caller.id == saved.family_id and not db.has_turned_away(saved.family_id, saved.volunteer_id)
}

pub type VisitAction = mark_done | undo_done | move | cancel

// Returns the visit if this person may do `action` to it. Otherwise the page shows why they may
// not.
pub fn visit(db: State, caller: Caller, today: time.Date, id: Str, action: VisitAction) -> Visit {
  saved = db.visits.get(id) else fail calls.not_found()
  if not is_party_to(db, caller, saved) { fail calls.not_found() }
  if visit_refusal(db, caller, today, saved, action) is some(reason) {
    fail calls.forbidden(reason)
  }

  saved
}

fn is_party_to(db: State, caller: Caller, saved: Visit) -> Bool {
  caller.is_coordinator or caller.id == saved.family_id or is_its_volunteer(db, caller, saved)
}

fn is_its_volunteer(db: State, caller: Caller, saved: Visit) -> Bool {
  caller.id == saved.volunteer_id and db.volunteers.get(caller.id) == :active
}

// The lists ask this too, so the page offers only what the server would allow.
pub fn visit_refusal(
  db: State,
  caller: Caller,
  today: time.Date,
  saved: Visit,
  action: VisitAction,
) -> Str? {
  if action is :undo_done and db.families.get(saved.family_id)?.standing != :active {
    return "That family has left the group."
  }

  if action is :undo_done and db.has_turned_away(saved.family_id, saved.volunteer_id) {
    return "That visit can't be reopened."
  }

  refusal = visit_rules(
    action,
    saved.progress,
    is_volunteer: is_its_volunteer(db, caller, saved),
    is_coordinator: caller.is_coordinator,
    is_this_week: saved.week == today.monday(),
  )
  if refusal is none and action is :mark_done and saved.day > today {
    return "That visit's day hasn't come. If you went early, change its day first."
  }

  refusal
}

// The first row that matches wins.
table visit_rules(
  action: VisitAction,
  progress: Progress,
  is_volunteer: Bool,
  is_coordinator: Bool,
  is_this_week: Bool,
) -> Str? {
  _                   | :canceled | _     | _    | _     => "That visit has been canceled."
  :cancel             | :planned  | _     | _    | _     => none
  :cancel             | :done     | _     | true | true  => none
  :cancel             | :done     | _     | _    | _     => "That visit has been marked done."
  _                   | _         | false | _    | _     => "Only its volunteer can do that."
  :mark_done          | :planned  | _     | _    | _     => none
  :mark_done or :move | :done     | _     | _    | _     => "That visit has been marked done."
  :undo_done          | :planned  | _     | _    | _     => "That visit isn't marked done."
  _                   | _         | _     | _    | false => "That visit's week is over."
  _                   | _         | _     | _    | true  => none
}

// ## Mail

pub fn is_coordinator(member: Member) -> Bool { member.role >= Role.coordinator.rank() }

// Returns the letter with just what this reader may be mailed, or none if that's nothing.
pub fn mailable(db: State, reader: Member, letter: Letter) -> Letter? {
  claim if result is some(allowed) {
    letters.is_part_of(allowed, letter)
      and allowed.news.size > 0
      and (every news in allowed.news { terms.may_be_mailed(db, reader, letter, news) })
  }

  claim every news in letter.news {
    if terms.may_be_mailed(db, reader, letter, news) {
      result is some(allowed) and allowed.news.has(news)
    }
  }

  if reader.disabled or reader.invited or not db.wants_mail(reader.id, letter.kind()) {
    return none
  }

  news = letter.news.filter(it => may_be_told(db, reader, it))
  if news.is_empty() { none } else { Letter { ..letter, news } }
}

// Someone who is out of the group still hears of a cancellation, so nobody turns up by mistake.
fn may_be_told(db: State, reader: Member, news: News) -> Bool {
  if news.visit()?.event == :canceled { return true }
  match news.audience() {
    :family => db.families.get(reader.id)?.standing == :active
    :volunteer => db.volunteers.get(reader.id) == :active
    :coordinator => is_coordinator(reader)
  }
}
