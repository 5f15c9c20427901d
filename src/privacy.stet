// Proves that no query tells an outsider anything about a family's notes, or that a week was hard.
// Nothing calls this code.
import time
import server/backend { Now, User }
import server/private_rows { Private }
import ./account
import ./board
import ./families
import ./family_week
import ./mail_switches
import ./notes
import ./roles { Role }
import ./state { Notes, State, Week }
import ./terms
import ./visits
import ./volunteers

// Every query that reads the saved data and doesn't take `Staff`. Add a case for each new one.
pub type Query =
  | me
  | open_chores
  | own_family
  | visits_lost_by(arrival: time.Date)
  | own_week
  | own_notes
  | notes_of(family_id: Text)
  | visits_to_make
  | visits_to_us
  | offers
  | switches

type Reply =
  | me(account.Me)
  | board(board.Board)
  | family(families.OwnFamily)
  | count(Int)
  | week(family_week.FamilyWeek)
  | notes(notes.NoteFields?)
  | visits(List<visits.ListedVisit>)
  | offers(volunteers.Offers)
  | switches(mail_switches.Switches)

type Outcome<E> = replied(Reply) | refused(E)

// A refusal can give a secret away too.
fn outcome<E>(ask: fn() -> Reply fails E) -> Outcome<E> {
  :replied(ask() catch refusal { return :refused(refusal) })
}

fn reply_to(db: State, user: User, now: Now, asked: Query) -> Reply {
  match asked {
    :me => :me(account.me(user, db))
    :open_chores => :board(board.open_chores(user, db, now))
    :own_family => :family(families.mine(user, db, now))
    :visits_lost_by(arrival) => :count(families.visits_lost_by(user, db, now, arrival))
    :own_week => :week(family_week.ours(user, db, now))
    :own_notes => :notes(notes.mine(user, db, now))
    :notes_of(family_id) => :notes(notes.of_family(user, db, now, family_id))
    :visits_to_make => :visits(visits.to_make(user, db, now))
    :visits_to_us => :visits(visits.to_us(user, db, now))
    :offers => :offers(volunteers.offers(user, db, now))
    :switches => :switches(mail_switches.mine(user, db))
  }
}

// Writing, changing or erasing a family's notes makes no difference to any reply, except for that
// family, a coordinator, and a volunteer who holds one of its chores.
pub fn notes_change_no_reply(
  edit db: State,
  user: User,
  now: Now,
  asked: Query,
  family_id: Text,
  other_notes: Notes?,
) -> ProofOnly<Bool> fails nothing {
  claim result

  if user.id == family_id or user.role >= Role.coordinator.rank() { return proof_only(true) }
  week = db.today(now).monday()
  before = outcome(() => reply_to(db, user, now, asked))
  if other_notes is some(written) {
    db.notes.put(family_id, Private(family_id, written))
  } else {
    db.notes.remove(family_id)
  }

  after = outcome(() => reply_to(db, user, now, asked))
  proof_only(terms.holds_a_chore(old db, week, user.id, family_id) or identical(before, after))
}

// Only a family's own replies, and those that take `Staff`, depend on whether it said that any week
// was hard. `told` is the record of the mail about that, which would give it away too.
pub fn a_hard_week_changes_no_reply(
  edit db: State,
  user: User,
  now: Now,
  asked: Query,
  family_id: Text,
  week: Week,
  said: Moment?,
  told: Moment?,
) -> ProofOnly<Bool> fails nothing {
  claim result

  if user.id == family_id { return proof_only(true) }
  before = outcome(() => reply_to(db, user, now, asked))
  if said is some(moment) {
    db.hard_weeks.put((week, family_id), moment)
  } else {
    db.hard_weeks.remove((week, family_id))
  }

  if told is some(moment) {
    db.hard_weeks_told.put((week, family_id), moment)
  } else {
    db.hard_weeks_told.remove((week, family_id))
  }

  after = outcome(() => reply_to(db, user, now, asked))
  proof_only(identical(before, after))
}
