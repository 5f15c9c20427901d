// The figures that help a coordinator to look after the group: who has offered, and how it has
// gone.
import fields
import server/backend { Now, Staff }
import ./account
import ./state { State, Week, next_week }

// An offer is none until the volunteer has said.
pub data VolunteerLine {
  key id: Text,
  name: Text,
  this_week: Int?,
  is_this_week_usual: Bool,
  taken: Int,
  next_week: Int?,
  is_next_week_usual: Bool,
}

pub VolunteerLine is fields.Fields

export query volunteers(_: Staff, db: State, now: Now) -> List<VolunteerLine> {
  week = db.today(now).monday()
  active = db.volunteers.all().keys().filter(id => db.volunteers.get(id) == :active)
  active.map(id => VolunteerLine {
    id,
    name: account.name_of(db, id),
    this_week: db.offered(week, id).map(visits => Int(visits)),
    is_this_week_usual: db.offers_usual(week, id),
    taken: db.taken_by(week, id),
    next_week: db.offered(next_week(week), id).map(visits => Int(visits)),
    is_next_week_usual: db.offers_usual(next_week(week), id),
  })
}

// `families` is how many had a visit that was done.
pub data PastWeek { key week: Week, confirmed: Int, done: Int, families: Int }

pub PastWeek is fields.Fields

const weeks_shown = 12

// Gives the latest week first, and leaves out any in which nothing was confirmed.
export query past_weeks(_: Staff, db: State, now: Now) -> List<PastWeek> {
  this_week = db.today(now).monday()
  weeks = List.filled_by(weeks_shown, i => this_week.plus_days(-7 * (i + 1)))
  weeks
    .filter_map(week => week)
    .filter(week => db.is_confirmed(week))
    .map(week => past_week(db, week))
}

fn past_week(db: State, week: Week) -> PastWeek {
  done = db.visits_in(week).filter(((_, visit)) => visit.progress is :done)
  PastWeek {
    week,
    confirmed: db.shares.all().under(week).values().sum(),
    done: done.size,
    families: Set.of(done.map(((_, visit)) => visit.family_id)).size,
  }
}
