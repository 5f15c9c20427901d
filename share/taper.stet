// The weekly allowance, which shrinks as a baby grows.
import time

pub type WeeklyVisits = Int where 1 <= it <= 7, "Choose from 1 to 7 visits."
pub type Weeks = Int where 1 <= it <= 52, "Choose from 1 to 52 weeks."

// The allowance starts at `first_visits`, and drops by one every `step` weeks until it's down to
// one. It ends when the baby is `length` weeks old.
pub data Taper { first_visits: WeeklyVisits = 4, step: Weeks = 2, length: Weeks = 12 }

pub fn Taper.visits_at(self, weeks_old: Size) -> Int {
  claim 0 <= result <= @first_visits
  claim if weeks_old == 0 { result == @first_visits }
  claim (result == 0) == (weeks_old >= @length)

  if weeks_old >= @length { 0 } else { max(1, @first_visits - weeks_old / @step) }
}

// A baby's age in whole weeks on a Monday, which is 0 if they came later than that.
pub fn weeks_old(arrival: time.Date, monday: time.Date) -> Size {
  max(0, monday.day_number() - arrival.day_number()) / 7
}

pub proof fn an_older_baby_is_never_allowed_more(
  taper: Taper,
  older: time.Date,
  newer: time.Date,
  monday: time.Date,
) {
  claim if older.day_number() <= newer.day_number() {
    taper.visits_at(weeks_old(older, monday)) <= taper.visits_at(weeks_old(newer, monday))
  }
}

pub proof fn the_allowance_never_grows(
  taper: Taper,
  arrival: time.Date,
  monday: time.Date,
  later: time.Date,
) {
  claim if monday.day_number() <= later.day_number() {
    taper.visits_at(weeks_old(arrival, later)) <= taper.visits_at(weeks_old(arrival, monday))
  }
}
