// What a family tells the group about itself.
import calls
import time
import server/backend { Now, Tx, User }
import ./access
import ./state { Family, FamilyDetails, Standing, State }

pub data OwnFamily { details: FamilyDetails, standing: Standing, today: time.Date }

export query mine(user: User, db: State, now: Now) -> OwnFamily {
  family = access.own_family(db, user)
  OwnFamily { details: family.details, standing: family.standing, today: time.date(now) }
}

export mutation sign_up(user: User, edit db: State, edit tx: Tx, details: FamilyDetails) {
  if db.families.has(user.id) { fail calls.invalid("You've already signed up as a family.") }
  check_arrival(details.arrival, time.date(tx.now))
  db.families.insert(user.id, Family { details, signed_up: tx.now })
}

// A date that's further off than these has most likely been mistyped.
const most_days_ahead = 280
const most_days_ago = 730

fn check_arrival(arrival: time.Date, today: time.Date) {
  days_ahead = time.days_between(today, arrival)
  if days_ahead > most_days_ahead {
    fail calls.invalid("That's more than 40 weeks away. Check the year.", field: "arrival")
  }

  if -days_ahead > most_days_ago {
    fail calls.invalid("That's more than two years ago. Check the year.", field: "arrival")
  }
}
