// Signing up to volunteer, and saying how many visits one can make.
import calls
import server/backend { Now, Tx, User }
import ./access
import ./state { OfferedVisits, State, Week, next_week }
import ./terms

export mutation sign_up(user: User, edit db: State) {
  if db.volunteers.has(user.id) { fail calls.invalid("You've already signed up to volunteer.") }
  db.volunteers.insert(user.id, :waiting)
}

// `visits` is none until the volunteer has said.
pub data Offer { week: Week, visits: OfferedVisits?, is_usual: Bool, taken: Int }
pub data Offers { this_week: Offer, next_week: Offer, usual: OfferedVisits? }

export query offers(user: User, db: State, now: Now) -> Offers {
  week = db.today(now).monday()
  Offers {
    this_week: offer_for(db, user, week),
    next_week: offer_for(db, user, next_week(week)),
    usual: db.usual_offers.get(user.id),
  }
}

fn offer_for(db: State, user: User, week: Week) -> Offer {
  Offer {
    week,
    visits: db.offered(week, user.id),
    is_usual: db.offers_usual(week, user.id),
    taken: db.taken_by(week, user.id),
  }
}

// The page names the week, so that a screen left open on Sunday can't make an offer for Monday's.
export mutation offer(edit db: State, edit tx: Tx, week: Week, visits: OfferedVisits) {
  access.check_volunteer(db, tx.user_id)
  this_week = db.today(tx.now).monday()
  if week != this_week and week != next_week(this_week) {
    fail calls.invalid("You can only offer visits for this week or next.")
  }

  taken = db.taken_by(week, tx.user_id)
  if visits < taken {
    fail calls.invalid("You've already taken {taken.with_noun("visit", "visits")} that week.")
  }

  db.offers.put((week, tx.user_id), visits)
}

// None clears it.
export mutation set_usual(edit db: State, edit tx: Tx, visits: OfferedVisits?) {
  spec id = old tx.user_id
  spec this_week = old db.today(tx.now).monday()
  spec offered = old db.offers.row((this_week, id)) else (visits else 0)
  claim succeeds
    == (old db.volunteers.row(id) == :active and terms.visits_by(old db, this_week, id) <= offered)
  claim if succeeds { db.usual_offers.row(id) == visits }
  claim identical(db, State { ..old db, usual_offers: db.usual_offers })

  access.check_volunteer(db, tx.user_id)
  if visits is some(usual) {
    db.usual_offers.put(tx.user_id, usual)
  } else {
    db.usual_offers.remove(tx.user_id)
  }

  week = db.today(tx.now).monday()
  taken = db.taken_by(week, tx.user_id)
  if (db.offered(week, tx.user_id) else 0) < taken {
    fail calls.invalid(
      "You've already taken {taken.with_noun("visit", "visits")} this week. Give this week its own number first."
    )
  }
}
