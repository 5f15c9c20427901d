// A family can say that it's having a hard week, and a coordinator can add to its allowance.
import calls
import server/backend { Staff, Tx }
import ./needs
import ./state { ExtraVisits, State, Week }

export mutation say(edit db: State, edit tx: Tx, week: Week, is_hard: Bool) {
  _ = db.family(tx.user_id)
  check_is_this_week(db, tx, week)
  if is_hard {
    db.hard_weeks.put((week, tx.user_id), tx.now)
  } else {
    db.hard_weeks.remove((week, tx.user_id))
  }
}

// A coordinator needn't wait to be asked.
export mutation set_extra(
  _: Staff,
  edit db: State,
  edit tx: Tx,
  family_id: Text,
  week: Week,
  visits: ExtraVisits,
) {
  _ = db.family(family_id)
  check_is_this_week(db, tx, week)
  db.extras.put((week, family_id), visits)
  if needs.is_over_allowance(db, week, family_id) {
    fail calls.invalid("A volunteer has already taken that visit, so the extra has to stay.")
  }
}

fn check_is_this_week(db: State, tx: Tx, week: Week) {
  if week != db.today(tx.now).monday() { fail calls.invalid("That isn't this week any more.") }
}
