// The lemmas that carry what's proved of the sharing and the line over to the group's families.
part of rounds

proof fn dropping_the_zeros_changes_nothing(everyone: [Share]) {
  require names_each_once(everyone)
  require every share in everyone { share.visits >= 0 }

  spec shares = everyone.filter(share => share.visits > 0)
  claim names_each_once(shares)
  claim every share in everyone { visits_for(shares, share.family_id) == share.visits }
  claim every id: Text {
    visits_for(shares, id) == 0 or any share in everyone { share.family_id == id }
  }
}

proof fn sharing_down_the_line_is_fair(
  db: State,
  today: time.Date,
  up_to: Ceiling,
  line: [(Text, Family)],
  wanted: [Need],
  spare: Size,
  visits: [Int],
  shares: [Share],
) {
  spec week = today.monday()

  require is_permutation(line, db.families.entries())
  require every i in 0..line.size {
    every j in 0..line.size {
      if terms.goes_before(db, week, line[i].0, line[j].0) { i < j }
    }
  }

  require wanted.size == line.size and visits.size == line.size
  require every i in 0..line.size {
    wanted[i].taken == terms.visits_to(db, week, line[i].0)
      and wanted[i].limit == promises.ceiling(db, today, up_to, line[i].0)
      and wanted[i].own_offer == terms.spare_visits_of(db, week, line[i].0)
      and visits[i] == visits_for(shares, line[i].0)
  }

  require every id: Text {
    visits_for(shares, id) == 0 or db.families.row(id) is not none
  }

  require spare == terms.spare_visits(db, week)
  require sharing.are_within_limits(wanted, spare, visits)
  require sharing.are_in_rounds(wanted, spare, visits) and sharing.firsts_come_first(wanted, visits)

  spec given = visits.sum() - wanted.sum(need => need.taken)

  require given <= spare
  require given == spare or sharing.is_nobody_next(wanted, spare, visits)

  claim promises.is_fair_plan(db, today, up_to, id => visits_for(shares, id))

  prove every id: Text {
    if db.families.row(id) is not none {
      any i in 0..line.size { line[i].0 == id }
    }
  }

  prove visits.sum() == line.sum(((id, _)) => visits_for(shares, id))
  prove wanted.sum(need => need.taken) == line.sum(((id, _)) => terms.visits_to(db, week, id))
  prove given == line.sum(((id, _)) => visits_for(shares, id) - terms.visits_to(db, week, id))
  permutation_sum(
    line,
    db.families.entries(),
    ((id, _)) => visits_for(shares, id) - terms.visits_to(db, week, id),
  )
}

proof fn an_open_chore_leaves_enough(db: State, today: time.Date, shares: [Share], family_id: Str) {
  spec week = today.monday()

  require promises.is_in_force(db, today, id => visits_for(shares, id))

  claim if visits_for(shares, family_id) > terms.visits_to(db, week, family_id) {
    promises.leaves_enough_for_those_ahead(db, today, family_id)
  }

  if visits_for(shares, family_id) <= terms.visits_to(db, week, family_id) { return }
  at = db.families.entries().find_where(((id, _)) => id == family_id) else return
  others = db.families.entries().without(at)

  // Each family that's waiting ahead has an open chore, and so does this one.
  sum_without(
    db.families.entries(),
    at,
    ((id, _)) => visits_for(shares, id) - terms.visits_to(db, week, id),
  )
  sum_without(
    db.families.entries(),
    at,
    ((id, _)) => Int(promises.is_waiting_ahead(db, today, id, family_id)),
  )
  sum_le(
    others,
    ((id, _)) => Int(promises.is_waiting_ahead(db, today, id, family_id)),
    ((id, _)) => visits_for(shares, id) - terms.visits_to(db, week, id),
  )
}
