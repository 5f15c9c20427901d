// Shares a week's visits in rounds. Families are given in the order that each round takes them.

// `taken` is how many of a family's visits already have a volunteer, and `limit` is the most that
// it may have. `own_offer` is how many of the spare visits its own parent has offered.
pub data Need { taken: Size, limit: Size, own_offer: Size = 0 }

// Nobody can visit their own family, so it can have no more than the others have offered.
fn Need.has_room(self, visits: Int, spare: Size) -> Bool {
  visits < @limit and visits - @taken < spare - @own_offer
}

// Returns how many visits each family gets, including the ones that are taken. `spare` is how many
// more the volunteers can make.
pub fn share(needs: [Need], spare: Size) -> List<Int> {
  claim result.size == needs.size
  claim are_within_limits(needs, spare, result)
  claim are_in_rounds(needs, spare, result)
  claim firsts_come_first(needs, result)

  // No more are shared than are spare, and none is left over that a family could have.
  spec given = result.sum() - needs.sum(need => need.taken)
  claim given <= spare
  claim given == spare or is_nobody_next(needs, spare, result)

  var shares: List<Int> = needs.map(need => Int(need.taken))
  for count in 0..spare {
    invariant shares.size == needs.size
    invariant shares.sum() == needs.sum(need => need.taken) + count
    invariant are_within_limits(needs, spare, shares) and are_in_rounds(needs, spare, shares)
    invariant firsts_come_first(needs, shares)

    turn = next_turn(needs, spare, shares) else break
    if shares[turn] > 0 and is_anyone_left_out(needs, shares) { break }
    shares[turn] += 1
  }

  shares
}

// Of the families that have room for another visit, returns the first that has the fewest.
fn next_turn(needs: [Need], spare: Size, shares: [Int]) -> Size? {
  require shares.size == needs.size
  claim is_next(needs, spare, shares, result, among: needs.size)

  var turn: Size? = none
  for i, need in needs {
    invariant is_next(needs, spare, shares, turn, among: i)

    if need.has_room(shares[i], spare) and (turn is not some(best) or shares[i] < shares[best]) {
      turn = i
    }
  }

  turn
}

fn is_anyone_left_out(needs: [Need], shares: [Int]) -> Bool {
  require shares.size == needs.size
  claim result == has_left_out(needs, shares)

  for i, need in needs {
    if need.limit > 0 and shares[i] == 0 { return true }
  }

  false
}

spec fn has_left_out(needs: [Need], shares: [Int]) -> Bool {
  any i in 0..needs.size { needs[i].limit > 0 and shares[i] == 0 }
}

spec fn is_next(needs: [Need], spare: Size, shares: [Int], turn: Size?, among: Int) -> Bool {
  best = turn else return every i in 0..among { not needs[i].has_room(shares[i], spare) }
  best < among
    and needs[best].has_room(shares[best], spare)
    and (every i in 0..among {
      not needs[i].has_room(shares[i], spare)
        or shares[i] > shares[best]
        or (shares[i] == shares[best] and i >= best)
    })
}

// Every family keeps the visits that are taken, and gets no others that it has no room for.
pub spec fn are_within_limits(needs: [Need], spare: Size, shares: [Int]) -> Bool {
  every i in 0..needs.size {
    shares[i] == needs[i].taken
      or (shares[i] > needs[i].taken and needs[i].has_room(shares[i] - 1, spare))
  }
}

// If a family was given a visit, then each one that could have had more has had its turn in all the
// earlier rounds, and in that round too if it comes first.
pub spec fn are_in_rounds(needs: [Need], spare: Size, shares: [Int]) -> Bool {
  every i in 0..needs.size {
    every j in 0..needs.size {
      if shares[i] > needs[i].taken and needs[j].has_room(shares[j], spare) {
        shares[j] >= (if j < i { shares[i] } else { shares[i] - 1 })
      }
    }
  }
}

// No family gets a second visit while another that's asking has none.
pub spec fn firsts_come_first(needs: [Need], shares: [Int]) -> Bool {
  not has_left_out(needs, shares)
    or (every i in 0..needs.size { shares[i] <= max(1, needs[i].taken) })
}

// A family that still has room is waiting for another to have its first visit.
pub spec fn is_nobody_next(needs: [Need], spare: Size, shares: [Int]) -> Bool {
  every i in 0..needs.size {
    if needs[i].has_room(shares[i], spare) { shares[i] > 0 and has_left_out(needs, shares) }
  }
}
