// Shares a week's visits in rounds. Families are given in the order that each round takes them.

// `taken` is how many of a family's visits already have a volunteer, and `limit` is the most that
// it may have.
pub data Need { taken: Size, limit: Size }

// Returns how many visits each family gets, including the ones that are taken. `spare` is how many
// more the volunteers can make.
pub fn share(needs: [Need], spare: Size) -> List<Int> {
  claim result.size == needs.size
  claim are_within_limits(needs, result)
  claim are_in_rounds(needs, result)

  // No family gets a second visit while another, which could have one, has none.
  claim every i in 0..needs.size {
    if result[i] > max(1, needs[i].taken) {
      every j in 0..needs.size { needs[j].limit == 0 or result[j] >= 1 }
    }
  }

  // No more are shared than are spare, and none is left over unless every family has all it may.
  spec given = result.sum() - needs.sum(need => need.taken)
  claim given <= spare
  claim given == spare or (every i in 0..needs.size { result[i] >= needs[i].limit })

  var shares: List<Int> = needs.map(need => Int(need.taken))
  for count in 0..spare {
    invariant shares.size == needs.size
    invariant shares.sum() == needs.sum(need => need.taken) + count
    invariant are_within_limits(needs, shares) and are_in_rounds(needs, shares)

    turn = next_turn(needs, shares) else break
    shares[turn] += 1
  }

  shares
}

// Of the families that may have another visit, returns the first that has the fewest.
fn next_turn(needs: [Need], shares: [Int]) -> Size? {
  require shares.size == needs.size
  claim is_next(needs, shares, result, among: needs.size)

  var turn: Size? = none
  for i, need in needs {
    invariant is_next(needs, shares, turn, among: i)

    if shares[i] < need.limit and (turn is not some(best) or shares[i] < shares[best]) { turn = i }
  }

  turn
}

spec fn is_next(needs: [Need], shares: [Int], turn: Size?, among: Int) -> Bool {
  best = turn else return every i in 0..among { shares[i] >= needs[i].limit }
  best < among
    and shares[best] < needs[best].limit
    and (every i in 0..among {
      shares[i] >= needs[i].limit
        or shares[i] > shares[best]
        or (shares[i] == shares[best] and i >= best)
    })
}

// Every family keeps the visits that are taken, and gets no others beyond its limit.
pub spec fn are_within_limits(needs: [Need], shares: [Int]) -> Bool {
  every i in 0..needs.size {
    needs[i].taken <= shares[i] and (shares[i] == needs[i].taken or shares[i] <= needs[i].limit)
  }
}

// If a family was given a visit, then each one that could have had more has had its turn in all the
// earlier rounds, and in that round too if it comes first.
pub spec fn are_in_rounds(needs: [Need], shares: [Int]) -> Bool {
  every i in 0..needs.size {
    every j in 0..needs.size {
      if shares[i] > needs[i].taken and shares[j] < needs[j].limit {
        shares[j] >= (if j < i { shares[i] } else { shares[i] - 1 })
      }
    }
  }
}
