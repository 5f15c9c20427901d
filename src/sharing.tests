fn fresh(limits: [Size]) -> List<Need> { limits.map(limit => Need { taken: 0, limit }) }

expect share([], 3).is_empty()
expect share(fresh([4, 3, 1]), 0) == [0, 0, 0]
expect share(fresh([4, 3, 1]), 2) == [1, 1, 0]
expect share(fresh([4, 3, 1]), 6) == [3, 2, 1]
expect share(fresh([4, 0, 1]), 99) == [4, 0, 1]

// A family that asks late catches up before anyone else has more.
expect share([Need { taken: 2, limit: 4 }, Need { taken: 0, limit: 3 }], 3) == [3, 2]

// One that has paused keeps the visit that already has a volunteer.
expect share([Need { taken: 1, limit: 0 }, Need { taken: 0, limit: 3 }], 2) == [1, 2]

// A parent's offer goes to the others, whose second visits still wait for that family's first.
const parent = Need { taken: 0, limit: 4, own_offer: 3 }

expect share([parent, Need { taken: 0, limit: 3 }], 3) == [0, 1]
expect share([parent, Need { taken: 0, limit: 3 }], 4) == [1, 3]
expect share([parent], 5) == [2]

type Few = Int where 0 <= it <= 6

// This goes round the families as a coordinator would with a pencil.
fn share_by_hand(needs: [Need], spare: Int) -> List<Int> {
  var shares: List<Int> = needs.map(need => Int(need.taken)), left = spare
  for round in 1..=6 {
    for i, need in needs {
      if left > 0 and need.taken < round <= need.limit {
        shares[i] = round
        left -= 1
      }
    }
  }

  shares
}

test "it's the same as going round by hand" (pairs: List<(Few, Few)>, spare: u8) {
  needs = pairs.map(((taken, limit)) => Need { taken, limit })
  expect share(needs, spare % 32) == share_by_hand(needs, spare % 32)
}

test "taking a visit that was shared changes nobody's share" (limits: List<Few>, spare: u8) {
  var needs = limits.map(limit => Need { taken: 0, limit }), left = Int(spare % 32)
  shares = share(needs, left)
  for i in reverse 0..needs.size {
    while needs[i].taken < shares[i] {
      needs[i].taken += 1
      left -= 1
      expect share(needs, left) == shares
    }
  }
}
