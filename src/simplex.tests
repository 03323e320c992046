import random

fn is_near(one: F64, other: F64) -> Bool { (one - other).abs() < 0.01 }

test "three bids that compete in pairs get half each" {
  pairs = [BitSet.of([0, 1]), BitSet.of([1, 2]), BitSet.of([0, 2])]
  optimum = solve([10, 10, 10, 99], pairs.map(bids => Group { bids }))
  expect optimum.shares[..3].all(share => is_near(share, 0.5)) and optimum.shares[3] == 0.0
  expect optimum.worths.all(worth => is_near(worth, 5.0))
}

// No shares that fit can pay more than such worths, so these pay the most.
test "the shares fit, the worths cover each bid, and the two come to the same" (seed: u64) {
  var rng = random.new(seed), groups = List.filled(1 + rng.below(30), Group { bids: BitSet.new() })
  groups[0].room = each(1, 3)
  spread = each(1, 3, 500)
  prices = List.filled_by(40, _ => 100 + rng.below(spread))
  for bid in 0..40 {
    for _ in 0..=rng.below(4) { groups[rng.below(groups.size)].bids.add(bid) }
  }

  optimum = solve(prices, groups)
  expect (optimum.shares + optimum.worths).all(amount => amount > -0.001)
  var cover = List.filled(40, 0.0), paid = 0.0
  for at, group in groups {
    expect group.bids.list().sum(bid => optimum.shares[bid]) < F64(group.room) + 0.001
    for bid in group.bids.iter() { cover[bid] += optimum.worths[at] }
  }

  for bid, price in prices {
    expect cover[bid] > F64(price) - 0.001
    paid += optimum.shares[bid] * F64(price)
  }

  expect is_near(paid, optimum.worths.sum() + optimum.worths[0] * F64(groups[0].room - 1))
}
