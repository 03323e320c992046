import ./samples { in_choices, offer, random_offers }

test "offers are in one tangle just when a chain of shared items links them" {
  offers = [offer(1, 5, [1]), offer(2, 5, [7]), offer(3, 5, [2, 3]), offer(4, 5, [1, 2])]
  tangles = split(offers)
  expect tangles.map(tangle => tangle.bids.map(bid => bid.position)) == [[0, 3, 2], [1]]
  expect tangles[0].bids.map(bid => bid.stakes) == [[0], [0, 1], [1, 2]]
  expect tangles.map(tangle => tangle.stake_count) == [3, 1]
}

test "a choice links its offers as an item would, unless it has only one" {
  offers = in_choices([offer(1, 5, [1]), offer(2, 5, [2]), offer(3, 5, [3])], 2)
  expect split(offers).map(tangle => tangle.bids.map(bid => bid.stakes))
    == [[[0, 1], [1, 2]], [[0]]]
}

test "no bid pays more than its items are worth, and no worth is negative" (seed: u64) {
  for tangle in split(random_offers(seed, 12, 9, 4)) {
    worths = tangle.appraise()
    expect worths.all(worth => worth >= 0)
    expect tangle.bids.all(bid => bid.cents <= bid.stakes.sum(stake => worths[stake]))
  }
}

test "an appraisal comes close to what the items would fetch" {
  [tangle] =
    split([offer(1, 1_200, [1]), offer(2, 1_500, [1, 2]), offer(3, 600, [2])]) else panic("one")
  expect 1_800 <= tangle.appraise().sum() <= 1_810
}
