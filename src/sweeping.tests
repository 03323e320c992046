import ./samples { most_by_brute_force, random_offers }

// In a whole search, branching could make up for a sweep's mistake.
test "a sweep by itself has an honest ceiling, and with room it finds the best" (seed: u64) {
  offers = random_offers(seed, 14, 9, 4)
  for tangle in tangles.split(offers) {
    most = most_by_brute_force(tangle.bids.map(bid => offers[bid.position]))
    sweeper = Sweeper.new(tangle)
    for width in [1, 2, 3, 512] {
      var found = Finding { ceiling: sweeper.total_worth() }
      sweeper.improve(Size(width), edit found)
      expect found.best.cents <= most <= found.ceiling
      expect width < 512 or found.best.cents == found.ceiling
    }
  }
}
