import ./samples { SmallBid, most_by_brute_force, random_offers, small_offers }
import ./terms { Offer }
import ./trials { Trial, search_all }

fn branch(offers: [Offer], steps: Int) -> Trial {
  search_all(offers, (tangle, found) => improve(tangle, steps, edit found))
}

// The last kind has more bids than fit in one word of bits.
test "with enough steps it finds the best, and with fewer it's only sure if it has" (seed: u64) {
  for (count, item_count, max_bundle) in [(14, 9, 4), (14, 30, 3), (20, 100, 20), (70, 5, 20)] {
    offers = random_offers(seed, count, item_count, max_bundle)
    most = most_by_brute_force(offers)
    expect branch(offers, 1_000_000).is_sure_of(most)
    for steps in [0, 30, 100, 300] {
      trial = branch(offers, steps)
      expect trial.cents == most or not trial.is_sure()
    }
  }
}

test "ties and prices of a few cents don't fool it" (bids: [SmallBid]) {
  offers = small_offers(bids)
  expect branch(offers, 1_000_000).is_sure_of(most_by_brute_force(offers))
}
