import ./samples { Small, SmallBid, most_by_brute_force, offer, random_offers, small_offers }
import ./terms { Offer }
import ./trials { Trial, search_all }

// Also checks that the chosen offers leave room for no other.
fn pack_within(offers: [Offer], max_width: Size) -> Trial {
  trial = search_all(offers, (tangle, best) => { best = pack(tangle, max_width) })
  items = trial.chosen.flat_map(chosen => chosen.items)
  expect offers.all(other => other.items.any(item => items.has(item)))
  trial
}

test "with room for its drafts, it finds the best and knows it" (seed: u64) {
  offers = random_offers(seed, 14, 9, 4)
  most = most_by_brute_force(offers)
  expect pack_within(offers, 512).is_sure_of(most)
}

test "without room, it still finds some bids, and its ceiling is honest" (seed: u64) {
  offers = random_offers(seed, 14, 9, 4)
  for width in 1..=3 {
    trial = pack_within(offers, width)
    expect 0 < trial.cents <= most_by_brute_force(offers) <= trial.ceiling
  }
}

test "ties and prices of a few cents don't fool it" (bids: [SmallBid], width: Small) {
  offers = small_offers(bids)
  most = most_by_brute_force(offers)
  expect pack_within(offers, 32).is_sure_of(most)
  trial = pack_within(offers, width)
  expect min(most, 1) <= trial.cents <= most <= trial.ceiling
}

test "a long ring of equal offers is no trouble" {
  offers = List.filled_by(301, at => offer(at, 1_000, [at, (at + 1) % 301]))
  expect pack_within(offers, 8).is_sure_of(150_000)
}
