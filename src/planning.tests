import ./samples {
  Small, SmallBid, in_choices, most_by_brute_force, offer, random_offers, small_offers,
}
import ./terms { Offer }
import ./trials { Trial, search_all }

// Searches without `relaxing` or `dividing`, and also checks that the chosen offers leave room for
// no other.
fn pack_within(offers: [Offer], last_width: Size) -> Trial {
  trial =
    search_all(offers, (tangle, found) => { found = search_tangle(tangle, Plan { last_width }) })
  items = trial.chosen.flat_map(chosen => chosen.items)
  expect offers.all(other => other.items.any(item => items.has(item)))
  trial
}

test "with room for its drafts, it finds the best and knows it" (seed: u64) {
  offers = random_offers(seed, 14, 9, 4)
  most = most_by_brute_force(offers)
  expect pack_within(offers, 512).is_sure_of(most)
}

test "without room, it still finds some bids, and its ceiling is honest" (seed: u64) {
  offers = random_offers(seed, 14, 9, 4)
  for width in 1..=3 {
    trial = pack_within(offers, width)
    expect 0 < trial.cents <= most_by_brute_force(offers) <= trial.ceiling
  }
}

test "ties and prices of a few cents don't fool it" (bids: [SmallBid], width: Small) {
  offers = small_offers(bids)
  most = most_by_brute_force(offers)
  expect pack_within(offers, 32).is_sure_of(most)
  trial = pack_within(offers, width)
  expect min(most, 1) <= trial.cents <= most <= trial.ceiling
}

test "a long ring of equal offers is no trouble" {
  offers = List.filled_by(301, at => offer(at, 1_000, [at, (at + 1) % 301]))
  expect pack_within(offers, 8).is_sure_of(150_000)
}

// Returns the plan for a tangle of ten offers, in a market where this many compete.
fn plan_among(bid_count: Size, has_choice: Bool) -> Plan {
  offers = List.filled_by(10, at => offer(at, 1_000, [1]))
  [tangle] = tangles.split(in_choices(offers, if has_choice { 2 } else { 1 })) else panic("one")
  Budget { steps: bid_count * 100, width: 63, bid_count }.plan_for(tangle)
}

test plan_among {
  99, false  => Plan { last_width: 63, relaxing_steps: 25_000, must_finish: true }
  99, true   => Plan { last_width: 32, relaxing_steps: 25_000, must_finish: true }
  100, false => Plan { last_width: 63, relaxing_steps: none, must_finish: false }
  100, true  => Plan { last_width: 32, relaxing_steps: 100_000, must_finish: false }
}
