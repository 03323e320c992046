import ./samples { most_by_brute_force, offer, random_offers }
import ./terms { Offer }

// Packs every tangle, and checks that the bids are apart, leave room for no other, and pay what's
// said.
fn pack_all(offers: [Offer], max_width: Size) -> (Int, Int) {
  packings = tangles.split(offers).map(tangle => pack(tangle, max_width))
  chosen = packings.flat_map(packing => packing.positions).map(position => offers[position])
  items = chosen.flat_map(each_offer => each_offer.items)
  expect Set.of(items).size == items.size
  expect offers.all(other => other.items.any(item => items.has(item)))

  cents = packings.sum(packing => packing.cents)
  expect cents == chosen.sum(each_offer => each_offer.price.units)
  (cents, packings.sum(packing => packing.ceiling))
}

test "with room for its drafts, it finds the best and knows it" (seed: u64) {
  offers = random_offers(seed, 14, 9, 4)
  most = most_by_brute_force(offers)
  expect pack_all(offers, 512) == (most, most)
}

test "without room, it still finds some bids, and its ceiling is honest" (seed: u64) {
  offers = random_offers(seed, 14, 9, 4)
  for width in 1..=3 {
    (cents, ceiling) = pack_all(offers, width)
    expect 0 < cents <= most_by_brute_force(offers) <= ceiling
  }
}

// In `pack`, branching could make up for a sweep's mistake.
test "a sweep by itself has an honest ceiling, and with room it finds the best" (seed: u64) {
  offers = random_offers(seed, 14, 9, 4)
  for tangle in tangles.split(offers) {
    most = most_by_brute_force(tangle.bids.map(bid => offers[bid.position]))
    worths = tangle.appraise()
    for width in [1, 2, 3, 512] {
      var best = Packing { positions: [], cents: 0, ceiling: worths.sum() }
      sweep(moves_by_item(tangle, worths), worths, Size(width), edit best)
      expect best.cents <= most <= best.ceiling
      expect width < 512 or best.cents == best.ceiling
    }
  }
}

type Small = Int where 1 <= it <= 5

test "ties and prices of a few cents don't fool it" (bids: [(Small, [Small; 2])], width: Small) {
  offers = bids.first_items(10).map(((cents, items)) => offer(1, cents, [items[0], items[1]]))
  most = most_by_brute_force(offers)
  expect pack_all(offers, 32) == (most, most)
  (cents, ceiling) = pack_all(offers, width)
  expect min(most, 1) <= cents <= most <= ceiling
}

test "a long ring of equal offers is no trouble" {
  offers = List.filled_by(301, at => offer(at, 1_000, [at, (at + 1) % 301]))
  expect pack_all(offers, 8) == (150_000, 150_000)
}
