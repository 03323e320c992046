import ./samples { most_by_brute_force, offer, random_offers }
import ./tangles
import ./terms { Offer }

// Searches every tangle, and checks that the bids are apart and pay what's said. Returns what they
// pay, and whether every search ended.
fn search_all(offers: [Offer], steps: Int) -> (Int, Bool) {
  var chosen = List<Offer>(), cents = 0, is_sure = true
  for tangle in tangles.split(offers) {
    var best = Packing { positions: [], cents: 0, ceiling: Int.max_value() }
    improve(tangle, steps, edit best)
    chosen.extend(best.positions.map(position => offers[position]))
    cents += best.cents
    if best.ceiling != best.cents { is_sure = false }
  }

  items = chosen.flat_map(each_offer => each_offer.items)
  expect Set.of(items).size == items.size
  expect cents == chosen.sum(each_offer => each_offer.price.units)
  (cents, is_sure)
}

// The last kind has more bids than fit in one word of bits.
test "with enough steps it finds the best, and with fewer it's only sure if it has" (seed: u64) {
  for (count, item_count, max_bundle) in [(14, 9, 4), (14, 30, 3), (20, 100, 20), (70, 5, 20)] {
    offers = random_offers(seed, count, item_count, max_bundle)
    most = most_by_brute_force(offers)
    expect search_all(offers, 1_000_000) == (most, true)
    for steps in [0, 30, 100, 300] {
      (cents, is_sure) = search_all(offers, steps)
      expect cents == most or not is_sure
    }
  }
}

type Small = Int where 1 <= it <= 5

test "ties and prices of a few cents don't fool it" (bids: [(Small, [Small; 2])]) {
  offers = bids.first_items(10).map(((cents, items)) => offer(1, cents, [items[0], items[1]]))
  expect search_all(offers, 1_000_000) == (most_by_brute_force(offers), true)
}
