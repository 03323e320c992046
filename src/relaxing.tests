import ./samples { close_offers, in_choices, most_by_brute_force, offer, random_offers }
import ./tangles
import ./terms { Offer }

// Searches every tangle, and checks that the bids are apart and pay what's said. Returns what they
// pay, and whether every search ended.
fn search_all(offers: [Offer], steps: Int) -> (Int, Bool) {
  var chosen = List<Offer>(), cents = 0, is_sure = true
  for tangle in tangles.split(offers) {
    var best = Packing { positions: [], cents: 0, ceiling: Int.max_value() }
    improve(tangle, steps, edit best)
    chosen.extend(best.positions.map(position => offers[position]))
    cents += best.cents
    if best.ceiling != best.cents { is_sure = false }
  }

  expect chosen.all(one => chosen.count(other => other.overlaps(one)) == 1)
  expect cents == chosen.sum(each_offer => each_offer.price.units)
  (cents, is_sure)
}

// The last kind has more bids than fit in one word of bits.
test "with enough steps it finds the best, and with fewer it's only sure if it has" (seed: u64) {
  for unmarked in [
    random_offers(seed, 14, 9, 4),
    close_offers(seed, 20, 6, 1, 2),
    close_offers(seed, 24, 30, 3, 1),
    close_offers(seed, 24, 30, 3, 3),
    random_offers(seed, 70, 5, 20),
  ] {
    offers = in_choices(unmarked, 1 + Int(seed % 4))
    most = most_by_brute_force(offers)
    expect search_all(offers, 1_000_000_000) == (most, true)
    for steps in [1, 10_000, 30_000] {
      (cents, is_sure) = search_all(offers, steps)
      expect cents == most or not is_sure
    }
  }
}

type Small = Int where 1 <= it <= 5

test "it isn't a cent out, at the lowest prices or the highest" (bids: [(Small, [Small; 2])]) {
  base = each(0, 100_000_000_000 - 5)
  unmarked = bids.first_items(10).map(((cents, items)) => offer(1, base + cents, items))
  offers = in_choices(unmarked, 2)
  expect search_all(offers, 1_000_000_000) == (most_by_brute_force(offers), true)
}

test "the bound holds whatever worths the floats come to" (seed: u64, worths: [F64; 20]) {
  offers = in_choices(random_offers(seed, 10, 9, 4), 2)
  for tangle in tangles.split(offers) {
    every_bid = BitSet.new().complement(tangle.bids.size)
    competing = groups_of(tangle, rivals_of(tangle.bids))
    var groups = groups_within(competing, every_bid)
    groups.push(Group { bids: copy every_bid, room: most_that_fit(every_bid, competing) })
    (most, _) = bound(tangle.bids.map(bid => bid.cents), every_bid, groups, worths)
    expect most
      >= most_by_brute_force(tangle.bids.map(bid => offers[bid.position])) * parts_per_cent
  }
}
