import ./samples {
  close_offers, in_choices, linked_sets, most_by_brute_force, offer, random_offers,
}
import ./tangles
import ./terms { Offer }

// Searches every tangle from nothing, and checks that the bids are apart and pay what's said.
fn most_cents(offers: [Offer]) -> Int {
  var chosen = List<Offer>(), cents = 0
  for tangle in tangles.split(offers) {
    var best = Packing { positions: [], cents: 0, ceiling: Int.max_value() }
    finish(tangle, edit best)
    expect best.ceiling == best.cents
    chosen.extend(best.positions.map(position => offers[position]))
    cents += best.cents
  }

  expect chosen.all(one => chosen.count(other => other.overlaps(one)) == 1)
  expect cents == chosen.sum(each_offer => each_offer.price.units)
  cents
}

// The sparse kinds fall into parts, and the last has more bids than fit in one word of bits.
test "it finds what trying every combination does" (seed: u64) {
  for unmarked in [
    random_offers(seed, 14, 9, 4),
    linked_sets(1 + Int(seed % 1_000_000), 3),
    close_offers(seed, 18, 16, 2, 100),
    close_offers(seed, 18, 30, 3, 2),
    random_offers(seed, 70, 5, 20),
  ] {
    offers = in_choices(unmarked, 1 + Int(seed % 3))
    expect most_cents(offers) == most_by_brute_force(offers)
  }
}

type Small = Int where 1 <= it <= 5

test "it isn't a cent out, at the lowest prices or the highest" (bids: [(Small, [Small; 2])]) {
  base = each(0, 100_000_000_000 - 5)
  offers = bids.first_items(10).map(((cents, items)) => offer(1, base + cents, items))
  expect most_cents(offers) == most_by_brute_force(offers)
}

test "sets that one offer links, and a long ring of equal offers, are no trouble" {
  expect most_cents(linked_sets(1, 17)) == 37_004
  expect most_cents(List.filled_by(99, at => offer(at, 1_000, [at, (at + 1) % 99]))) == 49_000
}
