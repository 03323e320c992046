import ./samples {
  SmallBid, close_offers, in_choices, linked_sets, most_by_brute_force, offer, random_offers,
  small_offers,
}
import ./trials { search_all }

// The sparse kinds fall into parts, and the last has more bids than fit in one word of bits.
test "it finds what trying every combination does" (seed: u64) {
  for unmarked in [
    random_offers(seed, 14, 9, 4),
    linked_sets(1 + Int(seed % 1_000_000), 3),
    close_offers(seed, 18, 16, 2, 100),
    close_offers(seed, 18, 30, 3, 2),
    random_offers(seed, 70, 5, 20),
  ] {
    offers = in_choices(unmarked, 1 + Int(seed % 3))
    expect search_all(offers, finish).is_sure_of(most_by_brute_force(offers))
  }
}

test "it isn't a cent out, at the lowest prices or the highest" (bids: [SmallBid]) {
  offers = small_offers(bids, each(0, 100_000_000_000 - 5))
  expect search_all(offers, finish).is_sure_of(most_by_brute_force(offers))
}

test "sets that one offer links, and a long ring of equal offers, are no trouble" {
  expect search_all(linked_sets(1, 17), finish).is_sure_of(37_004)
  ring = List.filled_by(99, at => offer(at, 1_000, [at, (at + 1) % 99]))
  expect search_all(ring, finish).is_sure_of(49_000)
}
