import ./samples {
  SmallBid, close_offers, in_choices, most_by_brute_force, random_offers, small_offers,
}
import ./tangles
import ./terms { Offer }
import ./trials { Trial, search_all }

fn relax(offers: [Offer], steps: Int) -> Trial {
  search_all(offers, (tangle, found) => improve(tangle, steps, edit found))
}

// The last kind has more bids than fit in one word of bits.
test "with enough steps it finds the best, and with fewer it's only sure if it has" (seed: u64) {
  for unmarked in [
    random_offers(seed, 14, 9, 4),
    close_offers(seed, 20, 6, 1, 2),
    close_offers(seed, 24, 30, 3, 1),
    close_offers(seed, 24, 30, 3, 3),
    random_offers(seed, 70, 5, 20),
  ] {
    offers = in_choices(unmarked, 1 + Int(seed % 4))
    most = most_by_brute_force(offers)
    expect relax(offers, 1_000_000_000).is_sure_of(most)
    for steps in [1, 10_000, 30_000] {
      trial = relax(offers, steps)
      expect trial.cents == most or not trial.is_sure()
    }
  }
}

test "it isn't a cent out, at the lowest prices or the highest" (bids: [SmallBid]) {
  offers = in_choices(small_offers(bids, each(0, 100_000_000_000 - 5)), 2)
  expect relax(offers, 1_000_000_000).is_sure_of(most_by_brute_force(offers))
}

test "the bound holds whatever worths the floats come to" (seed: u64, worths: [F64; 20]) {
  offers = in_choices(random_offers(seed, 10, 9, 4), 2)
  for tangle in tangles.split(offers) {
    every_bid = BitSet.new().complement(tangle.bids.size)
    competing = groups_of(tangle, rivals_of(tangle.bids))
    var groups = groups_within(competing, every_bid)
    groups.push(Group { bids: copy every_bid, room: most_that_fit(every_bid, competing) })
    (most, _) = bound(tangle.bids.map(bid => bid.cents), every_bid, groups, worths)
    expect most
      >= most_by_brute_force(tangle.bids.map(bid => offers[bid.position])) * parts_per_cent
  }
}
