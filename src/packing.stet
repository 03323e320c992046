// Finds the bids in a tangle that pay the most without sharing an item.
//
// That's weighted set packing, which no known method does quickly for every input.
import bitset { BitSet }
import ./branching
import ./picking
import ./relaxing
import ./sweeping { Sweeper }
import ./tangles { Bid, Tangle }

const first_width = 8
const branching_steps_per_bid = 4  // For each draft of a sweep, which takes much longer.

// No combination pays more than `ceiling`, so this one is the best if that equals `cents`.
pub data Packing { positions: List<Size>, cents: Int, ceiling: Int }

// Sweeps with more and more drafts, up to `max_width`, until it's sure. Each sweep gives the next
// an amount to beat, which rules out most drafts early. Large bundles leave a sweep unsure even of
// a few dozen bids, so branching gets a turn after each one. If all of that leaves it unsure, it
// spends up to `relaxing_steps` on one more search, and then sees that `picking` does no better.
pub fn pack(tangle: Tangle, max_width: Size, relaxing_steps: Int = 0) -> Packing {
  sweeper = Sweeper.new(tangle)
  by_price = tangle.bids.sorted_by(bid => -bid.cents)
  var best = Packing { positions: [], cents: 0, ceiling: sweeper.total_worth() }
  var width = min(first_width, max_width)
  loop {
    sweeper.improve(width, edit best)
    if best.cents < best.ceiling {
      branching.improve(tangle, width * tangle.bids.size * branching_steps_per_bid, edit best)
    }

    // A narrow sweep can leave items unsold for the sake of a draft that it later drops.
    best.top_up(by_price)
    if best.cents == best.ceiling { return best }
    if width == max_width { break }
    width = min(width * 8, max_width)
  }

  relaxing.improve(tangle, relaxing_steps, edit best)
  best.top_up(by_price)
  picking.improve(tangle, edit best)
  best
}

// Goes down all of a tangle's bids in this order, and adds each that fits.
pub fn Packing.top_up(edit self, bids: [Bid]) {
  chosen = BitSet.of(@positions)
  var taken = BitSet.of(bids.filter(bid => chosen.has(bid.position)).flat_map(bid => bid.items))
  for bid in bids {
    if bid.items.any(item => taken.has(item)) { continue }
    for item in bid.items { taken.add(item) }
    @positions.push(bid.position)
    @cents += bid.cents
  }
}
