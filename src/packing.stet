// What the searches of a tangle find, and each hands on to the next.
import bitset { BitSet }
import ./tangles { Bid }

// Bids that share no stake, and what they pay.
pub data Packing { positions: List<Size> = [], cents: Int = 0 }

pub fn Packing.plus(self, positions: [Size], cents: Int) -> Packing {
  Packing { positions: @positions + positions, cents: @cents + cents }
}

// Goes down the bids at these indexes, and adds each that fits. `bids` is all of the tangle's.
pub fn Packing.top_up(edit self, bids: [Bid], order: [Size]) {
  chosen = BitSet.of(@positions)
  var taken = BitSet.new()
  for bid in bids {
    if not chosen.has(bid.position) { continue }
    for stake in bid.stakes { taken.add(stake) }
  }

  for at in order {
    bid = bids[at]
    if bid.stakes.any(stake => taken.has(stake)) { continue }
    for stake in bid.stakes { taken.add(stake) }
    @positions.push(bid.position)
    @cents += bid.cents
  }
}

// The best packing so far. No packing pays more than `ceiling`.
pub data Finding { best: Packing = Packing {}, ceiling: Int }

// Whether no packing could pay more than the best so far.
pub fn Finding.is_sure(self) -> Bool { @best.cents == @ceiling }

// A search calls this once it has ruled out every better packing.
pub fn Finding.mark_sure(edit self) { @ceiling = @best.cents }
