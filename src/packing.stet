// What the searches of a tangle find, and each hands on to the next.
import bitset { BitSet }
import ./tangles { Bid }

// No combination pays more than `ceiling`, so this one is the best if that equals `cents`.
pub data Packing { positions: List<Size>, cents: Int, ceiling: Int }

// Goes down all of a tangle's bids in this order, and adds each that fits.
pub fn Packing.top_up(edit self, bids: [Bid]) {
  chosen = BitSet.of(@positions)
  var taken = BitSet.of(bids.filter(bid => chosen.has(bid.position)).flat_map(bid => bid.items))
  for bid in bids {
    if bid.items.any(item => taken.has(item)) { continue }
    for item in bid.items { taken.add(item) }
    @positions.push(bid.position)
    @cents += bid.cents
  }
}
