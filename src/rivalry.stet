// Works out which bids compete, for the searches that try each bid in and out.
import bitset { BitSet }
import ./tangles { Bid }

// For each bid, the other bids that share a stake with it.
pub fn rivals_of(bids: [Bid]) -> List<BitSet> {
  stakes = bids.map(bid => BitSet.of(bid.stakes))
  var rivals = List.filled(bids.size, BitSet.new())
  for at, own in stakes {
    for other_at, other in stakes {
      if other_at != at and own.has_any(other) { rivals[at].add(other_at) }
    }
  }

  rivals
}

// Returns the first of these bids, and more of them such that every two compete.
pub fn competing_group(rivals: [BitSet], take candidates: BitSet) -> List<Size> {
  var group = List<Size>()
  while candidates.first_from(0) is some(at) {
    group.push(at)
    candidates.retain_all(rivals[at])
  }

  group
}
