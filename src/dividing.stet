// Finds the bids in a small tangle that pay the most, and never gives up.
//
// It tries each bid in and out as `branching` does, but its bounds are closer, and it divides
// what's left into parts wherever it can. That makes each branch slower, and there are far fewer of
// them in the tangles that defeat the other searches, where each bid has only a few rivals.
import bitset { BitSet }
import ./packing { Finding, Packing }
import ./rivalry { rivals_of }
import ./tangles { Bid, Tangle }

// The work can double with every few bids. With this many, the hardest tangles take seconds.
pub const max_bids = 99

// Finds the best there is, and marks it as sure.
pub fn finish(tangle: Tangle, edit found: Finding) {
  require tangle.bids.size <= max_bids

  search = Search { bids: tangle.bids, rivals: rivals_of(tangle.bids) }
  search.explore(BitSet.new().complement(tangle.bids.size), Packing {}, edit found.best)
  found.mark_sure()
}

// Its sets hold indexes into `bids`.
data Search { bids: List<Bid>, rivals: List<BitSet> }

// Tries every way of adding open bids to the chosen ones, unless it couldn't beat `best`.
// allow(may-not-terminate): each call has fewer open bids, and there are at most `max_bids`
fn Search.explore(self, take open: BitSet, chosen: Packing, edit best: Packing) {
  if chosen.cents > best.cents { best = copy chosen }
  @drop_needless(edit open)
  if not @could_pay_over(copy open, best.cents - chosen.cents) { return }

  // Parts that don't compete are searched one after the other, so their work adds up where it would
  // otherwise multiply.
  var part = @linked_part(open), rest = copy open
  rest.remove_all(part)
  if not rest.is_empty() {
    if part.count() > rest.count() { swap(edit part, edit rest) }
    var of_part = Packing {}
    @explore(part, Packing {}, edit of_part)
    return @explore(rest, chosen.plus(of_part.positions, of_part.cents), edit best)
  }

  // The bid with the most rivals rules out the most, and is the likeliest to hold parts together.
  at = open.list().max_by(at => @rivals[at].count_shared(open)) else return
  open.remove(at)
  var compatible = copy open
  compatible.remove_all(@rivals[at])
  @explore(compatible, chosen.plus([@bids[at].position], @bids[at].cents), edit best)
  @explore(open, chosen, edit best)
}

// Drops each bid that could always give way to a rival, which pays as much and rules out no more.
fn Search.drop_needless(self, edit open: BitSet) {
  var near = BitSet.new()
  for at in open.list() {
    if not open.has(at) { continue }
    near.clear()
    near.add_all(@rivals[at])
    near.retain_all(open)
    count = near.count()
    for other in near.iter() {
      if @bids[other].cents <= @bids[at].cents and @rivals[other].count_shared(near) == count - 1 {
        open.remove(other)
      }
    }
  }
}

// Returns false only if no combination of the open bids pays more than `cents`.
//
// Each round takes the same amount off a group of bids that all compete, until none has anything
// left. A combination has at most one of each group, so it loses at most that amount. Starting with
// the bids that have the fewest rivals leaves the fewest to make a group by themselves.
fn Search.could_pay_over(self, take open: BitSet, cents: Int) -> Bool {
  var cents_left = @bids.map(bid => bid.cents), most = 0
  var candidates = BitSet.new(), group = List<Size>()
  while most <= cents {
    group.clear()
    candidates.add_all(open)
    while @least_contested(candidates, open) is some(at) {
      group.push(at)
      candidates.retain_all(@rivals[at])
    }

    amount = cents_left[group.min_by(at => cents_left[at]) else return false]
    most += amount
    for at in group {
      cents_left[at] -= amount
      if cents_left[at] == 0 { open.remove(at) }
    }
  }

  true
}

// Returns the candidate with the fewest open rivals.
fn Search.least_contested(self, candidates: BitSet, open: BitSet) -> Size? {
  var least: Size? = none, fewest = Int.max_value()
  for at in candidates.iter() {
    count = @rivals[at].count_shared(open)
    if count < fewest {
      least = at
      fewest = count
    }
  }

  least
}

// Returns the first open bid, and all that a chain of open rivals links to it.
fn Search.linked_part(self, open: BitSet) -> BitSet {
  var part = BitSet.new(), reached = BitSet.of([open.first_from(0) else return part])
  while reached.first_from(0) is some(at) {
    part.add(at)
    reached.add_all(@rivals[at])
    reached.retain_all(open)
    reached.remove_all(part)
  }

  part
}
