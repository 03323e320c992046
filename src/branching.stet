// Finds the bids in a tangle that pay the most, by trying each bid in and out (branch and bound).
//
// It only looks at which bids compete, so large bundles don't slow it as they do a sweep. But it
// can't cope with many bids, as a sweep can.
import bitset { BitSet }
import ./packing { Finding, Packing }
import ./rivalry { competing_group, rivals_of }
import ./tangles { Bid, Tangle }

// Improves what's been found, and marks it as sure if the search ends within `steps`.
pub fn improve(tangle: Tangle, steps: Int, edit found: Finding) {
  // Putting the bids with the most rivals last has them tried first, which rules out the most.
  counts = rivals_of(tangle.bids).map(rivals => rivals.count())
  order = List.filled_by(tangle.bids.size, at => Size(at)).sorted_by(at => counts[at])
  bids = order.map(at => tangle.bids[at])

  var search = Search { bids, rivals: rivals_of(bids), steps_left: steps }
  if search.explore(BitSet.of(order), 0, edit found.best) { found.mark_sure() }
}

// Its sets hold indexes into `bids`, and `chosen` holds positions.
data Search { bids: List<Bid>, rivals: List<BitSet>, steps_left: Int, chosen: List<Size> = [] }

// Tries every way of adding open bids to the chosen ones, which pay `cents`, unless it couldn't
// beat `best`. Returns false if it ran out of steps.
// allow(may-not-terminate): each call has fewer open bids, and `planning` limits how many
fn Search.explore(edit self, take open: BitSet, cents: Int, edit best: Packing) -> Bool {
  if cents > best.cents { best = Packing { positions: @chosen, cents } }

  ranking = @rank(open)
  for (at, most) in reverse ranking {
    if cents + most <= best.cents { break }
    if @steps_left <= 0 { return false }

    open.remove(at)
    var compatible = copy open
    compatible.remove_all(@rivals[at])
    @chosen.push(@bids[at].position)
    if not @explore(compatible, cents + @bids[at].cents, edit best) { return false }
    _ = @chosen.pop()
  }

  true
}

// Lists the open bids, each with the most that it and those before it could pay together.
//
// Each round takes the same amount off a group of bids that all compete. A combination has at most
// one of them, so it loses at most that amount. A bid is listed once it has nothing left.
fn Search.rank(edit self, open: BitSet) -> List<(Size, Int)> {
  var cents_left = @bids.map(bid => bid.cents), unlisted = copy open, most = 0
  var ranking = List<(Size, Int)>()
  loop {
    group = competing_group(@rivals, copy unlisted)
    amount = group.map(at => cents_left[at]).min() else return ranking
    @steps_left -= group.size
    most += amount
    for at in group {
      cents_left[at] -= amount
      if cents_left[at] > 0 { continue }
      unlisted.remove(at)
      ranking.push((at, most))
    }
  }
}
