// Finds the bids in a tangle that pay the most, by branching as `branching` does, but with the much
// closer bounds that come of letting any share of a bid be accepted (the linear relaxation).
//
// Each branch takes far longer, so it comes after the sweeps. Choices call for it: when many offers
// at much the same price are in choices, the other searches can't rule out the countless near
// misses.
import bitset { BitSet }
import ./packing { Finding, Packing }
import ./rivalry { competing_group, rivals_of }
import ./simplex { Group }
import ./tangles { Bid, Tangle }

// Worths are rounded up to one of these, which adds well under a cent in all.
const parts_per_cent = 1_024

// Improves what's been found, and marks it as sure if the search ends within `steps`.
pub fn improve(tangle: Tangle, steps: Int, edit found: Finding) {
  var unit = 0
  for bid in tangle.bids { unit = unit.gcd(bid.cents) }
  rivals = rivals_of(tangle.bids)
  groups = groups_of(tangle, rivals)
  every_bid = BitSet.new().complement(tangle.bids.size)
  max_count = most_that_fit(every_bid, groups)
  var search = Search { bids: tangle.bids, rivals, groups, unit, max_count, steps_left: steps }
  if search.explore(every_bid, 0, edit found.best) { found.mark_sure() }
}

// For each stake, its bids and more of the others, such that every two compete.
fn groups_of(tangle: Tangle, rivals: [BitSet]) -> List<BitSet> {
  var groups = List.filled(tangle.stake_count, BitSet.new())
  for at, bid in tangle.bids {
    for stake in bid.stakes { groups[stake].add(at) }
  }

  for edit group in groups {
    var candidates = group.complement(rivals.size)
    for at in group.iter() { candidates.retain_all(rivals[at]) }
    group.add_all(BitSet.of(competing_group(rivals, candidates)))
  }

  groups
}

// No combination has more bids than this. Unless they're held to it, shares would sell 31 items as
// 15 and a half pairs, in nearly every branch.
fn most_that_fit(every_bid: BitSet, all_groups: [BitSet]) -> Int {
  (ones, groups) = (List.filled(every_bid.count(), 1), groups_within(all_groups, every_bid))
  (most, _) = bound(ones, every_bid, groups, simplex.solve(ones, groups).worths)
  most / parts_per_cent
}

// Its sets hold indexes into `bids`, and `chosen` holds positions. Every bid pays a multiple of
// `unit` cents, and so does every combination.
data Search {
  bids: List<Bid>,
  rivals: List<BitSet>,
  groups: List<BitSet>,
  unit: Int,
  max_count: Int,
  steps_left: Int,
  chosen: List<Size> = [],
}

// Tries every way of adding open bids to the chosen ones, which pay `cents`, unless it couldn't
// beat `best`. Returns false if it ran out of steps.
// allow(may-not-terminate): each call has fewer open bids, and `planning` limits how many
fn Search.explore(edit self, take open: BitSet, cents: Int, edit best: Packing) -> Bool {
  if @steps_left <= 0 { return false }
  var groups = groups_within(@groups, open)
  groups.push(Group { bids: copy open, room: @max_count - @chosen.size })
  prices = @bids.map(bid => bid.cents)
  optimum = simplex.solve(prices, groups)
  @steps_left -= optimum.steps + @groups.size * @bids.size

  // Taking the bids with the largest shares first often makes a good combination.
  shares = optimum.shares
  var rounded = Packing { positions: @chosen, cents }
  rounded.top_up(@bids, open.list().sorted_by(at => -shares[at]))
  if rounded.cents > best.cents { best = rounded }

  (most, losses) = bound(prices, open, groups, optimum.worths)
  spare = most - (best.cents + @unit - cents) * parts_per_cent
  if spare < 0 { return true }
  for at in open.list() {
    if losses[at] > spare { open.remove(at) }
  }

  // A bid that's half accepted and has many rivals makes the most difference to both branches.
  at = open.list()
      .max_by(at => shares[at] * (1.0 - shares[at]) * F64(@rivals[at].count_shared(open)))
    else return true
  open.remove(at)
  var compatible = copy open
  compatible.remove_all(@rivals[at])
  @chosen.push(@bids[at].position)
  if not @explore(compatible, cents + @bids[at].cents, edit best) { return false }
  _ = @chosen.pop()
  @explore(open, cents, edit best)
}

// Returns the open part of each group, with none twice.
fn groups_within(groups: [BitSet], open: BitSet) -> List<Group> {
  var seen = Set<List<u64>>(), parts = List<Group>()
  for group in groups {
    var part = copy group
    part.retain_all(open)
    if not part.is_empty() and seen.add(part.key()) { parts.push(Group { bids: part }) }
  }

  parts
}

// Returns the most that the open bids could pay together, and for each bid how much less that is
// if it's one of them, in parts of a cent.
//
// A combination fits in each group's room. So it pays at most what all the room is worth, plus what
// any bid pays beyond the worth of the room that it takes. That's so of any worths from 0 up, and
// it's worked out in integers, so a slip in the floats can only slow the search.
fn bound(prices: [Int], open: BitSet, groups: [Group], worths: [F64]) -> (Int, List<Int>) {
  var losses = prices.map(price => -price * parts_per_cent), most = 0

  // No group is worth more than any bid pays.
  highest = -(losses.min() else panic("a tangle has bids"))
  for index, group in groups {
    worth = (worths[index] * F64(parts_per_cent)).ceil().to_int_clamped(0, highest)
    most += worth * group.room
    for at in group.bids.iter() { losses[at] += worth }
  }

  (most + open.list().sum(at => max(-losses[at], 0)), losses)
}
