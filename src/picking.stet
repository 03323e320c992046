// Does what the seller could do by hand, so that a search that gives up never does worse.
import ./packing { Packing }
import ./tangles { Tangle }

// Leaves `best` paying at least as much as going down the bids by price, or by price per item, and
// taking each that fits. No bid then pays more than those in `best` that it competes with.
pub fn improve(tangle: Tangle, edit best: Packing) {
  bids = tangle.bids

  // Ties go to the offer that's listed first, as the sorts are stable.
  listed = tangle.order_by(bid => bid.position)
  by_price = listed.sorted_by(at => -bids[at].cents)
  var by_price_per_item = listed
  by_price_per_item.sort_with(
    (a, b) => bids[a].cents * bids[b].bundle_size > bids[b].cents * bids[a].bundle_size
  )

  swap_in(tangle, by_price, edit best)
  for order in [by_price, by_price_per_item] {
    var picked = Packing {}
    picked.top_up(bids, order)
    swap_in(tangle, by_price, edit picked)
    if picked.cents > best.cents { best = picked }
  }
}

// Adds any bid that pays more than the chosen ones that it competes with, and drops those, until
// there's no such bid. `order` has the index of every bid.
fn swap_in(tangle: Tangle, order: [Size], edit packing: Packing) {
  bids = tangle.bids

  // For each stake, the index of the chosen bid that has it.
  var holders = List<Size?>.filled(tangle.stake_count, none)
  chosen = Set.of(packing.positions)
  for at, bid in bids {
    if not chosen.has(bid.position) { continue }
    for stake in bid.stakes { holders[stake] = at }
  }

  var rivals = List<Size>()
  loop {
    cents_before = packing.cents
    for at in order {
      bid = bids[at]
      rivals.clear()
      for stake in bid.stakes {
        if holders[stake] is some(holder) { rivals.push_unique(holder) }
      }

      gain = bid.cents - rivals.sum(rival => bids[rival].cents)
      if gain <= 0 { continue }
      for rival in rivals {
        for stake in bids[rival].stakes { holders[stake] = none }
      }

      for stake in bid.stakes { holders[stake] = at }
      packing.cents += gain
    }

    if packing.cents == cents_before { break }
  }

  packing.positions = Set.of(holders.filter_map(holder => holder)).map(at => bids[at].position)
}
