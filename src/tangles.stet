// Splits offers into groups that don't compete with each other, so each can be searched by itself.
import ./terms { ChoiceId, Name, Offer }

// Something that only one deal can have. The rest of the search takes each one for an item.
type Stake = item(Name) | choice(ChoiceId)

fn stakes_of(offer: Offer) -> List<Stake> {
  var stakes = offer.items.map(item => Stake.item(item))
  if offer.choice_id() is some(choice) { stakes.push(:choice(choice)) }
  stakes
}

// An offer as the search sees it.
pub data Bid {
  position: Size,  // Where the offer is in the list that was split.
  cents: Int,
  items: List<Size>,  // The tangle's numbers for its items, in order.
  bundle_size: Size,  // How many of those are real items, and not its choice.
}

// Bids that are linked by the items that they share. Items are numbered breadth first, so those in
// one bundle tend to be close together.
pub data Tangle { item_count: Size, bids: List<Bid>, has_choice: Bool }

// Returns the indexes of its bids, from the lowest key to the highest. Ties keep their order.
pub fn Tangle.order_by(self, key: fn(Bid) -> Int) -> List<Size> {
  List.filled_by(@bids.size, at => Size(at)).sorted_by(at => key(@bids[at]))
}

pub fn split(offers: [Offer]) -> List<Tangle> {
  var bidders = Map<Stake, List<Size>>()
  for position, offer in offers {
    for item in stakes_of(offer) { bidders.get_or_insert(item, []).push(position) }
  }

  var is_placed = List.filled(offers.size, false), tangles = List<Tangle>()
  for position, offer in offers {
    if not is_placed[position] {
      tangles.push(gather(offers, bidders, :item(offer.items[0]), edit is_placed))
    }
  }

  tangles
}

// Returns the tangle that has this item.
fn gather(
  offers: [Offer],
  bidders: Map<Stake, List<Size>>,
  first: Stake,
  edit is_placed: List<Bool>,
) -> Tangle {
  var items: List<Stake> = [first], numbers = Map<Stake, Size>(), bids = List<Bid>(), next = 0
  numbers[first] = 0
  while next < items.size {
    for position in bidders.get(items[next]) else panic("each item came from an offer") {
      if replace(edit is_placed[position], true) { continue }

      offer = offers[position]
      var bid = Bid { position, cents: offer.price.units, items: [], bundle_size: offer.items.size }
      for item in stakes_of(offer) {
        // A choice of one bid rules nothing out, and would only use up the search's budget.
        if item is :choice(_) and bidders.get(item)?.size == 1 { continue }

        number = numbers.get_or_insert(item, items.size)
        if number == items.size { items.push(item) }
        bid.items.push(number)
      }

      bid.items.sort()
      bids.push(bid)
    }

    next += 1
  }

  Tangle { item_count: items.size, bids, has_choice: items.any(item => item is :choice(_)) }
}

// Returns a worth in cents for each item, such that no bid pays more than its items are worth. So
// no combination can bring in more than the worth of the items that it uses. Any such worths make
// the search right, and lower ones make it quicker.
pub fn Tangle.appraise(self) -> List<Int> {
  var worths =
    @estimate_worths().map(worth => worth.floor().to_int() else panic("a worth is finite"))
  for bid in @bids {
    shortfall = bid.cents - bid.items.sum(item => worths[item])
    if shortfall > 0 { worths[bid.items[0]] += shortfall }
  }

  worths
}

const rounds = 400

// Holds a mock auction (subgradient descent on the Lagrangian dual). In each round, every bid that
// pays more than its items' prices asks for them. An item's price rises if several ask and falls if
// none does, by steps that shrink.
fn Tangle.estimate_worths(self) -> List<F64> {
  var prices = List.filled(@item_count, 0.0)
  for bid in @bids {
    for item in bid.items {
      prices[item] = max(prices[item], F64(bid.cents) / F64(bid.items.size))
    }
  }

  var best_prices = copy prices, lowest_bound = F64.infinity(), pace = 0.3
  for _ in 0..rounds {
    var bound = prices.sum(), excess_demand = List.filled(@item_count, -1.0)
    for bid in @bids {
      surplus = F64(bid.cents) - bid.items.sum(item => prices[item])
      if surplus <= 0.0 { continue }
      bound += surplus
      for item in bid.items { excess_demand[item] += 1.0 }
    }

    if bound < lowest_bound {
      lowest_bound = bound
      best_prices = prices
    }

    step = pace * lowest_bound / max(excess_demand.sum(demand => demand * demand), 1.0)
    for item, demand in excess_demand { prices[item] = max(prices[item] + step * demand, 0.0) }
    pace *= 0.98
  }

  best_prices
}
