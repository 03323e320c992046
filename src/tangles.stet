// Splits offers into groups that don't compete with each other, so each can be searched by itself.
import ./terms { ChoiceId, Name, Offer }

// Something that only one deal can have. To the searches, an item and a choice are alike.
type Stake = item(Name) | choice(ChoiceId)

fn stakes_of(offer: Offer) -> List<Stake> {
  var stakes = offer.items.map(item => Stake.item(item))
  if offer.choice_id() is some(choice) { stakes.push(:choice(choice)) }
  stakes
}

// An offer as the search sees it.
pub data Bid {
  position: Size,  // Where the offer is in the list that was split.
  cents: Int,
  stakes: List<Size>,  // The tangle's numbers for its stakes, in order.
  bundle_size: Size,   // How many items the offer is for, which gives its price per item.
}

// Bids that are linked by the stakes that they share. Stakes are numbered breadth first, so those
// of one bid tend to be close together.
pub data Tangle { stake_count: Size, bids: List<Bid>, has_choice: Bool }

// Returns the indexes of its bids, from the lowest key to the highest. Ties keep their order.
pub fn Tangle.order_by(self, key: fn(Bid) -> Int) -> List<Size> {
  List.filled_by(@bids.size, at => Size(at)).sorted_by(at => key(@bids[at]))
}

pub fn split(offers: [Offer]) -> List<Tangle> {
  var bidders = Map<Stake, List<Size>>()
  for position, offer in offers {
    for stake in stakes_of(offer) { bidders.get_or_insert(stake, []).push(position) }
  }

  var is_placed = List.filled(offers.size, false), tangles = List<Tangle>()
  for position, offer in offers {
    if not is_placed[position] {
      tangles.push(gather(offers, bidders, :item(offer.items[0]), edit is_placed))
    }
  }

  tangles
}

// Returns the tangle that has this stake.
fn gather(
  offers: [Offer],
  bidders: Map<Stake, List<Size>>,
  first: Stake,
  edit is_placed: List<Bool>,
) -> Tangle {
  var stakes: List<Stake> = [first], numbers = Map<Stake, Size>(), bids = List<Bid>(), next = 0
  numbers[first] = 0
  while next < stakes.size {
    for position in bidders.get(stakes[next]) else panic("each stake came from an offer") {
      if replace(edit is_placed[position], true) { continue }

      offer = offers[position]
      var bid = Bid {
        position,
        cents: offer.price.units,
        stakes: [],
        bundle_size: offer.items.size,
      }

      for stake in stakes_of(offer) {
        // A choice of one bid rules nothing out, and would only use up the search's budget.
        if stake is :choice(_) and bidders.get(stake)?.size == 1 { continue }

        number = numbers.get_or_insert(stake, stakes.size)
        if number == stakes.size { stakes.push(stake) }
        bid.stakes.push(number)
      }

      bid.stakes.sort()
      bids.push(bid)
    }

    next += 1
  }

  Tangle { stake_count: stakes.size, bids, has_choice: stakes.any(stake => stake is :choice(_)) }
}

// Returns a worth in cents for each stake, such that no bid pays more than its stakes are worth. So
// no combination can bring in more than the worth of the stakes that it uses. Any such worths make
// the search right, and lower ones make it quicker.
pub fn Tangle.appraise(self) -> List<Int> {
  var worths =
    @estimate_worths().map(worth => worth.floor().to_int() else panic("a worth is finite"))
  for bid in @bids {
    shortfall = bid.cents - bid.stakes.sum(stake => worths[stake])
    if shortfall > 0 { worths[bid.stakes[0]] += shortfall }
  }

  worths
}

const rounds = 400

// Holds a mock auction (subgradient descent on the Lagrangian dual). In each round, every bid that
// pays more than its stakes' prices asks for them. A stake's price rises if several ask and falls
// if none does, by steps that shrink.
fn Tangle.estimate_worths(self) -> List<F64> {
  var prices = List.filled(@stake_count, 0.0)
  for bid in @bids {
    for stake in bid.stakes {
      prices[stake] = max(prices[stake], F64(bid.cents) / F64(bid.stakes.size))
    }
  }

  var best_prices = copy prices, lowest_bound = F64.infinity(), pace = 0.3
  for _ in 0..rounds {
    var bound = prices.sum(), excess_demand = List.filled(@stake_count, -1.0)
    for bid in @bids {
      surplus = F64(bid.cents) - bid.stakes.sum(stake => prices[stake])
      if surplus <= 0.0 { continue }
      bound += surplus
      for stake in bid.stakes { excess_demand[stake] += 1.0 }
    }

    if bound < lowest_bound {
      lowest_bound = bound
      best_prices = prices
    }

    step = pace * lowest_bound / max(excess_demand.sum(demand => demand * demand), 1.0)
    for stake, demand in excess_demand { prices[stake] = max(prices[stake] + step * demand, 0.0) }
    pace *= 0.98
  }

  best_prices
}
