// What's for sale, which offers stand and which deals have closed. Other modules can change these
// only through the methods here. A method that fails may have made some of its edits, so discard
// the Market then.
import server/store
import ./refusal { Refusal }
import ./terms { Bundle, Name, Offer, OfferId, Party, Price }

const max_items = 1_000
const max_standing_offers = 20  // From each side of a chat.

pub type Market {
  pub readonly unsold: Set<Name> = Set(),
  standing: Map<OfferId, Offer> = Map(),
  deals: List<Offer> = [],               // The offers that were accepted, in order.
  last_numbers: Map<Name, Int> = Map(),  // The number of the latest offer in each buyer's chat.
}
  // **No item is in two deals.**
  // allow(slow-guard): the deals hold no more than `max_items` items between them.
  claim every later in 0..@deals.size {
    every earlier in 0..later {
      every item in @deals[earlier].items { not @deals[later].items.has(item) }
    }
  }
  claim every deal in @deals {
    every item in deal.items { not @unsold.has(item) }
  }
  // **A deal is final.**
  claim every method {
    @deals.size >= old @deals.size and @deals[..old @deals.size] == old @deals
  }
  claim every id, offer in @standing { offer.id == id and is_used(@last_numbers, id) }
  // A standing offer can always be honored.
  claim every _, offer in @standing {
    every item in offer.items { @unsold.has(item) }
  }
  // **An id names one exact offer.** Its terms never change, and once it has ended, nothing stands
  // under that id again.
  claim every method {
    every id: OfferId {
      if is_used(old @last_numbers, id) {
        is_used(@last_numbers, id)
          and (not @standing.has(id) or @standing.get(id) == (old @standing).get(id))
      }
    }
  }

pub Market is store.Row

fn is_used(last_numbers: Map<Name, Int>, id: OfferId) -> Bool {
  id.number <= (last_numbers.get(id.buyer) else 0)
}

pub fn Market.new() -> Market { Market {} }

pub fn Market.stock(edit self, item: Name) {
  claim identical(self, Market { ..old self, unsold: @unsold })

  sold = @deals.flat_map(deal => deal.items)
  if @unsold.has(item) or sold.has(item) { fail Refusal.item_exists(item) }
  if @unsold.size + sold.size >= max_items { fail Refusal.too_many_items }
  @unsold.add(item)
}

// ## Looking

// Returns the standing offers that this party may see, oldest first.
pub fn Market.offers_for(self, party: Party) -> List<Offer> {
  claim if party is :buyer(buyer) {
    every offer in result { offer.id.buyer == buyer }
  }

  @standing.values().filter(offer => party.is_in_chat(offer.id.buyer))
}

pub fn Market.deals_for(self, party: Party) -> List<Offer> {
  claim if party is :buyer(buyer) {
    every deal in result { deal.id.buyer == buyer }
  }

  @deals.filter(deal => party.is_in_chat(deal.id.buyer))
}

// An offer in another buyer's chat is refused just as if it didn't exist.
pub fn Market.find(self, party: Party, id: OfferId) -> Offer {
  claim succeeds == (@standing.has(id) and (party is :seller or party == :buyer(id.buyer)))
  claim if succeeds { @standing.get(id) == result } else { fails Refusal.no_offer(_) }

  if not party.is_in_chat(id.buyer) { fail Refusal.no_offer(id) }
  @standing.get(id) else fail Refusal.no_offer(id)
}

// ## Haggling

// Makes an offer in that buyer's chat.
pub fn Market.propose(edit self, party: Party, buyer: Name, price: Price, items: Bundle) -> Offer {
  // Nobody can make an offer in someone else's name.
  claim if succeeds {
    result.id.buyer == buyer
      and result.price == price
      and result.items == items
      and party == if result.by is :seller { Party.seller } else { Party.buyer(buyer) }
  }

  claim if succeeds {
    not is_used(old @last_numbers, result.id) and @standing.get(result.id) == result
  }

  claim if succeeds {
    every id: OfferId {
      id == result.id or @standing.get(id) == (old @standing).get(id)
    }
  }

  claim @deals == old @deals

  if not party.is_in_chat(buyer) { fail Refusal.no_buyer(buyer) }
  for item in items {
    if not @unsold.has(item) { fail Refusal.not_for_sale(item) }
  }

  by = party.side()
  if @standing.count((id, offer) => id.buyer == buyer and offer.by == by) >= max_standing_offers {
    fail Refusal.too_many_offers
  }

  id = OfferId { buyer, number: (@last_numbers.get(buyer) else 0) + 1 }
  offer = Offer { id, by, price, items }
  @last_numbers[buyer] = id.number
  @standing[id] = offer
  offer
}

// Ends one of the party's own offers.
pub fn Market.withdraw(edit self, party: Party, id: OfferId) {
  claim succeeds == ((old @standing).get(id) is some(offer) and is_maker(party, offer))
  claim if succeeds { is_without(@standing, old @standing, id) }
  claim identical(self, Market { ..old self, standing: @standing })

  if @find(party, id).by != party.side() { fail Refusal.their_offer(id) }
  @standing.retain((other, _) => other != id)
}

// Ends an offer that was made to the party, and returns it.
pub fn Market.decline(edit self, party: Party, id: OfferId) -> Offer {
  claim succeeds == ((old @standing).get(id) is some(offer) and is_receiver(party, offer))
  claim if succeeds { is_without(@standing, old @standing, id) }
  claim identical(self, Market { ..old self, standing: @standing })

  offer = @find(party, id)
  if offer.by == party.side() { fail Refusal.own_offer(id) }
  @standing.retain((other, _) => other != id)
  offer
}

// A deal, and the offers that it made impossible.
pub data Closing { deal: Offer, lapsed: List<Offer> }

pub fn Market.accept(edit self, party: Party, id: OfferId) -> Closing {
  // **Acceptance.** It works exactly when the offer stands and was made to this party, and the deal
  // is that very offer.
  claim succeeds == ((old @standing).get(id) is some(offer) and is_receiver(party, offer))
  claim if succeeds {
    (old @standing).get(id) == result.deal and @deals == old @deals + [result.deal]
  }

  claim if fails { identical(self, old self) }

  // Just its items are sold.
  claim if succeeds {
    every item: Name {
      @unsold.has(item) == ((old @unsold).has(item) and not result.deal.items.has(item))
    }
  }

  // **Lapses.** An offer goes on standing unless it has one of those items, and each one that
  // doesn't is reported.
  claim if succeeds {
    every other, offer in old @standing {
      is_impossible = any item in offer.items { result.deal.items.has(item) }
      @standing.has(other) != is_impossible
        and result.lapsed.has(offer) == (is_impossible and other != id)
    }
  }

  claim every other, _ in @standing { (old @standing).has(other) }

  deal = @find(party, id)
  if deal.by == party.side() { fail Refusal.own_offer(id) }

  lapsed = @standing.values().filter(offer => offer.id != id and offer.overlaps(deal))
  @standing.retain((_, offer) => not offer.overlaps(deal))
  @unsold.retain(item => not deal.items.has(item))
  @deals.push(deal)
  Closing { deal, lapsed }
}

// ## Terms for the claims

spec fn is_maker(party: Party, offer: Offer) -> Bool {
  if offer.by is :seller { party is :seller } else { party == :buyer(offer.id.buyer) }
}

spec fn is_receiver(party: Party, offer: Offer) -> Bool {
  if offer.by is :buyer { party is :seller } else { party == :buyer(offer.id.buyer) }
}

spec fn is_without(after: Map<OfferId, Offer>, before: Map<OfferId, Offer>, id: OfferId) -> Bool {
  not after.has(id)
    and every other: OfferId { other == id or after.get(other) == before.get(other) }
}
