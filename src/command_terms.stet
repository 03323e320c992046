// The terms that the claims about commands are written in. None of this runs.
import ./chats { Chats }
import ./choices { last_choice }
import ./events { Ending, Event }
import ./market { Closing, Market, is_maker, is_receiver }
import ./protocol { Command }
import ./refusal { Refusal }
import ./state { State }
import ./terms {
  Bundle, ChoiceId, Name, Offer, OfferId, Party, Price, Proposal, Remark, Side, compete,
}

// ## Stocking

// What the command should leave under this name, which is none if the name is to be free.
pub spec fn description_after(command: Command, market: Market, item: Name) -> Remark? {
  match command {
    :stock(named, description) if named == item => description
    :unstock(named) if named == item => none
    else => market.description(item)
  }
}

// ## Making and ending offers

// Why an offer of these items, in this choice, would be refused.
pub spec fn objection(
  state: State,
  party: Party,
  buyer: Name,
  items: [Name],
  choice: Name?,
) -> Refusal? {
  if not (party.is_in_chat(buyer) and state.guests.has(buyer)) { return :no_buyer(buyer) }
  if not state.chats.has_room(buyer, party.side()) { return :too_many_messages }
  state.market.objection(party, buyer, items, choice)
}

pub spec fn has_terms(offer: Offer, buyer: Name, price: Price, items: Bundle) -> Bool {
  offer.id.buyer == buyer and offer.price == price and offer.items == items
}

// The choice that a new offer is given, whatever it replaces or crosses.
pub spec fn given_choice(chats: Chats, by: Side, proposal: Proposal) -> Name? {
  match proposal.answers {
    some(answered) => proposal.mark else answered.choice
    none => proposal.mark else last_choice(chats, proposal.buyer, by, proposal.items)
  }
}

// Whether a new offer is in the choice that it was given. Failing that, it takes the choice of the
// offer that it replaces, or else of the one that it crosses.
pub spec fn has_choice(offer: Offer, given: Name?, market: Market) -> Bool {
  if given is not none { return offer.choice == given }
  if every id: OfferId { choice_met(market, id, offer) is none } { return offer.choice is none }
  offer.choice is not none and any id: OfferId {
    choice_met(market, id, offer) == offer.choice
      and (market.offer(id)?.by == offer.by or every other: OfferId {
        market.offer(other)?.by != offer.by or choice_met(market, other, offer) is none
      })
  }
}

// The choice of the offer with this id, if the new one replaces or crosses it.
spec fn choice_met(market: Market, id: OfferId, new: Offer) -> Name? {
  earlier = try market.offer(id)
  if id.buyer == new.id.buyer and earlier.items == new.items { earlier.choice } else { none }
}

// Whether the command asks for an offer on these terms.
pub spec fn makes(command: Command, chats: Chats, market: Market, offer: Offer) -> Bool {
  match command {
    :offer(buyer, price, items, mark) => {
      has_terms(offer, buyer, price, items)
        and has_choice(offer, mark else last_choice(chats, buyer, offer.by, items), market)
    }
    :counter(id, price, items, mark) => {
      market.offer(id) is some(answered)
        and has_terms(offer, id.buyer, price, items else answered.items)
        and has_choice(offer, mark else answered.choice, market)
    }
    else => false
  }
}

pub spec fn replaces(party: Party, buyer: Name, items: Bundle, earlier: Offer) -> Bool {
  is_maker(party, earlier) and earlier.id.buyer == buyer and earlier.items == items
}

// Whether the command should end this standing offer.
pub spec fn ends(party: Party, command: Command, market: Market, offer: Offer) -> Bool {
  match command {
    :offer(buyer, _, items, _) => replaces(party, buyer, items, offer)
    :counter(id, _, items, _) => {
      (id == offer.id and is_receiver(party, offer))
        or (market.offer(id) is some(answered)
          and replaces(party, id.buyer, items else answered.items, offer))
    }
    :withdraw(id) => id == offer.id and is_maker(party, offer)
    :decline(id) => id == offer.id and is_receiver(party, offer)
    :accept(ids) => competes_with_any(market, ids, offer)
    :unstock(item) => offer.items.has(item)
    else => false
  }
}

// Whether each offer that the new news tells of stands, on those terms.
pub spec fn offers_truly(earlier: Chats, later: Chats, after: Market) -> Bool {
  every offer: Offer {
    if later.has(:offered(offer)) and not earlier.has(:offered(offer)) {
      after.offer(offer.id) == offer
    }
  }
}

// Whether each offer that the new news says has ended did stand, and no longer does.
pub spec fn ends_truly(earlier: Chats, later: Chats, before: Market, after: Market) -> Bool {
  every event: Event {
    if later.has(event) and not earlier.has(event) and event.ended_offer() is some(id) {
      before.offer(id) is not none and after.offer(id) is none
    }
  }
}

// ## Closing deals

spec fn competes_with_any(market: Market, ids: [OfferId], offer: Offer) -> Bool {
  any id in ids { market.offer(id) is some(deal) and compete(offer, deal) }
}

pub spec fn has_accepted(before: Market, after: Market, party: Party, ids: [OfferId]) -> Bool {
  deals_are_made = every id: OfferId {
    if ids.has(id) {
      before.offer(id) is some(offer) and is_receiver(party, offer) and after.deal(id) == offer
    } else {
      after.deal(id) == before.deal(id)
    }
  }

  rivals_are_ended = every id: OfferId {
    is_impossible = before.offer(id) is some(offer) and competes_with_any(before, ids, offer)
    after.offer(id) == if is_impossible { none } else { before.offer(id) }
  }

  deals_are_made and rivals_are_ended
}

// Whether the closings are these offers' deals, and report just the other offers that ended.
pub spec fn reports(closings: [Closing], before: Market, after: Market, ids: [OfferId]) -> Bool {
  closings.size == ids.size
    and (every at, id in ids { before.offer(id) == closings[at].deal })
    and (every closing in closings {
      every offer in closing.rivals {
        before.offer(offer.id) == offer
          and after.offer(offer.id) is none
          and compete(offer, closing.deal)
      }
    })
    and every id: OfferId {
      if before.offer(id) is some(offer) and after.offer(id) is none and not ids.has(id) {
        any closing in closings { closing.rivals.has(offer) }
      }
    }
}

// Whether the news tells that this rival ended, which of its items are sold and which are left. If
// none is sold, it has to tell that this deal was chosen instead.
pub spec fn tells_of_rival(chats: Chats, market: Market, offer: Offer, deal: OfferId) -> Bool {
  if every item in offer.items { market.is_for_sale(item) } {
    return chats.has(:ended(offer.id, :chose(deal)))
  }

  any ending: Ending {
    chats.has(:ended(offer.id, ending))
      and ending is :sold(sold, left)
      and sold == offer.items.filter(item => not market.is_for_sale(item))
      and left == offer.items.filter(item => market.is_for_sale(item))
  }
}

pub spec fn is_announced(
  chats: Chats,
  before: Market,
  after: Market,
  accepted: [OfferId],
  offer: Offer,
) -> Bool {
  if accepted.has(offer.id) {
    chats.has(:dealt(offer))
  } else {
    any id in accepted {
      before.offer(id) is some(deal)
        and compete(offer, deal)
        and tells_of_rival(chats, after, offer, id)
    }
  }
}

// ## Refusing an acceptance

spec fn is_late(chats: Chats, party: Party, id: OfferId) -> Bool {
  party.is_in_chat(id.buyer) and any event: Event { chats.has(event) and event.ended_offer() == id }
}

// The first of these offers that has the item.
pub spec fn taker_of(market: Market, ids: [OfferId], item: Name) -> OfferId? {
  ids[try ids.find_where(id => market.offer(id) is some(offer) and offer.items.has(item))]
}

// The first of these offers that's in the choice.
pub spec fn chooser_of(market: Market, ids: [OfferId], choice: ChoiceId) -> OfferId? {
  ids[try ids.find_where(id => market.offer(id)?.choice_id() == choice)]
}

// Why an offer can't be accepted along with the earlier ones.
pub spec fn clash(market: Market, party: Party, earlier: [OfferId], id: OfferId) -> Refusal? {
  offer = market.offer(id) else return :no_offer(id)
  if not market.shows(party, id) { return :no_offer(id) }
  at = offer.items.find_where(item => taker_of(market, earlier, item) is not none)
    else return :overlap(try chooser_of(market, earlier, try offer.choice_id()), id)
  :overlap(try taker_of(market, earlier, offer.items[at]), id)
}

// The party can see all of these offers, and no two share an item or a choice.
pub spec fn are_compatible(market: Market, party: Party, ids: [OfferId]) -> Bool {
  every at in 0..ids.size {
    market.shows(party, ids[at])
      and market.offer(ids[at]) is some(offer)
      and not competes_with_any(market, ids[..at], offer)
  }
}

pub spec fn first_late(chats: Chats, party: Party, ids: [OfferId]) -> Int? {
  ids.find_where(id => is_late(chats, party, id))
}

pub spec fn first_own(market: Market, party: Party, ids: [OfferId]) -> Int? {
  ids.find_where(id => market.offer(id) is some(offer) and is_maker(party, offer))
}

pub spec fn clashes_at(market: Market, party: Party, ids: [OfferId], at: Int) -> Bool {
  0 <= at < ids.size
    and are_compatible(market, party, ids[..at])
    and clash(market, party, ids[..at], ids[at]) is not none
}
