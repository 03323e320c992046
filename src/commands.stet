// The requests that write. Each edits a draft of the State, which is discarded if it's refused.
import ./market { Market }
import ./protocol { Command }
import ./refusal { Refusal }
import ./state { State }
import ./terms { Bundle, Name, OfferId, Party, Price }

// Returns the reply.
pub fn run(edit state: State, party: Party, command: Command) -> Text {
  match command {
    :invite(buyer) => {
      party.check_is_seller()
      "OK {state.guests.invite(buyer)}"
    }
    :rekey(buyer) => {
      party.check_is_seller()
      "OK {state.guests.rekey(buyer)}"
    }
    :stock(item, description) => {
      party.check_is_seller()
      state.market.stock(item, description)
      "OK"
    }
    :say(buyer, text) => {
      begin_message(edit state, party, buyer)
      state.chats.post(:said(buyer, party.side(), text))
      "OK"
    }
    :offer(buyer, price, items) => "OK {make_offer(edit state, party, buyer, price, items)}"
    :counter(id, price, items) => "OK {counter(edit state, party, id, price, items)}"
    :withdraw(id) => {
      check_not_late(state, party, id)
      state.market.withdraw(party, id)
      state.chats.post(:ended(id, :withdrawn))
      "OK"
    }
    :decline(id) => {
      check_not_late(state, party, id)
      _ = state.market.decline(party, id)
      state.chats.post(:ended(id, :declined))
      "OK"
    }
    :accept(ids) => {
      accept_all(edit state, party, ids)
      "OK"
    }
  }
}

// Checks that this party may add a message to that buyer's chat, and counts it. Ending an offer
// doesn't count, so a full chat never traps anyone in one.
fn begin_message(edit state: State, party: Party, buyer: Name) {
  if not (party.is_in_chat(buyer) and state.guests.has(buyer)) { fail Refusal.no_buyer(buyer) }
  state.chats.count_message(buyer, party.side())
}

// A request may cross in transit with whatever ended its offer. The Market would refuse it anyway,
// but this tells the sender what got there first.
fn check_not_late(state: State, party: Party, id: OfferId) {
  if state.chats.ending_for(party, id) is some(event) { fail Refusal.late(event) }
}

// A counteroffer turns down the offer that it answers.
fn counter(edit state: State, party: Party, id: OfferId, price: Price, items: Bundle?) -> OfferId {
  check_not_late(state, party, id)
  answered = state.market.decline(party, id)
  new_id = make_offer(edit state, party, id.buyer, price, items else answered.items)
  state.chats.post(:ended(id, :countered(new_id)))
  new_id
}

// A side has one price for a bundle, so a new offer replaces its earlier one. If the other side has
// a price for that bundle too, the two have crossed, and both stand.
fn make_offer(
  edit state: State,
  party: Party,
  buyer: Name,
  price: Price,
  items: Bundle,
) -> OfferId {
  begin_message(edit state, party, buyer)
  same_bundle = state.market.offers_for(:buyer(buyer)).filter(earlier => earlier.items == items)
  for earlier in same_bundle {
    if earlier.by == party.side() { state.market.withdraw(party, earlier.id) }
  }

  offer = state.market.propose(party, buyer, price, items)
  state.chats.post(:offered(offer))
  for earlier in same_bundle {
    state.chats.post(
      if earlier.by == offer.by {
        :ended(earlier.id, :replaced(offer.id))
      } else {
        :crossed(earlier.id, offer.id)
      }
    )
  }

  offer.id
}

// Accepts all of the offers or none, so that a combination can't be left half closed.
fn accept_all(edit state: State, party: Party, ids: [OfferId]) {
  for id in ids { check_not_late(state, party, id) }
  check_compatible(state.market, party, ids)

  closings = ids.map(id => state.market.accept(party, id))
  for closing in closings { state.chats.post(:dealt(closing.deal)) }

  // What's left of a bundle is worked out after the last of the deals.
  for offer in closings.flat_map(closing => closing.lapsed) {
    sold = offer.items.filter(item => not state.market.is_for_sale(item))
    left = offer.items.filter(item => state.market.is_for_sale(item))
    state.chats.post(:ended(offer.id, :lapsed(sold, left)))
  }
}

// The Market would refuse the second of two offers that overlap, but without saying why.
fn check_compatible(market: Market, party: Party, ids: [OfferId]) {
  var takers = Map<Name, OfferId>()
  for id in ids {
    for item in market.find(party, id).items {
      if takers.get(item) is some(taker) { fail Refusal.overlap(taker, id) }
      takers[item] = id
    }
  }
}
