// Carries out an OFFER or a COUNTER: ends what the offer replaces, makes it, and posts the news.
import ./chats { Chats }
import ./choices
import ./command_terms {
  ends_truly, given_choice, has_choice, has_terms, objection, offers_truly, replaces,
}
import ./events { Event }
import ./market { Market, is_maker, is_sound_change, objections_agree }
import ./state { State }
import ./terms { Bundle, Name, Offer, OfferId, Party, Price, Proposal }

// A counteroffer turns down the offer that it answers.
pub fn counter(
  edit state: State,
  party: Party,
  id: OfferId,
  price: Price,
  items: Bundle?,
  mark: Name?,
) -> OfferId {
  state.chats.check_not_late(party, id)
  answered = state.market.decline(party, id)
  bundle = items else answered.items
  proof if (old state.market).is_valid() {
    objections_agree(old state.market, state.market, party, id.buyer, bundle, mark)
  }

  proposal = Proposal { buyer: id.buyer, price, items: bundle, mark, answers: answered }
  new_id = make_offer(edit state, party, proposal)
  state.chats.post(:ended(id, :countered(new_id)))
  new_id
}

// A side has one price for a bundle, so a new offer replaces its earlier one. If the other side has
// a price for that bundle too, the two have crossed, and both stand.
pub fn make_offer(edit state: State, party: Party, proposal: Proposal) -> OfferId {
  spec before = old state.market
  spec given = given_choice(old state.chats, party.side(), proposal)
  claim if succeeds { is_sound_change(before, state.market) }
  claim if succeeds { state.market.has_same_stock(before) }
  claim if succeeds and before.is_valid() {
    before.offer(result) is none
      and state.market.offer(result) is some(made)
      and is_maker(party, made)
      and has_terms(made, proposal.buyer, proposal.price, proposal.items)
      and has_choice(made, given, before)
  }

  claim if succeeds and before.is_valid() {
    every id: OfferId {
      is_replaced =
        before.offer(id) is some(offer) and replaces(party, proposal.buyer, proposal.items, offer)
      state.market.deal(id) == before.deal(id)
        and (id == result
          or state.market.offer(id) == if is_replaced { none } else { before.offer(id) })
    }
  }

  claim if succeeds and before.is_valid() {
    state.market.offer(result) is some(made)
      and state.chats.has(:offered(made))
      and every id: OfferId {
        if before.offer(id) is some(offer)
            and replaces(party, proposal.buyer, proposal.items, offer) {
          state.chats.has(:ended(id, :replaced(result)))
        }
      }
  }

  claim if succeeds {
    every deal: Offer {
      state.chats.has(:dealt(deal)) == (old state.chats).has(:dealt(deal))
    }
  }

  claim if succeeds and before.is_valid() {
    offers_truly(old state.chats, state.chats, state.market)
      and ends_truly(old state.chats, state.chats, before, state.market)
  }

  claim if before.is_valid() and fails refusal {
    objection(old state, party, proposal.buyer, proposal.items, given) == refusal
  }

  claim if succeeds and before.is_valid() {
    objection(old state, party, proposal.buyer, proposal.items, given) is none
      and result.buyer == proposal.buyer
      and result.number == before.next_number(proposal.buyer)
  }

  Proposal { buyer, price, items, .. } = proposal
  state.begin_message(party, buyer)
  same_bundle = state.market.offers_for(:buyer(buyer)).filter(earlier => earlier.items == items)
  prove if before.is_valid() {
    every earlier in same_bundle {
      before.offer(earlier.id) == earlier and earlier.id.buyer == buyer and earlier.items == items
    }
  }

  prove if before.is_valid() {
    every id: OfferId {
      if before.offer(id) is some(earlier) and id.buyer == buyer and earlier.items == items {
        same_bundle.has(earlier) and earlier.id == id
      }
    }
  }

  withdraw_all(edit state.market, party, same_bundle.filter(earlier => earlier.by == party.side()))
  prove if before.is_valid() {
    every earlier in state.market.offers_in(buyer) {
      not is_maker(party, earlier) or earlier.items != items
    }
  }

  proof if before.is_valid() {
    objections_agree(before, state.market, party, buyer, items, given)
  }

  choice = choices.choice_for(proposal, party.side(), state.chats, same_bundle)
  offer = state.market.propose(party, buyer, price, items, choice)
  announce_offer(edit state.chats, offer, same_bundle)
  offer.id
}

fn announce_offer(edit chats: Chats, offer: Offer, same_bundle: [Offer]) {
  claim every event: Event {
    chats.has(event)
      == ((old chats).has(event)
        or event == :offered(offer)
        or any earlier in same_bundle { event == meeting(earlier, offer) })
  }

  chats.post(:offered(offer))
  for earlier in same_bundle { chats.post(meeting(earlier, offer)) }
}

// What becomes of an earlier offer for the same bundle.
fn meeting(earlier: Offer, later: Offer) -> Event {
  if earlier.by == later.by {
    :ended(earlier.id, :replaced(later.id))
  } else {
    :crossed(earlier.id, later.id)
  }
}

fn withdraw_all(edit market: Market, party: Party, offers: [Offer]) {
  claim if succeeds {
    is_sound_change(old market, market) and market.has_same_records(old market)
  }

  claim if (every at, offer in offers {
    (old market).offer(offer.id) == offer
      and is_maker(party, offer)
      and every earlier in 0..at { offers[earlier].id != offer.id }
  }) {
    succeeds
  }

  claim if succeeds {
    every id: OfferId {
      is_named = any offer in offers { offer.id == id }
      market.deal(id) == (old market).deal(id)
        and market.offer(id) == if is_named { none } else { (old market).offer(id) }
    }
  }

  for offer in offers { market.withdraw(party, offer.id) }
}
