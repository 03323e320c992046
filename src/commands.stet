// The requests that write. Each edits a draft of the State, which is discarded if it's refused.
import ./accepting
import ./chats { Chats }
import ./command_terms {
  are_compatible, description_after, ends, ends_truly, first_late, first_own, has_choice, has_terms,
  is_announced, makes, objection, offers_truly, replaces,
}
import ./events { Ending, Event }
import ./market { Market, is_maker, is_receiver, is_sound_change, objections_agree }
import ./protocol { Command }
import ./refusal { Refusal }
import ./state { State }
import ./terms { Bundle, Name, Offer, OfferId, Party, Price, Side }

// Returns the reply.
pub fn run(edit state: State, party: Party, command: Command) -> Text {
  spec before = old state.market
  spec is_done = succeeds and before.is_valid()
  claim if succeeds { is_sound_change(before, state.market) }

  // **Only an acceptance binds.** It closes a deal on each offer that it names, all of which stood
  // and were made to its sender, and on no other.
  claim if is_done {
    every id: OfferId {
      if command is :accept(ids) and ids.has(id) {
        before.offer(id) is some(offer)
          and is_receiver(party, offer)
          and state.market.deal(id) == offer
      } else {
        state.market.deal(id) == before.deal(id)
      }
    }
  }

  // **Nobody is given an offer that they didn't make.**
  claim if is_done {
    every id: OfferId {
      if state.market.offer(id) is some(offer) and before.offer(id) != offer {
        is_maker(party, offer) and makes(command, old state.chats, before, offer)
      }
    }
  }

  // **A raise never leaves its choice,** however the offer that it raises has ended, unless its
  // maker withdrew it.
  claim if is_done and command is :offer(buyer, _, items, none) {
    every raised: Offer {
      if raised.is_for(buyer, party.side(), items) and (old state.chats).still_chooses(raised) {
        every id: OfferId {
          if state.market.offer(id) is some(offer) and before.offer(id) != offer {
            offer.choice == raised.choice
          }
        }
      }
    }
  }

  // **An offer ends just when it should.**
  claim if is_done {
    every id: OfferId {
      if before.offer(id) is some(offer) {
        (state.market.offer(id) is none) == ends(party, command, before, offer)
      }
    }
  }

  // **Only the seller stocks an item or takes one off,** and only the one that she names.
  claim if succeeds and command is :stock(_, _) | :unstock(_) { party is :seller }
  claim if is_done {
    every item: Name {
      state.market.description(item) == description_after(command, before, item)
    }
  }

  claim if command is :unstock(item) { succeeds == (party is :seller and before.is_for_sale(item)) }

  // **What's off sale stays off** until it's stocked.
  claim if is_done {
    every item: Name {
      if state.market.is_for_sale(item) {
        before.is_for_sale(item) or (command is :stock(stocked, _) and stocked == item)
      }
    }
  }

  // **An item is never removed or changed under an offer** that could still bind someone.
  claim if is_done {
    every id: OfferId {
      if before.offer(id) is not none and state.market.offer(id) is some(offer) {
        every item in offer.items { state.market.description(item) == before.description(item) }
      }
    }
  }

  // **The news is complete.** Each new offer and deal is posted, and so is the end of each offer.
  claim if is_done {
    every id: OfferId {
      if state.market.offer(id) is some(offer) and before.offer(id) != offer {
        state.chats.has(:offered(offer))
      }
    }
  }

  claim if is_done {
    every id: OfferId {
      if before.offer(id) is some(offer) and state.market.offer(id) is none {
        if command is :accept(ids) {
          is_announced(state.chats, before, state.market, ids, offer)
        } else if command is :unstock(item) {
          state.chats.has(:ended(id, :unstocked(item)))
        } else {
          any ending: Ending { state.chats.has(:ended(id, ending)) }
        }
      }
    }
  }

  // **Nobody is told of an offer that wasn't made,** or on other terms than would bind them.
  claim if is_done { offers_truly(old state.chats, state.chats, state.market) }

  // **Nobody is told of a deal that wasn't made.**
  claim if is_done {
    every deal: Offer {
      if state.chats.has(:dealt(deal)) {
        (old state.chats).has(:dealt(deal)) or state.market.deal(deal.id) == deal
      }
    }
  }

  // **Nobody is told that an offer has ended while it could still bind them.**
  claim if is_done {
    ends_truly(old state.chats, state.chats, before, state.market)
  }

  // An acceptance isn't refused without a reason.
  claim if command is :accept(ids) and before.is_valid() {
    succeeds
      == (first_late(old state.chats, party, ids) is none
        and are_compatible(before, party, ids)
        and first_own(before, party, ids) is none)
  }

  match command {
    :invite(buyer) => {
      party.check_is_seller()
      "OK {state.guests.invite(buyer)}"
    }
    :rekey(buyer) => {
      party.check_is_seller()
      "OK {state.guests.rekey(buyer)}"
    }
    :stock(item, description) => {
      party.check_is_seller()
      state.market.stock(item, description)
      "OK"
    }
    :unstock(item) => {
      party.check_is_seller()
      announce_unstocking(edit state.chats, item, state.market.unstock(item))
      "OK"
    }
    :say(buyer, text) => {
      begin_message(edit state, party, buyer)
      state.chats.post(:said(buyer, party.side(), text))
      "OK"
    }
    :offer(buyer, price, items, mark) => {
      choice = mark else state.chats.last_choice(buyer, party.side(), items)
      id = make_offer(edit state, party, buyer, price, items, choice)

      // This steadies the proof that nobody is given an offer that they didn't make.
      prove if before.is_valid() {
        state.market.offer(id) is some(made) and makes(command, old state.chats, before, made)
      }

      "OK {id}"
    }
    :counter(id, price, items, mark) => "OK {counter(edit state, party, id, price, items, mark)}"
    :withdraw(id) => {
      state.chats.check_not_late(party, id)
      state.market.withdraw(party, id)
      state.chats.post(:ended(id, :withdrawn))
      "OK"
    }
    :decline(id) => {
      state.chats.check_not_late(party, id)
      _ = state.market.decline(party, id)
      state.chats.post(:ended(id, :declined))
      "OK"
    }
    :accept(ids) => {
      accepting.accept_all(edit state, party, ids)
      "OK"
    }
  }
}

fn announce_unstocking(edit chats: Chats, item: Name, ended: [OfferId]) {
  claim every event: Event {
    chats.has(event)
      == ((old chats).has(event) or any id in ended { event == :ended(id, :unstocked(item)) })
  }

  for id in ended { chats.post(:ended(id, :unstocked(item))) }
}

// Checks that this party may add a message to that buyer's chat, and counts it. Ending an offer
// doesn't count, so a full chat never traps anyone in one.
fn begin_message(edit state: State, party: Party, buyer: Name) {
  if not (party.is_in_chat(buyer) and state.guests.has(buyer)) { fail Refusal.no_buyer(buyer) }
  state.chats.count_message(buyer, party.side())
}

// A counteroffer turns down the offer that it answers, and keeps its choice unless it names
// another.
fn counter(
  edit state: State,
  party: Party,
  id: OfferId,
  price: Price,
  items: Bundle?,
  mark: Name?,
) -> OfferId {
  state.chats.check_not_late(party, id)
  answered = state.market.decline(party, id)
  proof if (old state.market).is_valid() {
    objections_agree(
      old state.market,
      state.market,
      party,
      id.buyer,
      items else answered.items,
      mark,
    )
  }

  choice = mark else answered.choice
  new_id = make_offer(edit state, party, id.buyer, price, items else answered.items, choice)
  state.chats.post(:ended(id, :countered(new_id)))
  new_id
}

// A side has one price for a bundle, so a new offer replaces its earlier one. If the other side has
// a price for that bundle too, the two have crossed, and both stand. An offer that's given no
// choice takes one from those.
fn make_offer(
  edit state: State,
  party: Party,
  buyer: Name,
  price: Price,
  items: Bundle,
  choice: Name?,
) -> OfferId {
  spec before = old state.market
  claim if succeeds { is_sound_change(before, state.market) }
  claim if succeeds { state.market.has_same_stock(before) }
  claim if succeeds and before.is_valid() {
    before.offer(result) is none
      and state.market.offer(result) is some(made)
      and is_maker(party, made)
      and has_terms(made, buyer, price, items)
      and has_choice(made, choice, before)
  }

  claim if succeeds and before.is_valid() {
    every id: OfferId {
      is_replaced = before.offer(id) is some(offer) and replaces(party, buyer, items, offer)
      state.market.deal(id) == before.deal(id)
        and (id == result
          or state.market.offer(id) == if is_replaced { none } else { before.offer(id) })
    }
  }

  claim if succeeds and before.is_valid() {
    state.market.offer(result) is some(made)
      and state.chats.has(:offered(made))
      and every id: OfferId {
        if before.offer(id) is some(offer) and replaces(party, buyer, items, offer) {
          state.chats.has(:ended(id, :replaced(result)))
        }
      }
  }

  claim if succeeds {
    every deal: Offer {
      state.chats.has(:dealt(deal)) == (old state.chats).has(:dealt(deal))
    }
  }

  claim if succeeds and before.is_valid() {
    offers_truly(old state.chats, state.chats, state.market)
      and ends_truly(old state.chats, state.chats, before, state.market)
  }

  claim if before.is_valid() and fails refusal {
    objection(old state, party, buyer, items, choice) == refusal
  }

  claim if succeeds and before.is_valid() {
    objection(old state, party, buyer, items, choice) is none
      and result.buyer == buyer
      and result.number == before.next_number(buyer)
  }

  begin_message(edit state, party, buyer)
  same_bundle = state.market.offers_for(:buyer(buyer)).filter(earlier => earlier.items == items)
  prove if before.is_valid() {
    every earlier in same_bundle {
      before.offer(earlier.id) == earlier and earlier.id.buyer == buyer and earlier.items == items
    }
  }

  prove if before.is_valid() {
    every id: OfferId {
      if before.offer(id) is some(earlier) and id.buyer == buyer and earlier.items == items {
        same_bundle.has(earlier) and earlier.id == id
      }
    }
  }

  withdraw_all(edit state.market, party, same_bundle.filter(earlier => earlier.by == party.side()))
  prove if before.is_valid() {
    every earlier in state.market.offers_in(buyer) {
      not is_maker(party, earlier) or earlier.items != items
    }
  }

  proof if before.is_valid() {
    objections_agree(before, state.market, party, buyer, items, choice)
  }

  kept = choice else inherited_choice(same_bundle, party.side())
  offer = state.market.propose(party, buyer, price, items, kept)
  announce_offer(edit state.chats, offer, same_bundle)
  offer.id
}

// The choice of this side's earlier offer for the bundle, or else that of the other side's.
fn inherited_choice(same_bundle: [Offer], side: Side) -> Name? {
  claim (result is none) == every offer in same_bundle { offer.choice is none }
  claim result is none or any offer in same_bundle {
    offer.choice == result
      and (offer.by == side
        or every other in same_bundle { other.by != side or other.choice is none })
  }

  same_bundle.first_where(offer => offer.by == side and offer.choice is not none)?.choice
    else same_bundle.first_where(offer => offer.choice is not none)?.choice
}

fn announce_offer(edit chats: Chats, offer: Offer, same_bundle: [Offer]) {
  claim every event: Event {
    chats.has(event)
      == ((old chats).has(event)
        or event == :offered(offer)
        or any earlier in same_bundle { event == meeting(earlier, offer) })
  }

  chats.post(:offered(offer))
  for earlier in same_bundle { chats.post(meeting(earlier, offer)) }
}

// What becomes of an earlier offer for the same bundle.
fn meeting(earlier: Offer, later: Offer) -> Event {
  if earlier.by == later.by {
    :ended(earlier.id, :replaced(later.id))
  } else {
    :crossed(earlier.id, later.id)
  }
}

fn withdraw_all(edit market: Market, party: Party, offers: [Offer]) {
  claim if succeeds {
    is_sound_change(old market, market) and market.has_same_records(old market)
  }

  claim if (every at, offer in offers {
    (old market).offer(offer.id) == offer
      and is_maker(party, offer)
      and every earlier in 0..at { offers[earlier].id != offer.id }
  }) {
    succeeds
  }

  claim if succeeds {
    every id: OfferId {
      is_named = any offer in offers { offer.id == id }
      market.deal(id) == (old market).deal(id)
        and market.offer(id) == if is_named { none } else { (old market).offer(id) }
    }
  }

  for offer in offers { market.withdraw(party, offer.id) }
}
