// The requests that write. Each edits a draft of the State, which is discarded if it's refused.
import ./accepting
import ./chats { Chats }
import ./choices { still_chooses }
import ./command_terms {
  are_compatible, description_after, ends, ends_truly, first_late, first_own, is_announced, makes,
  offers_truly,
}
import ./events { Ending, Event }
import ./market { is_maker, is_receiver, is_sound_change }
import ./offering
import ./protocol { Command }
import ./state { State }
import ./terms { Name, Offer, OfferId, Party, Proposal }

// Returns the reply.
pub fn run(edit state: State, party: Party, command: Command) -> Text {
  spec before = old state.market
  spec is_done = succeeds and before.is_valid()
  claim if succeeds { is_sound_change(before, state.market) }

  // **Only an acceptance binds.** It closes a deal on each offer that it names, all of which stood
  // and were made to its sender, and on no other.
  claim if is_done {
    every id: OfferId {
      if command is :accept(ids) and ids.has(id) {
        before.offer(id) is some(offer)
          and is_receiver(party, offer)
          and state.market.deal(id) == offer
      } else {
        state.market.deal(id) == before.deal(id)
      }
    }
  }

  // **Nobody is given an offer that they didn't make.**
  claim if is_done {
    every id: OfferId {
      if state.market.offer(id) is some(offer) and before.offer(id) != offer {
        is_maker(party, offer) and makes(command, old state.chats, before, offer)
      }
    }
  }

  // **A raise never leaves its choice,** however the offer that it raises has ended, unless its
  // maker withdrew it.
  claim if is_done and command is :offer(buyer, _, items, none) {
    every raised: Offer {
      if raised.is_for(buyer, party.side(), items) and still_chooses(old state.chats, raised) {
        every id: OfferId {
          if state.market.offer(id) is some(offer) and before.offer(id) != offer {
            offer.choice == raised.choice
          }
        }
      }
    }
  }

  // **An offer ends just when it should.**
  claim if is_done {
    every id: OfferId {
      if before.offer(id) is some(offer) {
        (state.market.offer(id) is none) == ends(party, command, before, offer)
      }
    }
  }

  // **Only the seller stocks an item or takes one off,** and only the one that she names.
  claim if succeeds and command is :stock(_, _) | :unstock(_) { party is :seller }
  claim if is_done {
    every item: Name {
      state.market.description(item) == description_after(command, before, item)
    }
  }

  claim if command is :unstock(item) { succeeds == (party is :seller and before.is_for_sale(item)) }

  // **What's off sale stays off** until it's stocked.
  claim if is_done {
    every item: Name {
      if state.market.is_for_sale(item) {
        before.is_for_sale(item) or (command is :stock(stocked, _) and stocked == item)
      }
    }
  }

  // **An item is never removed or changed under an offer** that could still bind someone.
  claim if is_done {
    every id: OfferId {
      if before.offer(id) is not none and state.market.offer(id) is some(offer) {
        every item in offer.items { state.market.description(item) == before.description(item) }
      }
    }
  }

  // **The news is complete.** Each new offer and deal is posted, and so is the end of each offer.
  claim if is_done {
    every id: OfferId {
      if state.market.offer(id) is some(offer) and before.offer(id) != offer {
        state.chats.has(:offered(offer))
      }
    }
  }

  claim if is_done {
    every id: OfferId {
      if before.offer(id) is some(offer) and state.market.offer(id) is none {
        if command is :accept(ids) {
          is_announced(state.chats, before, state.market, ids, offer)
        } else if command is :unstock(item) {
          state.chats.has(:ended(id, :unstocked(item)))
        } else {
          any ending: Ending { state.chats.has(:ended(id, ending)) }
        }
      }
    }
  }

  // **Nobody is told of an offer that wasn't made,** or on other terms than would bind them.
  claim if is_done { offers_truly(old state.chats, state.chats, state.market) }

  // **Nobody is told of a deal that wasn't made.**
  claim if is_done {
    every deal: Offer {
      if state.chats.has(:dealt(deal)) {
        (old state.chats).has(:dealt(deal)) or state.market.deal(deal.id) == deal
      }
    }
  }

  // **Nobody is told that an offer has ended while it could still bind them.**
  claim if is_done {
    ends_truly(old state.chats, state.chats, before, state.market)
  }

  // An acceptance isn't refused without a reason.
  claim if command is :accept(ids) and before.is_valid() {
    succeeds
      == (first_late(old state.chats, party, ids) is none
        and are_compatible(before, party, ids)
        and first_own(before, party, ids) is none)
  }

  match command {
    :invite(buyer) => {
      party.check_is_seller()
      "OK {state.guests.invite(buyer)}"
    }
    :rekey(buyer) => {
      party.check_is_seller()
      "OK {state.guests.rekey(buyer)}"
    }
    :stock(item, description) => {
      party.check_is_seller()
      state.market.stock(item, description)
      "OK"
    }
    :unstock(item) => {
      party.check_is_seller()
      announce_unstocking(edit state.chats, item, state.market.unstock(item))
      "OK"
    }
    :say(buyer, text) => {
      state.begin_message(party, buyer)
      state.chats.post(:said(buyer, party.side(), text))
      "OK"
    }
    :offer(buyer, price, items, mark) => {
      id = offering.make_offer(edit state, party, Proposal { buyer, price, items, mark })

      // This steadies the proof that nobody is given an offer that they didn't make.
      prove if before.is_valid() {
        state.market.offer(id) is some(made) and makes(command, old state.chats, before, made)
      }

      "OK {id}"
    }
    :counter(id, price, items, mark) =>
      "OK {offering.counter(edit state, party, id, price, items, mark)}"
    :withdraw(id) => {
      state.chats.check_not_late(party, id)
      state.market.withdraw(party, id)
      state.chats.post(:ended(id, :withdrawn))
      "OK"
    }
    :decline(id) => {
      state.chats.check_not_late(party, id)
      _ = state.market.decline(party, id)
      state.chats.post(:ended(id, :declined))
      "OK"
    }
    :accept(ids) => {
      accepting.accept_all(edit state, party, ids)
      "OK"
    }
  }
}

fn announce_unstocking(edit chats: Chats, item: Name, ended: [OfferId]) {
  claim every event: Event {
    chats.has(event)
      == ((old chats).has(event) or any id in ended { event == :ended(id, :unstocked(item)) })
  }

  for id in ended { chats.post(:ended(id, :unstocked(item))) }
}
