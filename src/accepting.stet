// Carries out an ACCEPT: checks the offers, closes their deals, and posts the news.
import ./chats { Chats }
import ./command_terms {
  are_compatible, chooser_of, clash, clashes_at, first_late, first_own, has_accepted, reports,
  taker_of, tells_of_rival,
}
import ./events { Ending, Event }
import ./market { Closing, Market, is_sound_change }
import ./refusal { Refusal }
import ./state { State }
import ./terms { ChoiceId, Name, Offer, OfferId, Party }

// Accepts all of the offers or none, so that a combination can't be left half closed.
pub fn accept_all(edit state: State, party: Party, ids: [OfferId]) {
  check_none_late(state, party, ids)
  check_compatible(state.market, party, ids)

  closings = close_deals(edit state.market, party, ids)
  announce_closings(edit state.chats, state.market, closings)
}

fn check_none_late(state: State, party: Party, ids: [OfferId]) {
  claim succeeds == (first_late(state.chats, party, ids) is none)
  claim if fails refusal {
    refusal is :late(event)
      and state.chats.has(event)
      and first_late(state.chats, party, ids) is some(at)
      and every other: Event {
        (other == event) == (state.chats.has(other) and other.ended_offer() == ids[at])
      }
  }

  for id in ids { state.chats.check_not_late(party, id) }
}

// The Market would refuse the second of two offers that overlap, but without saying why.
fn check_compatible(market: Market, party: Party, ids: [OfferId]) {
  claim succeeds == are_compatible(market, party, ids)
  claim if fails refusal {
    any at in 0..ids.size {
      clashes_at(market, party, ids, at) and clash(market, party, ids[..at], ids[at]) == refusal
    }
  }

  var takers = Map<Name, OfferId>(), choosers = Map<ChoiceId, OfferId>()
  for done, id in ids {
    invariant are_compatible(market, party, ids[..done])
    invariant every item: Name { takers.get(item) == taker_of(market, ids[..done], item) }
    invariant every choice: ChoiceId {
      choosers.get(choice) == chooser_of(market, ids[..done], choice)
    }

    offer = market.find(party, id)
    for item in offer.items {
      if takers.get(item) is some(taker) { fail Refusal.overlap(taker, id) }
    }

    spec earlier_takers = takers
    for count, item in offer.items {
      // Saying just what this loop changes steadies the proof of the outer one.
      invariant every name: Name {
        takers.get(name)
          == if offer.items[..count].has(name) { id } else { earlier_takers.get(name) }
      }

      takers[item] = id
    }

    if offer.choice_id() is some(choice) {
      if choosers.get(choice) is some(chooser) { fail Refusal.overlap(chooser, id) }
      choosers[choice] = id
    }
  }
}

fn close_deals(edit market: Market, party: Party, ids: [OfferId]) -> List<Closing> {
  claim if succeeds { is_sound_change(old market, market) }
  claim if succeeds { market.has_same_stock(old market) }
  claim if succeeds and (old market).is_valid() {
    has_accepted(old market, market, party, ids) and reports(result, old market, market, ids)
  }

  claim if (old market).is_valid() and are_compatible(old market, party, ids) {
    own = first_own(old market, party, ids)
    if fails refusal { own is some(at) and refusal == :own_offer(ids[at]) } else { own is none }
  }

  var closings = List<Closing>()
  for done, id in ids {
    invariant is_sound_change(old market, market)
    invariant if (old market).is_valid() { has_accepted(old market, market, party, ids[..done]) }
    invariant if (old market).is_valid() { reports(closings, old market, market, ids[..done]) }

    closings.push(market.accept(party, id))
  }

  closings
}

// What's left of a bundle is worked out after the last of the deals.
fn announce_closings(edit chats: Chats, market: Market, closings: [Closing]) {
  claim every closing in closings {
    chats.has(:dealt(closing.deal))
      and every offer in closing.rivals { tells_of_rival(chats, market, offer, closing.deal.id) }
  }

  claim every deal: Offer {
    if chats.has(:dealt(deal)) {
      (old chats).has(:dealt(deal)) or any closing in closings { closing.deal == deal }
    }
  }

  claim every offer: Offer {
    chats.has(:offered(offer)) == (old chats).has(:offered(offer))
  }

  claim every event: Event {
    if chats.has(event) and event.ended_offer() is some(id) {
      (old chats).has(event) or any closing in closings {
        closing.deal.id == id or any offer in closing.rivals { offer.id == id }
      }
    }
  }

  for done, closing in closings {
    invariant every earlier in closings[..done] { chats.has(:dealt(earlier.deal)) }

    chats.post(:dealt(closing.deal))
  }

  for done, closing in closings {
    invariant every earlier in closings[..done] {
      every offer in earlier.rivals { tells_of_rival(chats, market, offer, earlier.deal.id) }
    }

    announce_rivals(edit chats, market, closing)
  }
}

fn announce_rivals(edit chats: Chats, market: Market, closing: Closing) {
  claim every offer in closing.rivals { tells_of_rival(chats, market, offer, closing.deal.id) }
  claim every event: Event {
    if (old chats).has(event) {
      chats.has(event)
    } else {
      not chats.has(event)
        or (event is :ended(id, _) and any offer in closing.rivals { offer.id == id })
    }
  }

  for done, offer in closing.rivals {
    invariant every earlier in closing.rivals[..done] {
      tells_of_rival(chats, market, earlier, closing.deal.id)
    }

    sold = offer.items.filter(item => not market.is_for_sale(item))
    left = offer.items.filter(item => market.is_for_sale(item))
    ending: Ending = if sold.is_empty() { :chose(closing.deal.id) } else { :sold(sold, left) }
    chats.post(:ended(offer.id, ending))
  }
}
