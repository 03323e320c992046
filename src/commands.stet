// The requests that write. Each edits a draft of the State, which is discarded if it's refused.
import ./protocol { Command }
import ./refusal { Refusal }
import ./state { Label, State }
import ./terms { Bundle, Name, Offer, OfferId, Party, Price }

// Returns the reply.
pub fn run(edit state: State, party: Party, command: Command) -> Text {
  match command {
    :invite(buyer) => {
      party.check_is_seller()
      "OK {state.guests.invite(buyer)}"
    }
    :stock(item, description) => {
      party.check_is_seller()
      state.edit_market(market => market.stock(item))
      state.labels.insert(item, Label { description })
      "OK"
    }
    :say(buyer, text) => {
      begin_message(edit state, party, buyer)
      state.chats.post(:said(buyer, party.side(), text))
      "OK"
    }
    :offer(buyer, price, items) => "OK {make_offer(edit state, party, buyer, price, items)}"
    :withdraw(id) => {
      check_not_late(state, party, id)
      state.edit_market(market => market.withdraw(party, id))
      state.chats.post(:ended(id, :withdrawn))
      "OK"
    }
    :decline(id) => {
      check_not_late(state, party, id)
      state.edit_market(market => market.decline(party, id))
      state.chats.post(:ended(id, :declined))
      "OK"
    }
  }
}

// Checks that this party may add a message to that buyer's chat, and counts it. Ending an offer
// doesn't count, so a full chat never traps anyone in one.
fn begin_message(edit state: State, party: Party, buyer: Name) {
  if not (party.is_in_chat(buyer) and state.guests.has(buyer)) { fail Refusal.no_buyer(buyer) }
  state.chats.count_message(buyer, party.side())
}

// A request may cross in transit with whatever ended its offer. The Market would refuse it anyway,
// but this tells the sender what got there first.
fn check_not_late(state: State, party: Party, id: OfferId) {
  if state.chats.ending_for(party, id) is some(event) { fail Refusal.late(event) }
}

fn make_offer(
  edit state: State,
  party: Party,
  buyer: Name,
  price: Price,
  items: Bundle,
) -> OfferId {
  begin_message(edit state, party, buyer)
  offer = state.edit_market(market => market.propose(party, buyer, price, items))
  state.chats.post(:offered(offer))
  offer.id
}
