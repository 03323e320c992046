// The requests that write. Each edits a draft of the State, which is discarded if it's refused.
import ./protocol { Command }
import ./refusal { Refusal }
import ./state { Label, State }
import ./terms { Name, Party }

// Returns the reply.
pub fn run(edit state: State, party: Party, command: Command) -> Text {
  match command {
    :invite(buyer) => {
      party.check_is_seller()
      "OK {state.guests.invite(buyer)}"
    }
    :stock(item, description) => {
      party.check_is_seller()
      state.edit_market(market => market.stock(item))
      state.labels.insert(item, Label { description })
      "OK"
    }
    :say(buyer, text) => {
      begin_message(edit state, party, buyer)
      state.chats.post(:said(buyer, party.side(), text))
      "OK"
    }
  }
}

// Checks that this party may add a message to that buyer's chat, and counts it.
fn begin_message(edit state: State, party: Party, buyer: Name) {
  if not (party.is_in_chat(buyer) and state.guests.has(buyer)) { fail Refusal.no_buyer(buyer) }
  state.chats.count_message(buyer, party.side())
}
