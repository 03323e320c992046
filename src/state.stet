// The saved data.
import server/saved_state
import server/store
import ./chats { Chats }
import ./login { Guests }
import ./market { Market, is_sound_change }
import ./refusal { Refusal }
import ./terms { Name, Party }

pub type State {
  pub guests: Guests = Guests.new(),
  pub chats: Chats = Chats.new(),
  pub market: Market = Market.new(),
}

pub State is store.Tables

pub const database = saved_state.Database<State>.new()

pub State is saved_state.Stored {
  // This runs after every change, and nothing is saved if a rule is broken.
  fn rules(before: State, after: State, edit tx: saved_state.Tx) {
    tx.guard_rule("news is never changed or removed", after.chats.extends(before.chats))
    proved require is_sound_change(before.market, after.market)
  }
}

pub fn State.new() -> State { State {} }

// Checks that this party may add a message to that buyer's chat, and counts it. Ending an offer
// doesn't count, so a full chat never traps anyone in one.
pub fn State.begin_message(edit self, party: Party, buyer: Name) {
  if not (party.is_in_chat(buyer) and @guests.has(buyer)) { fail Refusal.no_buyer(buyer) }
  @chats.count_message(buyer, party.side())
}

pub proof fn new_state_is_valid() { claim State {}.market.is_valid() }
