// The saved data.
import server/saved_state
import server/store
import ./chats { Chats }
import ./login { Guests }
import ./market { Market, is_sound_change }

pub type State {
  pub guests: Guests = Guests.new(),
  pub chats: Chats = Chats.new(),
  pub market: Market = Market.new(),
}

pub State is store.Tables

pub const database = saved_state.Database<State>.new()

pub State is saved_state.Stored {
  // This runs after every change, and nothing is saved if a rule is broken.
  fn rules(before: State, after: State, edit tx: saved_state.Tx) {
    tx.guard_rule("news is never changed or removed", after.chats.extends(before.chats))
    proved require is_sound_change(before.market, after.market)
  }
}

pub fn State.new() -> State { State {} }

pub proof fn new_state_is_valid() { claim State {}.market.is_valid() }
