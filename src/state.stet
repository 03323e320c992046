// The saved data.
import server/saved_state
import server/store
import ./chats { Chats }
import ./login { Guests }
import ./market { Market }
import ./terms { Name, Remark }

const market_key = 0

pub data Label { description: Remark }

pub type State {
  pub guests: Guests = Guests.new(),
  pub chats: Chats = Chats.new(),
  pub labels: store.Table<Name, Label> = store.Table(),
  // This has one row. As a plain field, the Market would be copied for every line of chat.
  markets: store.Table<Int, Market> = store.Table(),
}

pub State is store.Tables

pub const database = saved_state.Database<State>.new()

pub State is saved_state.Stored {
  // This runs after every change, and nothing is saved if a rule is broken.
  fn rules(before: State, after: State, edit tx: saved_state.Tx) {
    tx.guard_rule("news is never changed or removed", after.chats.extends(before.chats))
  }
}

pub fn State.new() -> State { State {} }

pub fn State.market(self) -> Market { @markets.get(market_key) else Market.new() }

pub fn State.edit_market<T: Owned, E>(edit self, change: fn(edit Market) -> T fails E) -> T {
  var market = @market()
  outcome = change(edit market)
  @markets.put(market_key, market)
  outcome
}
