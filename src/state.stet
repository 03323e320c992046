// The saved data.
import server/saved_state
import server/store
import ./chats { Chats }
import ./login { Guests }
import ./terms { Name, Remark }

pub data Label { description: Remark }

pub type State {
  pub guests: Guests = Guests.new(),
  pub chats: Chats = Chats.new(),
  pub labels: store.Table<Name, Label> = store.Table(),
}

pub State is store.Tables

pub const database = saved_state.Database<State>.new()

pub State is saved_state.Stored {
  fn rules(_before: State, _after: State, edit _tx: saved_state.Tx) {}
}
