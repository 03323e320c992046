// Plays requests against a State as talk.stet does, but with no disk and no network.
import ./commands
import ./protocol
import ./queries
import ./state { State }
import ./terms { Party }

// Has these items for sale and these buyers invited, and no news yet.
fn stall_with(items: [Str], buyers: [Str]) -> State {
  var state = State.new()
  for item in items { expect send(edit state, "seller", "STOCK {item}") == "OK" }
  for buyer in buyers { _ = send(edit state, "seller", "INVITE {buyer}") }
  state
}

pub fn open_stall() -> State { stall_with(["teapot", "cups", "vase"], ["ann", "bob", "cy"]) }

pub fn gift_stall() -> State {
  stall_with(["clock", "cups", "jug", "teapot"], ["ann", "bob"])
}

fn party_named(name: Str) -> Party {
  if name == "seller" { :seller } else { :buyer(name) }
}

// Returns the reply. A refused request's draft is discarded.
pub fn send(edit state: State, sender: Str, line: Str) -> Text {
  var draft = copy state
  reply = respond(edit draft, party_named(sender), line) catch e { return "ERR {e.words()}" }
  state = draft
  reply
}

fn respond(edit state: State, party: Party, line: Str) -> Text {
  match protocol.parse(party, line) {
    :query(query) => match queries.run(state, party, query) {
      :ready(text) => text
      :search(standing) => queries.best_of(standing)
    }
    :command(command) => commands.run(edit state, party, command)
  }
}

// Returns all that this reader has been told.
pub fn news(state: State, reader: Str) -> List<Text> {
  party = party_named(reader)
  List.filled_by(state.chats.latest_number(party), at => {
    (state.chats.event_for(party, at + 1) else panic("a gap in the news")).line()
  })
}
