// The requests that write. Each edits a draft of the State, which is discarded if it's refused.
import ./protocol { Command }
import ./refusal { Refusal }
import ./state { Label, State }

const max_items = 1_000

// Returns the reply.
pub fn run(edit state: State, command: Command) -> Text {
  match command {
    :stock(item, description) => {
      if state.labels.has(item) { fail Refusal.item_exists(item) }
      if state.labels.size() >= max_items { fail Refusal.too_many_items }
      state.labels.insert(item, Label { description })
      "OK"
    }
  }
}
