// The requests that only read.
import cores
import ./events { Event }
import ./market { Item }
import ./protocol { Query }
import ./refusal { Refusal }
import ./state { State }
import ./suggestions
import ./terms { Name, Party }

// Returns the reply.
pub fn run(state: State, party: Party, query: Query) -> Text {
  match query {
    :items => listing(state.market.unsold().map(((name, item)) => item_line(name, item)))
    :offers => listing(state.market.offers_for(party).map(offer => Event.offered(offer).line()))
    :deals => listing(state.market.deals_for(party).map(deal => Event.dealt(deal).line()))
    :best => {
      party.check_is_seller()
      standing = state.market.offers_for(party)

      // The chats carry on during the search. If one of its offers ends meanwhile, accepting the
      // combination is refused whole.
      suggestion = cores.compute(() => suggestions.suggest(standing)) else fail Refusal.busy
      "OK {suggestion.words()}"
    }
  }
}

pub fn remains(state: State) -> Text {
  "REMAINS {state.market.unsold().map(((name, _)) => name).join(" ")}".trim_end()
}

fn listing(lines: [Text]) -> Text {
  var reply = "OK {lines.size}"
  for line in lines { reply.add("\n{line}") }
  reply
}

fn item_line(name: Name, item: Item) -> Text { "ITEM {name} {item.description}".trim_end() }
