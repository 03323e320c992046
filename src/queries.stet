// The requests that only read.
import ./events { Event }
import ./market { Item }
import ./protocol { Query }
import ./state { State }
import ./suggestions
import ./terms { Name, Offer, Party }

pub type Reply =
  | ready(Text)
  | search(standing: List<Offer>)  // It's `best_of` these, which may take seconds to work out.

pub fn run(state: State, party: Party, query: Query) -> Reply {
  match query {
    :items => listing(state.market.unsold().map(((name, item)) => item_line(name, item)))
    :offers => listing(state.market.offers_for(party).map(offer => Event.offered(offer).line()))
    :deals => listing(state.market.deals_for(party).map(deal => Event.dealt(deal).line()))
    :best => {
      party.check_is_seller()
      :search(state.market.offers_for(party))
    }
  }
}

// The chats carry on during the search. If one of its offers ends meanwhile, accepting the
// combination is refused whole.
pub fn best_of(standing: [Offer]) -> Text { "OK {suggestions.suggest(standing).words()}" }

pub fn remains(state: State) -> Text {
  "REMAINS {state.market.unsold().map(((name, _)) => name).join(" ")}".trim_end()
}

fn listing(lines: [Text]) -> Reply {
  var reply = "OK {lines.size}"
  for line in lines { reply.add("\n{line}") }
  :ready(reply)
}

fn item_line(name: Name, item: Item) -> Text { "ITEM {name} {item.description}".trim_end() }
