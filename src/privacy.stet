// Proves that what a buyer is told doesn't depend on the other chats. Nothing calls this code.
import ./market
import ./protocol { Query }
import ./queries
import ./refusal { Refusal }
import ./state { State }
import ./terms { Name }

type Outcome = replied(Text) | refused(Refusal)

fn ask(state: State, buyer: Name, query: Query) -> Outcome {
  :replied(queries.run(state, :buyer(buyer), query) catch refusal { return :refused(refusal) })
}

pub fn queries_keep_secrets(one: State, other: State, buyer: Name, query: Query) -> ProofOnly<Bool>
    fails nothing {
  claim result

  replies_agree = ask(one, buyer, query) == ask(other, buyer, query)
  remains_agree = queries.remains(one) == queries.remains(other)
  spec is_alike = one.market.looks_like(other.market, buyer)
  proof if is_alike { market.listings_are_alike(one.market, other.market, buyer) }
  proof_only(if is_alike { replies_agree and remains_agree })
}
