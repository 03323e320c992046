// Proves that what a buyer is told doesn't depend on the other chats. Nothing calls this code.
//
// Each proof takes any two States that look alike to the buyer, makes the same request of both, and
// compares the whole replies, or the refusals. chats.news_is_alike does the same for their news.
import ./chats
import ./commands
import ./market
import ./protocol { Command, Query }
import ./queries { Reply }
import ./refusal { Refusal }
import ./state { State }
import ./terms { Name, OfferId }

type Outcome = replied(Reply) | refused(Refusal)

fn ask(state: State, buyer: Name, query: Query) -> Outcome {
  :replied(queries.run(state, :buyer(buyer), query) catch refusal { return :refused(refusal) })
}

pub fn queries_keep_secrets(one: State, other: State, buyer: Name, query: Query) -> ProofOnly<Bool>
    fails nothing {
  claim result

  replies_agree = ask(one, buyer, query) == ask(other, buyer, query)
  remains_agree = queries.remains(one) == queries.remains(other)
  spec is_alike = one.market.looks_like(other.market, buyer)
  proof if is_alike { market.listings_are_alike(one.market, other.market, buyer) }
  proof_only(if is_alike { replies_agree and remains_agree })
}

fn send(edit state: State, buyer: Name, command: Command) -> Outcome {
  :replied(:ready(commands.run(edit state, :buyer(buyer), command) catch refusal {
    return :refused(refusal)
  }))
}

spec fn looks_like(one: State, other: State, buyer: Name) -> Bool {
  one.market.looks_like(other.market, buyer)
    and one.chats.looks_like(other.chats, buyer)
    and one.guests.has(buyer) == other.guests.has(buyer)
}

pub fn commands_keep_secrets(
  edit one: State,
  edit other: State,
  buyer: Name,
  command: Command,
) -> ProofOnly<Bool> fails nothing {
  claim result

  // The prover needs a long search if it takes these along with the others, so their proofs follow.
  if command is :offer(_, _, _, _) | :counter(_, _, _, _) | :accept(_) { return proof_only(true) }
  spec is_alike = looks_like(one, other, buyer)
  replies_agree = send(edit one, buyer, command) == send(edit other, buyer, command)
  proof_only(if is_alike { replies_agree })
}

pub fn offers_keep_secrets(
  edit one: State,
  edit other: State,
  buyer: Name,
  command: Command,
) -> ProofOnly<Bool> fails nothing {
  claim result

  :offer(_, _, items, mark) = command else return proof_only(true)
  spec is_alike = looks_like(one, other, buyer)
  choice = mark else one.chats.last_choice(buyer, :buyer, items)
  proof if is_alike {
    chats.last_choices_agree(one.chats, other.chats, buyer, items)
    market.objections_agree(one.market, other.market, :buyer(buyer), buyer, items, choice)
  }

  replies_agree = send(edit one, buyer, command) == send(edit other, buyer, command)
  proof_only(if is_alike { replies_agree })
}

pub fn counteroffers_keep_secrets(
  edit one: State,
  edit other: State,
  buyer: Name,
  command: Command,
) -> ProofOnly<Bool> fails nothing {
  claim result

  :counter(id, _, items, mark) = command else return proof_only(true)
  spec is_alike = looks_like(one, other, buyer)
  proof if is_alike and one.market.offer(id) is some(answered) {
    market.objections_agree(
      one.market,
      other.market,
      :buyer(buyer),
      buyer,
      items else answered.items,
      mark else answered.choice,
    )
  }

  replies_agree = send(edit one, buyer, command) == send(edit other, buyer, command)
  proof_only(if is_alike { replies_agree })
}

pub fn acceptances_keep_secrets(
  edit one: State,
  edit other: State,
  buyer: Name,
  ids: List<OfferId>,
) -> ProofOnly<Bool> fails nothing {
  claim result

  spec is_alike = looks_like(one, other, buyer)
  proof if is_alike { commands.acceptances_agree(one, other, buyer, ids) }
  replies_agree = send(edit one, buyer, :accept(ids)) == send(edit other, buyer, :accept(ids))
  proof_only(if is_alike { replies_agree })
}
