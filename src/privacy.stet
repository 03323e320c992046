// Proves that what a buyer is told doesn't depend on the other chats. Nothing calls this code.
//
// Each proof takes any two States that look alike to the buyer, makes the same request of both, and
// compares the whole replies, or the refusals. chats.news_is_alike does the same for their news.
import ./chats { Chats }
import ./choices { last_choice }
import ./command_terms {
  are_compatible, chooser_of, clash, clashes_at, first_late, first_own, taker_of,
}
import ./commands
import ./events { Event }
import ./market { Market }
import ./protocol { Command, Query }
import ./queries { Reply }
import ./refusal { Refusal }
import ./state { State }
import ./terms { Bundle, ChoiceId, Name, OfferId, Party }

type Outcome = replied(Reply) | refused(Refusal)

fn ask(state: State, buyer: Name, query: Query) -> Outcome {
  :replied(queries.run(state, :buyer(buyer), query) catch refusal { return :refused(refusal) })
}

pub fn queries_keep_secrets(one: State, other: State, buyer: Name, query: Query) -> ProofOnly<Bool>
    fails nothing {
  claim result

  replies_agree = ask(one, buyer, query) == ask(other, buyer, query)
  remains_agree = queries.remains(one) == queries.remains(other)
  spec is_alike = one.market.looks_like(other.market, buyer)
  proof if is_alike { market.listings_are_alike(one.market, other.market, buyer) }
  proof_only(if is_alike { replies_agree and remains_agree })
}

fn send(edit state: State, buyer: Name, command: Command) -> Outcome {
  :replied(:ready(commands.run(edit state, :buyer(buyer), command) catch refusal {
    return :refused(refusal)
  }))
}

spec fn looks_like(one: State, other: State, buyer: Name) -> Bool {
  one.market.looks_like(other.market, buyer)
    and one.chats.looks_like(other.chats, buyer)
    and one.guests.has(buyer) == other.guests.has(buyer)
}

pub fn commands_keep_secrets(
  edit one: State,
  edit other: State,
  buyer: Name,
  command: Command,
) -> ProofOnly<Bool> fails nothing {
  claim result

  // The prover needs a long search if it takes these along with the others, so their proofs follow.
  if command is :offer(_, _, _, _) | :counter(_, _, _, _) | :accept(_) { return proof_only(true) }
  spec is_alike = looks_like(one, other, buyer)
  replies_agree = send(edit one, buyer, command) == send(edit other, buyer, command)
  proof_only(if is_alike { replies_agree })
}

pub fn offers_keep_secrets(
  edit one: State,
  edit other: State,
  buyer: Name,
  command: Command,
) -> ProofOnly<Bool> fails nothing {
  claim result

  :offer(_, _, items, mark) = command else return proof_only(true)
  spec is_alike = looks_like(one, other, buyer)
  choice = mark else last_choice(one.chats, buyer, :buyer, items)
  others_choice = mark else last_choice(other.chats, buyer, :buyer, items)
  proof if is_alike {
    last_choices_agree(one.chats, other.chats, buyer, items)
    market.objections_agree(one.market, other.market, :buyer(buyer), buyer, items, choice)
    prove choice == others_choice  // This steadies the proof.
  }

  replies_agree = send(edit one, buyer, command) == send(edit other, buyer, command)
  proof_only(if is_alike { replies_agree })
}

pub proof fn last_choices_agree(one: Chats, other: Chats, buyer: Name, items: Bundle) {
  require one.looks_like(other, buyer)
  claim last_choice(one, buyer, :buyer, items) == last_choice(other, buyer, :buyer, items)

  chats.last_offers_agree(one, other, buyer, items)
}

pub fn counteroffers_keep_secrets(
  edit one: State,
  edit other: State,
  buyer: Name,
  command: Command,
) -> ProofOnly<Bool> fails nothing {
  claim result

  :counter(id, _, items, mark) = command else return proof_only(true)
  spec is_alike = looks_like(one, other, buyer)
  proof if is_alike and one.market.offer(id) is some(answered) {
    market.objections_agree(
      one.market,
      other.market,
      :buyer(buyer),
      buyer,
      items else answered.items,
      mark else answered.choice,
    )
  }

  replies_agree = send(edit one, buyer, command) == send(edit other, buyer, command)
  proof_only(if is_alike { replies_agree })
}

pub fn acceptances_keep_secrets(
  edit one: State,
  edit other: State,
  buyer: Name,
  ids: List<OfferId>,
) -> ProofOnly<Bool> fails nothing {
  claim result

  spec is_alike = looks_like(one, other, buyer)
  proof if is_alike { acceptances_agree(one, other, buyer, ids) }
  replies_agree = send(edit one, buyer, :accept(ids)) == send(edit other, buyer, :accept(ids))
  proof_only(if is_alike { replies_agree })
}

// Whether a buyer's acceptance is refused, and why, depends only on their own chat.
pub proof fn acceptances_agree(one: State, other: State, buyer: Name, ids: [OfferId]) {
  require one.market.looks_like(other.market, buyer), one.chats.looks_like(other.chats, buyer)

  spec party = Party.buyer(buyer)
  claim first_late(one.chats, party, ids) == first_late(other.chats, party, ids)
  claim if first_late(one.chats, party, ids) is some(at) {
    every event: Event {
      event.ended_offer() != ids[at] or one.chats.has(event) == other.chats.has(event)
    }
  }

  claim first_own(one.market, party, ids) == first_own(other.market, party, ids)
  claim are_compatible(one.market, party, ids) == are_compatible(other.market, party, ids)
  claim every at in 0..ids.size {
    every other_at in 0..ids.size {
      if clashes_at(one.market, party, ids, at) and clashes_at(other.market, party, ids, other_at) {
        clash(one.market, party, ids[..at], ids[at])
          == clash(other.market, party, ids[..other_at], ids[other_at])
      }
    }
  }

  prove every at in 0..ids.size {
    if are_compatible(one.market, party, ids[..at]) {
      clash(one.market, party, ids[..at], ids[at]) == clash(other.market, party, ids[..at], ids[at])
    }
  } by {
    if are_compatible(one.market, party, ids[..at]) {
      clashes_agree(one.market, other.market, buyer, ids[..at], ids[at])
    }
  }

  prove every at in 0..ids.size {
    if clashes_at(one.market, party, ids, at) {
      not are_compatible(one.market, party, ids[..at + 1])
    }
  }
}

proof fn clashes_agree(one: Market, other: Market, buyer: Name, earlier: [OfferId], id: OfferId) {
  require one.looks_like(other, buyer), are_compatible(one, :buyer(buyer), earlier)
  claim clash(one, :buyer(buyer), earlier, id) == clash(other, :buyer(buyer), earlier, id)

  prove every taker in earlier { one.offer(taker) == other.offer(taker) }
  prove every item: Name {
    taker_of(one, earlier, item) == taker_of(other, earlier, item)
  }

  prove every choice: ChoiceId {
    chooser_of(one, earlier, choice) == chooser_of(other, earlier, choice)
  }
}
