// Decides which choice a new offer is in. A mark is what its sender wrote, and its choice is what
// comes of that.
import ./chats { Chats }
import ./terms { Bundle, Name, Offer, Proposal, Side }

// The first of these that gives a choice decides:
// 1. The offer's own mark.
// 2. For a COUNTER, the offer that it answers. For an OFFER, its sender's last one for the bundle.
// 3. The offer that it replaces, and then the one that it crosses. Those are in `same_bundle`.
pub fn choice_for(proposal: Proposal, by: Side, chats: Chats, same_bundle: [Offer]) -> Name? {
  proposal.mark else continued_choice(proposal, by, chats) else inherited_choice(same_bundle, by)
}

fn continued_choice(proposal: Proposal, by: Side, chats: Chats) -> Name? {
  if proposal.answers is some(answered) { return answered.choice }
  last_choice(chats, proposal.buyer, by, proposal.items)
}

// Returns the choice of this side's last offer for the bundle, unless they withdrew it. That offer
// may have ended in any other way, since its maker may not have heard of that yet.
pub fn last_choice(chats: Chats, buyer: Name, side: Side, items: Bundle) -> Name? {
  claim every offer: Offer {
    if offer.is_for(buyer, side, items) and still_chooses(chats, offer) { result == offer.choice }
  }

  claim result is none or any offer: Offer {
    offer.is_for(buyer, side, items) and still_chooses(chats, offer)
  }

  last = try chats.last_offer(buyer, side, items)
  if chats.ending_for(:buyer(buyer), last.id) == :ended(last.id, :withdrawn) {
    none
  } else {
    last.choice
  }
}

// The choice of this side's earlier offer for the bundle, or else that of the other side's.
fn inherited_choice(same_bundle: [Offer], side: Side) -> Name? {
  claim (result is none) == every offer in same_bundle { offer.choice is none }
  claim result is none or any offer in same_bundle {
    offer.choice == result
      and (offer.by == side
        or every other in same_bundle { other.by != side or other.choice is none })
  }

  same_bundle.first_where(offer => offer.by == side and offer.choice is not none)?.choice
    else same_bundle.first_where(offer => offer.choice is not none)?.choice
}

// ## Terms for the claims

// Whether an OFFER of the same bundle from the same sender is taken to name this offer's choice.
pub spec fn still_chooses(chats: Chats, offer: Offer) -> Bool {
  offer.choice is not none and chats.is_last(offer) and not chats.has(:ended(offer.id, :withdrawn))
}
