// What can happen in a chat, and how each event is worded.
import bytes { Bytes }
import ./terms { Name, Offer, OfferId, Remark, Side }

pub type Event =
  | said(buyer: Name, by: Side, text: Remark)
  | offered(Offer)
  | crossed(earlier: OfferId, later: OfferId)
  | ended(OfferId, Ending)
  | dealt(Offer)

pub type Ending =
  | withdrawn
  | declined
  | countered(by: OfferId)
  | replaced(by: OfferId)
  | sold(sold: List<Name>, left: List<Name>)  // The two parts of its bundle, after a deal.
  | chose(deal: OfferId)  // A deal settled its choice, and took none of its items.
  | unstocked(item: Name)  // The seller took one of its items off the stall.

// Saved markets have `sold` under its first name.
pub Ending is Bytes { sold as "lapsed" }

// An offer lapses when it ends because it has become impossible, and not by being withdrawn,
// answered or replaced.
pub fn Ending.is_lapse(self) -> Bool {
  match self {
    :sold(_, _) | :chose(_) | :unstocked(_) => true
    :withdrawn | :declined | :countered(_) | :replaced(_) => false
  }
}

// The buyer whose chat this belongs in.
pub fn Event.buyer(self) -> Name {
  // An event that holds a price belongs in the chat where that price was named.
  claim if self is :offered(offer) | :dealt(offer) { result == offer.id.buyer }

  match self {
    :said(buyer, _, _) => buyer
    :offered(offer) | :dealt(offer) => offer.id.buyer
    :crossed(id, _) | :ended(id, _) => id.buyer
  }
}

// The offer that stopped standing with this event.
pub fn Event.ended_offer(self) -> OfferId? {
  match self {
    :ended(id, _) => id
    :dealt(deal) => deal.id
    :said(_, _, _) | :offered(_) | :crossed(_, _) => none
  }
}

pub fn Event.line(self) -> Text {
  match self {
    :said(buyer, :buyer, text) => "SAID {buyer} seller {text}"
    :said(buyer, :seller, text) => "SAID seller {buyer} {text}"
    :offered(offer) => {
      maker: Text = if offer.by is :seller { "seller" } else { offer.id.buyer }
      "OFFER {offer.id} {maker} {offer.price} {offer.items.join(" ")}{mark_of(offer)}"
    }
    :crossed(earlier, later) => "CROSSED {earlier} {later}"
    :ended(id, ending) => "ENDED {id} {ending.words()}"
    :dealt(deal) => "DEAL {deal.id} {deal.price} {deal.items.join(" ")}{mark_of(deal)}"
  }
}

fn mark_of(offer: Offer) -> Text {
  if offer.choice is some(choice) { " @{choice}" } else { "" }
}

fn Ending.words(self) -> Text {
  match self {
    :withdrawn => "withdrawn"
    :declined => "declined"
    :countered(by) => "countered by {by}"
    :replaced(by) => "replaced by {by}"
    :sold(sold, left) => "sold {sold.join(",")} left {left.join(",")}".trim_suffix(" left ")
    :chose(deal) => "chose {deal}"
    :unstocked(item) => "unstocked {item}"
  }
}
