// Why a request was refused. A refused request changes nothing.
import ./events { Event }
import ./terms { Name, OfferId }

pub type Refusal =
  | unknown      // There's no such command.
  | usage(Text)  // The arguments don't have this form.
  | bad_name
  | bad_text
  | bad_price
  | bad_bundle
  | bad_offer_id
  | seller_only
  | signed_out  // The buyer has been given a new key.
  | busy        // The search for a combination was canceled, or had no turn.
  | no_buyer(Name)
  | no_offer(OfferId)
  | late(Event)  // This event has already ended the offer, or settled the choice.
  | own_offer(OfferId)
  | their_offer(OfferId)
  | overlap(OfferId, OfferId)
  | not_for_sale(Name)
  | name_taken(Name)
  | too_many_items
  | too_many_buyers
  | too_many_messages
  | too_many_offers

// What follows "ERR" in the reply.
pub fn Refusal.words(self) -> Text {
  match self {
    :unknown => "unknown command"
    :usage(form) => "usage {form}"
    :bad_name => "bad name"
    :bad_text => "bad text"
    :bad_price => "bad price"
    :bad_bundle => "bad bundle"
    :bad_offer_id => "bad offer"
    :seller_only => "seller only"
    :signed_out => "signed out"
    :busy => "busy"
    :no_buyer(buyer) => "unknown buyer {buyer}"
    :no_offer(id) => "unknown offer {id}"
    :late(event) => "late {event.line()}"
    :own_offer(id) => "yours {id}"
    :their_offer(id) => "theirs {id}"
    :overlap(first, second) => "overlap {first} {second}"
    :not_for_sale(item) => "unavailable {item}"
    :name_taken(name) => "exists {name}"
    :too_many_items => "limit items"
    :too_many_buyers => "limit buyers"
    :too_many_messages => "limit messages"
    :too_many_offers => "limit offers"
  }
}
