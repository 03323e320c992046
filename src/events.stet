// What can happen in a chat, and how each event is worded.
import ./terms { Name, Remark, Side }

pub type Event = | said(buyer: Name, by: Side, text: Remark)

// The buyer whose chat this belongs in.
pub fn Event.buyer(self) -> Name {
  match self {
    :said(buyer, _, _) => buyer
  }
}

pub fn Event.line(self) -> Text {
  match self {
    :said(buyer, :buyer, text) => "SAID {buyer} seller {text}"
    :said(buyer, :seller, text) => "SAID seller {buyer} {text}"
  }
}
