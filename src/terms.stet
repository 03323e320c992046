// The words of a haggle. Each one's limits are part of its type, so they're checked once, where
// it's read from a line or from the disk.
import bytes { Bytes }
import ./refusal { Refusal }

// The name of an item, a buyer or a choice.
pub type Name = Text where is_name(it)

// Free text that another person will read, so it can't hold a line break or a terminal's escapes.
pub type Remark = Text where it.size <= 1_000 and is_printable(it)

pub type Money = Decimal(2)
pub type Price = Money where 0.01 <= it <= 1_000_000_000

// The items of an offer. They're in order, so two bundles of the same items are equal.
pub type Bundle = List<Name>
  where 1 <= it.size <= 20 and every i in 1..it.size { it[i - 1] < it[i] }

// Each chat numbers its own offers, so an id shows nothing of the other chats.
pub data OfferId { buyer: Name, number: Int }

pub OfferId is Bytes, Ordered

pub OfferId is Shown {
  fn text(self) -> Text { "{@buyer}/{@number}" }
}

// One price for all of the items together. Of a chat's offers with the same `choice`, only one can
// become a deal.
pub data Offer { id: OfferId, by: Side, price: Price, items: Bundle, choice: Name? = none }

// What an OFFER or a COUNTER asks for, before it's given an id and a choice. Only a COUNTER
// `answers` an offer.
pub data Proposal { buyer: Name, price: Price, items: Bundle, mark: Name?, answers: Offer? = none }

// A chat's buyer, and a choice's name. The same name in another chat is another choice.
pub type ChoiceId = (Name, Name)

pub fn Offer.choice_id(self) -> ChoiceId? { (@id.buyer, try @choice) }

// Whether it's this side's offer for just these items, in that buyer's chat.
pub spec fn Offer.is_for(self, buyer: Name, side: Side, items: Bundle) -> Bool {
  @id.buyer == buyer and @by == side and @items == items
}

pub spec fn share_a_choice(one: Offer, other: Offer) -> Bool {
  one.choice is not none and one.choice == other.choice and one.id.buyer == other.id.buyer
}

// Whether a deal on either one makes the other impossible.
pub spec fn compete(one: Offer, other: Offer) -> Bool {
  share_a_choice(one, other) or any item in one.items { other.items.has(item) }
}

pub fn Offer.overlaps(self, other: Offer) -> Bool {
  claim result == compete(self, other)

  @items.any(item => other.items.has(item))
    or (@choice is not none and @choice_id() == other.choice_id())
}

// Each chat has two sides.
pub type Side = seller | buyer

pub type Party = seller | buyer(Name)

pub fn Party.title(self) -> Text {
  match self {
    :seller => "seller"
    :buyer(name) => name
  }
}

pub fn Party.side(self) -> Side {
  if self is :seller { :seller } else { :buyer }
}

// Whether this party is one of the two in that buyer's chat.
pub fn Party.is_in_chat(self, buyer: Name) -> Bool {
  match self {
    :seller => true
    :buyer(name) => name == buyer
  }
}

pub fn Party.check_is_seller(self) {
  if self is not :seller { fail Refusal.seller_only }
}

fn is_name(text: Str) -> Bool {
  1 <= text.size <= 32 and text.bytes.all(c => c is 'a'..='z' | '0'..='9' | '-')
}

fn is_printable(text: Str) -> Bool { text.char_list().all(c => not c.is_unsafe_to_print()) }
