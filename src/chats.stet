// The private chats. Every event is saved once, under the buyer that it's about. The seller reads
// all of them, and a buyer reads just their own.
import crc
import server/store
import ./events { Event }
import ./refusal { Refusal }
import ./terms { Bundle, Name, Offer, OfferId, Party, Side }

const max_messages = 2_000  // From each side of a chat.

data Entry { buyers_number: Int, event: Event }

data EntryIndexes {
  chat: store.Index<(Name, Int)>,
  ending: store.Index<(Name, Int)>,
  offer: store.Index<(Name, Bool, u32)>,  // Its chat, whether it's the seller's, and its checksum.
}

// A bundle itself would make a key of several hundred bytes.
fn checksum(items: Bundle) -> u32 { crc.crc32(0, items.join(" ")) }

EntryIndexes is store.Indexes<Int, Entry> {
  fn add_keys(edit self, _sellers_number: Int, entry: Entry) {
    @chat.add_unique((entry.event.buyer(), entry.buyers_number))
    if entry.event.ended_offer() is some(id) { @ending.add_unique((id.buyer, id.number)) }
    if entry.event is :offered(offer) {
      @offer.add((offer.id.buyer, offer.by is :seller, checksum(offer.items)))
    }
  }
}

data Tally { events: Int = 0, sellers_messages: Int = 0, buyers_messages: Int = 0 }

pub type Chats {
  // By the seller's number.
  entries: store.Table<Int, Entry, store.InMemory, EntryIndexes> = store.Table(),
  tallies: store.Table<Name, Tally> = store.Table(),
}

pub Chats is store.Tables

pub fn Chats.new() -> Chats { Chats {} }

pub spec fn Chats.has(self, event: Event) -> Bool {
  any number: Int { @entries.row(number) is some(entry) and entry.event == event }
}

pub spec fn Chats.has_room(self, buyer: Name, side: Side) -> Bool {
  tally = @tallies.row(buyer) else return true
  (if side is :seller { tally.sellers_messages } else { tally.buyers_messages }) < 2_000
}

fn Chats.tally(self, buyer: Name) -> Tally { @tallies.get(buyer) else Tally {} }

pub fn Chats.count_message(edit self, buyer: Name, side: Side) {
  claim identical(self, Chats { ..old self, tallies: @tallies })
  claim succeeds == (old self).has_room(buyer, side)
  claim if fails refusal { refusal == :too_many_messages }

  var tally = @tally(buyer)
  edit sent = if side is :seller { tally.sellers_messages } else { tally.buyers_messages }
  if sent >= max_messages { fail Refusal.too_many_messages }
  sent += 1
  @tallies.put(buyer, tally)
}

pub fn Chats.post(edit self, event: Event) {
  claim every other: Event { @has(other) == (other == event or (old self).has(other)) }

  // The other buyers can't tell that it was posted.
  claim every buyer: Name { buyer == event.buyer() or @looks_like(old self, buyer) }

  var tally = @tally(event.buyer())
  tally.events += 1
  @entries.insert(@entries.size() + 1, Entry { buyers_number: tally.events, event })
  @tallies.put(event.buyer(), tally)
}

pub fn Chats.extends(self, earlier: Chats) -> Bool {
  @entries.all_old_rows(earlier.entries, _ => false)
}

pub fn Chats.latest_number(self, reader: Party) -> Int {
  match reader {
    :seller => @entries.size()
    :buyer(buyer) => @tally(buyer).events
  }
}

// Each reader's numbers count from 1 with no gaps, so they show nothing of the other chats.
pub fn Chats.event_for(self, reader: Party, number: Int) -> Event? {
  // **Privacy.** A buyer is only told of events in their own chat.
  claim if reader is :buyer(buyer) and result is some(event) { event.buyer() == buyer }

  match reader {
    :seller => @entries.get(number)?.event
    :buyer(buyer) => {
      (_, entry) = try @entries.find(it => it.chat, (buyer, number))
      entry.event
    }
  }
}

// Returns the event that ended an offer, if there was one and this reader may know of it.
pub fn Chats.ending_for(self, reader: Party, id: OfferId) -> Event? {
  claim if reader is :buyer(buyer) and result is some(event) { event.buyer() == buyer }
  claim every event: Event {
    (result == event) == (reader.is_in_chat(id.buyer) and @has(event) and event.ended_offer() == id)
  }

  if not reader.is_in_chat(id.buyer) { return none }
  (_, entry) = try @entries.find(it => it.ending, (id.buyer, id.number))
  entry.event
}

// A request may cross in transit with whatever ended its offer. The Market would refuse it anyway,
// but this tells the sender what got there first.
pub fn Chats.check_not_late(self, sender: Party, id: OfferId) {
  if @ending_for(sender, id) is some(event) { fail Refusal.late(event) }
}

// ## A side's last offer for a bundle

// Whether the offer is the news with this number in its buyer's chat.
spec fn Chats.has_offer_at(self, number: Int, offer: Offer) -> Bool {
  any row: Int {
    @entries.row(row) == Entry { buyers_number: number, event: :offered(offer) }
  }
}

// Whether this is the last offer that its maker made for its bundle, in its chat.
pub spec fn Chats.is_last(self, offer: Offer) -> Bool {
  any number: Int {
    @has_offer_at(number, offer) and @has_none_after(number, offer.id.buyer, offer.by, offer.items)
  }
}

spec fn Chats.has_none_after(self, number: Int, buyer: Name, side: Side, items: Bundle) -> Bool {
  every row: Int {
    if @entries.row(row) is some(entry)
        and entry.event is :offered(offer)
        and offer.is_for(buyer, side, items) {
      entry.buyers_number <= number
    }
  }
}

// Returns this side's last offer for the bundle, whether or not it still stands.
pub fn Chats.last_offer(self, buyer: Name, side: Side, items: Bundle) -> Offer? {
  claim every offer: Offer {
    (result == offer) == (@is_last(offer) and offer.is_for(buyer, side, items))
  }

  var last: Int? = none
  rows = @entries.all_with_key(it => it.offer, (buyer, side is :seller, checksum(items))).keys()
  prove every row: Int {
    if @entries.row(row) is some(entry) and entry.is_offer_for(buyer, side, items) { rows.has(row) }
  }

  for done, row in rows {
    invariant last is none or any at: Int {
      @entries.row(at) is some(entry)
        and entry.is_offer_for(buyer, side, items)
        and entry.buyers_number == last
    }

    invariant every at in rows[..done] {
      if @entries.row(at) is some(entry) and entry.is_offer_for(buyer, side, items) {
        last is some(number) and entry.buyers_number <= number
      }
    }

    (is_match, number) = @entries.read(
      row,
      entry => (entry.is_offer_for(buyer, side, items), entry.buyers_number),
    ) else panic("it was just found")
    if is_match { last = max(last else number, number) }
  }

  number = try last
  prove @has_none_after(number, buyer, side, items)
  event = @event_for(:buyer(buyer), number)
  prove every offer: Offer {
    if offer.is_for(buyer, side, items) {
      @has_offer_at(number, offer) == (event == :offered(offer))
    }
  }

  if event is some(:offered(offer)) { offer } else { none }
}

fn Entry.is_offer_for(self, buyer: Name, side: Side, items: Bundle) -> Bool {
  @event is :offered(offer) and (offer.id.buyer, offer.by) == (buyer, side) and offer.items == items
}

// ## What a buyer may know
// privacy.stet proves that their replies and news depend on no more.

// This buyer's chat is the same in both. The others may differ, and so may the seller's numbers.
pub spec fn Chats.looks_like(self, other: Chats, buyer: Name) -> Bool {
  @tallies.row(buyer) == other.tallies.row(buyer)
    and @is_within(other, buyer)
    and other.is_within(self, buyer)
}

spec fn Chats.is_within(self, other: Chats, buyer: Name) -> Bool {
  every number: Int {
    if @entries.row(number) is some(entry) and entry.event.buyer() == buyer {
      any other_number: Int { other.entries.row(other_number) == entry }
    }
  }
}

pub proof fn news_is_alike(one: Chats, other: Chats, buyer: Name, number: Int) {
  require one.looks_like(other, buyer)
  claim one.latest_number(:buyer(buyer)) == other.latest_number(:buyer(buyer))
  claim one.event_for(:buyer(buyer), number) == other.event_for(:buyer(buyer), number)
}

pub proof fn last_offers_agree(one: Chats, other: Chats, buyer: Name, items: Bundle) {
  require one.looks_like(other, buyer)
  claim one.last_offer(buyer, :buyer, items) == other.last_offer(buyer, :buyer, items)

  prove every number: Int {
    one.has_none_after(number, buyer, :buyer, items)
      == other.has_none_after(number, buyer, :buyer, items)
  }

  prove every number: Int {
    every offer: Offer {
      offer.id.buyer != buyer
        or one.has_offer_at(number, offer) == other.has_offer_at(number, offer)
    }
  }
}
