// Parses a line into a request. README.md lists the commands.
import ./refusal { Refusal }
import ./terms { Bundle, Money, Name, OfferId, Party, Price, Remark }

pub type Request = query(Query) | command(Command)

pub type Query = items | offers | deals | best

pub type Command =
  | invite(buyer: Name)
  | rekey(buyer: Name)
  | stock(item: Name, description: Remark)
  | unstock(item: Name)
  | say(buyer: Name, text: Remark)
  | offer(buyer: Name, price: Price, items: Bundle, mark: Name?)
  // No items means the same ones.
  | counter(id: OfferId, price: Price, items: Bundle?, mark: Name?)
  | withdraw(OfferId)
  | decline(OfferId)
  | accept(List<OfferId>)

// A connection's first line. `seen` is the number of the last news that the client already has.
pub data Hello { key: Text, seen: Int }

pub fn parse_hello(line: [u8]) -> Hello? {
  (verb, rest) = split_word(try line.utf8())
  if not verb.equals_no_case_ascii("HELLO") { return none }
  match rest.words().list() {
    [key] => Hello { key, seen: 0 }
    [key, seen] => Hello { key, seen: try seen.parse_digits(10) }
    else => none
  }
}

pub fn parse(party: Party, line: [u8]) -> Request {
  (verb, rest) = split_word(line.utf8() else fail Refusal.bad_text)
  match verb.upper_ascii() {
    "ITEMS" => parse_query(:items, "ITEMS", rest)
    "OFFERS" => parse_query(:offers, "OFFERS", rest)
    "DEALS" => parse_query(:deals, "DEALS", rest)
    "BEST" => parse_query(:best, "BEST", rest)
    "INVITE" => :command(:invite(parse_only_name("INVITE buyer", rest)))
    "REKEY" => :command(:rekey(parse_only_name("REKEY buyer", rest)))
    "STOCK" => :command(parse_stock(rest))
    "UNSTOCK" => :command(:unstock(parse_only_name("UNSTOCK item", rest)))
    "SAY" => :command(parse_say(party, rest))
    "OFFER" => :command(parse_offer(party, rest))
    "COUNTER" => :command(parse_counter(party, rest))
    "WITHDRAW" => :command(:withdraw(parse_only_id(party, "WITHDRAW", rest)))
    "DECLINE" => :command(:decline(parse_only_id(party, "DECLINE", rest)))
    "ACCEPT" => :command(parse_accept(party, rest))
    else => fail Refusal.unknown
  }
}

// Returns the first word, and the text that follows it.
fn split_word(text: Str) -> (Str, Str) {
  (word, rest) = text.trim().cut(' ')
  (word, (rest else "").trim())
}

fn parse_query(query: Query, form: Str, rest: Str) -> Request {
  if not rest.is_empty() { fail Refusal.usage(form) }
  :query(query)
}

fn parse_only_name(form: Str, text: Str) -> Name {
  [name] = text.words().list() else fail Refusal.usage(form)
  parse_name(name)
}

fn parse_stock(text: Str) -> Command {
  if text.is_empty() { fail Refusal.usage("STOCK item [description]") }
  (item, description) = split_word(text)
  :stock(parse_name(item), parse_remark(description))
}

fn parse_say(party: Party, text: Str) -> Command {
  (buyer, remark) = split_chat(party, text) else fail usage_in_chat(party, "SAY", "text")
  :say(parse_name(buyer), parse_remark(remark))
}

fn parse_offer(party: Party, text: Str) -> Command {
  usage = usage_in_chat(party, "OFFER", "price item...")
  (terms, mark) = split_mark(text)
  (buyer, rest) = split_chat(party, terms) else fail usage
  (price, items) = split_word(rest)
  if items.is_empty() { fail usage }
  :offer(parse_name(buyer), parse_price(price), parse_bundle(items), mark)
}

fn parse_counter(party: Party, text: Str) -> Command {
  (terms, mark) = split_mark(text)
  (id, rest) = split_word(terms)
  (price, items) = split_word(rest)
  if price.is_empty() { fail Refusal.usage("COUNTER offer price [item...]") }
  bundle: Bundle? = if items.is_empty() { none } else { parse_bundle(items) }
  :counter(parse_id(party, id), parse_price(price), bundle, mark)
}

// Returns the text before a mark such as "@gift", and the mark's name. The name runs to the end of
// the line, so it's a bad one unless the mark is the last word.
fn split_mark(text: Str) -> (Str, Name?) {
  for at, c in text.bytes {
    if c == '@' and (at == 0 or text[at - 1].is_space()) {
      return (text[..at].trim(), parse_name(text[at + 1..]))
    }
  }

  (text, none)
}

fn parse_accept(party: Party, text: Str) -> Command {
  if text.is_empty() { fail Refusal.usage("ACCEPT offer...") }
  :accept(text.words().list().map(word => parse_id(party, word)))
}

fn parse_only_id(party: Party, verb: Str, text: Str) -> OfferId {
  [id] = text.words().list() else fail Refusal.usage("{verb} offer")
  parse_id(party, id)
}

// The seller begins by naming a chat, and a buyer has only one. Returns the chat's buyer and the
// rest of the text, or none if there's no more.
fn split_chat(party: Party, text: Str) -> (Str, Str)? {
  (buyer, rest) = match party {
    :seller => split_word(text)
    :buyer(name) => (name[..], text)
  }

  if rest.is_empty() { none } else { (buyer, rest) }
}

fn usage_in_chat(party: Party, verb: Str, form: Str) -> Refusal {
  :usage(if party is :seller { "{verb} buyer {form}" } else { "{verb} {form}" })
}

fn parse_name(word: Str) -> Name { Name.of(word) else fail Refusal.bad_name }

fn parse_remark(text: Str) -> Remark { Remark.of(text) else fail Refusal.bad_text }

// Reads "ann/3", which Ann herself may shorten to "3".
fn parse_id(party: Party, word: Str) -> OfferId {
  (buyer, digits) = match (word.cut('/'), party) {
    ((name, some(number)), _) => (name, number)
    ((number, none), :buyer(name)) => (name[..], number)
    ((_, none), :seller) => fail Refusal.bad_offer_id
  }

  number = digits.parse_digits(10) else fail Refusal.bad_offer_id
  OfferId { buyer: parse_name(buyer), number }
}

fn parse_price(word: Str) -> Price {
  // No dot in a price could have been meant to mark thousands.
  claim if succeeds {
    every at in 0..word.size { word[at] != '.' or word.size - (at + 1) <= 2 }
  }

  if not word.bytes.all(c => c is '0'..='9' | '.') { fail Refusal.bad_price }
  if word.cut('.') is (_, some(fraction)) and fraction.size > 2 { fail Refusal.bad_price }
  amount = Money.read(word) else fail Refusal.bad_price
  Price.of(amount) else fail Refusal.bad_price
}

fn parse_bundle(text: Str) -> Bundle {
  items = text.words().list().map(word => parse_name(word))
  Bundle.of(items.sorted()) else fail Refusal.bad_bundle
}
