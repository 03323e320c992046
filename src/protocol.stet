// Parses a line into a request. README.md lists the commands.
import ./refusal { Refusal }
import ./terms { Name, Remark }

pub type Request = query(Query) | command(Command)

pub type Query = | items

pub type Command = invite(buyer: Name) | stock(item: Name, description: Remark)

// Returns the key from a connection's first line.
pub fn parse_hello(line: [u8]) -> Text? {
  [verb, key] = (try line.utf8()).words().list() else return none
  if verb.equals_no_case_ascii("HELLO") { key } else { none }
}

pub fn parse(line: [u8]) -> Request {
  (verb, rest) = split_word(line.utf8() else fail Refusal.bad_text)
  match verb.upper_ascii() {
    "ITEMS" => parse_query(:items, "ITEMS", rest)
    "INVITE" => :command(parse_invite(rest))
    "STOCK" => :command(parse_stock(rest))
    else => fail Refusal.unknown
  }
}

// Returns the first word, and the text that follows it.
fn split_word(text: Str) -> (Str, Str) {
  (word, rest) = text.trim().cut(' ')
  (word, (rest else "").trim())
}

fn parse_query(query: Query, form: Str, rest: Str) -> Request {
  if not rest.is_empty() { fail Refusal.usage(form) }
  :query(query)
}

fn parse_invite(text: Str) -> Command {
  [buyer] = text.words().list() else fail Refusal.usage("INVITE buyer")
  :invite(parse_name(buyer))
}

fn parse_stock(text: Str) -> Command {
  if text.is_empty() { fail Refusal.usage("STOCK item [description]") }
  (item, description) = split_word(text)
  :stock(parse_name(item), parse_remark(description))
}

fn parse_name(word: Str) -> Name { Name.of(word) else fail Refusal.bad_name }

fn parse_remark(text: Str) -> Remark { Remark.of(text) else fail Refusal.bad_text }
