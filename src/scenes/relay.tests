// Runs the real main on a simulated network, disk and clock, for the scenes in this folder.
import random
import server/scenarios { close, start, write_bytes }
import ../main

// ## Starting the server

pub const seller_key = "the-sellers-own-key"

pub const port = 8090

// Runs a scene in which the server has yet to be started, with this key for the seller.
pub fn with_stopped_server(key: Str, scenario: fn()) {
  settings: List<Text> = ["--listen", "127.0.0.1:{port}", "SELLER_KEY={key}", "DATA=data"]
  scenarios.run(main.main, autostart: false, settings: settings, scenario)
}

// Starts the server, and signs the seller in on the connection "seller".
pub fn with_server(scenario: fn()) { with_seller_key(seller_key, scenario) }

pub fn with_seller_key(key: Str, scenario: fn()) {
  with_stopped_server(key, () => {
    start([])
    expect send("seller", "HELLO {key}") == "OK seller"
    scenario()
  })
}

// ## Talking to it

// Sends a line on the named connection, which stays open, and returns all that arrives.
pub fn send(connection: Str, line: Str) -> Text { exchange(connection, "{line}\n") }

pub fn receive(connection: Str) -> Text { exchange(connection, "") }

pub fn exchange(connection: Str, bytes: [u8]) -> Text {
  write_bytes(connection, bytes, 2s).bytes().utf8_lossy().trim_end()
}

// Returns the reply to a query on a new connection, which skips the news that it's sent first.
pub fn ask_afresh(query: Str) -> Text {
  _ = send("afresh", "HELLO {seller_key}")
  reply = send("afresh", query)
  close("afresh")
  reply
}

// Invites a buyer, signs them in on a connection of the same name, and returns their key.
pub fn welcome(buyer: Str) -> Text {
  key: Text = send("seller", "INVITE {buyer}").strip_prefix("OK ") else panic("no key")
  expect send(buyer, "HELLO {key}") == "OK {buyer}"
  key
}

// ## Markets to begin with

// Stocks a clock, cups, a jug and a teapot, and welcomes Ann and Bob. Returns her key and his.
pub fn set_up_stall() -> (Text, Text) {
  keys = (welcome("ann"), welcome("bob"))
  _ = send("seller", "STOCK clock\nSTOCK cups\nSTOCK jug\nSTOCK teapot")
  keys
}

// Ann would pay 12 for the teapot, as a gift. Returns her key and Bob's.
pub fn set_up_gift() -> (Text, Text) {
  keys = set_up_stall()
  expect send("ann", "OFFER 12 teapot @gift") == "OK ann/1\n#1 OFFER ann/1 ann 12.00 teapot @gift"
  keys
}

// The seller has asked 20 of both Ann and Bob for the teapot, and Ann has offered 15.
pub fn set_up_haggle() {
  for buyer in ["ann", "bob"] { _ = welcome(buyer) }
  _ = send("seller", "STOCK teapot\nOFFER ann 20 teapot\nOFFER bob 20 teapot")
  _ = send("ann", "OFFER 15 teapot")
  for connection in ["seller", "bob"] { _ = receive(connection) }
}

// ## Other people's haggles

// Something that happens in Bob's chat, short of a deal. It may be refused.
pub fn haggle_with_bob(edit rng: random.Rng) {
  (id, price) = ("bob/{1 + rng.below(4)}", 1 + rng.below(40))
  items = rng.choice(["teapot", "cups", "cups teapot", "cups vase"]) else panic("a bundle")
  (sender, chat) = if rng.below(2) == 0 { ("bob", "") } else { ("seller", "bob ") }
  mark = rng.choice(["", " @gift"]) else panic("a mark")
  line: Text = match rng.below(7) {
    0 => "SAY {chat}How about {price}?"
    1 => "COUNTER {id} {price}{mark}"
    2 => "WITHDRAW {id}"
    3 => "DECLINE {id}"
    else => "OFFER {chat}{price} {items}{mark}"
  }

  _ = send(sender, line)
}

pub fn sell_vase(buyer: Str, price: Int) {
  _ = receive(buyer)
  id = send(buyer, "OFFER {price} vase @gift").lines()[0].trim_prefix("OK ")
  expect send("seller", "ACCEPT {id}").contains("DEAL {id} ")
}
