// Starts the built server and talks to it, for the scripts in this folder.
import exec
import net
import random
import settings
import server/listener { Connection }

pub const seller_key = "the-sellers-own-key"

pub fn check(holds: Bool, what: Str) {
  if not holds { panic("wrong: {what}") }
}

// ## Clients

// The connection only borrows its socket, which would close if it were dropped.
pub type Client { socket: net.Conn, connection: Connection }

pub fn Client.send(edit self, text: Str) {
  @connection.send(text)
  @connection.flush()
}

pub fn Client.read_line(edit self) -> Text { @connection.read_line(1 << 20).utf8_lossy() }

// Returns the first line of the reply, and skips any news that comes before it.
pub fn Client.read_reply(edit self) -> Text {
  loop {
    line = @read_line()
    if not line.starts_with("#") and not line.starts_with("REMAINS") { return line }
  }
}

pub fn Client.ask(edit self, request: Str) -> Text {
  @send("{request}\n")
  @read_reply()
}

pub fn Client.ask_ok(edit self, request: Str) -> Text {
  reply = @ask(request)
  check(reply.starts_with("OK"), reply)
  reply.trim_prefix("OK").trim()
}

fn port() -> net.Port { settings.port("PORT") else panic("PORT isn't set") }

pub fn connect() -> Client {
  socket = net.connect("127.0.0.1", port())
  connection = listener.wrap_outgoing(socket.id(), 60s)
  Client { socket, connection }
}

pub fn sign_in(key: Str) -> Client {
  var client = connect()
  _ = client.ask_ok("HELLO {key}")
  client
}

// Has the seller invite a buyer, and signs them in.
pub fn welcome(edit seller: Client, buyer: Str) -> Client {
  sign_in(seller.ask_ok("INVITE {buyer}"))
}

// ## The server

fn start_server(folder: Str, limits: [exec.ResourceLimit]) -> exec.Child {
  program = Env.get("PROGRAM") else panic("PROGRAM isn't set")
  command = exec.any_program(program, ["--listen", "127.0.0.1:{port()}"])
  options = exec.Start {
    output: :pipe,
    error: :inherit,
    limits,
    env: [
      exec.Variable { name: "SELLER_KEY", value: seller_key },
      exec.Variable { name: "DATA", value: folder },
    ],
  }

  :started(server) = exec.start(command, options) else panic("the server didn't start")
  check(Exec.stream(server, :output)?.next() is not none, "the ready line")
  server
}

// Starts the server on this folder, and gives the scenario a connection on which the seller has
// signed in. Then it kills the server, or with `stops_cleanly`, checks that SIGTERM stops it.
pub fn with_seller<E>(
  folder: Str,
  limits: [exec.ResourceLimit] = [],
  stops_cleanly: Bool = false,
  scenario: fn(edit Client) fails E,
) {
  server = start_server(folder, limits)
  var seller = sign_in(seller_key)
  scenario(edit seller)
  if stops_cleanly {
    check(exec.stop(server, :term, 10s) is :exited(0), "the exit code after SIGTERM")
  } else {
    _ = exec.stop(server, :kill, 10s)
  }
}

// ## Markets

pub fn random_bundle(edit rng: random.Rng, size: Int, item_count: Int) -> Text {
  var items = Set<Text>()
  while items.size < size { items.add(rng.below(item_count).zero_pad(32)) }
  items.keys().join(" ")
}

// The end of the line that puts each pair of a buyer's offers in a choice, if there are to be
// marks.
pub fn mark_for(number: Int, has_marks: Bool) -> Text {
  if has_marks { " @{(number / 2).zero_pad(32)}" } else { "" }
}

// Makes 500 offers for one to four of 200 items. Every item fetches about the same, so few
// combinations can be ruled out early.
pub fn crowd_stall(edit seller: Client, has_marks: Bool = false) {
  for item in 0..200 { _ = seller.ask_ok("STOCK {item.zero_pad(32)}") }

  var rng = random.new(1)
  for number in 0..25 {
    var buyer = welcome(edit seller, "buyer-{number}")
    for turn in 0..20 {
      size = 1 + rng.below(4)
      mark = mark_for(turn, has_marks)
      price = size * 100 + rng.below(10)
      _ = buyer.ask_ok("OFFER {price} {random_bundle(edit rng, size, 200)}{mark}")
    }
  }
}
