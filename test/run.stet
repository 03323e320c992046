// Runs the built server at its largest sizes, on real sockets, and kills it after the deals close.
import exec
import net
import random
import settings
import server/listener { Connection }

const seller_key = "the-sellers-own-key"

fn check(holds: Bool, what: Str) {
  if not holds { panic("wrong: {what}") }
}

fn start_server(port: net.Port) -> exec.Child {
  program = Env.get("PROGRAM") else panic("PROGRAM isn't set")
  command = exec.any_program(program, ["--listen", "127.0.0.1:{port}"])
  options = exec.Start {
    output: :pipe,
    error: :inherit,
    env: [exec.Variable { name: "SELLER_KEY", value: seller_key }],
  }

  :started(server) = exec.start(command, options) else panic("the server didn't start")
  check(Exec.stream(server, :output)?.next() is not none, "the ready line")
  server
}

fn read_line(edit client: Connection) -> Text { client.read_line(1 << 20).utf8_lossy() }

// Returns the first line of the reply, and skips any news that comes before it.
fn ask(edit client: Connection, request: Str) -> Text {
  client.send("{request}\n")
  loop {
    line = read_line(edit client)
    if not line.starts_with("#") and not line.starts_with("REMAINS") { return line }
  }
}

fn ask_ok(edit client: Connection, request: Str) -> Text {
  reply = ask(edit client, request)
  check(reply.starts_with("OK"), reply)
  reply.trim_prefix("OK").trim()
}

fn ask_listing(edit client: Connection, request: Str) -> List<Text> {
  count = ask_ok(edit client, request).to_int() else panic("no count")
  List.filled_by(count, _ => read_line(edit client))
}

fn sign_in(socket: net.Conn, key: Str) -> Connection {
  var client = listener.wrap_outgoing(socket.id(), 60s)
  _ = ask_ok(edit client, "HELLO {key}")
  client
}

// Returns a price and 20 items.
fn random_terms(edit rng: random.Rng) -> Text {
  var items = Set<Text>()
  while items.size < 20 { items.add(rng.below(1_000).zero_pad(32)) }
  "{900_000_000 + rng.below(100_000_001)} {items.keys().join(" ")}"
}

fn fill_stall(edit seller: Connection, port: net.Port) {
  for item in 0..1_000 {
    _ = ask_ok(edit seller, "STOCK {item.zero_pad(32)} {"x".repeat(1_000)}")
  }

  check(ask(edit seller, "STOCK one-more") == "ERR limit items", "the limit on items")

  var rng = random.new(1)
  for number in 0..200 {
    name = number.zero_pad(32)
    socket = net.connect("127.0.0.1", port)
    var buyer = sign_in(socket, ask_ok(edit seller, "INVITE {name}"))
    for _ in 0..20 {
      _ = ask_ok(edit buyer, "OFFER {random_terms(edit rng)}")
      _ = ask_ok(edit seller, "OFFER {name} {random_terms(edit rng)}")
    }
  }

  check(ask(edit seller, "INVITE one-more") == "ERR limit buyers", "the limit on buyers")
  check(ask_listing(edit seller, "ITEMS").size == 1_000, "the number of items")
  check(ask_listing(edit seller, "OFFERS").size == 8_000, "the number of offers")
}

// Returns the deals.
fn accept_best(edit seller: Connection) -> List<Text> {
  ids = ask_ok(edit seller, "BEST").words().list().filter(word => word.has('/')).join(" ")
  _ = ask_ok(edit seller, "ACCEPT {ids}")
  check(ask(edit seller, "BEST") == "OK best 0.00", "what's left after the best combination")

  deals = ask_listing(edit seller, "DEALS")
  check(deals.size == ids.words().count(), "the number of deals")
  var sold = Set<Text>()
  for deal in deals {
    for item in deal.words().list()[3..] { check(sold.add(item), "an item in two deals") }
  }

  deals
}

fn main() {
  port = settings.port("PORT") else panic("PORT isn't set")
  first_server = start_server(port)
  first_socket = net.connect("127.0.0.1", port)
  var seller = sign_in(first_socket, seller_key)
  fill_stall(edit seller, port)
  deals = accept_best(edit seller)
  _ = exec.stop(first_server, :kill, 10s)

  second_server = start_server(port)
  second_socket = net.connect("127.0.0.1", port)
  seller = sign_in(second_socket, seller_key)
  check(ask_listing(edit seller, "DEALS") == deals, "the deals after a kill")
  check(exec.stop(second_server, :term, 10s) is :exited(0), "the exit code after SIGTERM")
}
