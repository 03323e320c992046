// Starts the built server and talks to it, for the scripts in this folder.
import exec
import net
import random
import server/listener { Connection }

pub const seller_key = "the-sellers-own-key"

pub fn check(holds: Bool, what: Str) {
  if not holds { panic("wrong: {what}") }
}

pub fn start_server(port: net.Port, folder: Str, limits: [exec.ResourceLimit] = []) -> exec.Child {
  program = Env.get("PROGRAM") else panic("PROGRAM isn't set")
  command = exec.any_program(program, ["--listen", "127.0.0.1:{port}"])
  options = exec.Start {
    output: :pipe,
    error: :inherit,
    limits,
    env: [
      exec.Variable { name: "SELLER_KEY", value: seller_key },
      exec.Variable { name: "DATA", value: folder },
    ],
  }

  :started(server) = exec.start(command, options) else panic("the server didn't start")
  check(Exec.stream(server, :output)?.next() is not none, "the ready line")
  server
}

pub fn read_line(edit client: Connection) -> Text { client.read_line(1 << 20).utf8_lossy() }

// Returns the first line of the reply, and skips any news that comes before it.
pub fn read_reply(edit client: Connection) -> Text {
  loop {
    line = read_line(edit client)
    if not line.starts_with("#") and not line.starts_with("REMAINS") { return line }
  }
}

pub fn ask(edit client: Connection, request: Str) -> Text {
  client.send("{request}\n")
  read_reply(edit client)
}

pub fn ask_ok(edit client: Connection, request: Str) -> Text {
  reply = ask(edit client, request)
  check(reply.starts_with("OK"), reply)
  reply.trim_prefix("OK").trim()
}

pub fn sign_in(socket: net.Conn, key: Str) -> Connection {
  var client = listener.wrap_outgoing(socket.id(), 60s)
  _ = ask_ok(edit client, "HELLO {key}")
  client
}

pub fn random_bundle(edit rng: random.Rng, size: Int, item_count: Int) -> Text {
  var items = Set<Text>()
  while items.size < size { items.add(rng.below(item_count).zero_pad(32)) }
  items.keys().join(" ")
}

// The end of the line that puts each pair of a buyer's offers in a choice, if there are to be
// marks.
pub fn mark_for(number: Int, has_marks: Bool) -> Text {
  if has_marks { " @{(number / 2).zero_pad(32)}" } else { "" }
}

// Makes 500 offers for one to four of 200 items. Every item fetches about the same, so few
// combinations can be ruled out early.
pub fn crowd_stall(edit seller: Connection, port: net.Port, has_marks: Bool = false) {
  for item in 0..200 { _ = ask_ok(edit seller, "STOCK {item.zero_pad(32)}") }

  var rng = random.new(1)
  for number in 0..25 {
    socket = net.connect("127.0.0.1", port)
    var buyer = sign_in(socket, ask_ok(edit seller, "INVITE buyer-{number}"))
    for turn in 0..20 {
      size = 1 + rng.below(4)
      mark = mark_for(turn, has_marks)
      _ = ask_ok(
        edit buyer,
        "OFFER {size * 100 + rng.below(10)} {random_bundle(edit rng, size, 200)}{mark}",
      )
    }
  }
}
