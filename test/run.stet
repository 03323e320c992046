// Runs the built server at its largest sizes, on real sockets, and kills it after the deals close.
// Then times its longest kinds of search, takes off an item that's in every offer, and has one
// buyer try to take every connection.
import exec
import net
import random
import settings
import tasks
import server/listener { Connection }
import ./harness {
  ask, ask_ok, check, crowd_stall, mark_for, random_bundle, read_line, read_reply, seller_key,
  sign_in, start_server,
}

fn ask_listing(edit client: Connection, request: Str) -> List<Text> {
  count = ask_ok(edit client, request).to_int() else panic("no count")
  List.filled_by(count, _ => read_line(edit client))
}

const last_item: Text = 999.zero_pad(32)

// Returns a price and 20 items.
fn random_terms(edit rng: random.Rng, needs_last_item: Bool) -> Text {
  price = 900_000_000 + rng.below(100_000_001)
  if needs_last_item {
    return "{price} {random_bundle(edit rng, 19, 999)} {last_item}"
  }

  "{price} {random_bundle(edit rng, 20, 1_000)}"
}

fn fill_stall(
  edit seller: Connection,
  port: net.Port,
  has_marks: Bool,
  all_need_last_item: Bool = false,
) {
  for item in 0..1_000 {
    _ = ask_ok(edit seller, "STOCK {item.zero_pad(32)} {"x".repeat(1_000)}")
  }

  check(ask(edit seller, "STOCK one-more") == "ERR limit items", "the limit on items")

  var rng = random.new(1)
  for number in 0..200 {
    name = number.zero_pad(32)
    socket = net.connect("127.0.0.1", port)
    var buyer = sign_in(socket, ask_ok(edit seller, "INVITE {name}"))
    for turn in 0..20 {
      mark = mark_for(turn, has_marks)
      _ = ask_ok(edit buyer, "OFFER {random_terms(edit rng, all_need_last_item)}{mark}")
      _ = ask_ok(edit seller, "OFFER {name} {random_terms(edit rng, all_need_last_item)}{mark}")
    }
  }

  check(ask(edit seller, "INVITE one-more") == "ERR limit buyers", "the limit on buyers")
  check(ask_listing(edit seller, "ITEMS").size == 1_000, "the number of items")
  check(ask_listing(edit seller, "OFFERS").size == 8_000, "the number of offers")
}

// Returns the deals.
fn accept_best(edit seller: Connection) -> List<Text> {
  ids = ask_ok(edit seller, "BEST").words().list().filter(word => word.has('/')).join(" ")
  _ = ask_ok(edit seller, "ACCEPT {ids}")
  check(ask(edit seller, "BEST") == "OK best 0.00", "what's left after the best combination")

  deals = ask_listing(edit seller, "DEALS")
  check(deals.size == ids.words().count(), "the number of deals")
  var sold = Set<Text>()
  for deal in deals {
    buyer = deal.trim_prefix("DEAL ").cut('/').0
    for word in deal.words().list()[3..] {
      stake: Text = if word.starts_with("@") { "{buyer}{word}" } else { word }
      check(sold.add(stake), "an item or a choice in two deals")
    }
  }

  deals
}

fn run_largest_market(port: net.Port, has_marks: Bool) {
  first_server = start_server(port, "largest-{has_marks}")
  first_socket = net.connect("127.0.0.1", port)
  var seller = sign_in(first_socket, seller_key)
  fill_stall(edit seller, port, has_marks)
  deals = accept_best(edit seller)
  _ = exec.stop(first_server, :kill, 10s)

  second_server = start_server(port, "largest-{has_marks}")
  second_socket = net.connect("127.0.0.1", port)
  seller = sign_in(second_socket, seller_key)
  check(ask_listing(edit seller, "DEALS") == deals, "the deals after a kill")
  check(exec.stop(second_server, :term, 10s) is :exited(0), "the exit code after SIGTERM")
}

fn run_largest_unstock(port: net.Port) {
  first_server = start_server(port, "unstocked")
  first_socket = net.connect("127.0.0.1", port)
  var seller = sign_in(first_socket, seller_key)
  fill_stall(edit seller, port, has_marks: true, all_need_last_item: true)
  _ = ask_ok(edit seller, "UNSTOCK {last_item}")
  for _ in 0..8_000 {
    check(read_line(edit seller).ends_with(" unstocked {last_item}"), "the news of each offer")
  }

  _ = exec.stop(first_server, :kill, 10s)

  second_server = start_server(port, "unstocked")
  second_socket = net.connect("127.0.0.1", port)
  seller = sign_in(second_socket, seller_key)
  check(ask_listing(edit seller, "ITEMS").size == 999, "the items after a kill")
  check(ask(edit seller, "OFFERS") == "OK 0", "the offers after a kill")
  _ = ask_ok(edit seller, "STOCK one-more")
  _ = exec.stop(second_server, :kill, 10s)
}

fn run_longest_search(port: net.Port, has_marks: Bool) {
  server = start_server(port, "crowded-{has_marks}")
  (sellers_socket, buyers_socket) = (net.connect("127.0.0.1", port), net.connect("127.0.0.1", port))
  var seller = sign_in(sellers_socket, seller_key)
  var buyer = sign_in(buyers_socket, ask_ok(edit seller, "INVITE ann"))
  crowd_stall(edit seller, port, has_marks)

  started = Clock.monotonic()
  seller.send("BEST\n")
  seller.flush()
  _ = tasks.sleep(100ms)
  _ = ask_ok(edit buyer, "SAY Still there?")
  chat_time = Clock.monotonic() - started
  reply = read_reply(edit seller)
  search_time = Clock.monotonic() - started

  check(reply.starts_with("OK good "), "a search that should use up its budget: {reply}")

  // It allows for a slow machine.
  check(search_time < 30s, "the time of a search: {search_time}")
  check(chat_time < search_time / 2, "a chat held up by a search: {chat_time} of {search_time}")
  _ = exec.stop(server, :kill, 10s)
}

// These 99 offers are in a ring, and each shares an item with eight others. Few of those compete
// with each other, so no search has close bounds. The other 604 offers share nothing.
fn run_hardest_small_market(port: net.Port) {
  server = start_server(port, "ring")
  sellers_socket = net.connect("127.0.0.1", port)
  var seller = sign_in(sellers_socket, seller_key)
  for item in 0..1_000 { _ = ask_ok(edit seller, "STOCK {item}") }

  var rng = random.new(1)
  ring = List.filled_by(99, at => {
    var terms = "10.{rng.below(100).zero_pad(2)}"
    for link, gap in [1, 10, 26, 43] {
      terms.add(" {link * 99 + at} {link * 99 + (at + gap) % 99}")
    }

    terms
  })

  offers = ring + List.filled_by(604, at => "1 {396 + at}")
  for first in 0..offers.size by 20 {
    socket = net.connect("127.0.0.1", port)
    var buyer = sign_in(socket, ask_ok(edit seller, "INVITE buyer-{first}"))
    for terms in offers[first..].first_items(20) { _ = ask_ok(edit buyer, "OFFER {terms}") }
  }

  started = Clock.monotonic()
  reply = ask(edit seller, "BEST")
  search_time = Clock.monotonic() - started
  check(reply.starts_with("OK best "), "a search that mustn't give up: {reply.first_bytes(40)}")
  check(search_time < 30s, "the time of a search: {search_time}")
  _ = exec.stop(server, :kill, 10s)
}

// With so few descriptors, the server has room for well under 200 connections.
fn run_greedy_buyer(port: net.Port) {
  server =
    start_server(port, "greedy", [exec.ResourceLimit { resource: :files, soft: 256, hard: 256 }])
  first_socket = net.connect("127.0.0.1", port)
  var seller = sign_in(first_socket, seller_key)
  key = ask_ok(edit seller, "INVITE ann")

  var held = List<net.Conn>()
  for _ in 0..200 {
    socket = net.connect("127.0.0.1", port)
    var buyer = listener.wrap_outgoing(socket.id(), 60s)
    if ask(edit buyer, "HELLO {key}") != "OK ann" { break }
    held.push(socket)
  }

  second_socket = net.connect("127.0.0.1", port)
  seller = sign_in(second_socket, seller_key)
  _ = ask_ok(edit seller, "REKEY ann")
  _ = exec.stop(server, :kill, 10s)
}

fn main() {
  port = settings.port("PORT") else panic("PORT isn't set")
  for has_marks in [false, true] {
    run_largest_market(port, has_marks)
    run_longest_search(port, has_marks)
  }

  run_hardest_small_market(port)
  run_largest_unstock(port)
  run_greedy_buyer(port)
}
