// Runs the built server at its largest sizes, on real sockets, and kills it after the deals close.
// Then times its longest kinds of search, takes off an item that's in every offer, and has one
// buyer try to take every connection.
import exec
import random
import tasks
import ./harness {
  Client, check, connect, crowd_stall, mark_for, random_bundle, seller_key, sign_in, welcome,
  with_seller,
}

fn ask_listing(edit client: Client, request: Str) -> List<Text> {
  count = client.ask_ok(request).to_int() else panic("no count")
  List.filled_by(count, _ => client.read_line())
}

const last_item: Text = 999.zero_pad(32)

// Returns a price and 20 items.
fn random_terms(edit rng: random.Rng, needs_last_item: Bool) -> Text {
  price = 900_000_000 + rng.below(100_000_001)
  if needs_last_item {
    return "{price} {random_bundle(edit rng, 19, 999)} {last_item}"
  }

  "{price} {random_bundle(edit rng, 20, 1_000)}"
}

fn fill_stall(edit seller: Client, has_marks: Bool, all_need_last_item: Bool = false) {
  for item in 0..1_000 {
    _ = seller.ask_ok("STOCK {item.zero_pad(32)} {"x".repeat(1_000)}")
  }

  check(seller.ask("STOCK one-more") == "ERR limit items", "the limit on items")

  var rng = random.new(1)
  for number in 0..200 {
    name = number.zero_pad(32)
    var buyer = welcome(edit seller, name)
    for turn in 0..20 {
      mark = mark_for(turn, has_marks)
      _ = buyer.ask_ok("OFFER {random_terms(edit rng, all_need_last_item)}{mark}")
      _ = seller.ask_ok("OFFER {name} {random_terms(edit rng, all_need_last_item)}{mark}")
    }
  }

  check(seller.ask("INVITE one-more") == "ERR limit buyers", "the limit on buyers")
  check(ask_listing(edit seller, "ITEMS").size == 1_000, "the number of items")
  check(ask_listing(edit seller, "OFFERS").size == 8_000, "the number of offers")
}

// Returns the deals.
fn accept_best(edit seller: Client) -> List<Text> {
  ids = seller.ask_ok("BEST").words().list().filter(word => word.has('/')).join(" ")
  _ = seller.ask_ok("ACCEPT {ids}")
  check(seller.ask("BEST") == "OK best 0.00", "what's left after the best combination")

  deals = ask_listing(edit seller, "DEALS")
  check(deals.size == ids.words().count(), "the number of deals")
  var sold = Set<Text>()
  for deal in deals {
    buyer = deal.trim_prefix("DEAL ").cut('/').0
    for word in deal.words().list()[3..] {
      stake: Text = if word.starts_with("@") { "{buyer}{word}" } else { word }
      check(sold.add(stake), "an item or a choice in two deals")
    }
  }

  deals
}

fn run_largest_market(has_marks: Bool) {
  var deals = List<Text>()
  with_seller("largest-{has_marks}", seller => {
    fill_stall(edit seller, has_marks)
    deals = accept_best(edit seller)
  })

  with_seller("largest-{has_marks}", stops_cleanly: true, seller => {
    check(ask_listing(edit seller, "DEALS") == deals, "the deals after a kill")
  })
}

fn run_largest_unstock() {
  with_seller("unstocked", seller => {
    fill_stall(edit seller, has_marks: true, all_need_last_item: true)
    _ = seller.ask_ok("UNSTOCK {last_item}")
    for _ in 0..8_000 {
      check(seller.read_line().ends_with(" unstocked {last_item}"), "the news of each offer")
    }
  })

  with_seller("unstocked", seller => {
    check(ask_listing(edit seller, "ITEMS").size == 999, "the items after a kill")
    check(seller.ask("OFFERS") == "OK 0", "the offers after a kill")
    _ = seller.ask_ok("STOCK one-more")
  })
}

fn time_longest_search(edit seller: Client, has_marks: Bool) {
  var buyer = welcome(edit seller, "ann")
  crowd_stall(edit seller, has_marks)

  started = Clock.monotonic()
  seller.send("BEST\n")
  _ = tasks.sleep(100ms)
  _ = buyer.ask_ok("SAY Still there?")
  chat_time = Clock.monotonic() - started
  reply = seller.read_reply()
  search_time = Clock.monotonic() - started

  check(reply.starts_with("OK good "), "a search that should use up its budget: {reply}")

  // It allows for a slow machine.
  check(search_time < 30s, "the time of a search: {search_time}")
  check(chat_time < search_time / 2, "a chat held up by a search: {chat_time} of {search_time}")
}

// These 99 offers are in a ring, and each shares an item with eight others. Few of those compete
// with each other, so no search has close bounds. The other 604 offers share nothing.
fn time_hardest_small_market(edit seller: Client) {
  for item in 0..1_000 { _ = seller.ask_ok("STOCK {item}") }

  var rng = random.new(1)
  ring = List.filled_by(99, at => {
    var terms = "10.{rng.below(100).zero_pad(2)}"
    for link, gap in [1, 10, 26, 43] {
      terms.add(" {link * 99 + at} {link * 99 + (at + gap) % 99}")
    }

    terms
  })

  offers = ring + List.filled_by(604, at => "1 {396 + at}")
  for first in 0..offers.size by 20 {
    var buyer = welcome(edit seller, "buyer-{first}")
    for terms in offers[first..].first_items(20) { _ = buyer.ask_ok("OFFER {terms}") }
  }

  started = Clock.monotonic()
  reply = seller.ask("BEST")
  search_time = Clock.monotonic() - started
  check(reply.starts_with("OK best "), "a search that mustn't give up: {reply.first_bytes(40)}")
  check(search_time < 30s, "the time of a search: {search_time}")
}

// With so few descriptors, the server has room for well under 200 connections.
fn run_greedy_buyer() {
  few_files = exec.ResourceLimit { resource: :files, soft: 256, hard: 256 }
  with_seller("greedy", limits: [few_files], seller => {
    key = seller.ask_ok("INVITE ann")
    var held = List<Client>()
    for _ in 0..200 {
      var buyer = connect()
      if buyer.ask("HELLO {key}") != "OK ann" { break }
      held.push(buyer)
    }

    var seller_again = sign_in(seller_key)
    _ = seller_again.ask_ok("REKEY ann")
  })
}

fn main() {
  for has_marks in [false, true] {
    run_largest_market(has_marks)
    with_seller("crowded-{has_marks}", seller => time_longest_search(edit seller, has_marks))
  }

  with_seller("ring", time_hardest_small_market)
  run_largest_unstock()
  run_greedy_buyer()
}
