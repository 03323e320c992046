// What a connection does while its search runs.
import net
import random
import tasks
import server/listener
import server/scenarios { checkpoint, close, send_sigterm, start, wait }
import ../searcher { Searcher }
import ../stall
import ../terms { Offer }
import ./relay {
  ask_afresh, exchange, port, receive, seller_key, send, set_up_gift, welcome, with_server,
}

with scenarios

const search_may_end = tasks.Notify.new()

// Each search lasts until the test calls `end_search`.
type HeldSearcher {}

HeldSearcher is Searcher {
  fn search(self, standing: [Offer]) -> Searcher.search {
    _ = search_may_end.wait()
    Searcher.search(standing)
  }
}

// Returns all that the seller then gets.
fn end_search() -> Text {
  search_may_end.wake_all()
  receive("seller")
}

// ## Lines and news carry on

// Any kind of line about Bob's chat, which the seller has to name. It may be refused.
fn random_line(edit rng: random.Rng, chat: Str) -> Text {
  (id, price) = ("bob/{1 + rng.below(4)}", 1 + rng.below(40))
  items = rng.choice(["teapot", "cups", "cups teapot", "vase"]) else panic("a bundle")
  match rng.below(12) {
    0..=2 => "BEST"
    3 => "OFFERS"
    4 => "ITEMS"
    5 => "SAY {chat} How about {price}?"
    6 => "COUNTER {id} {price}"
    7 => "WITHDRAW {id}"
    8 => "ACCEPT {id}"
    else => "OFFER {chat} {price} {items}"
  }
}

// Takes each of the `owed` replies off that list as it's found, whole and in order, in what the
// seller heard. Returns the news that came between them.
fn cross_off(edit owed: List<Text>, heard: Str) -> List<Text> {
  var news = List<Text>(), rest = heard
  while not rest.is_empty() {
    is_news = rest.starts_with("#")
    next: Text = if is_news { rest.cut('\n').0 } else { owed.remove(0) }
    expect "{rest}\n".starts_with("{next}\n")
    rest = rest[next.size..].trim_prefix("\n")
    if is_news { news.push(next) }
  }

  news
}

test "however long searches take, only the replies behind them wait" (seed: u64)
    with Searcher = HeldSearcher {} {
  with_server(() => {
    _ = welcome("bob")
    _ = send("seller", "STOCK teapot\nSTOCK cups\nSTOCK vase")

    // The model answers each line in full, at the moment when it's sent.
    var rng = random.new(seed), model = stall.open_stall(), owed = List<Text>(), news = List<Text>()
    for _ in 0..10 {
      lines = List.filled_by(1 + rng.below(3), _ => random_line(edit rng, "bob"))
      for line in lines { owed.push(stall.send(edit model, "seller", line)) }
      news.append(cross_off(edit owed, send("seller", lines.join("\n"))))

      bobs_line = random_line(edit rng, "")
      expect send("bob", bobs_line).contains(stall.send(edit model, "bob", bobs_line))
      heard = if rng.below(3) == 0 { end_search() } else { receive("seller") }
      news.append(cross_off(edit owed, heard))

      due = stall.news(model, "seller")
      expect news == List.filled_by(due.size, at => "#{at + 1} {due[at]}")
      expect owed.is_empty() or owed[0].starts_with("OK best ")
    }

    for _ in 0..owed.size { expect cross_off(edit owed, end_search()).is_empty() }
    expect owed.is_empty()
  })
}

test "an item can be taken off during a search, whose suggestion is then refused whole"
    with Searcher = HeldSearcher {} {
  with_server(() => {
    _ = set_up_gift()
    _ = send("bob", "OFFER 3 cups")
    _ = receive("seller")
    expect send("seller", "BEST\nUNSTOCK cups") == "#3 ENDED bob/1 unstocked cups"
    expect end_search() == "OK best 15.00 ann/1 bob/1\nOK"
    expect send("seller", "ACCEPT ann/1 bob/1") == "ERR late ENDED bob/1 unstocked cups"
    expect send("seller", "DEALS") == "OK 0"
  })
}

test "lines are carried out until 32 replies are owed, and the rest once those have gone"
    with Searcher = HeldSearcher {} {
  with_server(() => {
    _ = welcome("ann")
    chat = List.filled_by(100, at => "SAY ann {at + 1}").join("\n")
    news = List.filled_by(100, at => "#{at + 1} SAID seller ann {at + 1}")
    expect send("seller", "BEST\n{chat}") == news[..31].join("\n")
    expect receive("ann") == news[..31].join("\n")
    expect end_search() == "OK best 0.00{"\nOK".repeat(32)}\n{news[31..].join("\nOK\n")}"
    expect receive("ann") == news[31..].join("\n")
  })
}

test "news still arrives after minutes of searching, however many replies are owed"
    with Searcher = HeldSearcher {} {
  with_server(() => {
    _ = welcome("ann")
    count = each(0, 40)
    expect send("seller", "BEST{"\nDEALS".repeat(count)}") == ""
    wait(3m)
    expect send("ann", "SAY Hello?") == "OK\n#1 SAID ann seller Hello?"
    expect receive("seller") == "#1 SAID ann seller Hello?"
    expect end_search() == "OK best 0.00{"\nOK 0".repeat(count)}"
    expect send("seller", "DEALS") == "OK 0"
  })
}

test "half a line doesn't hold up the reply to a search, and isn't lost"
    with Searcher = HeldSearcher {} {
  with_server(() => {
    expect exchange("seller", "DEALS\nBEST\nSTOCK tea") == "OK 0"
    expect end_search() == "OK best 0.00"
    expect send("seller", "pot\nITEMS") == "OK\nOK 1\nITEM teapot"
  })
}

test "each of the seller's connections waits for just its own searches"
    with Searcher = HeldSearcher {} {
  with_server(() => {
    _ = welcome("ann")
    expect send("seller", "STOCK cups\nBEST\nBEST") == "OK"
    _ = send("ann", "OFFER 5 cups")
    expect send("phone", "HELLO {seller_key} 1\nBEST\nACCEPT ann/1")
      == "OK seller\n#2 DEAL ann/1 5.00 cups"
    expect receive("seller") == "#1 OFFER ann/1 ann 5.00 cups\n#2 DEAL ann/1 5.00 cups"
    expect end_search() == "OK best 0.00"
    expect receive("phone") == "OK best 5.00 ann/1\nOK"
    expect end_search() == "OK best 0.00"
  })
}

// ## A connection ends

test "the replies that are owed come before the goodbye for a line that's too long"
    with Searcher = HeldSearcher {} {
  with_server(() => {
    expect send("seller", "BEST\nSTOCK cups\n{"x".repeat(65_600)}\nSTOCK jug") == ""
    expect end_search() == "OK best 0.00\nOK\nBYE line too long"
    expect ask_afresh("ITEMS") == "OK 1\nITEM cups"
  })
}

test "the replies that are owed come before the goodbye for a line that's too slow"
    with Searcher = HeldSearcher {} {
  with_server(() => {
    expect exchange("seller", "BEST\nSTOCK cups\nSTOCK j") == ""
    wait(70s)
    expect end_search() == "OK best 0.00\nOK\nBYE too slow"
  })
}

// Sends the text on a new connection, closes its sending side, and returns every line that arrives.
fn send_and_close(text: Str) -> List<Text> {
  socket = net.connect("127.0.0.1", port)
  var client = listener.wrap_outgoing(socket.id(), 10s), heard = List<Text>()
  client.send(text)
  Net.shutdown(socket)
  loop {
    line = client.read_line(100) catch :closed { return heard }
    heard.push(line.utf8_lossy())
  }
}

test "a client that closes its sending side gets each reply, as of when its line was taken up" {
  with_server(() => {
    for buyer in ["ann", "bob"] { _ = welcome(buyer) }
    _ = send("seller", "STOCK clock\nSTOCK cups\nSTOCK teapot")
    close("seller")
    _ = send("ann", "OFFER 12 teapot")
    _ = send("bob", "OFFER 15 teapot cups")

    heard = simulate(
      only: [],
      () => send_and_close("HELLO {seller_key} 2\nBEST\nDECLINE bob/1\nBEST\nOFFERS\n"),
    )
    var owed: List<Text> = [
      "OK seller",
      "OK best 15.00 bob/1",
      "OK",
      "OK best 12.00 ann/1",
      "OK 1\nOFFER ann/1 ann 12.00 teapot",
    ]
    expect cross_off(edit owed, heard.join("\n")) == ["#3 ENDED bob/1 declined"]
    expect owed.is_empty()
  })
}

test "a shutdown waits a little for a search, and answers the lines behind it either way"
    with Searcher = HeldSearcher {} {
  with_server(() => {
    _ = welcome("ann")
    (ends_in_time, count) = (each(true, false), each(0, 29))
    expect send("seller", "BEST\nBEST{"\nDEALS".repeat(count)}\nSAY ann Bye")
      == "#1 SAID seller ann Bye"
    since = checkpoint()
    _ = tasks.all(send_sigterm, () => {
      wait(1s)
      if ends_in_time { search_may_end.wake_all() }
    })

    first = if ends_in_time { "OK best 0.00" } else { "ERR busy" }
    expect receive("seller") == "{first}\nERR busy{"\nOK 0".repeat(count)}\nOK\nBYE shutting down"
    expect since.exit_codes() == [0]
  })
}

test "a shutdown answers just the lines that were carried out, when more lie unread"
    with Searcher = HeldSearcher {} {
  with_server(() => {
    expect send("seller", "BEST\n{List.filled_by(40, at => "STOCK {at}").join("\n")}") == ""
    send_sigterm()
    expect receive("seller") == "ERR busy{"\nOK".repeat(31)}\nBYE shutting down"
    start([])
    expect ask_afresh("ITEMS").starts_with("OK 31\n")
  })
}
