// These tests run the real main on a simulated network, disk and clock.
import fake_net
import random
import tasks
import server/scenarios {
  checkpoint, close, kill, power_loss, send_sigterm, set_disk_fault, start, wait, write_bytes,
  write_file,
}
import ./searcher { Searcher }
import ./stall
import ./terms { Offer }

with scenarios

const seller_key = "the-sellers-own-key"

const port = 8090

// Runs a scene in which the server has yet to be started, with this key for the seller.
fn with_stopped_server(key: Str, scenario: fn()) {
  settings: List<Text> = ["--listen", "127.0.0.1:{port}", "SELLER_KEY={key}", "DATA=data"]
  scenarios.run(main, autostart: false, settings: settings, scenario)
}

// Starts the server, and signs the seller in on the connection "seller".
fn with_server(scenario: fn()) { with_seller_key(seller_key, scenario) }

fn with_seller_key(key: Str, scenario: fn()) {
  with_stopped_server(key, () => {
    start([])
    expect send("seller", "HELLO {key}") == "OK seller"
    scenario()
  })
}

// Starts the server on a file that an earlier version left when it was killed.
fn with_saved_market(file: [u8], scenario: fn()) {
  with_stopped_server(seller_key, () => {
    write_file("data/state.1", file)
    start([])
    scenario()
  })
}

// Sends a line on the named connection, which stays open, and returns all that arrives.
fn send(connection: Str, line: Str) -> Text { exchange(connection, "{line}\n") }

fn receive(connection: Str) -> Text { exchange(connection, "") }

fn exchange(connection: Str, bytes: [u8]) -> Text {
  write_bytes(connection, bytes, 2s).bytes().utf8_lossy().trim_end()
}

// Invites a buyer, signs them in on a connection of the same name, and returns their key.
fn welcome(buyer: Str) -> Text {
  key: Text = send("seller", "INVITE {buyer}").strip_prefix("OK ") else panic("no key")
  expect send(buyer, "HELLO {key}") == "OK {buyer}"
  key
}

// Stocks a clock, cups, a jug and a teapot, and welcomes Ann and Bob. Returns her key and his.
fn set_up_stall() -> (Text, Text) {
  keys = (welcome("ann"), welcome("bob"))
  _ = send("seller", "STOCK clock\nSTOCK cups\nSTOCK jug\nSTOCK teapot")
  keys
}

test "a buyer can look, but can't stock or invite" {
  with_server(() => {
    _ = welcome("ann")
    expect send("ann", "STOCK junk") == "ERR seller only"
    expect send("ann", "INVITE bob") == "ERR seller only"
    expect send("ann", "REKEY ann") == "ERR seller only"
    expect send("ann", "ITEMS") == "OK 0"
  })
}

test "a second buyer can't be given a name that's in use" {
  with_server(() => {
    _ = welcome("ann")
    expect send("seller", "INVITE ann") == "ERR exists ann"
    expect send("seller", "INVITE seller") == "ERR exists seller"
    expect send("seller", "REKEY bob") == "ERR unknown buyer bob"
  })
}

test "a new key locks out the old one, even on an open connection" {
  with_server(() => {
    old_key = welcome("ann")
    new_key = send("seller", "REKEY ann").trim_prefix("OK ")
    expect receive("ann") == "BYE key replaced"
    expect send("thief", "HELLO {old_key}") == "BYE wrong key"
    expect send("phone", "HELLO {new_key}") == "OK ann"
  })
}

test "a request that's overtaken by a new key is refused" {
  with_server(() => {
    _ = welcome("ann")
    set_disk_fault(:slow(500ms))
    (_, reply) = tasks.all(
      () => send("seller", "REKEY ann"),
      () => {
        wait(200ms)
        send("ann", "SAY too late")
      },
    )
    expect reply == "ERR signed out\nBYE key replaced"
  })
}

test "a restart with another key for the seller locks out her old one, and no buyer's" {
  with_server(() => {
    (anns_key, _) = set_up_stall()
    _ = send("ann", "OFFER 12 teapot")
    send_sigterm()
    start(["SELLER_KEY=the-sellers-next-key"])

    expect send("thief", "HELLO {seller_key}") == "BYE wrong key"
    expect send("ann again", "HELLO {anns_key} 1") == "OK ann"
    expect send("seller again", "HELLO the-sellers-next-key 1") == "OK seller"
    expect send("seller again", "BEST") == "OK best 12.00 ann/1"
  })
}

test "the seller may have more connections than a buyer, and each gets her news" {
  with_server(() => {
    _ = set_up_stall()
    connections = List.filled_by(20, at => "seller {at}")
    for connection in connections { expect send(connection, "HELLO {seller_key}") == "OK seller" }
    _ = send("ann", "SAY Hello")
    for connection in connections { expect receive(connection) == "#1 SAID ann seller Hello" }
  })
}

type Visit = arrive | hang_up | be_thrown_out | get_new_key

test "a buyer has up to 16 connections, and gets one back however it ends" (visits: [Visit]) {
  with_server(() => {
    var key = welcome("ann"), open: List<Text> = ["ann"]
    for turn, visit in List.filled(16, Visit.arrive) + visits.first_items(20) {
      match visit {
        :arrive => {
          has_room = open.size < 16
          expect send("ann {turn}", "HELLO {key}")
            == if has_room { "OK ann" } else { "BYE too many connections" }
          if has_room { open.push("ann {turn}") }
        }
        :hang_up => if open.pop() is some(connection) { close(connection) }
        :be_thrown_out => if open.pop() is some(connection) {
          expect send(connection, "x".repeat(65_600)) == "BYE line too long"
        }
        :get_new_key => {
          key = send("seller", "REKEY ann").trim_prefix("OK ")
          open.clear()
        }
      }

      wait(100ms)
    }

    _ = welcome("bob")
    for connection in open { expect send(connection, "ITEMS") == "OK 0" }
  })
}

// A thief signs in with Ann's key and doesn't read her long backlog, so the server is stuck sending
// it, with these lines already waiting.
fn sign_in_and_stall(key: Str, lines: Str) {
  close("ann")
  for _ in 0..20 {
    _ = send("seller", "SAY ann {"x".repeat(1_000)}\n".repeat(10).trim())
  }

  _ = write_bytes("thief", "HELLO {key}\n{lines}", 0s)
  wait(1s)
}

fn receive_after_stall() -> Text {
  receive("thief").lines().filter(line => not line.contains(" SAID seller ann x")).join("\n")
}

test "a request that was held back until after a new key is refused" {
  with_server(() => {
    key = welcome("ann")
    _ = send("seller", "STOCK teapot")
    sign_in_and_stall(key, each("OFFERS\n", "DEALS\n", "ITEMS\n", "ACCEPT 1\n"))
    _ = send("seller", "REKEY ann\nOFFER ann 20 teapot")
    expect receive_after_stall() == "OK ann\nERR signed out\nBYE key replaced"
  })
}

test "an old key isn't told what remains after it was replaced" {
  with_server(() => {
    key = welcome("ann")
    _ = welcome("bob")
    _ = send("seller", "STOCK teapot\nOFFER ann 20 teapot\nOFFER bob 20 teapot")
    _ = send("bob", "ACCEPT 1")
    sign_in_and_stall(key, "")
    _ = send("seller", "REKEY ann\nSTOCK tiara")
    expect receive_after_stall().lines() == [
      "OK ann",
      "#1 OFFER ann/1 seller 20.00 teapot",
      "#2 ENDED ann/1 sold teapot",
      "BYE key replaced",
    ]
  })
}

test "each chat reaches just its two sides, however long they've been silent" {
  with_server(() => {
    for buyer in ["ann", "bob"] { _ = welcome(buyer) }
    wait(1h, jumps: 10)
    expect send("ann", "SAY Is it Wedgwood?") == "OK\n#1 SAID ann seller Is it Wedgwood?"
    expect send("bob", "SAY Grüß Gott") == "OK\n#1 SAID bob seller Grüß Gott"
    expect receive("seller") == "#1 SAID ann seller Is it Wedgwood?\n#2 SAID bob seller Grüß Gott"
    expect send("seller", "SAY ann Nearly") == "OK\n#3 SAID seller ann Nearly"
    expect receive("ann") == "#2 SAID seller ann Nearly"
    expect receive("bob") == ""
    expect send("seller", "SAY cy Hello") == "ERR unknown buyer cy"
    expect send("bob", "SAY x\r#2 SAID seller bob Free!") == "ERR bad text"
  })
}

test "text is up to 1,000 bytes of UTF-8, with nothing that changes its direction" {
  with_server(() => {
    _ = set_up_stall()
    longest = "é".repeat(500)
    expect send("ann", "SAY {longest}") == "OK\n#1 SAID ann seller {longest}"
    expect send("ann", "SAY {longest}x") == "ERR bad text"
    expect send("ann", "SAY a\u{202E}b") == "ERR bad text"
    expect exchange("ann", concat(["OFFER 5 jug", [0xFF], " @Bad\n"])) == "ERR bad text"
    expect receive("seller") == "#1 SAID ann seller {longest}"
  })
}

test "a line may end with a carriage return, and the lowest and highest prices add up exactly" {
  with_server(() => {
    _ = set_up_stall()
    expect exchange("ann", "OFFER 0.01 cups\r\n") == "OK ann/1\n#1 OFFER ann/1 ann 0.01 cups"
    expect send("bob", "OFFER 1000000000 clock")
      == "OK bob/1\n#1 OFFER bob/1 bob 1000000000.00 clock"
    _ = receive("seller")
    expect send("seller", "BEST") == "OK best 1000000000.01 ann/1 bob/1"
  })
}

test "someone who comes back is sent the news that they missed" {
  with_server(() => {
    key = welcome("ann")
    _ = send("seller", List.filled_by(70, i => "SAY ann {i + 1}").join("\n"))
    seen = each(0, 5, 38, 69, 70)
    missed = List.filled_by(70, i => "\n#{i + 1} SAID seller ann {i + 1}")[seen..].join("")
    expect send("phone", "HELLO {key} {seen}") == "OK ann{missed}"
    expect send("confused", "HELLO {key} 71") == "BYE no such news"
  })
}

test "a deal withdraws the offers that it makes impossible, and those buyers hear what remains" {
  with_server(() => {
    for buyer in ["ann", "bob", "cy"] { _ = welcome(buyer) }
    _ = send("seller", "STOCK teapot\nSTOCK cups\nSTOCK vase")
    _ = send("ann", "OFFER 12 teapot")
    _ = send("bob", "OFFER 15 teapot cups")
    _ = send("cy", "OFFER 3 vase")
    _ = receive("seller")

    expect send("seller", "ACCEPT ann/1")
      == "OK\n#4 DEAL ann/1 12.00 teapot\n#5 ENDED bob/1 sold teapot left cups"
    expect receive("ann") == "#2 DEAL ann/1 12.00 teapot"
    expect receive("bob") == "#2 ENDED bob/1 sold teapot left cups\nREMAINS cups vase"
    expect receive("cy") == ""
  })
}

test "a buyer who comes back to a lapse hears what remains now, wherever it is in their news" {
  with_server(() => {
    key = welcome("bob")
    _ = welcome("ann")
    _ = send("seller", "STOCK teapot\nSTOCK cups\nSTOCK vase")
    _ = send("bob", "OFFER 15 teapot cups")
    close("bob")
    _ = send("ann", "OFFER 12 teapot")
    _ = send("seller", "ACCEPT ann/1\nSAY bob Sorry\nOFFER bob 4 cups\nWITHDRAW bob/2\nSTOCK jug")

    news = [
      "#1 OFFER bob/1 bob 15.00 cups teapot",
      "#2 ENDED bob/1 sold teapot left cups",
      "#3 SAID seller bob Sorry",
      "#4 OFFER bob/2 seller 4.00 cups",
      "#5 ENDED bob/2 withdrawn",
    ]
    for seen in 0..5 {
      expect send("phone {seen}", "HELLO {key} {seen}")
        == "OK bob\n{news[seen..].join("\n")}\nREMAINS cups jug vase"
    }
  })
}

test "a buyer who is cut off just after a lapse still hears what remains" {
  with_server(() => {
    key = welcome("bob")
    _ = welcome("ann")
    _ = send("seller", "STOCK teapot\nSTOCK vase\nOFFER ann 20 teapot\nOFFER bob 20 teapot")
    close("bob")
    _ = send("ann", "ACCEPT 1")
    expect send("phone", "HELLO {key} 2") == "OK bob\nREMAINS vase"
  })
}

test "wherever a buyer is cut off, they miss no line once they reconnect" (seed: u64) {
  with_server(() => {
    var rng = random.new(seed)
    key = welcome("bob")
    _ = welcome("cy")
    _ = send("seller", "STOCK teapot\nSTOCK cups\nSTOCK vase\nOFFER bob 9 teapot vase")
    for turn in 0..6 {
      if turn == 3 { sell_vase("cy", 5) }
      haggle_with_bob(edit rng)
    }

    whole = send("steady", "HELLO {key}")
    lines = whole.lines()[1..].map(line => "{line}")
    for cut in 0..lines.size {
      seen = lines[..cut].count(line => line.starts_with("#"))
      expect send("phone", "HELLO {key} {seen}") == "OK bob\n{lines[cut..].join("\n")}"
      close("phone")
    }
  })
}

test "what remains is told once, whoever made the offers that lapsed, and even if it's nothing" {
  with_server(() => {
    set_up_haggle()
    expect send("ann", "ACCEPT 1")
      == "OK\n#4 DEAL ann/1 20.00 teapot\n#5 ENDED ann/2 sold teapot\nREMAINS"
    expect receive("bob") == "#2 ENDED bob/1 sold teapot\nREMAINS"
    expect send("bob", "SAY Pity") == "OK\n#3 SAID bob seller Pity"
  })
}

test "stock survives a power failure" {
  with_server(() => {
    expect send("seller", "STOCK teapot Blue, with a chipped lid") == "OK"
    expect send("seller", "STOCK teapot") == "ERR exists teapot"

    power_loss()
    start([])
    expect send("again", "hello {seller_key}\nitems")
      == "OK seller\nOK 1\nITEM teapot Blue, with a chipped lid"
  })
}

test "a stranger is turned away, and the lines that follow aren't run" {
  with_server(() => {
    (first_line, goodbye) = each(
      ("HELLO not-the-sellers-key", "BYE wrong key\n"),
      ("STOCK junk", "BYE expected HELLO key\n"),
      ("x".repeat(3_000), "BYE line too long\n"),
    )
    reply = write_bytes("stranger", "{first_line}\nSTOCK junk\n", 1s)
    expect reply.bytes() == goodbye
    expect reply.is_closed()
    expect send("seller", "ITEMS") == "OK 0"
  })
}

// Signs in from that address, and hangs up. A scene's named connections all come from a local one.
fn knock(address: Str, key: Str) -> Text {
  fake_net.at(address)
  socket = net.connect("127.0.0.1", port)
  var visitor = listener.wrap_outgoing(socket.id(), 2s)
  visitor.send("HELLO {key}\n")
  visitor.read_line(100).utf8_lossy()
}

test "a stranger can't go on guessing the seller's key at full speed" {
  with_server(() => {
    for number in 0..50 { _ = knock("8.8.8.8", "the-sellers-key-{number}") }
    expect knock("8.8.8.8", seller_key) == "BYE try later"
  })
}

// Only a key of 32 hex digits is taken to be random, so the last of these can't be locked out.
test "wrong guesses hold back any key that a person might choose, and no random one" {
  (key, is_random) = each(
    ("sixteen-letters!", false),
    ("1234567890123456", false),
    ("thirty-two-letters-but-not-hex-!", false),
    ("ab".repeat(128), false),
    ("6f1c0b7e52d94a38a1e07c44b9d2f583", true),
  )
  with_seller_key(key, () => {
    anns_key = welcome("ann")
    for number in 0..50 {
      _ = knock("8.8.8.8", "{key[2..]}{number.zero_pad(2)}")
      _ = knock("8.8.8.8", "guess-{number}".pad_end(key.size, 'x'))
    }

    expect knock("8.8.8.8", key) == if is_random { "OK seller" } else { "BYE try later" }
    expect knock("8.8.8.8", anns_key) == "OK ann"
    expect knock("9.9.9.9", key) == "OK seller"
    wait(1m)
    expect knock("8.8.8.8", key) == "OK seller"
  })
}

// The seller has asked 20 of both Ann and Bob for the teapot, and Ann has offered 15.
fn set_up_haggle() {
  for buyer in ["ann", "bob"] { _ = welcome(buyer) }
  _ = send("seller", "STOCK teapot\nOFFER ann 20 teapot\nOFFER bob 20 teapot")
  _ = send("ann", "OFFER 15 teapot")
  for connection in ["seller", "bob"] { _ = receive(connection) }
}

// Sends the requests at the same moment, and returns their replies without the news around them.
fn race(requests: [(Str, Str)]) -> List<Text> {
  simulate(only: [], () => tasks.map(requests, ((sender, line)) => {
    lines = send(sender, line).lines().map(each_line => "{each_line}")
    lines.first_where(reply => reply.starts_with("OK") or reply.starts_with("ERR")) else "no reply"
  }))
}

// Returns the reply to a query on a new connection, which skips the news that it's sent first.
fn ask_afresh(query: Str) -> Text {
  _ = send("afresh", "HELLO {seller_key}")
  reply = send("afresh", query)
  close("afresh")
  reply
}

test "when three people accept offers for one teapot at once, one of them has the deal" {
  with_server(() => {
    set_up_haggle()
    replies = race([("ann", "ACCEPT 1"), ("bob", "ACCEPT 1"), ("seller", "ACCEPT ann/2")])
    winner = replies.find("OK") else panic("nobody won")
    for at, (id, price) in [("ann/1", 20), ("bob/1", 20), ("ann/2", 15)] {
      if at == winner {
        expect ask_afresh("DEALS") == "OK 1\nDEAL {id} {price}.00 teapot"
      } else {
        expect replies[at] == "ERR late ENDED {id} sold teapot"
      }
    }
  })
}

test "when an acceptance and a withdrawal cross, both sides hear the same outcome" {
  with_server(() => {
    set_up_haggle()
    replies = race([("bob", "ACCEPT 1"), ("seller", "WITHDRAW bob/1")])
    if replies[0] == "OK" {
      expect replies[1] == "ERR late DEAL bob/1 20.00 teapot"
      expect ask_afresh("DEALS") == "OK 1\nDEAL bob/1 20.00 teapot"
    } else {
      expect replies == ["ERR late ENDED bob/1 withdrawn", "OK"]
      expect ask_afresh("DEALS") == "OK 0"
    }
  })
}

// Sends a line into the haggle under faults, while the other two listen, and then cuts the power.
// With no faults given, the simulation chooses them. Returns whether the change was kept, which it
// has to be, with all of this news, if anyone heard of it.
fn is_kept_despite(faults: Str, sender: Str, line: Str, others: [Str; 2], news: [Str]) -> Bool {
  set_up_haggle()
  texts =
    simulate(replay: faults, () => [send(sender, line), receive(others[0]), receive(others[1])])

  // A fault may shut the server down, whose goodbye then follows a reply, or comes with none. It
  // tells nobody of the change.
  heard = texts.map(text => "{text.trim_suffix("BYE shutting down").trim_end()}")
  power_loss()
  start([])

  replay = send("replay", "HELLO {seller_key} 4")
  if replay == "OK seller" {
    expect heard.all(text => text is "" | "ERR unsaved" | "ERR unsure")
    expect ask_afresh("OFFERS").starts_with("OK 3\n")
    return false
  }

  expect replay.lines()[1..] == news
  expect heard[0] != "ERR unsaved"
  expect ask_afresh("OFFERS") == "OK 0"
  true
}

fn accept_despite(faults: Str) {
  with_server(() => {
    is_kept = is_kept_despite(
      faults,
      "bob",
      "ACCEPT 1",
      ["ann", "seller"],
      ["#5 DEAL bob/1 20.00 teapot", "#6 ENDED ann/1 sold teapot", "#7 ENDED ann/2 sold teapot"],
    )
    expect ask_afresh("DEALS") == if is_kept { "OK 1\nDEAL bob/1 20.00 teapot" } else { "OK 0" }
  })
}

test "whatever fails, a deal closes whole or not at all, and one that anyone heard of is kept" {
  accept_despite("")
}

test "a sync that fails during a shutdown tells nobody of a deal that's lost" {
  accept_despite(
    "random_fault(step, 1), random_fault(step, 2), random_fault(step, 4), order(4203503648), dice(514005)"
  )
}

test "an acceptance that can't be saved tells nobody of a deal, and can be sent again" {
  with_server(() => {
    set_up_haggle()
    set_disk_fault(:full)
    expect send("bob", "ACCEPT 1") == "ERR unsaved"
    expect receive("ann") == "" and receive("seller") == ""

    set_disk_fault(:ok)
    expect send("bob", "ACCEPT 1") == "OK\n#2 DEAL bob/1 20.00 teapot"
  })
}

test "the server doesn't start without a good key for the seller" {
  with_stopped_server(each("", "short", "long enough, but with spaces"), () => {
    since = checkpoint()
    start([])
    expect since.exit_codes() == [2]
  })
}

test "a shutdown doesn't wait for an idle client" {
  with_server(() => {
    since = checkpoint()
    send_sigterm()
    expect since.exit_codes() == [0]
    expect checkpoint().at - since.at < 1000
    expect receive("seller") == "BYE shutting down"
  })
}

// ## Choices

// Ann would pay 12 for the teapot, as a gift. Returns her key and Bob's.
fn set_up_gift() -> (Text, Text) {
  keys = set_up_stall()
  expect send("ann", "OFFER 12 teapot @gift") == "OK ann/1\n#1 OFFER ann/1 ann 12.00 teapot @gift"
  keys
}

test "a deal settles its choice, even across a crash, and the buyer hears what remains" {
  with_server(() => {
    (anns_key, bobs_key) = set_up_gift()
    _ = send("ann", "OFFER 10 jug @gift\nOFFER 3 cups")
    _ = receive("seller")
    expect send("seller", "BEST") == "OK best 15.00 ann/1 ann/3"
    expect send("seller", "ACCEPT ann/1 ann/2") == "ERR overlap ann/1 ann/2"
    news = "#4 DEAL ann/1 12.00 teapot @gift\n#5 ENDED ann/2 chose ann/1"
    expect send("seller", "ACCEPT ann/1") == "OK\n{news}"
    expect receive("ann") == "{news}\nREMAINS clock cups jug"
    expect send("seller", "ACCEPT ann/2") == "ERR late ENDED ann/2 chose ann/1"
    expect send("seller", "OFFERS") == "OK 1\nOFFER ann/3 ann 3.00 cups"
    expect send("seller", "DEALS") == "OK 1\nDEAL ann/1 12.00 teapot @gift"

    if each(false, true) { power_loss() } else { kill() }
    start([])
    expect send("ann again", "HELLO {anns_key} 5") == "OK ann\nREMAINS clock cups jug"
    late = "ERR late DEAL ann/1 12.00 teapot @gift"
    expect send("ann again", "OFFER 9 jug @gift") == late
    expect ask_afresh("COUNTER ann/3 4 @gift") == late
    expect ask_afresh("OFFERS") == "OK 1\nOFFER ann/3 ann 3.00 cups"
    expect send("ann again", "OFFER 9 teapot @gift") == "ERR unavailable teapot"
    expect send("ann again", "OFFER 9 jug @other") == "OK ann/4\n#6 OFFER ann/4 ann 9.00 jug @other"
    expect send("bob again", "HELLO {bobs_key}\nOFFER 8 jug @gift")
      == "OK bob\nOK bob/1\n#1 OFFER bob/1 bob 8.00 jug @gift"
  })
}

test "when each side accepts the other's offer in one choice at once, there's one deal" {
  with_server(() => {
    _ = set_up_gift()
    _ = send("seller", "OFFER ann 10 jug @gift")
    replies = race([("seller", "ACCEPT ann/1"), ("ann", "ACCEPT 2")])
    if replies[0] == "OK" {
      expect replies[1] == "ERR late ENDED ann/2 chose ann/1"
      expect ask_afresh("DEALS") == "OK 1\nDEAL ann/1 12.00 teapot @gift"
    } else {
      expect replies == ["ERR late ENDED ann/1 chose ann/2", "OK"]
      expect ask_afresh("DEALS") == "OK 1\nDEAL ann/2 10.00 jug @gift"
    }
  })
}

test "an offer that crosses with the deal in its choice is ended or refused, and never stands" {
  with_server(() => {
    _ = set_up_gift()
    replies = race([("seller", "ACCEPT ann/1"), ("ann", "OFFER 10 jug @gift")])
    expect replies[0] == "OK"
    expect (replies[1], ask_afresh("ACCEPT ann/2")) is (
      "OK ann/2",
      "ERR late ENDED ann/2 chose ann/1",
    ) | ("ERR late DEAL ann/1 12.00 teapot @gift", "ERR unknown offer ann/2")
  })
}

test "a raise that crosses with the deal in its choice is ended or refused, and never stands" {
  with_server(() => {
    _ = set_up_gift()
    _ = send("ann", "OFFER 10 jug @gift")
    replies = race([("seller", "ACCEPT ann/2"), ("ann", "OFFER 13 teapot")])
    expect replies[0] == "OK"
    expect (replies[1], ask_afresh("ACCEPT ann/3")) is (
      "OK ann/3",
      "ERR late ENDED ann/3 chose ann/2",
    ) | ("ERR late DEAL ann/2 10.00 jug @gift", "ERR unknown offer ann/3")
  })
}

test "a raise that arrives after the deal in its choice is refused, even across a crash" {
  with_server(() => {
    (anns_key, bobs_key) = set_up_gift()
    _ = send("ann", "OFFER 10 jug @gift")
    _ = send("seller", "ACCEPT ann/2")
    _ = receive("ann")
    late = "ERR late DEAL ann/2 10.00 jug @gift"
    expect send("ann", "OFFER 13 teapot") == late
    expect receive("seller") == ""

    if each(false, true) { power_loss() } else { kill() }
    start([])
    expect send("ann again", "HELLO {anns_key} 4") == "OK ann\nREMAINS clock cups teapot"
    expect send("ann again", "OFFER 13 teapot") == late
    expect send("ann again", "OFFER 13 jug") == "ERR unavailable jug"
    _ = send("ann again", "OFFER 15 cups teapot\nOFFER 13 teapot @more\nOFFER 14 teapot")
    _ = send("bob again", "HELLO {bobs_key}\nOFFER 8 teapot")
    expect ask_afresh("OFFERS").lines() == [
      "OK 3",
      "OFFER ann/3 ann 15.00 cups teapot",
      "OFFER ann/5 ann 14.00 teapot @more",
      "OFFER bob/1 bob 8.00 teapot",
    ]
  })
}

test "whatever fails, a choice ends up in one deal, which is the one that anyone heard of" {
  with_server(() => {
    (anns_key, _) = set_up_gift()
    _ = send("seller", "OFFER ann 10 jug @gift")
    heard =
      simulate(() => tasks.all(() => send("seller", "ACCEPT ann/1"), () => send("ann", "ACCEPT 2")))
    power_loss()
    start([])

    _ = send("ann again", "HELLO {anns_key}\nACCEPT 2")
    _ = ask_afresh("ACCEPT ann/1")
    ["OK 1", deal] = ask_afresh("DEALS").lines() else panic("there isn't just one deal")
    for (text, won) in [(heard.0, "DEAL ann/1 "), (heard.1, "DEAL ann/2 ")] {
      expect text.contains(deal) or not text.contains("DEAL")
      expect deal.starts_with(won) or not text.lines().has("OK")
    }

    expect ask_afresh("OFFER ann 3 cups @gift") == "ERR late {deal}"
  })
}

// The relay left this file when it was killed, in the last version that had no choices.
const old_store: [u8] = embed "../test/data/before-choices.store"

test "a market that was saved before there were choices opens as it was, and can have them" {
  with_saved_market(old_store, () => {
    expect send("ann", "HELLO 480ccdc08406b2b49c49ce58628dde49").lines() == [
      "OK ann",
      "#1 OFFER ann/1 ann 12.00 teapot",
      "#2 OFFER ann/2 ann 15.00 cups teapot",
      "#3 OFFER ann/3 ann 5.00 jug",
      "#4 SAID ann seller Well?",
      "#5 DEAL ann/1 12.00 teapot",
      "#6 ENDED ann/2 sold teapot left cups",
      "#7 OFFER ann/4 seller 7.00 jug",
      "#8 ENDED ann/3 countered by ann/4",
      "REMAINS clock cups jug",
    ]
    expect ask_afresh("OFFERS") == "OK 1\nOFFER ann/4 seller 7.00 jug"
    expect ask_afresh("DEALS") == "OK 1\nDEAL ann/1 12.00 teapot"
    expect send("ann", "COUNTER 4 6 @gift").starts_with("OK ann/5\n")

    power_loss()
    start([])
    expect ask_afresh("OFFERS") == "OK 1\nOFFER ann/5 ann 6.00 jug @gift"
  })
}

// The relay left this file when it was killed, in the last version that let a late raise stand in
// no choice, as ann/4 does.
const store_before_raises: [u8] = embed "../test/data/before-raises.store"

test "a market that was saved with a late raise opens as it was, and its ended offers count" {
  with_saved_market(store_before_raises, () => {
    expect send("ann", "HELLO 965b8301f738667ae40ae4ef6087e4b2 3").lines() == [
      "OK ann",
      "#4 DEAL ann/2 10.00 jug @gift",
      "#5 ENDED ann/1 chose ann/2",
      "#6 ENDED ann/3 chose ann/2",
      "#7 OFFER ann/4 ann 13.00 teapot",
      "REMAINS clock cups teapot",
    ]
    expect ask_afresh("OFFERS") == "OK 1\nOFFER ann/4 ann 13.00 teapot"
    expect send("ann", "OFFER 9 clock") == "ERR late DEAL ann/2 10.00 jug @gift"
    expect send("ann", "OFFER 14 teapot").starts_with("OK ann/5\n#8 OFFER ann/5 ann 14.00 teapot\n")
  })
}

// The relay left this file when it was killed, in the last version whose code called the `sold`
// ending `lapsed`.
const store_with_every_ending: [u8] = embed "../test/data/every-ending.store"

test "a market that was saved with every kind of ending opens as it was" {
  with_saved_market(store_with_every_ending, () => {
    news = send("ann", "HELLO ec472e83bf43fce336bd18dc46b58ce6").lines()
    expect news.filter(line => not line.contains(" OFFER ")) == [
      "OK ann",
      "#2 ENDED ann/1 withdrawn",
      "#4 ENDED ann/2 declined",
      "#7 ENDED ann/3 countered by ann/4",
      "#10 ENDED ann/5 replaced by ann/6",
      "#11 ENDED ann/6 unstocked jug",
      "#14 DEAL ann/8 12.00 teapot @gift",
      "#15 ENDED ann/7 sold teapot left cups",
      "#16 ENDED ann/4 chose ann/8",
      "REMAINS clock cups",
    ]
    expect ask_afresh("ACCEPT ann/7") == "ERR late ENDED ann/7 sold teapot left cups"
  })
}

// ## Taking an item off

test "a buyer whose offer loses its item hears what remains, and the others hear nothing" {
  with_server(() => {
    (anns_key, _) = set_up_gift()
    _ = send("bob", "OFFER 3 cups")
    _ = receive("seller")
    expect send("seller", "UNSTOCK jug") == "OK"
    expect receive("ann") == "" and receive("bob") == ""

    expect send("seller", "UNSTOCK teapot") == "OK\n#3 ENDED ann/1 unstocked teapot"
    expect receive("ann") == "#2 ENDED ann/1 unstocked teapot\nREMAINS clock cups"
    expect receive("bob") == ""

    _ = send("seller", "UNSTOCK clock\nSTOCK jug")
    expect send("phone", "HELLO {anns_key} 2") == "OK ann\nREMAINS cups jug"
  })
}

test "what's taken off stays off after a crash, and what's stocked again stays on" {
  with_server(() => {
    _ = send("seller", "STOCK clock\nSTOCK cups\nSTOCK jug\nSTOCK teapot")
    expect send("seller", "UNSTOCK jug\nUNSTOCK clock\nSTOCK clock Now keeps time") == "OK\nOK\nOK"

    if each(false, true) { power_loss() } else { kill() }
    start([])
    expect ask_afresh("ITEMS") == "OK 3\nITEM clock Now keeps time\nITEM cups\nITEM teapot"
    expect ask_afresh("STOCK jug") == "OK"
  })
}

test "when an acceptance crosses with taking its item off, just one of them works" {
  with_server(() => {
    set_up_haggle()
    replies = race([("bob", "ACCEPT 1"), ("seller", "UNSTOCK teapot")])
    if replies[0] == "OK" {
      expect replies[1] == "ERR unavailable teapot"
      expect ask_afresh("DEALS") == "OK 1\nDEAL bob/1 20.00 teapot"
    } else {
      expect replies == ["ERR late ENDED bob/1 unstocked teapot", "OK"]
      expect ask_afresh("DEALS") == "OK 0"
    }
  })
}

test "an offer that crosses with taking its item off is ended or refused, and never stands" {
  with_server(() => {
    _ = set_up_gift()
    replies = race([("seller", "UNSTOCK jug"), ("bob", "OFFER 10 jug")])
    expect replies[0] == "OK"
    expect ask_afresh("ACCEPT bob/1") == match replies[1] {
      "OK bob/1" => "ERR late ENDED bob/1 unstocked jug"
      "ERR unavailable jug" => "ERR unknown offer bob/1"
      else => panic("it was neither made nor refused")
    }
  })
}

test "whatever fails, an item goes with all its offers or not at all, and stays off if anyone heard" {
  with_server(() => {
    is_kept = is_kept_despite(
      "",
      "seller",
      "UNSTOCK teapot",
      ["ann", "bob"],
      [
        "#5 ENDED ann/1 unstocked teapot",
        "#6 ENDED ann/2 unstocked teapot",
        "#7 ENDED bob/1 unstocked teapot",
      ],
    )
    expect ask_afresh("ITEMS") == if is_kept { "OK 0" } else { "OK 1\nITEM teapot" }
  })
}

// The relay left this file when it was killed, in the last version that had no UNSTOCK.
const store_before_unstock: [u8] = embed "../test/data/before-unstock.store"

test "a market that was saved before there was UNSTOCK opens as it was, and can lose an item" {
  with_saved_market(store_before_unstock, () => {
    expect send("ann", "HELLO 4504f8488f958d2ad94927812bfcc449").lines() == [
      "OK ann",
      "#1 OFFER ann/1 ann 12.00 teapot @gift",
      "#2 OFFER ann/2 ann 10.00 clock @gift",
      "#3 OFFER ann/3 ann 8.00 cups jug @spare",
      "#4 DEAL ann/1 12.00 teapot @gift",
      "#5 ENDED ann/2 chose ann/1",
      "REMAINS clock cups jug",
    ]
    expect ask_afresh("ITEMS") == "OK 3\nITEM clock Runs slow\nITEM cups\nITEM jug"
    expect ask_afresh("OFFERS") == "OK 1\nOFFER ann/3 ann 8.00 cups jug @spare"
    expect ask_afresh("UNSTOCK teapot") == "ERR unavailable teapot"
    expect ask_afresh("UNSTOCK jug") == "OK\n#6 ENDED ann/3 unstocked jug"

    power_loss()
    start([])
    expect ask_afresh("ITEMS") == "OK 2\nITEM clock Runs slow\nITEM cups"
    expect ask_afresh("ACCEPT ann/3") == "ERR late ENDED ann/3 unstocked jug"
  })
}

test "an item can be taken off during a search, whose suggestion is then refused whole"
    with Searcher = HeldSearcher {} {
  with_server(() => {
    _ = set_up_gift()
    _ = send("bob", "OFFER 3 cups")
    _ = receive("seller")
    expect send("seller", "BEST\nUNSTOCK cups") == "#3 ENDED bob/1 unstocked cups"
    expect end_search() == "OK best 15.00 ann/1 bob/1\nOK"
    expect send("seller", "ACCEPT ann/1 bob/1") == "ERR late ENDED bob/1 unstocked cups"
    expect send("seller", "DEALS") == "OK 0"
  })
}

// ## During a search

const search_may_end = tasks.Notify.new()

// Each search lasts until the test calls `end_search`.
type HeldSearcher {}

HeldSearcher is Searcher {
  fn search(self, standing: [Offer]) -> Searcher.search {
    _ = search_may_end.wait()
    Searcher.search(standing)
  }
}

// Returns all that the seller then gets.
fn end_search() -> Text {
  search_may_end.wake_all()
  receive("seller")
}

// Any kind of line about Bob's chat, which the seller has to name. It may be refused.
fn random_line(edit rng: random.Rng, chat: Str) -> Text {
  (id, price) = ("bob/{1 + rng.below(4)}", 1 + rng.below(40))
  items = rng.choice(["teapot", "cups", "cups teapot", "vase"]) else panic("a bundle")
  match rng.below(12) {
    0..=2 => "BEST"
    3 => "OFFERS"
    4 => "ITEMS"
    5 => "SAY {chat} How about {price}?"
    6 => "COUNTER {id} {price}"
    7 => "WITHDRAW {id}"
    8 => "ACCEPT {id}"
    else => "OFFER {chat} {price} {items}"
  }
}

// Takes each of the `owed` replies off that list as it's found, whole and in order, in what the
// seller heard. Returns the news that came between them.
fn cross_off(edit owed: List<Text>, heard: Str) -> List<Text> {
  var news = List<Text>(), rest = heard
  while not rest.is_empty() {
    is_news = rest.starts_with("#")
    next: Text = if is_news { rest.cut('\n').0 } else { owed.remove(0) }
    expect "{rest}\n".starts_with("{next}\n")
    rest = rest[next.size..].trim_prefix("\n")
    if is_news { news.push(next) }
  }

  news
}

test "however long searches take, only the replies behind them wait" (seed: u64)
    with Searcher = HeldSearcher {} {
  with_server(() => {
    _ = welcome("bob")
    _ = send("seller", "STOCK teapot\nSTOCK cups\nSTOCK vase")

    // The model answers each line in full, at the moment when it's sent.
    var rng = random.new(seed), model = stall.open_stall(), owed = List<Text>(), news = List<Text>()
    for _ in 0..10 {
      lines = List.filled_by(1 + rng.below(3), _ => random_line(edit rng, "bob"))
      for line in lines { owed.push(stall.send(edit model, "seller", line)) }
      news.append(cross_off(edit owed, send("seller", lines.join("\n"))))

      bobs_line = random_line(edit rng, "")
      expect send("bob", bobs_line).contains(stall.send(edit model, "bob", bobs_line))
      heard = if rng.below(3) == 0 { end_search() } else { receive("seller") }
      news.append(cross_off(edit owed, heard))

      due = stall.news(model, "seller")
      expect news == List.filled_by(due.size, at => "#{at + 1} {due[at]}")
      expect owed.is_empty() or owed[0].starts_with("OK best ")
    }

    for _ in 0..owed.size { expect cross_off(edit owed, end_search()).is_empty() }
    expect owed.is_empty()
  })
}

test "lines are carried out until 32 replies are owed, and the rest once those have gone"
    with Searcher = HeldSearcher {} {
  with_server(() => {
    _ = welcome("ann")
    chat = List.filled_by(100, at => "SAY ann {at + 1}").join("\n")
    news = List.filled_by(100, at => "#{at + 1} SAID seller ann {at + 1}")
    expect send("seller", "BEST\n{chat}") == news[..31].join("\n")
    expect receive("ann") == news[..31].join("\n")
    expect end_search() == "OK best 0.00{"\nOK".repeat(32)}\n{news[31..].join("\nOK\n")}"
    expect receive("ann") == news[31..].join("\n")
  })
}

test "news still arrives after minutes of searching, however many replies are owed"
    with Searcher = HeldSearcher {} {
  with_server(() => {
    _ = welcome("ann")
    count = each(0, 40)
    expect send("seller", "BEST{"\nDEALS".repeat(count)}") == ""
    wait(3m)
    expect send("ann", "SAY Hello?") == "OK\n#1 SAID ann seller Hello?"
    expect receive("seller") == "#1 SAID ann seller Hello?"
    expect end_search() == "OK best 0.00{"\nOK 0".repeat(count)}"
    expect send("seller", "DEALS") == "OK 0"
  })
}

test "half a line doesn't hold up the reply to a search, and isn't lost"
    with Searcher = HeldSearcher {} {
  with_server(() => {
    expect exchange("seller", "DEALS\nBEST\nSTOCK tea") == "OK 0"
    expect end_search() == "OK best 0.00"
    expect send("seller", "pot\nITEMS") == "OK\nOK 1\nITEM teapot"
  })
}

test "the replies that are owed come before the goodbye for a line that's too long"
    with Searcher = HeldSearcher {} {
  with_server(() => {
    expect send("seller", "BEST\nSTOCK cups\n{"x".repeat(65_600)}\nSTOCK jug") == ""
    expect end_search() == "OK best 0.00\nOK\nBYE line too long"
    expect ask_afresh("ITEMS") == "OK 1\nITEM cups"
  })
}

test "the replies that are owed come before the goodbye for a line that's too slow"
    with Searcher = HeldSearcher {} {
  with_server(() => {
    expect exchange("seller", "BEST\nSTOCK cups\nSTOCK j") == ""
    wait(70s)
    expect end_search() == "OK best 0.00\nOK\nBYE too slow"
  })
}

// Sends the text on a new connection, closes its sending side, and returns every line that arrives.
fn send_and_close(text: Str) -> List<Text> {
  socket = net.connect("127.0.0.1", port)
  var client = listener.wrap_outgoing(socket.id(), 10s), heard = List<Text>()
  client.send(text)
  Net.shutdown(socket)
  loop {
    line = client.read_line(100) catch :closed { return heard }
    heard.push(line.utf8_lossy())
  }
}

test "a client that closes its sending side gets each reply, as of when its line was taken up" {
  with_server(() => {
    for buyer in ["ann", "bob"] { _ = welcome(buyer) }
    _ = send("seller", "STOCK clock\nSTOCK cups\nSTOCK teapot")
    close("seller")
    _ = send("ann", "OFFER 12 teapot")
    _ = send("bob", "OFFER 15 teapot cups")

    heard = simulate(
      only: [],
      () => send_and_close("HELLO {seller_key} 2\nBEST\nDECLINE bob/1\nBEST\nOFFERS\n"),
    )
    var owed: List<Text> = [
      "OK seller",
      "OK best 15.00 bob/1",
      "OK",
      "OK best 12.00 ann/1",
      "OK 1\nOFFER ann/1 ann 12.00 teapot",
    ]
    expect cross_off(edit owed, heard.join("\n")) == ["#3 ENDED bob/1 declined"]
    expect owed.is_empty()
  })
}

test "each of the seller's connections waits for just its own searches"
    with Searcher = HeldSearcher {} {
  with_server(() => {
    _ = welcome("ann")
    expect send("seller", "STOCK cups\nBEST\nBEST") == "OK"
    _ = send("ann", "OFFER 5 cups")
    expect send("phone", "HELLO {seller_key} 1\nBEST\nACCEPT ann/1")
      == "OK seller\n#2 DEAL ann/1 5.00 cups"
    expect receive("seller") == "#1 OFFER ann/1 ann 5.00 cups\n#2 DEAL ann/1 5.00 cups"
    expect end_search() == "OK best 0.00"
    expect receive("phone") == "OK best 5.00 ann/1\nOK"
    expect end_search() == "OK best 0.00"
  })
}

test "a shutdown waits a little for a search, and answers the lines behind it either way"
    with Searcher = HeldSearcher {} {
  with_server(() => {
    _ = welcome("ann")
    (ends_in_time, count) = (each(true, false), each(0, 29))
    expect send("seller", "BEST\nBEST{"\nDEALS".repeat(count)}\nSAY ann Bye")
      == "#1 SAID seller ann Bye"
    since = checkpoint()
    _ = tasks.all(send_sigterm, () => {
      wait(1s)
      if ends_in_time { search_may_end.wake_all() }
    })

    first = if ends_in_time { "OK best 0.00" } else { "ERR busy" }
    expect receive("seller") == "{first}\nERR busy{"\nOK 0".repeat(count)}\nOK\nBYE shutting down"
    expect since.exit_codes() == [0]
  })
}

test "a shutdown answers just the lines that were carried out, when more lie unread"
    with Searcher = HeldSearcher {} {
  with_server(() => {
    expect send("seller", "BEST\n{List.filled_by(40, at => "STOCK {at}").join("\n")}") == ""
    send_sigterm()
    expect receive("seller") == "ERR busy{"\nOK".repeat(31)}\nBYE shutting down"
    start([])
    expect ask_afresh("ITEMS").starts_with("OK 31\n")
  })
}

// ## Privacy

// Something that happens in Bob's chat, short of a deal. It may be refused.
fn haggle_with_bob(edit rng: random.Rng) {
  (id, price) = ("bob/{1 + rng.below(4)}", 1 + rng.below(40))
  items = rng.choice(["teapot", "cups", "cups teapot", "cups vase"]) else panic("a bundle")
  (sender, chat) = if rng.below(2) == 0 { ("bob", "") } else { ("seller", "bob ") }
  mark = rng.choice(["", " @gift"]) else panic("a mark")
  line: Text = match rng.below(7) {
    0 => "SAY {chat}How about {price}?"
    1 => "COUNTER {id} {price}{mark}"
    2 => "WITHDRAW {id}"
    3 => "DECLINE {id}"
    else => "OFFER {chat}{price} {items}{mark}"
  }

  _ = send(sender, line)
}

// Returns every byte that Ann is sent while she haggles and pries. With no seed, Bob says nothing
// and Cy buys the vase. With one, Bob is busy all along, and buys it at another price.
fn heard_by_ann(seed: u64?) -> Text {
  var heard = "", rng = random.new(seed else 0)
  with_server(() => {
    key = welcome("ann")
    for buyer in ["bob", "cy"] { _ = welcome(buyer) }
    _ = send("seller", "STOCK teapot\nSTOCK cups\nSTOCK vase")

    prying = List
        .filled_by(4, at => {
          id = "bob/{at + 1}"
          "ACCEPT {id}\nDECLINE {id}\nWITHDRAW {id}\nCOUNTER {id} 20\nACCEPT 99 {id}\n"
        })
        .join("")
      + "ACCEPT cy/1\nITEMS\nOFFERS\nDEALS\nBEST\nINVITE bob\nREKEY bob\nUNSTOCK cups"

    for turn, (sender, line) in [
      ("ann", "OFFER 10 teapot\nOFFER 30 cups vase"),
      ("seller", "COUNTER ann/1 25\nOFFER ann 35 cups vase"),
      ("ann", "OFFER 5 vase\nCOUNTER 3 20\nSAY Any other takers?"),
      ("seller", "ACCEPT ann/5"),
      ("ann", "OFFER 3 cups @gift"),
      ("seller", "UNSTOCK cups"),
    ] {
      if seed is not none {
        for _ in 0..4 { haggle_with_bob(edit rng) }
      }

      if turn == 2 {
        sell_vase(if seed is none { "cy" } else { "bob" }, 1 + rng.below(40))
      }

      reply = send(sender, line)
      if sender == "ann" { heard.add("{reply}\n") }
      heard.add("{send("ann", prying)}\n")
    }

    heard.add(send("phone", "HELLO {key}"))
    heard.add(send("tablet", "HELLO {key} 14"))
  })

  heard
}

fn sell_vase(buyer: Str, price: Int) {
  _ = receive(buyer)
  id = send(buyer, "OFFER {price} vase @gift").lines()[0].trim_prefix("OK ")
  expect send("seller", "ACCEPT {id}").contains("DEAL {id} ")
}

test "nothing that a buyer is sent depends on the other chats, but for what's sold" (seed: u64) {
  alone = heard_by_ann(none)
  expect alone.contains("REMAINS cups teapot\n") and alone.contains("DEAL ann/5 20.00 teapot")
  expect heard_by_ann(seed) == alone
}
