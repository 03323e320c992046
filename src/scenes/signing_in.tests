// Who may connect, with which key, and what they may then do.
import fake_net
import net
import tasks
import server/listener
import server/scenarios { close, send_sigterm, set_disk_fault, start, wait, write_bytes }
import ./relay {
  port, receive, seller_key, send, set_up_stall, welcome, with_seller_key, with_server,
}

with scenarios

test "a buyer can look, but can't stock or invite" {
  with_server(() => {
    _ = welcome("ann")
    expect send("ann", "STOCK junk") == "ERR seller only"
    expect send("ann", "INVITE bob") == "ERR seller only"
    expect send("ann", "REKEY ann") == "ERR seller only"
    expect send("ann", "ITEMS") == "OK 0"
  })
}

test "a second buyer can't be given a name that's in use" {
  with_server(() => {
    _ = welcome("ann")
    expect send("seller", "INVITE ann") == "ERR exists ann"
    expect send("seller", "INVITE seller") == "ERR exists seller"
    expect send("seller", "REKEY bob") == "ERR unknown buyer bob"
  })
}

test "a stranger is turned away, and the lines that follow aren't run" {
  with_server(() => {
    (first_line, goodbye) = each(
      ("HELLO not-the-sellers-key", "BYE wrong key\n"),
      ("STOCK junk", "BYE expected HELLO key\n"),
      ("x".repeat(3_000), "BYE line too long\n"),
    )
    reply = write_bytes("stranger", "{first_line}\nSTOCK junk\n", 1s)
    expect reply.bytes() == goodbye
    expect reply.is_closed()
    expect send("seller", "ITEMS") == "OK 0"
  })
}

// ## Guessing keys

// Signs in from that address, and hangs up. A scene's named connections all come from a local one.
fn knock(address: Str, key: Str) -> Text {
  fake_net.at(address)
  socket = net.connect("127.0.0.1", port)
  var visitor = listener.wrap_outgoing(socket.id(), 2s)
  visitor.send("HELLO {key}\n")
  visitor.read_line(100).utf8_lossy()
}

test "a stranger can't go on guessing the seller's key at full speed" {
  with_server(() => {
    for number in 0..50 { _ = knock("8.8.8.8", "the-sellers-key-{number}") }
    expect knock("8.8.8.8", seller_key) == "BYE try later"
  })
}

// Only a key of 32 hex digits is taken to be random, so the last of these can't be locked out.
test "wrong guesses hold back any key that a person might choose, and no random one" {
  (key, is_random) = each(
    ("sixteen-letters!", false),
    ("1234567890123456", false),
    ("thirty-two-letters-but-not-hex-!", false),
    ("ab".repeat(128), false),
    ("6f1c0b7e52d94a38a1e07c44b9d2f583", true),
  )
  with_seller_key(key, () => {
    anns_key = welcome("ann")
    for number in 0..50 {
      _ = knock("8.8.8.8", "{key[2..]}{number.zero_pad(2)}")
      _ = knock("8.8.8.8", "guess-{number}".pad_end(key.size, 'x'))
    }

    expect knock("8.8.8.8", key) == if is_random { "OK seller" } else { "BYE try later" }
    expect knock("8.8.8.8", anns_key) == "OK ann"
    expect knock("9.9.9.9", key) == "OK seller"
    wait(1m)
    expect knock("8.8.8.8", key) == "OK seller"
  })
}

// ## Replacing keys

test "a new key locks out the old one, even on an open connection" {
  with_server(() => {
    old_key = welcome("ann")
    new_key = send("seller", "REKEY ann").trim_prefix("OK ")
    expect receive("ann") == "BYE key replaced"
    expect send("thief", "HELLO {old_key}") == "BYE wrong key"
    expect send("phone", "HELLO {new_key}") == "OK ann"
  })
}

test "a request that's overtaken by a new key is refused" {
  with_server(() => {
    _ = welcome("ann")
    set_disk_fault(:slow(500ms))
    (_, reply) = tasks.all(
      () => send("seller", "REKEY ann"),
      () => {
        wait(200ms)
        send("ann", "SAY too late")
      },
    )
    expect reply == "ERR signed out\nBYE key replaced"
  })
}

test "a restart with another key for the seller locks out her old one, and no buyer's" {
  with_server(() => {
    (anns_key, _) = set_up_stall()
    _ = send("ann", "OFFER 12 teapot")
    send_sigterm()
    start(["SELLER_KEY=the-sellers-next-key"])

    expect send("thief", "HELLO {seller_key}") == "BYE wrong key"
    expect send("ann again", "HELLO {anns_key} 1") == "OK ann"
    expect send("seller again", "HELLO the-sellers-next-key 1") == "OK seller"
    expect send("seller again", "BEST") == "OK best 12.00 ann/1"
  })
}

// A thief signs in with Ann's key and doesn't read her long backlog, so the server is stuck sending
// it, with these lines already waiting.
fn sign_in_and_stall(key: Str, lines: Str) {
  close("ann")
  for _ in 0..20 {
    _ = send("seller", "SAY ann {"x".repeat(1_000)}\n".repeat(10).trim())
  }

  _ = write_bytes("thief", "HELLO {key}\n{lines}", 0s)
  wait(1s)
}

fn receive_after_stall() -> Text {
  receive("thief").lines().filter(line => not line.contains(" SAID seller ann x")).join("\n")
}

test "a request that was held back until after a new key is refused" {
  with_server(() => {
    key = welcome("ann")
    _ = send("seller", "STOCK teapot")
    sign_in_and_stall(key, each("OFFERS\n", "DEALS\n", "ITEMS\n", "ACCEPT 1\n"))
    _ = send("seller", "REKEY ann\nOFFER ann 20 teapot")
    expect receive_after_stall() == "OK ann\nERR signed out\nBYE key replaced"
  })
}

test "an old key isn't told what remains after it was replaced" {
  with_server(() => {
    key = welcome("ann")
    _ = welcome("bob")
    _ = send("seller", "STOCK teapot\nOFFER ann 20 teapot\nOFFER bob 20 teapot")
    _ = send("bob", "ACCEPT 1")
    sign_in_and_stall(key, "")
    _ = send("seller", "REKEY ann\nSTOCK tiara")
    expect receive_after_stall().lines() == [
      "OK ann",
      "#1 OFFER ann/1 seller 20.00 teapot",
      "#2 ENDED ann/1 sold teapot",
      "BYE key replaced",
    ]
  })
}

// ## Several connections

test "the seller may have more connections than a buyer, and each gets her news" {
  with_server(() => {
    _ = set_up_stall()
    connections = List.filled_by(20, at => "seller {at}")
    for connection in connections { expect send(connection, "HELLO {seller_key}") == "OK seller" }
    _ = send("ann", "SAY Hello")
    for connection in connections { expect receive(connection) == "#1 SAID ann seller Hello" }
  })
}

type Visit = arrive | hang_up | be_thrown_out | get_new_key

test "a buyer has up to 16 connections, and gets one back however it ends" (visits: [Visit]) {
  with_server(() => {
    var key = welcome("ann"), open: List<Text> = ["ann"]
    for turn, visit in List.filled(16, Visit.arrive) + visits.first_items(20) {
      match visit {
        :arrive => {
          has_room = open.size < 16
          expect send("ann {turn}", "HELLO {key}")
            == if has_room { "OK ann" } else { "BYE too many connections" }
          if has_room { open.push("ann {turn}") }
        }
        :hang_up => if open.pop() is some(connection) { close(connection) }
        :be_thrown_out => if open.pop() is some(connection) {
          expect send(connection, "x".repeat(65_600)) == "BYE line too long"
        }
        :get_new_key => {
          key = send("seller", "REKEY ann").trim_prefix("OK ")
          open.clear()
        }
      }

      wait(100ms)
    }

    _ = welcome("bob")
    for connection in open { expect send(connection, "ITEMS") == "OK 0" }
  })
}
