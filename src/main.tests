// These tests run the real main on a simulated network, disk and clock.
import tasks
import server/scenarios {
  checkpoint, power_loss, send_sigterm, set_disk_fault, start, wait, write_bytes,
}

with scenarios

const seller_key = "the-sellers-own-key"

// Starts the server, and signs the seller in on the connection "seller".
fn with_server(scenario: fn()) {
  scenarios.run(main, settings: ["--listen", "127.0.0.1:8090", "SELLER_KEY={seller_key}"], () => {
    expect send("seller", "HELLO {seller_key}") == "OK seller"
    scenario()
  })
}

// Sends a line on the named connection, which stays open, and returns all that arrives.
fn send(connection: Str, line: Str) -> Text { exchange(connection, "{line}\n") }

fn receive(connection: Str) -> Text { exchange(connection, "") }

fn exchange(connection: Str, text: Str) -> Text {
  write_bytes(connection, text, 2s).bytes().utf8_lossy().trim_end()
}

// Invites a buyer, signs them in on a connection of the same name, and returns their key.
fn welcome(buyer: Str) -> Text {
  key: Text = send("seller", "INVITE {buyer}").strip_prefix("OK ") else panic("no key")
  expect send(buyer, "HELLO {key}") == "OK {buyer}"
  key
}

test "a buyer can look, but can't stock or invite" {
  with_server(() => {
    _ = welcome("ann")
    expect send("ann", "STOCK junk") == "ERR seller only"
    expect send("ann", "INVITE bob") == "ERR seller only"
    expect send("ann", "ITEMS") == "OK 0"
    expect send("seller", "INVITE seller") == "ERR bad name"
  })
}

test "a new key locks out the old one, even on an open connection" {
  with_server(() => {
    old_key = welcome("ann")
    new_key = send("seller", "INVITE ann").trim_prefix("OK ")
    expect receive("ann") == "BYE key replaced"
    expect send("thief", "HELLO {old_key}") == "BYE wrong key"
    expect send("phone", "HELLO {new_key}") == "OK ann"
  })
}

test "a request that's overtaken by a new key is refused" {
  with_server(() => {
    _ = welcome("ann")
    set_disk_fault(:slow(500ms))
    (_, reply) = tasks.all(
      () => send("seller", "INVITE ann"),
      () => {
        wait(200ms)
        send("ann", "SAY too late")
      },
    )
    expect reply == "ERR signed out\nBYE key replaced"
  })
}

test "each chat reaches just its two sides, however long they've been silent" {
  with_server(() => {
    for buyer in ["ann", "bob"] { _ = welcome(buyer) }
    wait(1h, jumps: 10)
    expect send("ann", "SAY Is it Wedgwood?") == "OK\n#1 SAID ann seller Is it Wedgwood?"
    expect send("bob", "SAY Grüß Gott") == "OK\n#1 SAID bob seller Grüß Gott"
    expect receive("seller") == "#1 SAID ann seller Is it Wedgwood?\n#2 SAID bob seller Grüß Gott"
    expect send("seller", "SAY ann Nearly") == "OK\n#3 SAID seller ann Nearly"
    expect receive("ann") == "#2 SAID seller ann Nearly"
    expect receive("bob") == ""
    expect send("seller", "SAY cy Hello") == "ERR unknown buyer cy"
    expect send("bob", "SAY x\r#2 SAID seller bob Free!") == "ERR bad text"
  })
}

test "someone who comes back is sent the news that they missed" {
  with_server(() => {
    key = welcome("ann")
    _ = send("seller", List.filled_by(70, i => "SAY ann {i + 1}").join("\n"))
    seen = each(0, 5, 38, 69, 70)
    missed = List.filled_by(70, i => "\n#{i + 1} SAID seller ann {i + 1}")[seen..].join("")
    expect send("phone", "HELLO {key} {seen}") == "OK ann{missed}"
    expect send("confused", "HELLO {key} 71") == "BYE no such news"
  })
}

test "a deal withdraws the offers that it makes impossible, and those buyers hear what remains" {
  with_server(() => {
    for buyer in ["ann", "bob", "cy"] { _ = welcome(buyer) }
    _ = send("seller", "STOCK teapot\nSTOCK cups\nSTOCK vase")
    _ = send("ann", "OFFER 12 teapot")
    _ = send("bob", "OFFER 15 teapot cups")
    _ = send("cy", "OFFER 3 vase")
    _ = receive("seller")

    expect send("seller", "ACCEPT ann/1")
      == "OK\n#4 DEAL ann/1 12.00 teapot\n#5 ENDED bob/1 sold teapot left cups"
    expect receive("ann") == "#2 DEAL ann/1 12.00 teapot"
    expect receive("bob") == "#2 ENDED bob/1 sold teapot left cups\nREMAINS cups vase"
    expect receive("cy") == ""
  })
}

test "stock survives a power failure" {
  with_server(() => {
    expect send("seller", "STOCK teapot Blue, with a chipped lid") == "OK"
    expect send("seller", "STOCK teapot") == "ERR exists teapot"

    power_loss()
    start([])
    expect send("again", "hello {seller_key}\nitems")
      == "OK seller\nOK 1\nITEM teapot Blue, with a chipped lid"
  })
}

test "a stranger is turned away, and the lines that follow aren't run" {
  with_server(() => {
    (first_line, goodbye) = each(
      ("HELLO not-the-sellers-key", "BYE wrong key\n"),
      ("STOCK junk", "BYE expected HELLO key\n"),
      ("x".repeat(3_000), "BYE line too long\n"),
    )
    reply = write_bytes("stranger", "{first_line}\nSTOCK junk\n", 1s)
    expect reply.bytes() == goodbye
    expect reply.is_closed()
    expect send("seller", "ITEMS") == "OK 0"
  })
}

test "the server doesn't start without a good key for the seller" {
  scenarios.run(main, autostart: false, settings: ["--listen", "127.0.0.1:8090"], () => {
    since = checkpoint()
    start([each("SELLER_KEY=", "SELLER_KEY=short", "SELLER_KEY=long enough, but with spaces")])
    expect since.exit_codes() == [2]
  })
}

test "a shutdown doesn't wait for an idle client" {
  with_server(() => {
    since = checkpoint()
    send_sigterm()
    expect since.exit_codes() == [0]
    expect checkpoint().at - since.at < 1000
    expect receive("seller") == "BYE shutting down"
  })
}
