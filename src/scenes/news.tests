// What each side is sent, as it happens and when they come back.
import random
import server/scenarios { close, wait }
import ./relay {
  exchange, haggle_with_bob, receive, sell_vase, send, set_up_gift, set_up_haggle, set_up_stall,
  welcome, with_server,
}

with scenarios

// ## Lines and chat

test "each chat reaches just its two sides, however long they've been silent" {
  with_server(() => {
    for buyer in ["ann", "bob"] { _ = welcome(buyer) }
    wait(1h, jumps: 10)
    expect send("ann", "SAY Is it Wedgwood?") == "OK\n#1 SAID ann seller Is it Wedgwood?"
    expect send("bob", "SAY Grüß Gott") == "OK\n#1 SAID bob seller Grüß Gott"
    expect receive("seller") == "#1 SAID ann seller Is it Wedgwood?\n#2 SAID bob seller Grüß Gott"
    expect send("seller", "SAY ann Nearly") == "OK\n#3 SAID seller ann Nearly"
    expect receive("ann") == "#2 SAID seller ann Nearly"
    expect receive("bob") == ""
    expect send("seller", "SAY cy Hello") == "ERR unknown buyer cy"
    expect send("bob", "SAY x\r#2 SAID seller bob Free!") == "ERR bad text"
  })
}

test "text is up to 1,000 bytes of UTF-8, with nothing that changes its direction" {
  with_server(() => {
    _ = set_up_stall()
    longest = "é".repeat(500)
    expect send("ann", "SAY {longest}") == "OK\n#1 SAID ann seller {longest}"
    expect send("ann", "SAY {longest}x") == "ERR bad text"
    expect send("ann", "SAY a\u{202E}b") == "ERR bad text"
    expect exchange("ann", concat(["OFFER 5 jug", [0xFF], " @Bad\n"])) == "ERR bad text"
    expect receive("seller") == "#1 SAID ann seller {longest}"
  })
}

test "a line may end with a carriage return, and the lowest and highest prices add up exactly" {
  with_server(() => {
    _ = set_up_stall()
    expect exchange("ann", "OFFER 0.01 cups\r\n") == "OK ann/1\n#1 OFFER ann/1 ann 0.01 cups"
    expect send("bob", "OFFER 1000000000 clock")
      == "OK bob/1\n#1 OFFER bob/1 bob 1000000000.00 clock"
    _ = receive("seller")
    expect send("seller", "BEST") == "OK best 1000000000.01 ann/1 bob/1"
  })
}

test "someone who comes back is sent the news that they missed" {
  with_server(() => {
    key = welcome("ann")
    _ = send("seller", List.filled_by(70, i => "SAY ann {i + 1}").join("\n"))
    seen = each(0, 5, 38, 69, 70)
    missed = List.filled_by(70, i => "\n#{i + 1} SAID seller ann {i + 1}")[seen..].join("")
    expect send("phone", "HELLO {key} {seen}") == "OK ann{missed}"
    expect send("confused", "HELLO {key} 71") == "BYE no such news"
  })
}

// ## What remains

test "a deal withdraws the offers that it makes impossible, and those buyers hear what remains" {
  with_server(() => {
    for buyer in ["ann", "bob", "cy"] { _ = welcome(buyer) }
    _ = send("seller", "STOCK teapot\nSTOCK cups\nSTOCK vase")
    _ = send("ann", "OFFER 12 teapot")
    _ = send("bob", "OFFER 15 teapot cups")
    _ = send("cy", "OFFER 3 vase")
    _ = receive("seller")

    expect send("seller", "ACCEPT ann/1")
      == "OK\n#4 DEAL ann/1 12.00 teapot\n#5 ENDED bob/1 sold teapot left cups"
    expect receive("ann") == "#2 DEAL ann/1 12.00 teapot"
    expect receive("bob") == "#2 ENDED bob/1 sold teapot left cups\nREMAINS cups vase"
    expect receive("cy") == ""
  })
}

test "a buyer whose offer loses its item hears what remains, and the others hear nothing" {
  with_server(() => {
    (anns_key, _) = set_up_gift()
    _ = send("bob", "OFFER 3 cups")
    _ = receive("seller")
    expect send("seller", "UNSTOCK jug") == "OK"
    expect receive("ann") == "" and receive("bob") == ""

    expect send("seller", "UNSTOCK teapot") == "OK\n#3 ENDED ann/1 unstocked teapot"
    expect receive("ann") == "#2 ENDED ann/1 unstocked teapot\nREMAINS clock cups"
    expect receive("bob") == ""

    _ = send("seller", "UNSTOCK clock\nSTOCK jug")
    expect send("phone", "HELLO {anns_key} 2") == "OK ann\nREMAINS cups jug"
  })
}

test "what remains is told once, whoever made the offers that lapsed, and even if it's nothing" {
  with_server(() => {
    set_up_haggle()
    expect send("ann", "ACCEPT 1")
      == "OK\n#4 DEAL ann/1 20.00 teapot\n#5 ENDED ann/2 sold teapot\nREMAINS"
    expect receive("bob") == "#2 ENDED bob/1 sold teapot\nREMAINS"
    expect send("bob", "SAY Pity") == "OK\n#3 SAID bob seller Pity"
  })
}

test "a buyer who comes back to a lapse hears what remains now, wherever it is in their news" {
  with_server(() => {
    key = welcome("bob")
    _ = welcome("ann")
    _ = send("seller", "STOCK teapot\nSTOCK cups\nSTOCK vase")
    _ = send("bob", "OFFER 15 teapot cups")
    close("bob")
    _ = send("ann", "OFFER 12 teapot")
    _ = send("seller", "ACCEPT ann/1\nSAY bob Sorry\nOFFER bob 4 cups\nWITHDRAW bob/2\nSTOCK jug")

    news = [
      "#1 OFFER bob/1 bob 15.00 cups teapot",
      "#2 ENDED bob/1 sold teapot left cups",
      "#3 SAID seller bob Sorry",
      "#4 OFFER bob/2 seller 4.00 cups",
      "#5 ENDED bob/2 withdrawn",
    ]
    for seen in 0..5 {
      expect send("phone {seen}", "HELLO {key} {seen}")
        == "OK bob\n{news[seen..].join("\n")}\nREMAINS cups jug vase"
    }
  })
}

test "a buyer who is cut off just after a lapse still hears what remains" {
  with_server(() => {
    key = welcome("bob")
    _ = welcome("ann")
    _ = send("seller", "STOCK teapot\nSTOCK vase\nOFFER ann 20 teapot\nOFFER bob 20 teapot")
    close("bob")
    _ = send("ann", "ACCEPT 1")
    expect send("phone", "HELLO {key} 2") == "OK bob\nREMAINS vase"
  })
}

test "wherever a buyer is cut off, they miss no line once they reconnect" (seed: u64) {
  with_server(() => {
    var rng = random.new(seed)
    key = welcome("bob")
    _ = welcome("cy")
    _ = send("seller", "STOCK teapot\nSTOCK cups\nSTOCK vase\nOFFER bob 9 teapot vase")
    for turn in 0..6 {
      if turn == 3 { sell_vase("cy", 5) }
      haggle_with_bob(edit rng)
    }

    whole = send("steady", "HELLO {key}")
    lines = whole.lines()[1..].map(line => "{line}")
    for cut in 0..lines.size {
      seen = lines[..cut].count(line => line.starts_with("#"))
      expect send("phone", "HELLO {key} {seen}") == "OK bob\n{lines[cut..].join("\n")}"
      close("phone")
    }
  })
}
