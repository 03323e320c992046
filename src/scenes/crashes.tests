// What survives a crash, a power failure or a bad disk.
import tasks
import server/scenarios { kill, power_loss, set_disk_fault, start }
import ./relay { ask_afresh, receive, seller_key, send, set_up_gift, set_up_haggle, with_server }

with scenarios

// ## Between requests

test "stock survives a power failure" {
  with_server(() => {
    expect send("seller", "STOCK teapot Blue, with a chipped lid") == "OK"
    expect send("seller", "STOCK teapot") == "ERR exists teapot"

    power_loss()
    start([])
    expect send("again", "hello {seller_key}\nitems")
      == "OK seller\nOK 1\nITEM teapot Blue, with a chipped lid"
  })
}

test "what's taken off stays off after a crash, and what's stocked again stays on" {
  with_server(() => {
    _ = send("seller", "STOCK clock\nSTOCK cups\nSTOCK jug\nSTOCK teapot")
    expect send("seller", "UNSTOCK jug\nUNSTOCK clock\nSTOCK clock Now keeps time") == "OK\nOK\nOK"

    if each(false, true) { power_loss() } else { kill() }
    start([])
    expect ask_afresh("ITEMS") == "OK 3\nITEM clock Now keeps time\nITEM cups\nITEM teapot"
    expect ask_afresh("STOCK jug") == "OK"
  })
}

test "a deal settles its choice, even across a crash, and the buyer hears what remains" {
  with_server(() => {
    (anns_key, bobs_key) = set_up_gift()
    _ = send("ann", "OFFER 10 jug @gift\nOFFER 3 cups")
    _ = receive("seller")
    expect send("seller", "BEST") == "OK best 15.00 ann/1 ann/3"
    expect send("seller", "ACCEPT ann/1 ann/2") == "ERR overlap ann/1 ann/2"
    news = "#4 DEAL ann/1 12.00 teapot @gift\n#5 ENDED ann/2 chose ann/1"
    expect send("seller", "ACCEPT ann/1") == "OK\n{news}"
    expect receive("ann") == "{news}\nREMAINS clock cups jug"
    expect send("seller", "ACCEPT ann/2") == "ERR late ENDED ann/2 chose ann/1"
    expect send("seller", "OFFERS") == "OK 1\nOFFER ann/3 ann 3.00 cups"
    expect send("seller", "DEALS") == "OK 1\nDEAL ann/1 12.00 teapot @gift"

    if each(false, true) { power_loss() } else { kill() }
    start([])
    expect send("ann again", "HELLO {anns_key} 5") == "OK ann\nREMAINS clock cups jug"
    late = "ERR late DEAL ann/1 12.00 teapot @gift"
    expect send("ann again", "OFFER 9 jug @gift") == late
    expect ask_afresh("COUNTER ann/3 4 @gift") == late
    expect ask_afresh("OFFERS") == "OK 1\nOFFER ann/3 ann 3.00 cups"
    expect send("ann again", "OFFER 9 teapot @gift") == "ERR unavailable teapot"
    expect send("ann again", "OFFER 9 jug @other") == "OK ann/4\n#6 OFFER ann/4 ann 9.00 jug @other"
    expect send("bob again", "HELLO {bobs_key}\nOFFER 8 jug @gift")
      == "OK bob\nOK bob/1\n#1 OFFER bob/1 bob 8.00 jug @gift"
  })
}

test "a raise that arrives after the deal in its choice is refused, even across a crash" {
  with_server(() => {
    (anns_key, bobs_key) = set_up_gift()
    _ = send("ann", "OFFER 10 jug @gift")
    _ = send("seller", "ACCEPT ann/2")
    _ = receive("ann")
    late = "ERR late DEAL ann/2 10.00 jug @gift"
    expect send("ann", "OFFER 13 teapot") == late
    expect receive("seller") == ""

    if each(false, true) { power_loss() } else { kill() }
    start([])
    expect send("ann again", "HELLO {anns_key} 4") == "OK ann\nREMAINS clock cups teapot"
    expect send("ann again", "OFFER 13 teapot") == late
    expect send("ann again", "OFFER 13 jug") == "ERR unavailable jug"
    _ = send("ann again", "OFFER 15 cups teapot\nOFFER 13 teapot @more\nOFFER 14 teapot")
    _ = send("bob again", "HELLO {bobs_key}\nOFFER 8 teapot")
    expect ask_afresh("OFFERS").lines() == [
      "OK 3",
      "OFFER ann/3 ann 15.00 cups teapot",
      "OFFER ann/5 ann 14.00 teapot @more",
      "OFFER bob/1 bob 8.00 teapot",
    ]
  })
}

// ## During a request

test "an acceptance that can't be saved tells nobody of a deal, and can be sent again" {
  with_server(() => {
    set_up_haggle()
    set_disk_fault(:full)
    expect send("bob", "ACCEPT 1") == "ERR unsaved"
    expect receive("ann") == "" and receive("seller") == ""

    set_disk_fault(:ok)
    expect send("bob", "ACCEPT 1") == "OK\n#2 DEAL bob/1 20.00 teapot"
  })
}

// Sends a line into the haggle under faults, while the other two listen, and then cuts the power.
// With no faults given, the simulation chooses them. Returns whether the change was kept, which it
// has to be, with all of this news, if anyone heard of it.
fn is_kept_despite(faults: Str, sender: Str, line: Str, others: [Str; 2], news: [Str]) -> Bool {
  set_up_haggle()
  texts =
    simulate(replay: faults, () => [send(sender, line), receive(others[0]), receive(others[1])])

  // A fault may shut the server down, whose goodbye then follows a reply, or comes with none. It
  // tells nobody of the change.
  heard = texts.map(text => "{text.trim_suffix("BYE shutting down").trim_end()}")
  power_loss()
  start([])

  replay = send("replay", "HELLO {seller_key} 4")
  if replay == "OK seller" {
    expect heard.all(text => text is "" | "ERR unsaved" | "ERR unsure")
    expect ask_afresh("OFFERS").starts_with("OK 3\n")
    return false
  }

  expect replay.lines()[1..] == news
  expect heard[0] != "ERR unsaved"
  expect ask_afresh("OFFERS") == "OK 0"
  true
}

fn accept_despite(faults: Str) {
  with_server(() => {
    is_kept = is_kept_despite(
      faults,
      "bob",
      "ACCEPT 1",
      ["ann", "seller"],
      ["#5 DEAL bob/1 20.00 teapot", "#6 ENDED ann/1 sold teapot", "#7 ENDED ann/2 sold teapot"],
    )
    expect ask_afresh("DEALS") == if is_kept { "OK 1\nDEAL bob/1 20.00 teapot" } else { "OK 0" }
  })
}

test "whatever fails, a deal closes whole or not at all, and one that anyone heard of is kept" {
  accept_despite("")
}

test "a sync that fails during a shutdown tells nobody of a deal that's lost" {
  accept_despite(
    "random_fault(step, 1), random_fault(step, 2), random_fault(step, 4), order(4203503648), dice(514005)"
  )
}

test "whatever fails, an item goes with all its offers or not at all, and stays off if anyone heard" {
  with_server(() => {
    is_kept = is_kept_despite(
      "",
      "seller",
      "UNSTOCK teapot",
      ["ann", "bob"],
      [
        "#5 ENDED ann/1 unstocked teapot",
        "#6 ENDED ann/2 unstocked teapot",
        "#7 ENDED bob/1 unstocked teapot",
      ],
    )
    expect ask_afresh("ITEMS") == if is_kept { "OK 0" } else { "OK 1\nITEM teapot" }
  })
}

test "whatever fails, a choice ends up in one deal, which is the one that anyone heard of" {
  with_server(() => {
    (anns_key, _) = set_up_gift()
    _ = send("seller", "OFFER ann 10 jug @gift")
    heard =
      simulate(() => tasks.all(() => send("seller", "ACCEPT ann/1"), () => send("ann", "ACCEPT 2")))
    power_loss()
    start([])

    _ = send("ann again", "HELLO {anns_key}\nACCEPT 2")
    _ = ask_afresh("ACCEPT ann/1")
    ["OK 1", deal] = ask_afresh("DEALS").lines() else panic("there isn't just one deal")
    for (text, won) in [(heard.0, "DEAL ann/1 "), (heard.1, "DEAL ann/2 ")] {
      expect text.contains(deal) or not text.contains("DEAL")
      expect deal.starts_with(won) or not text.lines().has("OK")
    }

    expect ask_afresh("OFFER ann 3 cups @gift") == "ERR late {deal}"
  })
}
