// Nothing that a buyer is sent shows what goes on in the other chats.
import random
import server/scenarios
import ./relay { haggle_with_bob, sell_vase, send, welcome, with_server }

with scenarios

// Returns every byte that Ann is sent while she haggles and pries. With no seed, Bob says nothing
// and Cy buys the vase. With one, Bob is busy all along, and buys it at another price.
fn heard_by_ann(seed: u64?) -> Text {
  var heard = "", rng = random.new(seed else 0)
  with_server(() => {
    key = welcome("ann")
    for buyer in ["bob", "cy"] { _ = welcome(buyer) }
    _ = send("seller", "STOCK teapot\nSTOCK cups\nSTOCK vase")

    prying = List
        .filled_by(4, at => {
          id = "bob/{at + 1}"
          "ACCEPT {id}\nDECLINE {id}\nWITHDRAW {id}\nCOUNTER {id} 20\nACCEPT 99 {id}\n"
        })
        .join("")
      + "ACCEPT cy/1\nITEMS\nOFFERS\nDEALS\nBEST\nINVITE bob\nREKEY bob\nUNSTOCK cups"

    for turn, (sender, line) in [
      ("ann", "OFFER 10 teapot\nOFFER 30 cups vase"),
      ("seller", "COUNTER ann/1 25\nOFFER ann 35 cups vase"),
      ("ann", "OFFER 5 vase\nCOUNTER 3 20\nSAY Any other takers?"),
      ("seller", "ACCEPT ann/5"),
      ("ann", "OFFER 3 cups @gift"),
      ("seller", "UNSTOCK cups"),
    ] {
      if seed is not none {
        for _ in 0..4 { haggle_with_bob(edit rng) }
      }

      if turn == 2 {
        sell_vase(if seed is none { "cy" } else { "bob" }, 1 + rng.below(40))
      }

      reply = send(sender, line)
      if sender == "ann" { heard.add("{reply}\n") }
      heard.add("{send("ann", prying)}\n")
    }

    heard.add(send("phone", "HELLO {key}"))
    heard.add(send("tablet", "HELLO {key} 14"))
  })

  heard
}

test "nothing that a buyer is sent depends on the other chats, but for what's sold" (seed: u64) {
  alone = heard_by_ann(none)
  expect alone.contains("REMAINS cups teapot\n") and alone.contains("DEAL ann/5 20.00 teapot")
  expect heard_by_ann(seed) == alone
}
