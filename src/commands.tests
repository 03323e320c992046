import ./queries
import ./stall { gift_stall, news, open_stall, send }

test "both sides are told of an offer, and of how it ends" {
  var state = open_stall()
  expect send(edit state, "ann", "OFFER 12.5 teapot cups") == "OK ann/1"
  expect send(edit state, "seller", "OFFER bob 8 vase") == "OK bob/1"
  expect send(edit state, "seller", "OFFERS")
    == "OK 2\nOFFER ann/1 ann 12.50 cups teapot\nOFFER bob/1 seller 8.00 vase"
  expect send(edit state, "bob", "OFFERS") == "OK 1\nOFFER bob/1 seller 8.00 vase"
  expect send(edit state, "ann", "WITHDRAW 1") == "OK"
  expect send(edit state, "bob", "DECLINE bob/1") == "OK"
  expect news(state, "ann") == ["OFFER ann/1 ann 12.50 cups teapot", "ENDED ann/1 withdrawn"]
  expect news(state, "bob") == ["OFFER bob/1 seller 8.00 vase", "ENDED bob/1 declined"]
  expect news(state, "seller").size == 4
}

test "a request that comes too late is told what came first, but only in its own chat" {
  var state = open_stall()
  expect send(edit state, "ann", "OFFER 10 teapot") == "OK ann/1"
  expect send(edit state, "ann", "WITHDRAW 1") == "OK"
  expect send(edit state, "seller", "DECLINE ann/1") == "ERR late ENDED ann/1 withdrawn"
  expect send(edit state, "bob", "DECLINE ann/1") == "ERR unknown offer ann/1"
}

test "a counteroffer ends the offer that it answers, and may change the bundle" {
  var state = open_stall()
  expect send(edit state, "ann", "OFFER 10 teapot") == "OK ann/1"
  expect send(edit state, "seller", "COUNTER ann/1 20") == "OK ann/2"
  expect send(edit state, "ann", "COUNTER 2 20 teapot cups") == "OK ann/3"
  expect news(state, "ann")[1..] == [
    "OFFER ann/2 seller 20.00 teapot",
    "ENDED ann/1 countered by ann/2",
    "OFFER ann/3 ann 20.00 cups teapot",
    "ENDED ann/2 countered by ann/3",
  ]
}

test "a counteroffer that's refused leaves the offer standing" {
  var state = open_stall()
  expect send(edit state, "ann", "OFFER 10 teapot") == "OK ann/1"
  expect send(edit state, "seller", "COUNTER ann/1 20 lamp") == "ERR unavailable lamp"
  expect send(edit state, "ann", "OFFERS") == "OK 1\nOFFER ann/1 ann 10.00 teapot"
}

test "a counteroffer of 1.500 is refused, since it may mean fifteen hundred" {
  var state = open_stall()
  expect send(edit state, "seller", "STOCK clock") == "OK"
  expect send(edit state, "ann", "OFFER 900 clock") == "OK ann/1"
  expect send(edit state, "seller", "COUNTER ann/1 1.500") == "ERR bad price"
  expect news(state, "seller") == ["OFFER ann/1 ann 900.00 clock"]
  expect send(edit state, "seller", "OFFERS") == "OK 1\nOFFER ann/1 ann 900.00 clock"
  expect send(edit state, "seller", "COUNTER ann/1 1500") == "OK ann/2"
  expect send(edit state, "ann", "OFFERS") == "OK 1\nOFFER ann/2 seller 1500.00 clock"
}

test "an offer's price may have up to two digits after its dot" {
  var state = open_stall()
  for price in ["2.000", "1.250", "0.010", ".500", "12.5000"] {
    expect send(edit state, "ann", "OFFER {price} cups") == "ERR bad price"
  }

  expect send(edit state, "seller", "OFFER bob 2.000 cups") == "ERR bad price"
  for at, (price, shown) in [
    ("1.5", "1.50"),
    ("1.50", "1.50"),
    (".5", "0.50"),
    ("12.", "12.00"),
    ("007", "7.00"),
  ] {
    expect send(edit state, "ann", "OFFER {price} cups") == "OK ann/{at + 1}"
    expect send(edit state, "seller", "OFFERS") == "OK 1\nOFFER ann/{at + 1} ann {shown} cups"
  }
}

test "a new price for the same bundle replaces the old one, and another bundle doesn't" {
  var state = open_stall()
  for line in ["OFFER 10 teapot cups", "OFFER 7 teapot", "OFFER 12 cups teapot"] {
    _ = send(edit state, "ann", line)
  }

  expect send(edit state, "seller", "COUNTER ann/1 15") == "ERR late ENDED ann/1 replaced by ann/3"
  expect send(edit state, "ann", "OFFERS")
    == "OK 2\nOFFER ann/2 ann 7.00 teapot\nOFFER ann/3 ann 12.00 cups teapot"
}

test "offers that cross both stand, even at the same price" {
  var state = open_stall()
  expect send(edit state, "ann", "OFFER 10 teapot") == "OK ann/1"
  expect send(edit state, "seller", "OFFER ann 10 teapot") == "OK ann/2"
  expect send(edit state, "seller", "OFFER bob 10 teapot") == "OK bob/1"
  expect news(state, "ann").last() == "CROSSED ann/1 ann/2"
  expect news(state, "bob") == ["OFFER bob/1 seller 10.00 teapot"]
  expect send(edit state, "ann", "OFFERS").starts_with("OK 2\n")
}

test "an acceptance that crosses a change of mind binds nobody" {
  (change, ending) = each(
    ("WITHDRAW ann/1", "withdrawn"),
    ("OFFER ann 25 teapot", "replaced by ann/2"),
    ("OFFER ann 20 teapot", "replaced by ann/2"),
  )
  var state = open_stall()
  expect send(edit state, "seller", "OFFER ann 20 teapot") == "OK ann/1"
  expect send(edit state, "seller", change).starts_with("OK")
  expect send(edit state, "ann", "ACCEPT 1") == "ERR late ENDED ann/1 {ending}"
  expect send(edit state, "seller", "DEALS") == "OK 0"
}

test "whatever arrives after an acceptance is told of the deal" {
  var state = open_stall()
  expect send(edit state, "ann", "OFFER 10 teapot") == "OK ann/1"
  expect send(edit state, "seller", "ACCEPT ann/1") == "OK"
  (sender, line) =
    each(("ann", "WITHDRAW 1"), ("seller", "ACCEPT ann/1"), ("seller", "COUNTER ann/1 9 cups"))
  expect send(edit state, sender, line) == "ERR late DEAL ann/1 10.00 teapot"
  expect send(edit state, "ann", "DEALS") == "OK 1\nDEAL ann/1 10.00 teapot"
  expect send(edit state, "bob", "DEALS") == "OK 0"
}

test "a combination is accepted whole or not at all" {
  var state = open_stall()
  expect send(edit state, "ann", "OFFER 10 teapot") == "OK ann/1"
  expect send(edit state, "bob", "OFFER 6 cups") == "OK bob/1"
  expect send(edit state, "cy", "OFFER 15 teapot cups vase") == "OK cy/1"
  expect send(edit state, "seller", "OFFER bob 9 vase") == "OK bob/2"
  expect send(edit state, "seller", "ACCEPT ann/1 cy/1") == "ERR overlap ann/1 cy/1"
  expect send(edit state, "seller", "ACCEPT ann/1 ann/1") == "ERR overlap ann/1 ann/1"
  expect send(edit state, "seller", "ACCEPT ann/1 bob/2") == "ERR yours bob/2"
  expect send(edit state, "seller", "DEALS") == "OK 0"

  expect send(edit state, "seller", "ACCEPT ann/1 bob/1") == "OK"
  expect news(state, "cy")[1..] == ["ENDED cy/1 sold cups,teapot left vase"]
  expect send(edit state, "cy", "ITEMS") == "OK 1\nITEM vase"
}

test "a refused request is told why" {
  var state = open_stall()
  expect send(edit state, "ann", "OFFER 10 teapot") == "OK ann/1"
  for (sender, line, reason) in [
    ("ann", "", "unknown command"),
    ("ann", "I accept 1", "unknown command"),
    ("ann", "OFFER 10", "usage OFFER price item..."),
    ("seller", "OFFER ann", "usage OFFER buyer price item..."),
    ("seller", "OFFER dee 10 cups", "unknown buyer dee"),
    ("ann", "OFFER 0 cups", "bad price"),
    ("ann", "OFFER -1 cups", "bad price"),
    ("ann", "OFFER 1.005 cups", "bad price"),
    ("ann", "OFFER 1,50 cups", "bad price"),
    ("ann", "OFFER 1e3 cups", "bad price"),
    ("ann", "OFFER 1000000000.01 cups", "bad price"),
    ("ann", "OFFER 99999999999999999999 cups", "bad price"),
    ("ann", "OFFER 10 cups cups", "bad bundle"),
    ("ann", "OFFER 10 Cups", "bad name"),
    ("ann", "OFFER 10 cups lamp", "unavailable lamp"),
    ("ann", "COUNTER 1", "usage COUNTER offer price [item...]"),
    ("ann", "COUNTER 1 5", "yours ann/1"),
    ("bob", "COUNTER ann/1 5", "unknown offer ann/1"),
    ("ann", "WITHDRAW", "usage WITHDRAW offer"),
    ("ann", "WITHDRAW 2", "unknown offer ann/2"),
    ("ann", "WITHDRAW one", "bad offer"),
    ("ann", "DECLINE 1", "yours ann/1"),
    ("seller", "WITHDRAW ann/1", "theirs ann/1"),
    ("seller", "DECLINE 1", "bad offer"),
    ("bob", "WITHDRAW ann/1", "unknown offer ann/1"),
    ("ann", "ACCEPT", "usage ACCEPT offer..."),
    ("ann", "ACCEPT 1", "yours ann/1"),
    ("bob", "ACCEPT ann/1", "unknown offer ann/1"),
    ("ann", "SAY", "usage SAY text"),
    ("ann", "ITEMS all", "usage ITEMS"),
    ("seller", "INVITE", "usage INVITE buyer"),
    ("seller", "REKEY ann bob", "usage REKEY buyer"),
  ] {
    expect send(edit state, sender, line) == "ERR {reason}"
  }
}

test "a seller's request of the wrong form is told the right one" {
  var state = gift_stall()
  expect send(edit state, "seller", "STOCK") == "ERR usage STOCK item [description]"
  expect send(edit state, "seller", "SAY ann") == "ERR usage SAY buyer text"
  expect send(edit state, "seller", "DECLINE") == "ERR usage DECLINE offer"
  expect send(edit state, "seller", "BEST now") == "ERR usage BEST"
}

test "a buyer who has used up their messages can still withdraw, and be spoken to" {
  var state = open_stall()
  expect send(edit state, "ann", "OFFER 10 teapot") == "OK ann/1"
  for _ in 1..2_000 { _ = run(edit state, :buyer("ann"), :say("ann", "Well?")) }
  expect send(edit state, "ann", "SAY Well?") == "ERR limit messages"
  expect send(edit state, "ann", "OFFER 11 teapot") == "ERR limit messages"
  expect send(edit state, "ann", "WITHDRAW 1") == "OK"
  expect send(edit state, "seller", "SAY ann No") == "OK"
}

// ## Choices

test "an offer's mark is shown wherever its terms are" {
  var state = gift_stall()
  expect send(edit state, "ann", "OFFER 12 teapot cups @gift") == "OK ann/1"
  expect send(edit state, "seller", "COUNTER ann/1 14 @tea") == "OK ann/2"
  expect send(edit state, "seller", "OFFER bob 8 jug \t@pick ") == "OK bob/1"
  expect send(edit state, "seller", "OFFERS")
    == "OK 2\nOFFER ann/2 seller 14.00 cups teapot @tea\nOFFER bob/1 seller 8.00 jug @pick"
  expect send(edit state, "ann", "ACCEPT 2") == "OK"
  expect send(edit state, "ann", "ACCEPT 2") == "ERR late DEAL ann/2 14.00 cups teapot @tea"
  expect send(edit state, "ann", "DEALS") == "OK 1\nDEAL ann/2 14.00 cups teapot @tea"
  expect news(state, "ann") == [
    "OFFER ann/1 ann 12.00 cups teapot @gift",
    "OFFER ann/2 seller 14.00 cups teapot @tea",
    "ENDED ann/1 countered by ann/2",
    "DEAL ann/2 14.00 cups teapot @tea",
  ]
}

test "a mark has a good name, comes last, and stands in for nothing else" {
  var state = gift_stall()
  for (sender, line, reason) in [
    ("ann", "OFFER 5 cups @", "bad name"),
    ("ann", "OFFER 5 cups @Gift", "bad name"),
    ("ann", "OFFER 5 cups @{"x".repeat(33)}", "bad name"),
    ("ann", "OFFER 5 cups @ gift", "bad name"),
    ("ann", "OFFER 5 cups @@gift", "bad name"),
    ("ann", "OFFER 5 cups@gift", "bad name"),
    ("ann", "OFFER 5 @gift cups", "bad name"),
    ("ann", "OFFER @gift 5 cups", "bad name"),
    ("ann", "OFFER 5 cups @a @b", "bad name"),
    ("ann", "COUNTER 1 @gift 5", "bad name"),
    ("ann", "COUNTER @gift 1 5", "bad name"),
    ("seller", "OFFER ann @gift 5 cups", "bad name"),
    ("ann", "OFFER 5@ cups", "bad price"),
    ("ann", "OFFER 5 @gift", "usage OFFER price item..."),
    ("ann", "OFFER @gift", "usage OFFER price item..."),
    ("seller", "OFFER ann 5 @gift", "usage OFFER buyer price item..."),
    ("ann", "COUNTER 1 @gift", "usage COUNTER offer price [item...]"),
  ] {
    expect send(edit state, sender, line) == "ERR {reason}"
  }
}

test "an @ inside an earlier word doesn't hide a bad mark" {
  var state = gift_stall()
  expect send(edit state, "ann", "OFFER 5@ jug @Bad") == "ERR bad name"
  expect send(edit state, "ann", "OFFER 5@2 @g jug") == "ERR bad name"
  expect send(edit state, "seller", "OFFER a@b @Bad") == "ERR bad name"
  expect send(edit state, "ann", "OFFER 5@ jug @gift") == "ERR bad price"
  expect send(edit state, "ann", "OFFER 5@ jug") == "ERR bad price"
}

test "a mark doesn't count towards a bundle's 20 items" {
  var state = gift_stall()
  items = List.filled_by(20, at => "{at}")
  for item in items { expect send(edit state, "seller", "STOCK {item}") == "OK" }
  expect send(edit state, "ann", "OFFER 5 {items.join(" ")} @{"x".repeat(32)}") == "OK ann/1"
  expect send(edit state, "ann", "OFFER 5 {items.join(" ")} jug @gift") == "ERR bad bundle"
}

test "an offer without a mark takes the choice of the one that it counters, replaces or crosses" {
  var state = gift_stall()
  for (sender, line) in [
    ("ann", "OFFER 10 jug @gift"),
    ("ann", "OFFER 11 jug"),
    ("seller", "OFFER ann 13 jug"),
    ("ann", "OFFER 4 cups @tea"),
    ("seller", "COUNTER ann/2 6 cups"),
    ("ann", "COUNTER 3 12 @tea"),
  ] {
    expect send(edit state, sender, line).starts_with("OK ")
  }

  expect news(state, "ann") == [
    "OFFER ann/1 ann 10.00 jug @gift",
    "OFFER ann/2 ann 11.00 jug @gift",
    "ENDED ann/1 replaced by ann/2",
    "OFFER ann/3 seller 13.00 jug @gift",
    "CROSSED ann/2 ann/3",
    "OFFER ann/4 ann 4.00 cups @tea",
    "OFFER ann/5 seller 6.00 cups @gift",
    "CROSSED ann/4 ann/5",
    "ENDED ann/2 countered by ann/5",
    "OFFER ann/6 ann 12.00 jug @tea",
    "ENDED ann/3 countered by ann/6",
  ]
}

test "of its own mark and those three offers, the first that has a choice gives it" {
  marks = [
    each("", " @own"),
    each("", " @countered"),
    each("", " @replaced"),
    each("", " @crossed"),
  ]
  var state = gift_stall(), earlier = [("ann", "OFFER 5 jug"), ("seller", "OFFER ann 9 jug")]
  if each(false, true) { earlier.reverse() }
  for (sender, line) in earlier {
    _ = send(edit state, sender, "{line}{marks[if sender == "ann" { 2 } else { 3 }]}")
  }

  _ = send(edit state, "seller", "OFFER ann 4 cups{marks[1]}")
  _ = send(edit state, "bob", "OFFER 5 jug @elsewhere")
  expect send(edit state, "ann", "COUNTER 3 6 jug{marks[0]}") == "OK ann/4"
  mark = marks.first_where(mark => not mark.is_empty()) else ""
  expect news(state, "ann").has("OFFER ann/4 ann 6.00 jug{mark}")
}

test "an OFFER keeps the choice of its sender's last one for the bundle, unless they withdrew it" {
  var state = gift_stall()
  for line in ["OFFER 12 teapot @gift", "OFFER 10 jug @gift"] { _ = send(edit state, "ann", line) }
  expect send(edit state, "seller", "DECLINE ann/1") == "OK"
  expect send(edit state, "ann", "OFFER 13 teapot") == "OK ann/3"
  expect send(edit state, "seller", "BEST") == "OK best 13.00 ann/3"
  expect send(edit state, "seller", "COUNTER ann/3 16 @x") == "OK ann/4"
  expect send(edit state, "ann", "OFFER 14 teapot") == "OK ann/5"
  expect send(edit state, "ann", "WITHDRAW 2") == "OK"
  expect send(edit state, "ann", "OFFER 9 jug") == "OK ann/6"
  expect news(state, "ann")[3..] == [
    "OFFER ann/3 ann 13.00 teapot @gift",
    "OFFER ann/4 seller 16.00 teapot @x",
    "ENDED ann/3 countered by ann/4",
    "OFFER ann/5 ann 14.00 teapot @gift",
    "CROSSED ann/4 ann/5",
    "ENDED ann/2 withdrawn",
    "OFFER ann/6 ann 9.00 jug",
  ]
}

test "an OFFER keeps its choice after a late WITHDRAW, and after its item is stocked again" {
  var state = gift_stall()
  expect send(edit state, "ann", "OFFER 12 teapot @gift") == "OK ann/1"
  expect send(edit state, "seller", "DECLINE ann/1") == "OK"
  expect send(edit state, "ann", "WITHDRAW 1") == "ERR late ENDED ann/1 declined"
  expect send(edit state, "ann", "OFFER 13 teapot") == "OK ann/2"
  expect send(edit state, "seller", "UNSTOCK teapot") == "OK"
  expect send(edit state, "seller", "STOCK teapot Glued") == "OK"
  expect send(edit state, "ann", "OFFER 6 teapot") == "OK ann/3"
  expect send(edit state, "ann", "OFFERS") == "OK 1\nOFFER ann/3 ann 6.00 teapot @gift"
}

test "a counteroffer counts as its sender's last offer, and a withdrawal hides the earlier ones" {
  var state = gift_stall()
  expect send(edit state, "seller", "OFFER ann 20 clock @pick") == "OK ann/1"
  expect send(edit state, "ann", "COUNTER 1 15") == "OK ann/2"
  expect send(edit state, "seller", "DECLINE ann/2") == "OK"
  expect send(edit state, "ann", "OFFER 16 clock") == "OK ann/3"
  expect send(edit state, "ann", "OFFERS") == "OK 1\nOFFER ann/3 ann 16.00 clock @pick"
  expect send(edit state, "ann", "WITHDRAW 3") == "OK"
  expect send(edit state, "ann", "OFFER 17 clock") == "OK ann/4"
  expect send(edit state, "ann", "OFFERS") == "OK 1\nOFFER ann/4 ann 17.00 clock"
}

test "the seller's late OFFER is refused too, but not the other side's, or her COUNTER" {
  var state = gift_stall()
  expect send(edit state, "seller", "OFFER bob 20 clock @pick") == "OK bob/1"
  expect send(edit state, "seller", "OFFER bob 8 jug @pick") == "OK bob/2"
  expect send(edit state, "bob", "ACCEPT 2") == "OK"
  expect send(edit state, "seller", "OFFER bob 18 clock") == "ERR late DEAL bob/2 8.00 jug @pick"
  expect send(edit state, "bob", "OFFER 15 clock") == "OK bob/3"
  expect send(edit state, "seller", "COUNTER bob/3 17") == "OK bob/4"
  expect news(state, "bob")[4..] == [
    "OFFER bob/3 bob 15.00 clock",
    "OFFER bob/4 seller 17.00 clock",
    "ENDED bob/3 countered by bob/4",
  ]
}

test "a deal ends the rest of its choice, whoever made them, and losing an item doesn't" {
  var state = gift_stall()
  expect send(edit state, "seller", "OFFER bob 20 clock @pick") == "OK bob/1"
  expect send(edit state, "seller", "OFFER bob 8 jug @pick") == "OK bob/2"
  expect send(edit state, "ann", "OFFER 25 clock") == "OK ann/1"
  expect send(edit state, "seller", "ACCEPT ann/1") == "OK"
  expect send(edit state, "bob", "OFFERS") == "OK 1\nOFFER bob/2 seller 8.00 jug @pick"
  expect send(edit state, "bob", "OFFER 3 cups @pick") == "OK bob/3"
  expect send(edit state, "bob", "ACCEPT 2") == "OK"
  expect news(state, "bob")[2..] == [
    "ENDED bob/1 sold clock",
    "OFFER bob/3 bob 3.00 cups @pick",
    "DEAL bob/2 8.00 jug @pick",
    "ENDED bob/3 chose bob/2",
  ]
  expect queries.remains(state) == "REMAINS cups teapot"
}

test "an offer in a settled choice is told as sold if any deal of that ACCEPT took an item" {
  var state = gift_stall()
  for line in ["OFFER 12 teapot @gift", "OFFER 10 jug @gift"] { _ = send(edit state, "ann", line) }
  for line in ["OFFER 11 teapot @gift", "OFFER 4 clock @gift"] { _ = send(edit state, "bob", line) }
  expect send(edit state, "seller", each("ACCEPT ann/2 bob/1", "ACCEPT bob/1 ann/2")) == "OK"
  expect news(state, "ann")[2..] == ["DEAL ann/2 10.00 jug @gift", "ENDED ann/1 sold teapot"]
  expect news(state, "bob")[2..] == ["DEAL bob/1 11.00 teapot @gift", "ENDED bob/2 chose bob/1"]
  expect queries.remains(state) == "REMAINS clock cups"
}

test "two offers of one choice overlap, and a shared item is named before a shared choice" {
  var state = gift_stall()
  for line in ["OFFER 12 teapot @gift", "OFFER 3 jug", "OFFER 10 jug cups @gift"] {
    _ = send(edit state, "ann", line)
  }

  expect send(edit state, "seller", "ACCEPT ann/3 ann/1") == "ERR overlap ann/3 ann/1"
  expect send(edit state, "seller", "ACCEPT ann/1 ann/2 ann/3") == "ERR overlap ann/2 ann/3"
  expect send(edit state, "seller", "ACCEPT ann/1 ann/3 ann/2") == "ERR overlap ann/1 ann/3"
  expect send(edit state, "seller", "DEALS") == "OK 0"
}

test "a settled choice is the last reason to refuse an offer, which then replaces nothing" {
  var state = gift_stall()
  expect send(edit state, "ann", "OFFER 12 teapot @gift") == "OK ann/1"
  expect send(edit state, "seller", "ACCEPT ann/1") == "OK"
  for item in 0..20 {
    expect send(edit state, "seller", "STOCK {item}") == "OK"
    expect send(edit state, "ann", "OFFER 1 {item}").starts_with("OK ")
  }

  offers = send(edit state, "ann", "OFFERS")
  expect send(edit state, "ann", "OFFER 9 jug @gift") == "ERR limit offers"
  expect send(edit state, "ann", "COUNTER 2 9 @gift") == "ERR yours ann/2"
  expect send(edit state, "ann", "OFFER 9 0 @gift") == "ERR late DEAL ann/1 12.00 teapot @gift"
  expect send(edit state, "ann", "OFFERS") == offers
  for _ in 21..2_000 { _ = run(edit state, :buyer("ann"), :say("ann", "Well?")) }
  expect send(edit state, "ann", "OFFER 9 0 @gift") == "ERR limit messages"
}

// ## Taking an item off

test "an item that's taken off isn't listed and can't be offered, and that makes no news" {
  var state = gift_stall()
  expect send(edit state, "seller", "UNSTOCK jug") == "OK"
  for reader in ["seller", "ann"] {
    expect send(edit state, reader, "ITEMS") == "OK 3\nITEM clock\nITEM cups\nITEM teapot"
  }

  for (sender, line) in [
    ("ann", "OFFER 5 jug"),
    ("ann", "OFFER 9 cups jug @gift"),
    ("seller", "OFFER bob 6 jug"),
    ("seller", "UNSTOCK jug"),
  ] {
    expect send(edit state, sender, line) == "ERR unavailable jug"
  }

  for reader in ["seller", "ann", "bob"] { expect news(state, reader).is_empty() }
}

test "a description is mended by taking the item off and stocking it again" {
  var state = gift_stall()
  for line in ["STOCK vase Perfect", "UNSTOCK vase", "STOCK vase Cracked at the rim"] {
    expect send(edit state, "seller", line) == "OK"
  }

  expect send(edit state, "seller", "ITEMS")
    == "OK 5\nITEM clock\nITEM cups\nITEM jug\nITEM teapot\nITEM vase Cracked at the rim"
  expect send(edit state, "seller", "STOCK vase") == "ERR exists vase"
  expect send(edit state, "ann", "OFFER 2 vase") == "OK ann/1"
  expect send(edit state, "seller", "ACCEPT ann/1") == "OK"
  expect news(state, "ann") == ["OFFER ann/1 ann 2.00 vase", "DEAL ann/1 2.00 vase"]
}

test "the offers for other items carry on, and what remains leaves out the one that's off" {
  var state = gift_stall()
  expect send(edit state, "ann", "OFFER 12 teapot") == "OK ann/1"
  expect send(edit state, "bob", "OFFER 15 cups teapot") == "OK bob/1"
  expect send(edit state, "seller", "UNSTOCK jug") == "OK"
  expect send(edit state, "seller", "BEST") == "OK best 15.00 bob/1"
  expect send(edit state, "seller", "COUNTER ann/1 13 jug") == "ERR unavailable jug"
  expect send(edit state, "seller", "ACCEPT ann/1") == "OK"
  expect news(state, "bob")[1..] == ["ENDED bob/1 sold teapot left cups"]
  expect queries.remains(state) == "REMAINS clock cups"
}

test "only the seller takes an item off, and she names just one that's for sale" {
  var state = gift_stall()
  for (sender, line, reason) in [
    ("seller", "UNSTOCK", "usage UNSTOCK item"),
    ("seller", "UNSTOCK jug cups", "usage UNSTOCK item"),
    ("seller", "UNSTOCK Jug", "bad name"),
    ("seller", "UNSTOCK vase", "unavailable vase"),
    ("ann", "UNSTOCK jug", "seller only"),
    ("ann", "UNSTOCK vase", "seller only"),
  ] {
    expect send(edit state, sender, line) == "ERR {reason}"
  }

  expect send(edit state, "seller", "ITEMS") == "OK 4\nITEM clock\nITEM cups\nITEM jug\nITEM teapot"
  expect send(edit state, "seller", "unstock jug") == "OK"
}

test "an item that's taken off makes room for one more" {
  var state = gift_stall()
  for item in 0..996 { _ = run(edit state, :seller, :stock("{item}", "")) }
  expect send(edit state, "seller", "STOCK vase") == "ERR limit items"
  expect send(edit state, "seller", "UNSTOCK jug") == "OK"
  expect send(edit state, "seller", "STOCK vase") == "OK"
  expect send(edit state, "seller", "STOCK jug") == "ERR limit items"
}

test "each side's offers for an item end when it's taken off, and stay ended if it comes back" {
  var state = gift_stall()
  expect send(edit state, "ann", "OFFER 30 cups jug") == "OK ann/1"
  expect send(edit state, "ann", "OFFER 4 cups") == "OK ann/2"
  expect send(edit state, "seller", "OFFER bob 25 jug") == "OK bob/1"
  expect send(edit state, "seller", "UNSTOCK jug") == "OK"
  if each(false, true) { expect send(edit state, "seller", "STOCK jug Glued") == "OK" }

  anns_ending = "ENDED ann/1 unstocked jug"
  bobs_ending = "ENDED bob/1 unstocked jug"
  expect news(state, "seller")[3..] == [anns_ending, bobs_ending]
  expect news(state, "ann")[2..] == [anns_ending] and news(state, "bob")[1..] == [bobs_ending]
  expect send(edit state, "seller", "OFFERS") == "OK 1\nOFFER ann/2 ann 4.00 cups"
  expect send(edit state, "seller", "BEST") == "OK best 4.00 ann/2"
  expect send(edit state, "seller", "ACCEPT ann/1") == "ERR late {anns_ending}"
  expect send(edit state, "bob", each("ACCEPT 1", "COUNTER 1 20")) == "ERR late {bobs_ending}"
}

test "an offer that loses its item leaves its choice open, and a choice's name isn't an item" {
  var state = gift_stall()
  expect send(edit state, "ann", "OFFER 10 jug @jug") == "OK ann/1"
  expect send(edit state, "ann", "OFFER 12 teapot @jug") == "OK ann/2"
  expect send(edit state, "seller", "UNSTOCK jug") == "OK"
  expect send(edit state, "ann", "OFFER 3 cups @jug") == "OK ann/3"
  expect send(edit state, "seller", "ACCEPT ann/2") == "OK"
}

test "a sold item can't be taken off and stocked again, and its deal stays" {
  var state = gift_stall()
  expect send(edit state, "ann", "OFFER 10 jug") == "OK ann/1"
  expect send(edit state, "seller", "ACCEPT ann/1") == "OK"
  expect send(edit state, "seller", "UNSTOCK jug") == "ERR unavailable jug"
  expect send(edit state, "seller", "STOCK jug") == "ERR exists jug"
  expect send(edit state, "ann", "DEALS") == "OK 1\nDEAL ann/1 10.00 jug"
}

test "a seller who has used up her messages in a chat can still take its item off" {
  var state = gift_stall()
  expect send(edit state, "seller", "OFFER ann 10 jug") == "OK ann/1"
  for _ in 1..2_000 { _ = run(edit state, :seller, :say("ann", "Well?")) }
  expect send(edit state, "seller", "SAY ann It broke") == "ERR limit messages"
  expect send(edit state, "seller", "UNSTOCK jug") == "OK"
  expect news(state, "ann").last() == "ENDED ann/1 unstocked jug"
}
