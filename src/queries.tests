import ./samples { bargains, books, cups_and_jugs, linked_sets }
import ./stall { gift_stall, news, open_stall, send }

test "the best combination follows the standing offers, and isn't just the highest one" {
  var state = open_stall()
  expect send(edit state, "seller", "BEST") == "OK best 0.00"
  expect send(edit state, "ann", "OFFER 12 teapot") == "OK ann/1"
  expect send(edit state, "bob", "OFFER 15 teapot cups") == "OK bob/1"
  expect send(edit state, "seller", "BEST") == "OK best 15.00 bob/1"
  expect send(edit state, "cy", "OFFER 3.01 cups") == "OK cy/1"
  expect send(edit state, "seller", "BEST") == "OK best 15.01 ann/1 cy/1"
  expect send(edit state, "ann", "WITHDRAW 1") == "OK"
  expect send(edit state, "seller", "BEST") == "OK best 15.00 bob/1"
}

test "what the seller asks isn't money on offer, and buyers get no suggestion" {
  var state = open_stall()
  expect send(edit state, "seller", "OFFER ann 99 vase") == "OK ann/1"
  expect send(edit state, "bob", "OFFER 2 vase") == "OK bob/1"
  expect send(edit state, "seller", "BEST") == "OK best 2.00 bob/1"
  expect send(edit state, "ann", "BEST") == "ERR seller only"
}

test "the best combination has one offer from each choice, and each chat has its own choices" {
  var state = gift_stall()
  for line in ["OFFER 12 teapot @gift", "OFFER 10 jug @gift"] { _ = send(edit state, "ann", line) }
  for line in ["OFFER 11 teapot @gift", "OFFER 4 clock @gift"] { _ = send(edit state, "bob", line) }
  expect send(edit state, "seller", "BEST") == "OK best 21.00 ann/2 bob/1"
}

test "a choice may hold a bundle and its parts, and a counteroffer settles it for all of them" {
  var state = gift_stall()
  for line in ["OFFER 12 teapot @tea", "OFFER 5 cups @tea", "OFFER 14 teapot cups @tea"] {
    _ = send(edit state, "ann", line)
  }

  expect send(edit state, "seller", "BEST") == "OK best 14.00 ann/3"
  expect send(edit state, "seller", "COUNTER ann/1 13") == "OK ann/4"
  expect send(edit state, "ann", "ACCEPT 4") == "OK"
  expect news(state, "ann")[3..] == [
    "OFFER ann/4 seller 13.00 teapot @tea",
    "ENDED ann/1 countered by ann/4",
    "DEAL ann/4 13.00 teapot @tea",
    "ENDED ann/3 sold teapot left cups",
    "ENDED ann/2 chose ann/4",
  ]
  expect remains(state) == "REMAINS clock cups jug"
}

test "a choice has nothing to do with an item of the same name" {
  var state = gift_stall()
  expect send(edit state, "ann", "OFFER 5 cups @jug") == "OK ann/1"
  expect send(edit state, "ann", "OFFER 6 jug") == "OK ann/2"
  expect send(edit state, "seller", "BEST") == "OK best 11.00 ann/1 ann/2"
  expect send(edit state, "seller", "ACCEPT ann/1 ann/2") == "OK"
}

test "a suggestion can be accepted even where the search is hard, or gives up" {
  set_time_limit(120s)
  var state = State.new()
  for at, bid in each(linked_sets(1, 17), bargains(6), cups_and_jugs(42) + books(900)) {
    if at % 20 == 0 { _ = send(edit state, "seller", "INVITE b{at / 20}") }
    for item in bid.items { _ = send(edit state, "seller", "STOCK {item}") }
    mark: Text = if bid.choice is some(choice) { " @{choice}" } else { "" }
    line = "OFFER {bid.price} {bid.items.join(" ")}{mark}"
    expect send(edit state, "b{at / 20}", line).starts_with("OK ")
  }

  ids = send(edit state, "seller", "BEST").words().filter(word => word.has('/')).join(" ")
  expect send(edit state, "seller", "ACCEPT {ids}") == "OK"
  expect send(edit state, "seller", "BEST") == "OK best 0.00"
}
