import ./stall { open_stall, send }

test "the best combination follows the standing offers, and isn't just the highest one" {
  var state = open_stall()
  expect send(edit state, "seller", "BEST") == "OK best 0.00"
  expect send(edit state, "ann", "OFFER 12 teapot") == "OK ann/1"
  expect send(edit state, "bob", "OFFER 15 teapot cups") == "OK bob/1"
  expect send(edit state, "seller", "BEST") == "OK best 15.00 bob/1"
  expect send(edit state, "cy", "OFFER 3.01 cups") == "OK cy/1"
  expect send(edit state, "seller", "BEST") == "OK best 15.01 ann/1 cy/1"
  expect send(edit state, "ann", "WITHDRAW 1") == "OK"
  expect send(edit state, "seller", "BEST") == "OK best 15.00 bob/1"
}

test "what the seller asks isn't money on offer, and buyers get no suggestion" {
  var state = open_stall()
  expect send(edit state, "seller", "OFFER ann 99 vase") == "OK ann/1"
  expect send(edit state, "bob", "OFFER 2 vase") == "OK bob/1"
  expect send(edit state, "seller", "BEST") == "OK best 2.00 bob/1"
  expect send(edit state, "ann", "BEST") == "ERR seller only"
}
