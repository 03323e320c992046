import ./choices { last_choice }

test "adding news extends the chats, and rewriting it doesn't" {
  var before = Chats.new()
  before.post(:said("ann", :seller, "Yours for ten"))

  var after = copy before
  after.post(:said("ann", :buyer, "Hmm"))
  expect after.extends(before)

  _ = after.entries.update(1, entry => { entry.event = :said("ann", :seller, "Yours for twenty") })
  expect not after.extends(before)
}

test "a bundle doesn't take the choice of another that has the same checksum" {
  expect checksum(["plumless"]) == checksum(["buckeroo"])
  var chats = Chats.new()
  for at, (item, choice) in [("plumless", "gift"), ("buckeroo", "spare")] {
    id = OfferId { buyer: "ann", number: at + 1 }
    chats.post(:offered(Offer { id, by: :buyer, price: 5, items: [item], choice }))
  }

  expect last_choice(chats, "ann", :buyer, ["plumless"]) == "gift"
  expect last_choice(chats, "ann", :buyer, ["buckeroo"]) == "spare"
}
