test "adding news extends the chats, and rewriting it doesn't" {
  var before = Chats.new()
  before.post(:said("ann", :seller, "Yours for ten"))

  var after = copy before
  after.post(:said("ann", :buyer, "Hmm"))
  expect after.extends(before)

  _ = after.entries.update(1, entry => { entry.event = :said("ann", :seller, "Yours for twenty") })
  expect not after.extends(before)
}
