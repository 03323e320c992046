const ann: Party = :buyer("ann")
const bob: Party = :buyer("bob")

fn stocked() -> Market {
  var market = Market.new()
  for item in ["teapot", "cups", "vase"] { market.stock(item, "") }
  market
}

test "each chat numbers its own offers, and never uses a number again" {
  var market = stocked()
  first = market.propose(ann, "ann", 10, ["teapot"])
  market.withdraw(ann, first.id)
  expect market.propose(bob, "bob", 10, ["teapot"]).id.number == 1
  expect market.propose(:seller, "ann", 10, ["teapot"]).id.number == 2
}

test "only its maker withdraws an offer, and only its receiver declines it" {
  var market = stocked()
  id = market.propose(ann, "ann", 10, ["teapot"]).id
  expect market.withdraw(:seller, id) fails :their_offer(_)
  expect market.decline(ann, id) fails :own_offer(_)
  expect market.withdraw(bob, id) fails :no_offer(_)
  expect market.propose(bob, "ann", 99, ["vase"]) fails :no_buyer(_)
  expect market.decline(:seller, id).price == 10
  expect market.offers_for(:seller).is_empty()
}

test "one side's full quota of offers doesn't stop anyone else" {
  var market = stocked()
  for _ in 0..20 { _ = market.propose(ann, "ann", 10, ["teapot"]) }
  expect market.propose(ann, "ann", 10, ["vase"]) fails :too_many_offers
  _ = market.propose(:seller, "ann", 10, ["vase"])
  _ = market.propose(bob, "bob", 10, ["vase"])
}

test "a deal ends the offers that share an item with it, and leaves the rest" {
  var market = stocked()
  teapot = market.propose(ann, "ann", 10, ["teapot"])
  set = market.propose(bob, "bob", 15, ["cups", "teapot"])
  ask = market.propose(:seller, "ann", 20, ["teapot"])
  vase = market.propose(bob, "bob", 5, ["vase"])
  expect market.accept(ann, teapot.id) fails :own_offer(_)
  expect market.accept(bob, ask.id) fails :no_offer(_)

  expect market.accept(:seller, teapot.id) == Closing { deal: teapot, rivals: [ask, set] }
  expect market.offers_for(:seller) == [vase]
  expect market.deals_for(ann) == [teapot] and market.deals_for(bob).is_empty()
  expect market.accept(:seller, teapot.id) fails :no_offer(_)
  expect market.accept(ann, ask.id) fails :no_offer(_)
}

test "an item that's sold can't be offered or stocked again" {
  var market = stocked()
  id = market.propose(ann, "ann", 10, ["teapot"]).id
  _ = market.accept(:seller, id)
  expect market.propose(:seller, "bob", 99, ["teapot"]) fails :not_for_sale("teapot")
  expect market.stock("teapot", "") fails :name_taken(_)
}

test "taking an item off ends the offers that have it, and leaves the rest" {
  var market = stocked()
  set = market.propose(bob, "bob", 15, ["cups", "teapot"])
  ask = market.propose(:seller, "ann", 20, ["teapot"], "gift")
  cups = market.propose(ann, "ann", 5, ["cups"], "gift")

  expect market.unstock("teapot") == [ask.id, set.id]
  expect market.unsold().map(((name, _)) => name) == ["cups", "vase"]
  expect market.offers_for(:seller) == [cups]
  expect market.unstock("teapot") fails :not_for_sale("teapot")

  market.stock("teapot", "Glued")
  expect market.accept(ann, ask.id) fails :no_offer(_)
}

test "an item that's sold can't be taken off, which would free it to be sold again" {
  var market = stocked()
  id = market.propose(ann, "ann", 10, ["teapot"]).id
  _ = market.accept(:seller, id)
  expect market.unstock("teapot") fails :not_for_sale("teapot")
  expect market.stock("teapot", "") fails :name_taken(_)
}
