import ./samples { in_choices, offer }
import ./tangles
import ./terms { Offer }

// Returns the positions that are picked when no search has found anything.
fn picked_from(offers: [Offer]) -> List<Size> {
  [tangle] = tangles.split(offers) else panic("one tangle")
  var best = Packing {}
  improve(tangle, edit best)
  expect best.cents == best.positions.sum(position => offers[position].price.units)
  best.positions.sorted()
}

test "going by price per item wins where one dear lot would take it all" {
  expect picked_from([offer(1, 10, [1, 2]), offer(2, 6, [1]), offer(3, 6, [2])]) == [1, 2]
}

test "going by price wins where one dear pair would spoil two lots" {
  offers = [offer(1, 9, [1, 2]), offer(2, 10, [1, 3, 4]), offer(3, 10, [2, 5, 6])]
  expect picked_from(offers) == [1, 2]
}

test "a choice isn't counted as one of a bundle's items" {
  marked = in_choices([offer(1, 6, [1]), offer(2, 1, [1]), offer(3, 6, [2]), offer(4, 1, [2])], 2)
  expect picked_from(marked + [offer(5, 10, [1, 2])]) == [0, 2]
}

// The tangle itself has the third offer before the second.
test "a tie goes to the offer that's listed first" {
  offers = [offer(1, 1, [1, 2]), offer(2, 6, [3, 4]), offer(3, 6, [2, 3]), offer(4, 6, [2, 5])]
  expect picked_from(offers) == [1, 3]
}
