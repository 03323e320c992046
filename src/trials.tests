// Tries one of the searches on every tangle of a market.
import ./packing { Finding }
import ./tangles { Tangle }
import ./terms { Offer }

// What the searches of all the tangles come to.
pub data Trial { chosen: List<Offer>, cents: Int, ceiling: Int }

pub fn Trial.is_sure(self) -> Bool { @cents == @ceiling }

pub fn Trial.is_sure_of(self, most: Int) -> Bool { @cents == most and @is_sure() }

// Checks that the chosen offers are apart and pay what's said. Each search starts with no bids and
// a ceiling that's too high, so it's only sure if it says so itself.
pub fn search_all(offers: [Offer], search: fn(Tangle, edit Finding)) -> Trial {
  var trial = Trial { chosen: [], cents: 0, ceiling: 0 }
  for tangle in tangles.split(offers) {
    var found = Finding { ceiling: tangle.bids.sum(bid => bid.cents) + 1 }
    search(tangle, edit found)
    expect found.best.cents <= found.ceiling
    trial.chosen.extend(found.best.positions.map(position => offers[position]))
    trial.cents += found.best.cents
    trial.ceiling += found.ceiling
  }

  items = trial.chosen.flat_map(offer => offer.items)
  expect Set.of(items).size == items.size
  expect trial.chosen.all(one => trial.chosen.count(other => other.overlaps(one)) == 1)
  expect trial.cents == trial.chosen.sum(offer => offer.price.units)
  trial
}
