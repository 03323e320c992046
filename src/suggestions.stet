// Suggests which of the buyers' offers the seller should accept together.
import ./planning { max_steps }
import ./terms { Money, Offer, share_a_choice }

// No combination pays more than `ceiling`, so this one is the best if that equals `total`.
pub data Suggestion { offers: List<Offer>, total: Money, ceiling: Money }

pub fn suggest(standing: [Offer], steps: Size = max_steps) -> Suggestion {
  // **No overlaps.** This holds because the search's answer is checked.
  claim every later in 0..result.offers.size {
    every earlier in 0..later {
      every item in result.offers[earlier].items { not result.offers[later].items.has(item) }
    }
  }

  claim every later in 0..result.offers.size {
    every earlier in 0..later {
      not share_a_choice(result.offers[earlier], result.offers[later])
    }
  }

  // The seller could accept each of them, and would get the total that she's shown.
  claim every offer in result.offers { standing.has(offer) and offer.by is :buyer }
  claim result.total == result.offers.sum(offer => offer.price)

  bids = standing.filter(offer => offer.by is :buyer)
  (positions, ceiling) = planning.search(bids, steps)
  offers = positions.map(position => bids[position])
  if not are_apart(offers) { panic("the search chose offers that overlap") }
  Suggestion { offers, total: offers.sum(offer => offer.price), ceiling }
}

fn are_apart(offers: [Offer]) -> Bool {
  every later in 0..offers.size {
    every earlier in 0..later { not offers[earlier].overlaps(offers[later]) }
  }
}

pub fn Suggestion.words(self) -> Text {
  var words: Text = if @total == @ceiling {
    "best {@total}"
  } else {
    "good {@total} at-most {@ceiling}"
  }

  for offer in @offers { words.add(" {offer.id}") }
  words
}
