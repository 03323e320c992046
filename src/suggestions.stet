// Suggests which of the buyers' offers the seller should accept together.
import ./packing { Packing }
import ./tangles { Tangle }
import ./terms { Money, Offer, share_a_choice }

// These keep the hardest search to a few seconds, and some tens of megabytes.
const max_steps = 20_000_000
const max_width = 32_768

// How many of the last resort's steps, which are far quicker, are allowed for each of those. With
// under a hundred offers the search mustn't give up, and the sweeps are soon over.
const usual_pace = 100
const small_market_pace = 400

// No combination pays more than `ceiling`, so this one is the best if that equals `total`.
pub data Suggestion { offers: List<Offer>, total: Money, ceiling: Money }

pub fn suggest(standing: [Offer], steps: Size = max_steps) -> Suggestion {
  // **No overlaps.** This holds because the search's answer is checked.
  claim every later in 0..result.offers.size {
    every earlier in 0..later {
      every item in result.offers[earlier].items { not result.offers[later].items.has(item) }
    }
  }

  claim every later in 0..result.offers.size {
    every earlier in 0..later {
      not share_a_choice(result.offers[earlier], result.offers[later])
    }
  }

  // The seller could accept each of them, and would get the total that she's shown.
  claim every offer in result.offers { standing.has(offer) and offer.by is :buyer }
  claim result.total == result.offers.sum(offer => offer.price)

  bids = standing.filter(offer => offer.by is :buyer)
  (positions, ceiling) = search(bids, steps)
  offers = positions.map(position => bids[position])
  if not are_apart(offers) { panic("the search chose offers that overlap") }
  Suggestion { offers, total: offers.sum(offer => offer.price), ceiling }
}

// Returns the positions of the chosen bids, in order, and the most that any combination could pay.
fn search(bids: [Offer], steps: Size) -> (List<Size>, Money) {
  groups = tangles.split(bids)
  steps_per_draft = 1 + groups.sum(tangle => tangle.item_count + tangle.bids.size)
  width = (steps / steps_per_draft).clamp(1, max_width)
  packings = groups.map(tangle => pack(tangle, width, steps, bids.size))
  (
    packings.flat_map(found => found.positions).sorted(),
    Money.units(packings.sum(found => found.ceiling)),
  )
}

// Choices make each step of a sweep slower, and call for the last resort. So that the search takes
// no longer for that, a tangle with a choice gets half the width.
fn pack(tangle: Tangle, width: Size, steps: Size, bid_count: Size) -> Packing {
  share = steps * tangle.bids.size / bid_count
  pace = if bid_count < 100 {
    small_market_pace
  } else if tangle.has_choice {
    usual_pace
  } else {
    0
  }

  packing.pack(tangle, if tangle.has_choice { width.ceil_div(2) } else { width }, share * pace)
}

fn are_apart(offers: [Offer]) -> Bool {
  every later in 0..offers.size {
    every earlier in 0..later { not offers[earlier].overlaps(offers[later]) }
  }
}

pub fn Suggestion.words(self) -> Text {
  var words: Text = if @total == @ceiling {
    "best {@total}"
  } else {
    "good {@total} at-most {@ceiling}"
  }

  for offer in @offers { words.add(" {offer.id}") }
  words
}
