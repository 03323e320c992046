// Suggests which of the buyers' offers the seller should accept together.
import ./dividing
import ./packing { Packing }
import ./tangles { Tangle }
import ./terms { Money, Offer, share_a_choice }

// These keep the hardest search to a few seconds, and some tens of megabytes.
const max_steps = 20_000_000
const max_width = 32_768

// How many of `relaxing`'s steps, which are far quicker, are allowed for each of those. In a small
// market it only needs enough for what it's quick at, since `dividing` does the rest.
const usual_pace = 100
const small_market_pace = 25

// No combination pays more than `ceiling`, so this one is the best if that equals `total`.
pub data Suggestion { offers: List<Offer>, total: Money, ceiling: Money }

pub fn suggest(standing: [Offer], steps: Size = max_steps) -> Suggestion {
  // **No overlaps.** This holds because the search's answer is checked.
  claim every later in 0..result.offers.size {
    every earlier in 0..later {
      every item in result.offers[earlier].items { not result.offers[later].items.has(item) }
    }
  }

  claim every later in 0..result.offers.size {
    every earlier in 0..later {
      not share_a_choice(result.offers[earlier], result.offers[later])
    }
  }

  // The seller could accept each of them, and would get the total that she's shown.
  claim every offer in result.offers { standing.has(offer) and offer.by is :buyer }
  claim result.total == result.offers.sum(offer => offer.price)

  bids = standing.filter(offer => offer.by is :buyer)
  (positions, ceiling) = search(bids, steps)
  offers = positions.map(position => bids[position])
  if not are_apart(offers) { panic("the search chose offers that overlap") }
  Suggestion { offers, total: offers.sum(offer => offer.price), ceiling }
}

// Returns the positions of the chosen bids, in order, and the most that any combination could pay.
fn search(bids: [Offer], steps: Size) -> (List<Size>, Money) {
  groups = tangles.split(bids)

  // A bid that shares nothing needs no search, so it takes none of the others' budget.
  contested = groups.filter(tangle => tangle.bids.size > 1)
  bid_count = contested.sum(tangle => tangle.bids.size)
  steps_per_draft = 1 + bid_count + contested.sum(tangle => tangle.item_count)
  width = (steps / steps_per_draft).clamp(1, max_width)
  packings = groups.map(tangle => pack(tangle, width, steps, bid_count))
  (
    packings.flat_map(found => found.positions).sorted(),
    Money.units(packings.sum(found => found.ceiling)),
  )
}

// `bid_count` is how many bids in the whole market compete with another. If they're few, the search
// goes on until it's sure.
//
// Choices make each step of a sweep slower, and call for `relaxing`. So that the search takes no
// longer for that, a tangle with a choice gets half the width.
fn pack(tangle: Tangle, width: Size, steps: Size, bid_count: Size) -> Packing {
  if tangle.bids is [bid] {
    return Packing { positions: [bid.position], cents: bid.cents, ceiling: bid.cents }
  }

  is_small_market = bid_count <= dividing.max_bids
  share = steps * tangle.bids.size / bid_count
  pace = if is_small_market {
    small_market_pace
  } else if tangle.has_choice {
    usual_pace
  } else {
    0
  }

  var best =
    packing.pack(tangle, if tangle.has_choice { width.ceil_div(2) } else { width }, share * pace)
  if is_small_market and best.cents < best.ceiling { dividing.finish(tangle, edit best) }
  best
}

fn are_apart(offers: [Offer]) -> Bool {
  every later in 0..offers.size {
    every earlier in 0..later { not offers[earlier].overlaps(offers[later]) }
  }
}

pub fn Suggestion.words(self) -> Text {
  var words: Text = if @total == @ceiling {
    "best {@total}"
  } else {
    "good {@total} at-most {@ceiling}"
  }

  for offer in @offers { words.add(" {offer.id}") }
  words
}
