// Offers for the tests of the search.
import random
import ./terms { Bundle, Money, Name, Offer, OfferId, Price }

// Items are named by number, and one that's repeated counts once.
pub fn offer(number: Int, cents: Int, items: [Int]) -> Offer {
  names: List<Name> = Set.of(items).keys().map(item => Name.of("item-{item}") else panic("a name"))
  Offer {
    id: OfferId { buyer: "ann", number },
    by: :buyer,
    price: Price.of(Money.units(cents)) else panic("a price"),
    items: Bundle.of(names.sorted()) else panic("a bundle"),
  }
}

// With so few values to draw from, prices often tie and bundles often overlap.
pub type Small = Int where 1 <= it <= 5

// The cents of an offer, and its items.
pub type SmallBid = (Small, [Small; 2])

// Makes offers of the first ten bids, each for `base` cents more than it says.
pub fn small_offers(bids: [SmallBid], base: Int = 0) -> List<Offer> {
  bids.first_items(10).map(((cents, items)) => offer(1, base + cents, items))
}

// Each item has a going rate, and each offer is within 30% of that for a few items at random.
pub fn random_offers(seed: u64, count: Size, item_count: Size, max_bundle: Size) -> List<Offer> {
  var rng = random.new(seed), offers = List<Offer>()
  rates = List.filled_by(item_count, _ => 200 + rng.below(3_000))
  for number in 1..=count {
    items = Set.of(List.filled_by(1 + rng.below(max_bundle), _ => rng.below(item_count))).keys()
    offers.push(offer(number, items.sum(item => rates[item]) * (70 + rng.below(61)) / 100, items))
  }

  offers
}

// Each offer is for `size` items at random, and for 10.00 plus less than `spread` cents.
pub fn close_offers(
  seed: u64,
  count: Size,
  item_count: Size,
  size: Size,
  spread: Size,
) -> List<Offer> {
  var rng = random.new(seed), offers = List<Offer>()
  for number in 1..=count {
    var items = Set<Int>()
    while items.size < size { items.add(rng.below(item_count)) }
    offers.push(offer(number, 1_000 + rng.below(spread), items.keys()))
  }

  offers
}

// Deals the offers out to buyers, 20 each, who put each run of `choice_size` in one choice. The
// choices are named as `offer` names items, so that a search which mixed the two up would go wrong.
pub fn in_choices(offers: [Offer], choice_size: Int) -> List<Offer> {
  List.filled_by(offers.size, at => Offer {
    ..offers[at],
    id: OfferId { buyer: Name.of("buyer-{at / 20}") else panic("a name"), number: 1 + at % 20 },
    choice: Name.of("item-{at % 20 / choice_size}") else panic("a name"),
  })
}

// Tries every combination, and returns the most cents that one with no shared item or choice pays.
pub fn most_by_brute_force(offers: [Offer]) -> Int {
  first = offers.first() else return 0
  compatible = offers[1..]
    .filter(other => other.items.all(item => not first.items.has(item)))
    .filter(
      other => other.choice is none
        or other.choice != first.choice
        or other.id.buyer != first.id.buyer
    )
  max(most_by_brute_force(offers[1..]), first.price.units + most_by_brute_force(compatible))
}

// ## Markets that are hard to search

// Tests expect exact totals of these markets, so they're drawn by a fixed rule (MINSTD).
type Draws { x: Int }

fn Draws.below(edit self, n: Int) -> Int {
  @x = @x * 48_271 % 2_147_483_647
  @x % n
}

fn Draws.close_price(edit self) -> Int { 1_000 + @below(100) }

// One offer is for an item from each set of five, and the others are for neighbors within a set.
// That one offer makes a single tangle of the sets, so a search that doesn't divide them again
// tries each set's near ties with those of every other.
pub fn linked_sets(start: Int, set_count: Size) -> List<Offer> {
  var draws = Draws { x: start }
  var offers: List<Offer> = [offer(1, 1_000, List.filled_by(set_count, set => set * 5))]
  for set in 0..set_count {
    for at in 0..5 {
      offers.push(offer(offers.size + 1, draws.close_price(), [
        set * 5 + at,
        set * 5 + (at + 1) % 5,
      ]))
    }
  }

  offers
}

// Each of 23 cups has four offers, each with one of 21 jugs. Their prices are so close that
// countless ways of pairing them come within a few cents of the best.
pub fn cups_and_jugs(start: Int) -> List<Offer> {
  var draws = Draws { x: start }, offers = List<Offer>()
  for cup in 0..23 {
    var jugs = Set<Int>()
    while jugs.size < 4 {
      jug = draws.below(21)
      if jugs.add(jug) {
        offers.push(offer(offers.size + 1, draws.close_price(), [cup, 23 + jug]))
      }
    }
  }

  offers
}

// Offers of 1.00, each for an item that no other offer has. They need no search, and mustn't use
// up the budget of those that do.
pub fn books(count: Size) -> List<Offer> {
  List.filled_by(count, at => offer(10_000 + at, 100, [10_000 + at]))
}

// A thousand offers in choices of five, each for 3 of 300 items at 60% to 100% of their worth.
// That's too many to search to the end, and the items' worths are so uneven that a search which
// stops short can lose to picking by hand.
pub fn bargains(start: Int) -> List<Offer> {
  var draws = Draws { x: start }, offers = List<Offer>()
  for number in 1..=1_000 {
    var items = Set<Int>()
    while items.size < 3 { items.add(draws.below(300)) }
    worth = items.keys().sum(item => [2, 5, 8, 15, 40, 120][item % 6])
    offers.push(offer(number, worth * (60 + draws.below(41)), items.keys()))
  }

  in_choices(offers, 5)
}
