// Offers for the tests of the search.
import random
import ./terms { Bundle, Money, Name, Offer, OfferId, Price }

// Items are named by number, and one that's repeated counts once.
pub fn offer(number: Int, cents: Int, items: [Int]) -> Offer {
  names: List<Name> = Set.of(items).keys().map(item => Name.of("item-{item}") else panic("a name"))
  Offer {
    id: OfferId { buyer: "ann", number },
    by: :buyer,
    price: Price.of(Money.units(cents)) else panic("a price"),
    items: Bundle.of(names.sorted()) else panic("a bundle"),
  }
}

// Each item has a going rate, and each offer is within 30% of that for a few items at random.
pub fn random_offers(seed: u64, count: Size, item_count: Size, max_bundle: Size) -> List<Offer> {
  var rng = random.new(seed), offers = List<Offer>()
  rates = List.filled_by(item_count, _ => 200 + rng.below(3_000))
  for number in 1..=count {
    items = Set.of(List.filled_by(1 + rng.below(max_bundle), _ => rng.below(item_count))).keys()
    offers.push(offer(number, items.sum(item => rates[item]) * (70 + rng.below(61)) / 100, items))
  }

  offers
}

// Each offer is for `size` items at random, and for 10.00 plus less than `spread` cents.
pub fn close_offers(
  seed: u64,
  count: Size,
  item_count: Size,
  size: Size,
  spread: Size,
) -> List<Offer> {
  var rng = random.new(seed), offers = List<Offer>()
  for number in 1..=count {
    var items = Set<Int>()
    while items.size < size { items.add(rng.below(item_count)) }
    offers.push(offer(number, 1_000 + rng.below(spread), items.keys()))
  }

  offers
}

// Deals the offers out to buyers, 20 each, who put each run of `choice_size` in one choice.
pub fn in_choices(offers: [Offer], choice_size: Int) -> List<Offer> {
  List.filled_by(offers.size, at => Offer {
    ..offers[at],
    id: OfferId { buyer: Name.of("buyer-{at / 20}") else panic("a name"), number: 1 + at % 20 },
    choice: Name.of("item-{at % 20 / choice_size}") else panic("a name"),
  })
}

// Tries every combination, and returns the most cents that one with no shared item or choice pays.
pub fn most_by_brute_force(offers: [Offer]) -> Int {
  first = offers.first() else return 0
  compatible = offers[1..]
    .filter(other => other.items.all(item => not first.items.has(item)))
    .filter(
      other => other.choice is none
        or other.choice != first.choice
        or other.id.buyer != first.id.buyer
    )
  max(most_by_brute_force(offers[1..]), first.price.units + most_by_brute_force(compatible))
}
