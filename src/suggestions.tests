import random
import ./samples {
  bargains, books, close_offers, cups_and_jugs, in_choices, linked_sets, most_by_brute_force, offer,
  random_offers,
}
import ./terms { Bundle, Name, Price }

test "the check rejects offers that share an item" {
  expect are_apart([offer(1, 5, [1, 2]), offer(2, 5, [3])])
  expect not are_apart([offer(1, 5, [1, 2]), offer(2, 5, [3]), offer(3, 5, [2, 4])])
}

test "the check rejects offers that share a choice, which another chat's don't" {
  offers = in_choices(List.filled_by(21, at => offer(at, 5, [at])), 2)
  expect are_apart([offers[0], offers[2], offers[20]])
  expect not are_apart([offers[0], offers[2], offers[1]])
}

test "a busy stall's best combination is found for certain" {
  suggestion = suggest(random_offers(u64(each(1..=5)), 60, 40, 4))
  expect suggestion.total == suggestion.ceiling
}

test "a combination that may not be the best says how much more there could be" {
  suggestion = Suggestion { offers: [offer(4, 950, [1])], total: 9.5, ceiling: 9.75 }
  expect suggestion.words() == "good 9.50 at-most 9.75 ann/4"
}

fn cents_in(word: Str) -> Int { Money.read(word)?.units else panic("it isn't money") }

// Checks what the seller is told against the most cents that any combination pays. Returns whether
// the combination was called the best.
fn expect_honest(suggestion: Suggestion, most: Int) -> Bool {
  match suggestion.words().words().list() {
    ["best", total, ..] => {
      expect cents_in(total) == most
      true
    }
    ["good", total, "at-most", ceiling, ..] => {
      expect 0 < cents_in(total) <= most <= cents_in(ceiling)
      false
    }
    else => panic("it's neither best nor good")
  }
}

// A search only keeps to its budget if a hundred offers compete. So this adds that many offers of a
// cent for one more item, and takes the one that's suggested out again.
fn suggest_in_crowd(offers: [Offer], steps: Size) -> Suggestion {
  crowd = List.filled_by(100, at => offer(20_000 + at, 1, [20_000]))
  suggestion = suggest(offers + crowd, steps)
  Suggestion {
    offers: suggestion.offers.filter(chosen => not crowd.has(chosen)),
    total: suggestion.total - 0.01,
    ceiling: suggestion.ceiling - 0.01,
  }
}

test "a search that gives up short of the most money doesn't say that it has the best" {
  var shortfalls = 0
  for seed in 1..=20 {
    offers = random_offers(u64(seed), 14, 9, 4)
    most = most_by_brute_force(offers)
    suggestion = suggest_in_crowd(offers, steps: 1)
    _ = expect_honest(suggestion, most)
    if suggestion.total.units < most { shortfalls += 1 }
  }

  expect shortfalls > 0
}

// The three kinds are one tangle, several tangles, and items that don't fit in one word of bits.
test "whatever its budget, the seller is told the truth" (seed: u64) {
  for (item_count, max_bundle) in [(9, 4), (30, 3), (300, 20)] {
    offers = random_offers(seed, 12, item_count, max_bundle)
    most = most_by_brute_force(offers)
    for steps in [1, 500, 5_000] { _ = expect_honest(suggest_in_crowd(offers, steps), most) }
    expect expect_honest(suggest(offers, steps: 1), most)
    expect expect_honest(suggest(offers), most)
  }
}

test "with choices too, the seller is told the truth" (seed: u64) {
  var rng = random.new(seed)
  for (item_count, max_bundle) in [(6, 1), (9, 4), (30, 3), (300, 20)] {
    var offers = in_choices(random_offers(seed, 40, item_count, max_bundle), 1 + rng.below(7))
    rng.shuffle(edit offers)
    offers.truncate(14)
    for edit unmarked in offers[..rng.below(5)] { unmarked.choice = none }
    most = most_by_brute_force(offers)
    for steps in [1, 500, 5_000] { _ = expect_honest(suggest_in_crowd(offers, steps), most) }
    expect expect_honest(suggest(offers, steps: 1), most)
    expect expect_honest(suggest(offers), most)
  }
}

// There are too many offers here to try every combination. But each is for neighbors on one shelf,
// so the most that the first n items can fetch follows from the most for fewer.
test "the best for a long shelf of neighboring bundles is found" (seed: u64) {
  var rng = random.new(seed), offers = List<Offer>(), most: List<Int> = [0]
  for end in 1..=80 {
    most.push(most[end - 1])
    for _ in 0..2 {
      size = 1 + rng.below(min(end, 5))
      cents = size * (70 + rng.below(61))
      offers.push(offer(offers.size + 1, cents, List.filled_by(size, at => end - size + at)))
      most[end] = max(most[end], most[end - size] + cents)
    }
  }

  rng.shuffle(edit offers)
  expect expect_honest(suggest(offers), most[80])
  _ = expect_honest(suggest(offers, steps: 1), most[80])
}

test "five buyers' offers for large bundles aren't too many to find the most money" {
  offers = random_offers(1, 99, 400, 14)
  numbers = [
    1, 5, 17, 20, 21, 24, 30, 34, 37, 41, 44, 45, 46, 60, 61, 67, 73, 82, 84, 93, 95, 98, 99,
  ]
  by_hand = numbers.map(number => offers[number - 1])
  expect are_apart(by_hand)
  expect suggest(offers).total >= by_hand.sum(chosen => chosen.price)
}

test "with under a hundred offers, the best is found for certain, whatever the stall and bundles" {
  (item_count, max_bundle) = (each(20, 60, 150, 400, 1_000), each(2, 4, 8, 20))
  suggestion = suggest(random_offers(2, each(50, 99), item_count, max_bundle))
  expect suggestion.total == suggestion.ceiling
}

test "with under a hundred offers in choices, the best is found for certain" {
  (item_count, max_bundle) = each((20, 1), (60, 2), (150, 4), (400, 8), (1_000, 20))
  suggestion = suggest(in_choices(random_offers(2, 99, item_count, max_bundle), each(2, 3, 5, 20)))
  expect suggestion.total == suggestion.ceiling
}

// The sweeps and `branching` give up on each of these.
test "the best is found for certain even if those offers are at much the same price" {
  set_time_limit(120s)
  offers = each(
    in_choices(close_offers(1, 99, 33, 1, 1), 5),
    in_choices(close_offers(2, 99, 20, 1, 1), 4),
    in_choices(close_offers(2, 99, 31, 2, 2), 2),
    in_choices(close_offers(4, 99, 200, 3, 1), 5),
    in_choices(close_offers(1, 99, 1_000, 8, 100), 5),
  )
  suggestion = suggest(offers)
  expect suggestion.total == suggestion.ceiling
}

// With a hundred offers `dividing` has no turn, so this rests on `relaxing`.
test "it's found for those offers in a larger market too" {
  suggestion = suggest_in_crowd(in_choices(close_offers(1, 99, 33, 1, 1), 5), max_steps)
  expect suggestion.total == suggestion.ceiling
}

test "it's found too if an item that five offers share stands in for each choice" {
  offers = close_offers(1, 99, 33, 1, 1)
  suggestion = suggest(List.filled_by(99, at => {
    items = Bundle.of(offers[at].items + [Name.of("shared-{at / 5}") else panic("a name")])
    Offer { ..offers[at], items: items else panic("a bundle") }
  }))

  expect suggestion.total == suggestion.ceiling
}

test "one lot that links 17 sets of items doesn't hide the best of 86 offers" {
  set_time_limit(120s)
  expect suggest(linked_sets(1, 17)).words().starts_with("best 370.04 ")
}

test "books that nobody else wants just add their price to the best" {
  (count, total) = each((7, "230.58"), (8, "231.58"), (900, "1123.58"))
  expect suggest(cups_and_jugs(42) + books(count)).words().starts_with("best {total} ")
}

// No budget is enough for every shape of market, so being right mustn't depend on one.
test "whenever under a hundred offers compete, the best is found, whatever the budget" (seed: u64) {
  var rng = random.new(seed)
  start = 1 + rng.below(1_000_000)
  competing = match rng.below(5) {
    0 => linked_sets(start, 2 + rng.below(18))
    1 => cups_and_jugs(start).first_items(60).map(bid => copy bid)
    2 => in_choices(close_offers(seed, 50, 100, 3, 1 + rng.below(100)), 1 + rng.below(5))
    3 => close_offers(seed, 99, 200, 1, 100)
    else => random_offers(seed, 99, 100, 20)
  }

  var offers = competing + books(rng.below(200))
  rng.shuffle(edit offers)
  suggestion = suggest(offers, steps: 1)
  expect suggestion.total == suggestion.ceiling
}

test "however many compete, offers that share nothing just add their price" (seed: u64) {
  var rng = random.new(seed)
  offers = in_choices(close_offers(seed, 120, 80, 3, 100), 1 + rng.below(2))
  alone = suggest(offers, steps: 5_000)
  with_books = suggest(offers + books(200), steps: 5_000)
  expect (with_books.total, with_books.ceiling) == (alone.total + 200, alone.ceiling + 200)
}

// ## Doing as well as the seller could by hand

// The most that she gains by adding one offer, and dropping the suggested ones that it overlaps.
fn best_swap(offers: [Offer], suggestion: Suggestion) -> Money {
  gains = offers.map(added => {
    added.price - suggestion.offers.filter(chosen => chosen.overlaps(added)).sum(lost => lost.price)
  })

  gains.max() else 0
}

test "a suggestion for a thousand offers pays as much as going down them by price" {
  set_time_limit(120s)
  offers = bargains(6)
  expect offers[0].price == 14.63 and offers[999].price == 9.30
  suggestion = suggest(offers)
  expect suggestion.total >= 8_005.50
  expect best_swap(offers, suggestion) == 0
}

// What she gets by going down these offers, and taking each that fits.
fn total_by_hand(in_order: [Offer]) -> Money {
  var taken = List<Offer>()
  for next in in_order {
    if not taken.any(chosen => chosen.overlaps(next)) { taken.push(next) }
  }

  taken.sum(chosen => chosen.price)
}

// Each of these has over a hundred offers that compete. The last two are full of ties.
fn large_market(edit rng: random.Rng) -> List<Offer> {
  seed = u64(rng.below(1_000_000))
  var offers = match rng.below(4) {
    0 => random_offers(seed, 130, 60 + rng.below(300), 2 + rng.below(12))
    1 => bargains(1 + Int(seed))[..150].map(bid => copy bid)
    2 => close_offers(seed, 130, 60, 2 + rng.below(2), 1 + rng.below(3))
    else => random_offers(seed, 130, 80, 4)
      .map(bid => Offer { ..bid, price: Price(Money.units(100 * bid.items.size)) })
  }

  in_choices(offers, 1 + rng.below(5))
}

test "whatever its budget, no suggestion is beaten by picking by hand or by one swap" (seed: u64) {
  var rng = random.new(seed)
  offers = large_market(edit rng)
  suggestion = suggest(offers, steps: each(1, 3_000))
  expect suggestion.total >= total_by_hand(offers.sorted_by(bid => -bid.price.units))
  expect suggestion.total
    >= total_by_hand(offers.sorted_by(bid => -F64(bid.price.units) / F64(bid.items.size)))
  expect best_swap(offers, suggestion) == 0
  expect suggestion.total <= suggestion.ceiling
}
