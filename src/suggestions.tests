import ./samples { offer, random_offers }

test "the check rejects offers that share an item" {
  expect are_apart([offer(1, 5, [1, 2]), offer(2, 5, [3])])
  expect not are_apart([offer(1, 5, [1, 2]), offer(2, 5, [3]), offer(3, 5, [2, 4])])
}

test "a busy stall's best combination is found for certain" {
  suggestion = suggest(random_offers(u64(each(1..=5)), 60, 40, 4))
  expect suggestion.total == suggestion.ceiling
}

test "a combination that may not be the best says how much more there could be" {
  suggestion = Suggestion { offers: [offer(4, 950, [1])], total: 9.5, ceiling: 9.75 }
  expect suggestion.words() == "good 9.50 at-most 9.75 ann/4"
}
