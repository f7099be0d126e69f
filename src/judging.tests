test "a curved price is the plain one at the limit, lower under it and higher over it" {
  prices = Prices(Goal { limits: Limits { weight: 100, value: 0 } }, 1000, 1)
  one_gram = Score { grams: 1 }
  power = i32(each(2, 16))
  costs = [50_000, 100_000, 110_000].map(
    grams => prices.curved_gain(Score { grams }, one_gram, power) / prices.gain(one_gram)
  )
  expect costs[0] < 0.51 and (costs[1] - 1.0).abs() < 0.001 and costs[2] > 1.09
}

test "the units moved count after the spend and before the value, but only in the whole order" {
  few_moved = Score { spent: 5, moved: 1, cents: 9 }
  cheaper = Score { spent: 5, moved: 2, cents: 8 }
  expect rank(few_moved) < rank(cheaper) and is_better(cheaper, few_moved)
  expect rank(Score { ..cheaper, spent: 4 }) < rank(few_moved)
}
