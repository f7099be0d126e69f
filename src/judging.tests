test "a curved price is the plain one at the limit, lower under it and higher over it" {
  prices = Prices(Goal { limits: Limits { weight: 100, value: 0 }, refit: none }, 1000, 1)
  one_gram = Score { grams: 1 }
  power = i32(each(2, 16))
  costs = [50_000, 100_000, 110_000].map(
    grams => prices.curved_gain(Score { grams }, one_gram, power) / prices.gain(one_gram)
  )
  expect costs[0] < 0.51 and (costs[1] - 1.0).abs() < 0.001 and costs[2] > 1.09
}
