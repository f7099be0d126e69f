const parts: List<Part> = [
  Part { code: "lock", name: "", weight: 0.5, value: 10, required: 1 },
  Part { code: "belt", name: "", weight: 1.25, value: 0.10, required: 0 },
]

const limits = Limits { weight: 3, value: 10.20 }

test "a kit may be exactly at both limits" {
  expect inspect(parts, [1, 2], limits) == Load { weight: 3, value: 10.20 }
}

test "a kit that's a gram or a cent over is refused" {
  expect inspect(parts, [1, 2], Limits { ..limits, weight: 2.999 }) fails :too_heavy
  expect inspect(parts, [1, 2], Limits { ..limits, value: 10.19 }) fails :too_valuable
}

test "a kit without its safety items is refused" {
  expect inspect(parts, [0, 2], limits) fails :missing_safety_item
  expect inspect(parts, [], limits) fails :wrong_size
  expect inspect(parts, safety_kit(parts), limits) == Load { weight: 0.5, value: 10 }
}

test "a huge count doesn't overflow" {
  expect inspect(parts, [1, Int.max_value()], limits) fails :too_heavy
}
