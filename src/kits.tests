const parts: List<Part> = [
  Part { code: "lock", name: "", weight: 0.5, value: 10, required: 1 },
  Part { code: "belt", name: "", weight: 1.25, value: 0.10, required: 0 },
]

const limits = Limits { weight: 3, value: 10.20 }

test "a kit may be exactly at both limits" {
  expect inspect(parts, [1, 2], limits) == Load { weight: 3, value: 10.20 }
}

test "a kit that's a gram or a cent over is refused" {
  expect inspect(parts, [1, 2], Limits { ..limits, weight: 2.999 }) fails :too_heavy
  expect inspect(parts, [1, 2], Limits { ..limits, value: 10.19 }) fails :too_valuable
}

test "a kit without its safety items is refused" {
  expect inspect(parts, [0, 2], limits) fails :missing_safety_item
  expect inspect(parts, [], limits) fails :wrong_size
  expect inspect(parts, safety_kit(parts), limits) == Load { weight: 0.5, value: 10 }
}

test "a kit may have exactly a part's max_stock, and no more" {
  var limited = parts
  limited[1].max_stock = 1
  expect inspect(limited, [1, 1], limits) == Load { weight: 1.75, value: 10.10 }
  expect inspect(limited, [1, 2], limits) fails :over_max_stock("belt")
  expect cut_to_max_stock(limited, [7, 2]) == [7, 1]
  expect cut_to_max_stock(limited, [7, 0]) == [7, 0]
}

test "a huge count doesn't overflow" {
  expect inspect(parts, [1, Int.max_value()], limits) fails :too_heavy
}

test "a van's faults are all found, in order, and it may be exactly at its limits" {
  expect faults(parts, [1, 2], limits) == []
  expect faults(parts, [1, 2], Limits { ..limits, weight: 2.999 }) == [:too_heavy]
  expect faults(parts, [1, 2], Limits { ..limits, value: 10.19 }) == [:too_valuable]
  expect faults(parts, [0, 103], limits) == [:too_heavy, :too_valuable, :missing_safety_item]

  limited = parts.map(part => Part { ..part, max_stock: 1 })
  expect faults(limited, [2, 2], limits)
    == [:too_heavy, :too_valuable, :over_max_stock("lock"), :over_max_stock("belt")]
}

test "unloading earns nothing back, and the spend may be exactly at its limit" {
  expect spend(parts, [3, 1], [1, 4]) == 0.30
  expect Refit { stock: [3, 1], max_spend: 0.30 }.can_afford(parts, [1, 4])
  expect not Refit { stock: [3, 1], max_spend: 0.29 }.can_afford(parts, [1, 4])
}
