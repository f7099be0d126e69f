import ./kits { Refit }
import ./records { Kilograms, Money }
import ./samples { depot, goal_for }

fn kept(jobs: Str, room: u8, stock: Kit, start: Kit) -> Kit {
  keep_most(depot(jobs), goal_for(room, Refit { stock }), start, 0, 100)
}

test "a unit that no job uses stays while there's room" {
  expect kept("a", 9, [0, 0, 5, 0, 0, 0], [1, 0, 0, 0, 0, 0]) == [1, 0, 5, 0, 0, 0]
  expect kept("a", 4, [0, 0, 5, 0, 0, 0], [1, 0, 0, 0, 0, 0]) == [1, 0, 3, 0, 0, 0]
}

test "just the units that would let one job starve two are unloaded" {
  expect kept("aabbbbbb a a", 99, [2, 9, 0, 0, 0, 0], [2, 0, 0, 0, 0, 0]) == [2, 5, 0, 0, 0, 0]
}

test "a part isn't bought if the van's own stock completes as many jobs" {
  expect kept("ab ac", 9, [1, 1, 0, 0, 0, 0], [1, 0, 1, 0, 0, 0]) == [1, 1, 0, 0, 0, 0]
}

// A depot with no jobs, whose parts have these kilograms and values.
fn idle_depot(sizes: [(u8, u8)]) -> Records {
  var records = depot("")
  for part, (weight, value) in sizes {
    records.parts[part].weight = Kilograms.units(1000 * Int(weight))
    records.parts[part].value = Money.units(100 * Int(value))
  }

  records
}

test "the fewest units are unloaded, and of those the most valuable" {
  records = idle_depot([(1, 90), (1, 90), (5, 1), (3, 7), (4, 7), (3, 2)])
  refit = Refit { stock: [1, 1, 1, 1, 1, 1] }
  expect keep_most(records, goal_for(14, refit), [0, 0, 0, 0, 0, 0], 1000, 100)
    == [1, 1, 1, 1, 0, 1]
}

test "huge quantities are put back in bulk" {
  var records = idle_depot([(0, 0), (0, 0)])
  records.parts[2].weight = 0.001
  records.parts[2].value = 0
  most = Int.max_value()
  refit = Refit { stock: [most, most, most, 0, 0, 0] }
  goal = Goal { limits: Limits { weight: 9_000_000, value: 0 }, refit }
  expect keep_most(records, goal, [0, 0, 0, 0, 0, 0], 1000, 100)
    == [most, most, 9_000_000_000, 0, 0, 0]
}
