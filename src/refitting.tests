import ./records { Job, Money, Part }
import ./replay { replay }
import ./samples { depot, room_for }

fn refitted(records: Records, room: u8, refit: Refit) -> Kit {
  improve(records, room_for(room), refit, kits.safety_kit(records.parts), 5000)
}

test "a small budget finishes the bundle that's nearly aboard" {
  refit = Refit { stock: [1, 1, 0, 0, 0, 0], max_spend: 1 }
  expect refitted(depot("abc|abc|de|de|de|f"), 9, refit) == [1, 1, 1, 0, 0, 0]
}

test "of two kits that complete as many jobs, the one that costs less to load is chosen" {
  var records = depot("ab|cd")
  records.parts[0].value = 50
  expect refitted(records, 2, Refit { stock: [1, 0, 0, 0, 0, 0] }) == [1, 1, 0, 0, 0, 0]
}

test "the fresh kit is the start if it can be afforded, and the van's stock if it can't" {
  fresh: Kit = [0, 1, 0, 0, 0, 0]
  stock: Kit = [1, 0, 0, 0, 0, 0]
  expect improve(depot("a|b|b"), room_for(1), Refit { stock, max_spend: 1 }, fresh, 0) == fresh
  expect improve(depot("a|b|b"), room_for(1), Refit { stock, max_spend: 0.99 }, fresh, 0) == stock
}

test "a common repair that takes most of the budget is bought" {
  var records = depot("a|".repeat(25) + "a")
  records.parts[0].value = 900
  for at in 0..60 {
    edit jobs = records.weeks[at % 26].jobs
    jobs.push(Job { ..jobs[0], needs: Map.of_pairs([(records.parts.size, 1)]) })
    records.parts.push(Part { ..records.parts[1], value: Money.units(5000 - at) })
  }

  refit = Refit { stock: kits.safety_kit(records.parts), max_spend: 1000 }
  kit = improve(records, Limits { weight: 999, value: 9999 }, refit, refit.stock, 20_000)
  expect kit[0] == 1 and replay(kit, records.weeks).count(is_done => is_done) == 28
}
