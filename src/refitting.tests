import ./kits { Limits, Refit }
import ./models
import ./records { Job, Money, Part }
import ./replay { replay }
import ./samples { SmallDepot, SmallVan, depot, goal_for }

// With this much work behind it, no try is skipped.
const ample_work = 1_000_000_000

fn refitted(records: Records, room: u8, refit: Refit) -> Kit {
  improve(records, goal_for(room, refit), kits.safety_kit(records.parts), 5000, ample_work)
}

test "a small budget finishes the bundle that's nearly aboard" {
  refit = Refit { stock: [1, 1, 0, 0, 0, 0], max_spend: 1 }
  expect refitted(depot("abc|abc|de|de|de|f"), 9, refit) == [1, 1, 1, 0, 0, 0]
}

test "of two kits that complete as many jobs, the one that costs less to load is chosen" {
  var records = depot("ab|cd")
  records.parts[0].value = 50
  expect refitted(records, 2, Refit { stock: [1, 0, 0, 0, 0, 0] }) == [1, 1, 0, 0, 0, 0]
}

test "the fresh kit is the start if it can be afforded, and the van's stock if it can't" {
  fresh: Kit = [0, 1, 0, 0, 0, 0]
  stock: Kit = [1, 0, 0, 0, 0, 0]
  (enough, short) = (Refit { stock, max_spend: 1 }, Refit { stock, max_spend: 0.99 })
  expect improve(depot("a|b|b"), goal_for(1, enough), fresh, 0, ample_work) == fresh
  expect improve(depot("a|b|b"), goal_for(1, short), fresh, 0, ample_work) == stock
}

test "the fresh kit isn't the start if only some of it can be afforded" {
  goal = goal_for(9, Refit { stock: [0, 0, 0, 0, 0, 0], max_spend: 1 })
  expect best_start(depot("a"), goal, [1, 2, 0, 0, 0, 0]) == [0, 0, 0, 0, 0, 0]
}

test "just the units over a max_stock are unloaded, and their room goes to a repair" {
  var records = depot("a a a bb")
  records.parts[0].max_stock = 1
  records.parts[2].max_stock = 2
  expect refitted(records, 5, Refit { stock: [3, 0, 9, 0, 0, 0] }) == [1, 2, 2, 0, 0, 0]
}

test "a common repair that takes most of the budget is bought" {
  var records = depot("a|".repeat(25) + "a")
  records.parts[0].value = 900
  for at in 0..60 {
    edit jobs = records.weeks[at % 26].jobs
    jobs.push(Job { ..jobs[0], needs: Map.of_pairs([(records.parts.size, 1)]) })
    records.parts.push(Part { ..records.parts[1], value: Money.units(5000 - at) })
  }

  refit = Refit { stock: kits.safety_kit(records.parts), max_spend: 1000 }
  goal = Goal { limits: Limits { weight: 999, value: 9999 }, refit }
  kit = improve(records, goal, refit.stock, 20_000, ample_work)
  expect kit[0] == 1 and replay(kit, records.weeks).count(is_done => is_done) == 28
}

// The jobs missed, the spend, the units moved, the cents and the grams, so a better kit has a lower
// rank. It's none if the kit breaks a rule.
fn rank(kit: Kit, records: Records, limits: Limits, refit: Refit) -> (Int, Int, Int, Int, Int)? {
  load = kits.inspect(records.parts, kit, limits) catch _ { return none }
  var spent = 0, moved = 0
  for at, part in records.parts {
    change = kit[at] - refit.stock[at]
    moved += change.abs()
    if change > 0 { spent += change * part.value.units }
  }

  if refit.max_spend is some(most) and spent > most.units { return none }
  missed = replay(kit, records.weeks).count(is_done => not is_done)
  (missed, spent, moved, load.value.units, load.weight.units)
}

test "on a small depot, it finds as good a kit as trying every one" (
  small: SmallDepot,
  van: SmallVan,
) {
  records = small.records()
  refit = van.refit(records.parts)
  kit = improve(records, small.goal(refit), kits.safety_kit(records.parts), 20_000, ample_work)
  ranks = models.every_kit(records, refit.stock)
    .filter_map(other => rank(other, records, small.limits(), refit))
  expect rank(kit, records, small.limits(), refit)
    == (ranks.min() else panic("the safety items fit"))
}

test "however few the tries, no unit is loaded or unloaded for nothing" (
  small: SmallDepot,
  van: SmallVan,
  tries: u8,
) {
  records = small.records()
  limits = small.limits()
  refit = van.refit(records.parts)
  fresh = search.improve(records, small.goal(), kits.safety_kit(records.parts), 200)
  kit = improve(records, small.goal(refit), fresh.kit, tries, fresh.work)
  found = rank(kit, records, limits, refit) else panic("the kit breaks a rule")
  for other in [refit.stock, fresh.kit] {
    if rank(other, records, limits, refit) is some(known) { expect found <= known }
  }

  for at, part in records.parts {
    var nearer = copy kit
    if kit[at] < refit.stock[at] {
      nearer[at] += 1
      expect rank(nearer, records, limits, refit) is not some(kept) or kept.0 > found.0
    } else if kit[at] > max(refit.stock[at], part.required) {
      nearer[at] -= 1
      expect replay(nearer, records.weeks) != replay(kit, records.weeks)
    }
  }
}
