import ./kits { Limits }
import ./models { best_rank, completed, rank }
import ./records { Job, Kilograms, Money, Part }
import ./replay { replay }
import ./samples { Few, SmallDepot, depot, goal_for, new_part, stock_list }

const nothing: Kit = [0, 0, 0, 0, 0, 0]

test "a bundle is found though none of its parts helps alone" {
  expect improve(depot("abc|abc|abc|d|e"), goal_for(3), nothing, 5000).kit == [1, 1, 1, 0, 0, 0]
}

test "a whole bundle is given up for a better one" {
  expect improve(depot("abc|def|def"), goal_for(3), [1, 1, 1, 0, 0, 0], 5000).kit
    == [0, 0, 0, 1, 1, 1]
}

test "a part is left out if it would let one job starve two" {
  expect improve(depot("abc a b"), goal_for(3), [1, 1, 1, 0, 0, 0], 5000).kit == [1, 1, 0, 0, 0, 0]
}

test "of two kits that complete as many jobs, the cheaper is chosen" {
  var records = depot("a|b")
  records.parts[0].value = 2
  expect improve(records, goal_for(1), [1, 0, 0, 0, 0, 0], 5000).kit == [0, 1, 0, 0, 0, 0]
}

test "of two kits with the same count and value, the lighter is chosen" {
  heavier = each(0, 1)
  var records = depot("a|b"), start = nothing, expected = nothing
  records.parts[heavier].weight = 2
  start[heavier] = 1
  expected[1 - heavier] = 1
  expect improve(records, Goal { limits: Limits { weight: 9, value: 1 } }, start, 5000).kit
    == expected
}

test "a cheaper kit is chosen over a lighter one" {
  var records = depot("a|b")
  records.parts[0].value = 2
  records.parts[1].weight = 2
  expect improve(records, goal_for(2), [1, 0, 0, 0, 0, 0], 5000).kit == [0, 1, 0, 0, 0, 0]
}

test "the room that a max_stock frees goes to other repairs" {
  var records = depot("a a a a bb|a a a a")
  records.parts[0].max_stock = 2
  expect improve(records, goal_for(4), nothing, 5000).kit == [2, 2, 0, 0, 0, 0]
}

test "nothing is carried for a job that needs more than a max_stock" {
  var records = depot("aab|aab|cd|e")
  records.parts[0].max_stock = 1
  records.parts[2].max_stock = 0
  expect improve(records, goal_for(9), nothing, 5000).kit == [0, 0, 0, 0, 1, 0]
}

test "a part is left out if its job would take all of a max_stock from two others" {
  var records = depot("aab a a")
  records.parts[0].max_stock = 2
  expect improve(records, goal_for(9), [2, 1, 0, 0, 0, 0], 5000).kit == [2, 0, 0, 0, 0, 0]
}

test "a common repair that can't fit doesn't crowd out the rare ones" {
  var records = depot("a b|".repeat(100) + "c d e f ".repeat(10))
  records.parts[0].weight = 40
  records.parts[1].weight = 40
  expect completed(improve(records, goal_for(70), nothing, 20_000).kit, records) == 130
}

test "the best repair for its weight is given up when two others fill the van better" {
  var records = depot("a b c|".repeat(30) + "a|".repeat(20))
  for part, weight in [6, 5, 5] { records.parts[part].weight = Kilograms.units(1000 * weight) }
  expect improve(records, goal_for(10), [1, 0, 0, 0, 0, 0], 5000).kit == [0, 1, 1, 0, 0, 0]
}

// A repair that needs one of each of `parts` comes up every week. Each of the `bolts` is needed by
// one job alone, which takes 100.
fn weekly_repair(parts: [Part], weeks: Int, bolts: [Part]) -> Records {
  var records = depot(List<Str>.filled(weeks, "abcdef"[..parts.size]).join("|"))
  records.parts = parts + bolts
  for at in 0..bolts.size {
    edit jobs = records.weeks[at % weeks].jobs
    jobs.push(Job { ..jobs[0], needs: Map.of_pairs([(parts.size + at, 100)]) })
  }

  records
}

fn bolts(kinds: Int) -> List<Part> {
  List.filled_by(kinds, at => new_part("B{at + 1}", 0.05, Money.units(11 + at)))
}

test "a common repair that takes most of the weight is carried, with the cheapest bolts" {
  (weeks, kinds) = each((26, 60), (52, 200))
  records = weekly_repair([new_part("PUMP", 90, 420)], weeks, bolts(kinds))
  expect stock_list(records, Limits { weight: 100, value: 10_000 })
    == ["1 x PUMP", "100 x B1", "100 x B2"]
}

test "a common repair of two parts is carried, though it takes all the value that's left" {
  terminals = List.filled_by(60, at => new_part("T{at + 1}", 0.02, 0.5))
  var records =
    weekly_repair([new_part("DRIVE", 4, 800), new_part("BOARD", 0.5, 150)], 26, terminals)
  records.parts.push(Part { ..new_part("LOCK", 1.2, 50), required: 1 })
  expect stock_list(records, Limits { weight: 200, value: 1000 })
    == ["1 x DRIVE", "1 x BOARD", "1 x LOCK"]
}

test "a big repair that isn't worth its room is left out" {
  records = weekly_repair([new_part("PUMP", 90, 420)], 10, bolts(20))
  expect stock_list(records, Limits { weight: 100, value: 10_000 })
    == List.filled_by(20, at => "100 x B{at + 1}")
}

test "a big repair doesn't displace a kit that's just as good" {
  start: Kit = each([1, 0, 0, 0, 0, 0], [0, 1, 0, 0, 0, 0])
  expect improve(depot("a b|a b"), goal_for(1), start, 5000).kit == start
}

test "a search with a pace skips tries to keep to it" {
  records = depot("ab bc a cd b de ef a|".repeat(50) + "a")
  free = improve(records, goal_for(9), nothing, 2000)
  paced = improve(records, goal_for(9), nothing, 2000, pace: 300)
  expect free.work > 2000 * 1000 and 2000 * 250 < paced.work < 2000 * 300 * 160 / 100
}

test "on a small depot, it finds as good a kit as trying every one" (small: SmallDepot) {
  records = small.records()
  kit = improve(records, small.goal(), kits.safety_kit(records.parts), 20_000).kit
  expect kits.inspect(records.parts, kit, small.limits()) succeeds
  expect rank(kit, records, small.limits()) == best_rank(records, small.limits())
}

test "however few the tries, the kit is no worse than the start, and has no unit to spare" (
  small: SmallDepot,
  extra: [Few; 4],
  tries: u8,
) {
  records = small.records()
  start = kits.cut_to_max_stock(
    records.parts,
    List.filled_by(4, part => records.parts[part].required + extra[part]),
  )

  // The limits leave just the depot's spare room beyond the starting kit.
  load = kits.inspect(records.parts, start, Limits { weight: 1000, value: 1000 })
  limits = Limits {
    weight: Kilograms.units(load.weight.units + small.spare_grams),
    value: Money.units(load.value.units + small.spare_cents),
  }

  kit = improve(records, Goal { limits }, start, tries).kit
  expect rank(kit, records, limits) <= rank(start, records, limits)
  for at, part in records.parts {
    if kit[at] == part.required { continue }
    var smaller = copy kit
    smaller[at] -= 1
    expect replay(smaller, records.weeks) != replay(kit, records.weeks)
  }
}
