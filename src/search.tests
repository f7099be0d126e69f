import ./comparison
import ./kits { Limits, Refit }
import ./records { Job, Kilograms, Money, Part, Value, Week, Weight }
import ./replay { replay }
import ./samples { Few, SmallDepot, depot, goal_for }

const nothing: Kit = [0, 0, 0, 0, 0, 0]

fn completed(kit: Kit, records: Records) -> Int {
  replay(kit, records.weeks).count(is_done => is_done)
}

test "a bundle is found though none of its parts helps alone" {
  expect improve(depot("abc|abc|abc|d|e"), goal_for(3), nothing, 5000).kit == [1, 1, 1, 0, 0, 0]
}

test "a whole bundle is given up for a better one" {
  expect improve(depot("abc|def|def"), goal_for(3), [1, 1, 1, 0, 0, 0], 5000).kit
    == [0, 0, 0, 1, 1, 1]
}

test "a part is left out if it would let one job starve two" {
  expect improve(depot("abc a b"), goal_for(3), [1, 1, 1, 0, 0, 0], 5000).kit == [1, 1, 0, 0, 0, 0]
}

test "of two kits that complete as many jobs, the cheaper is chosen" {
  var records = depot("a|b")
  records.parts[0].value = 2
  expect improve(records, goal_for(1), [1, 0, 0, 0, 0, 0], 5000).kit == [0, 1, 0, 0, 0, 0]
}

test "of two kits with the same count and value, the lighter is chosen" {
  heavier = each(0, 1)
  var records = depot("a|b"), start = nothing, expected = nothing
  records.parts[heavier].weight = 2
  start[heavier] = 1
  expected[1 - heavier] = 1
  expect improve(records, Goal { limits: Limits { weight: 9, value: 1 } }, start, 5000).kit
    == expected
}

test "a cheaper kit is chosen over a lighter one" {
  var records = depot("a|b")
  records.parts[0].value = 2
  records.parts[1].weight = 2
  expect improve(records, goal_for(2), [1, 0, 0, 0, 0, 0], 5000).kit == [0, 1, 0, 0, 0, 0]
}

test "the room that a max_stock frees goes to other repairs" {
  var records = depot("a a a a bb|a a a a")
  records.parts[0].max_stock = 2
  expect improve(records, goal_for(4), nothing, 5000).kit == [2, 2, 0, 0, 0, 0]
}

test "nothing is carried for a job that needs more than a max_stock" {
  var records = depot("aab|aab|cd|e")
  records.parts[0].max_stock = 1
  records.parts[2].max_stock = 0
  expect improve(records, goal_for(9), nothing, 5000).kit == [0, 0, 0, 0, 1, 0]
}

test "a part is left out if its job would take all of a max_stock from two others" {
  var records = depot("aab a a")
  records.parts[0].max_stock = 2
  expect improve(records, goal_for(9), [2, 1, 0, 0, 0, 0], 5000).kit == [2, 0, 0, 0, 0, 0]
}

test "a common repair that can't fit doesn't crowd out the rare ones" {
  var records = depot("a b|".repeat(100) + "c d e f ".repeat(10))
  records.parts[0].weight = 40
  records.parts[1].weight = 40
  expect completed(improve(records, goal_for(70), nothing, 20_000).kit, records) == 130
}

test "the best repair for its weight is given up when two others fill the van better" {
  var records = depot("a b c|".repeat(30) + "a|".repeat(20))
  for part, weight in [6, 5, 5] { records.parts[part].weight = Kilograms.units(1000 * weight) }
  expect improve(records, goal_for(10), [1, 0, 0, 0, 0, 0], 5000).kit == [0, 1, 1, 0, 0, 0]
}

fn new_part(code: Str, weight: Weight, value: Value) -> Part {
  Part { code, name: "", weight, value, required: 0 }
}

// A repair that needs one of each of `parts` comes up every week. Each of the `bolts` is needed by
// one job alone, which takes 100.
fn weekly_repair(parts: [Part], weeks: Int, bolts: [Part]) -> Records {
  var records = depot(List<Str>.filled(weeks, "abcdef"[..parts.size]).join("|"))
  records.parts = parts + bolts
  for at in 0..bolts.size {
    edit jobs = records.weeks[at % weeks].jobs
    jobs.push(Job { ..jobs[0], needs: Map.of_pairs([(parts.size + at, 100)]) })
  }

  records
}

// The new kit, with the default tries.
fn stock_list(records: Records, limits: Limits) -> List<Text> {
  var list = List<Text>()
  for at, count in comparison.compare(records, limits, 300_000).chosen.kit {
    if count > 0 { list.push("{count} x {records.parts[at].code}") }
  }

  list
}

fn bolts(kinds: Int) -> List<Part> {
  List.filled_by(kinds, at => new_part("B{at + 1}", 0.05, Money.units(11 + at)))
}

test "a common repair that takes most of the weight is carried, with the cheapest bolts" {
  (weeks, kinds) = each((26, 60), (52, 200))
  records = weekly_repair([new_part("PUMP", 90, 420)], weeks, bolts(kinds))
  expect stock_list(records, Limits { weight: 100, value: 10_000 })
    == ["1 x PUMP", "100 x B1", "100 x B2"]
}

test "a common repair of two parts is carried, though it takes all the value that's left" {
  terminals = List.filled_by(60, at => new_part("T{at + 1}", 0.02, 0.5))
  var records =
    weekly_repair([new_part("DRIVE", 4, 800), new_part("BOARD", 0.5, 150)], 26, terminals)
  records.parts.push(Part { ..new_part("LOCK", 1.2, 50), required: 1 })
  expect stock_list(records, Limits { weight: 200, value: 1000 })
    == ["1 x DRIVE", "1 x BOARD", "1 x LOCK"]
}

test "a big repair that isn't worth its room is left out" {
  records = weekly_repair([new_part("PUMP", 90, 420)], 10, bolts(20))
  expect stock_list(records, Limits { weight: 100, value: 10_000 })
    == List.filled_by(20, at => "100 x B{at + 1}")
}

test "a big repair doesn't displace a kit that's just as good" {
  start: Kit = each([1, 0, 0, 0, 0, 0], [0, 1, 0, 0, 0, 0])
  expect improve(depot("a b|a b"), goal_for(1), start, 5000).kit == start
}

// A year of the same jobs each week, where B stands for the big repair and S for the small one.
fn service_round(parts: [Part], order: Str, big: Str, small: Str) -> Records {
  week = order.char_list().map(kind => if kind == 'B' { big } else { small }).join(" ")
  Records { parts, weeks: samples.weeks(List.filled(52, week).join("|")) }
}

test "less than a max_stock is carried, if one big job would take it all from three small ones" {
  set_time_limit(120s)
  parts = [Part { ..new_part("OIL", 1, 10), max_stock: 4 }, new_part("SEAL", 1, 10)]
  records = service_round(parts, "BBBSBBSS", "aaaab", "abbbb")
  expect stock_list(records, Limits { weight: 100, value: 1000 }) == ["3 x OIL", "12 x SEAL"]
}

test "more weight doesn't let one big job take the place of two small ones" {
  set_time_limit(120s)
  parts = [new_part("OIL", 5, 10), new_part("FILTER", 0.5, 100), new_part("HOSE", 2, 20)]
  records = service_round(parts, "BSBBBSSB", "aaaab", "accb")
  expect stock_list(records, Limits {
    weight: Kilograms.units(1000 * each(29, 32, 35)),
    value: 1000,
  }) == ["3 x OIL", "3 x FILTER", "6 x HOSE"]
}

// Each week has a job for each of its `choices`, which needs that part and one of each in `shared`.
fn one_off_jobs(shared: [Part], choices: [List<Part>]) -> Records {
  var records = Records { parts: shared, weeks: [] }
  blank = samples.weeks("a")[0].jobs[0]
  for week in choices {
    var jobs = List<Job>()
    for part in week {
      var job = Job { ..blank, needs: Map() }
      for at in 0..shared.size { job.needs[at] = 1 }
      job.needs[records.parts.size] = 1
      records.parts.push(part)
      jobs.push(job)
    }

    records.weeks.push(Week { jobs })
  }

  records
}

fn dear_then_cheap(weight: Weight) -> List<List<Part>> {
  List.filled_by(52, at => [new_part("DEAR{at}", weight, 200), new_part("CHEAP{at}", weight, 10)])
}

fn cheap_parts() -> List<Text> { List.filled_by(52, at => "1 x CHEAP{at}") }

fn gas() -> Part { Part { ..new_part("GAS", 4.5, 30), max_stock: 1 } }

test "with room for half of the jobs, the cheap half is chosen" {
  records = one_off_jobs([], dear_then_cheap(1))
  expect stock_list(records, Limits { weight: 52, value: 20_000 }) == cheap_parts()
}

test "with a max_stock for half of the jobs, the cheap half is chosen, and bought for a van" {
  records = one_off_jobs([gas()], dear_then_cheap(0.5))
  limits = Limits { weight: 200, value: 20_000 }
  expect stock_list(records, limits) == ["1 x GAS"] + cheap_parts()

  empty = Refit { stock: kits.safety_kit(records.parts) }
  chosen = comparison.compare_with_van(records, limits, empty, 300_000).chosen
  expect completed(chosen.kit, records) == 52 and chosen.load.value == 550
}

test "a search with a pace skips tries to keep to it" {
  records = depot("ab bc a cd b de ef a|".repeat(50) + "a")
  free = improve(records, goal_for(9), nothing, 2000)
  paced = improve(records, goal_for(9), nothing, 2000, pace: 300)
  expect free.work > 2000 * 1000 and 2000 * 250 < paced.work < 2000 * 300 * 160 / 100
}

// The jobs missed, the cents and the grams, so a better kit has a lower rank. This fails if the van
// may not carry the kit.
fn rank(kit: Kit, records: Records, limits: Limits) -> (Int, Int, Int) {
  load = kits.inspect(records.parts, kit, limits)
  (records.jobs().size - completed(kit, records), load.value.units, load.weight.units)
}

fn best_rank(records: Records, limits: Limits) -> (Int, Int, Int)? {
  all = samples.every_kit(records, kits.safety_kit(records.parts))
  all.filter_map(kit => some(rank(kit, records, limits)) catch _ { none }).min()
}

test "on a small depot, it finds as good a kit as trying every one" (small: SmallDepot) {
  records = small.records()
  kit = improve(records, small.goal(), kits.safety_kit(records.parts), 20_000).kit
  expect kits.inspect(records.parts, kit, small.limits()) succeeds
  expect rank(kit, records, small.limits()) == best_rank(records, small.limits())
}

// One week of a service round, with two or three repairs that all need the first of three parts. It
// runs out because of its max_stock or the weight limit.
fn draw_round(seed: Int) -> (Records, Limits) {
  var rng = random.new(u64(seed))
  var parts = List.filled_by(3, _ => {
    new_part("part", Kilograms.units(1 + rng.below(5)), Money.units(1 + rng.below(100)))
  })

  repairs = List.filled_by(2 + rng.below(2), _ => {
    "a".repeat(1 + rng.below(4)) + "b".repeat(rng.below(5)) + "c".repeat(rng.below(3))
  })

  week = List.filled_by(8, _ => repairs[rng.below(repairs.size)]).join(" ")
  has_max_stock = rng.below(2) == 0
  if has_max_stock { parts[0].max_stock = 2 + rng.below(7) }

  weight = Kilograms.units(if has_max_stock { 1000 } else { 10 + rng.below(60) })
  (Records { parts, weeks: samples.weeks(week) }, Limits { weight, value: 1000 })
}

// Every week goes the same way, so the best kit for one of them is the best for the year.
test "for a year of the same jobs each week, it finds as good a kit as trying every one" {
  set_time_limit(120s)
  (week, limits) = draw_round(each(0..200))
  year = Records { ..week, weeks: List.filled(52, week.weeks[0]) }
  kit = improve(year, Goal { limits }, [0, 0, 0], 10_000).kit
  expect rank(kit, week, limits) == best_rank(week, limits)
}

test "with room for one job a week, the kit is within 2% of the cheapest, however near the values" {
  (spread, has_gas, has_van) = (each(100, 1000, 20_000), each(false, true), each(false, true))
  var rng = random.new(u64(each(0..3)))
  choices = List.filled_by(52, _ => {
    List.filled_by(3, _ => new_part("part", 1, Money.units(1000 + rng.below(spread))))
  })

  // The gas allows one job in each week, and the weight limit any 52.
  values = choices.map(week => week.map(part => part.value.units).sorted())
  least = if has_gas {
    gas().value.units + values.sum(week => week[0])
  } else {
    values.flat_map(week => week).sorted()[..52].sum()
  }

  records = one_off_jobs(if has_gas { [gas()] } else { [] }, choices)
  limits = Limits { weight: if has_gas { 1000 } else { 52 }, value: 1_000_000 }
  empty = kits.safety_kit(records.parts)
  goal = Goal { limits, refit: if has_van { Refit { stock: empty } } else { none } }
  kit = improve(records, goal, empty, 300_000).kit
  (missed, cents, _) = rank(kit, records, limits)
  expect missed == 2 * 52 and 100 * cents <= 102 * least
}

test "however few the tries, the kit is no worse than the start, and has no unit to spare" (
  small: SmallDepot,
  extra: [Few; 4],
  tries: u8,
) {
  records = small.records()
  start = kits.cut_to_max_stock(
    records.parts,
    List.filled_by(4, part => records.parts[part].required + extra[part]),
  )

  // The limits leave just the depot's spare room beyond the starting kit.
  load = kits.inspect(records.parts, start, Limits { weight: 1000, value: 1000 })
  limits = Limits {
    weight: Kilograms.units(load.weight.units + small.spare_grams),
    value: Money.units(load.value.units + small.spare_cents),
  }

  kit = improve(records, Goal { limits }, start, tries).kit
  expect rank(kit, records, limits) <= rank(start, records, limits)
  for at, part in records.parts {
    if kit[at] == part.required { continue }
    var smaller = copy kit
    smaller[at] -= 1
    expect replay(smaller, records.weeks) != replay(kit, records.weeks)
  }
}
