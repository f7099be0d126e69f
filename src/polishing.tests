import ./comparison
import ./kits { Limits, Refit }
import ./models { best_rank, completed, rank }
import ./records { Job, Kilograms, Money, Part, Week, Weight }
import ./samples { SmallDepot, SmallVan, new_part, stock_list }
import ./search

test "the kit keeps to every limit, is no worse than the start, and is the same each time" (
  small: SmallDepot,
  van: SmallVan?,
  work: u16,
) {
  records = small.records()
  start = kits.safety_kit(records.parts)
  goal = small.goal(van?.refit(records.parts)).without_excess_stock(records.parts)
  kit = polish(records, goal, start, 2000, 10 * Int(work))
  expect kits.inspect(records.parts, kit, goal.limits) succeeds
  expect goal.refit?.can_afford(records.parts, kit) else true
  expect not is_better(goal.draft(records, start).score, goal.draft(records, kit).score)
  expect polish(records, goal, start, 2000, 10 * Int(work)) == kit
}

// The depots from here on go through the whole search, which needs the polishing to get them right.

// A year of the same jobs each week, where B stands for the big repair and S for the small one.
fn service_round(parts: [Part], order: Str, big: Str, small: Str) -> Records {
  week = order.char_list().map(kind => if kind == 'B' { big } else { small }).join(" ")
  Records { parts, weeks: samples.weeks(List.filled(52, week).join("|")) }
}

test "less than a max_stock is carried, if one big job would take it all from three small ones" {
  set_time_limit(120s)
  parts = [Part { ..new_part("OIL", 1, 10), max_stock: 4 }, new_part("SEAL", 1, 10)]
  records = service_round(parts, "BBBSBBSS", "aaaab", "abbbb")
  expect stock_list(records, Limits { weight: 100, value: 1000 }) == ["3 x OIL", "12 x SEAL"]
}

test "more weight doesn't let one big job take the place of two small ones" {
  set_time_limit(120s)
  parts = [new_part("OIL", 5, 10), new_part("FILTER", 0.5, 100), new_part("HOSE", 2, 20)]
  records = service_round(parts, "BSBBBSSB", "aaaab", "accb")
  expect stock_list(records, Limits {
    weight: Kilograms.units(1000 * each(29, 32, 35)),
    value: 1000,
  }) == ["3 x OIL", "3 x FILTER", "6 x HOSE"]
}

// One week of a service round, with two or three repairs that all need the first of three parts. It
// runs out because of its max_stock or the weight limit.
fn draw_round(seed: Int) -> (Records, Limits) {
  var rng = random.new(u64(seed))
  var parts = List.filled_by(3, _ => {
    new_part("part", Kilograms.units(1 + rng.below(5)), Money.units(1 + rng.below(100)))
  })

  repairs = List.filled_by(2 + rng.below(2), _ => {
    "a".repeat(1 + rng.below(4)) + "b".repeat(rng.below(5)) + "c".repeat(rng.below(3))
  })

  week = List.filled_by(8, _ => repairs[rng.below(repairs.size)]).join(" ")
  has_max_stock = rng.below(2) == 0
  if has_max_stock { parts[0].max_stock = 2 + rng.below(7) }

  weight = Kilograms.units(if has_max_stock { 1000 } else { 10 + rng.below(60) })
  (Records { parts, weeks: samples.weeks(week) }, Limits { weight, value: 1000 })
}

// Every week goes the same way, so the best kit for one of them is the best for the year.
test "for a year of the same jobs each week, it finds as good a kit as trying every one" {
  set_time_limit(120s)
  (week, limits) = draw_round(each(0..200))
  year = Records { ..week, weeks: List.filled(52, week.weeks[0]) }
  kit = search.improve(year, Goal { limits }, [0, 0, 0], 10_000).kit
  expect rank(kit, week, limits) == best_rank(week, limits)
}

// Each week has a job for each of its `choices`, which needs that part and one of each in `shared`.
fn one_off_jobs(shared: [Part], choices: [List<Part>]) -> Records {
  var records = Records { parts: shared, weeks: [] }
  blank = samples.weeks("a")[0].jobs[0]
  for week in choices {
    var jobs = List<Job>()
    for part in week {
      var job = Job { ..blank, needs: Map() }
      for at in 0..shared.size { job.needs[at] = 1 }
      job.needs[records.parts.size] = 1
      records.parts.push(part)
      jobs.push(job)
    }

    records.weeks.push(Week { jobs })
  }

  records
}

fn dear_then_cheap(weight: Weight) -> List<List<Part>> {
  List.filled_by(52, at => [new_part("DEAR{at}", weight, 200), new_part("CHEAP{at}", weight, 10)])
}

fn cheap_parts() -> List<Text> { List.filled_by(52, at => "1 x CHEAP{at}") }

fn gas() -> Part { Part { ..new_part("GAS", 4.5, 30), max_stock: 1 } }

test "with room for half of the jobs, the cheap half is chosen" {
  records = one_off_jobs([], dear_then_cheap(1))
  expect stock_list(records, Limits { weight: 52, value: 20_000 }) == cheap_parts()
}

test "with a max_stock for half of the jobs, the cheap half is chosen, and bought for a van" {
  records = one_off_jobs([gas()], dear_then_cheap(0.5))
  limits = Limits { weight: 200, value: 20_000 }
  expect stock_list(records, limits) == ["1 x GAS"] + cheap_parts()

  empty = Refit { stock: kits.safety_kit(records.parts) }
  chosen = comparison.compare_with_van(records, limits, empty, 300_000).chosen
  expect completed(chosen.kit, records) == 52 and chosen.load.value == 550
}

test "with room for one job a week, the kit is within 2% of the cheapest, however near the values" {
  (spread, has_gas, has_van) = (each(100, 1000, 20_000), each(false, true), each(false, true))
  var rng = random.new(u64(each(0..3)))
  choices = List.filled_by(52, _ => {
    List.filled_by(3, _ => new_part("part", 1, Money.units(1000 + rng.below(spread))))
  })

  // The gas allows one job in each week, and the weight limit any 52.
  values = choices.map(week => week.map(part => part.value.units).sorted())
  least = if has_gas {
    gas().value.units + values.sum(week => week[0])
  } else {
    values.flat_map(week => week).sorted()[..52].sum()
  }

  records = one_off_jobs(if has_gas { [gas()] } else { [] }, choices)
  limits = Limits { weight: if has_gas { 1000 } else { 52 }, value: 1_000_000 }
  empty = kits.safety_kit(records.parts)
  goal = Goal { limits, refit: if has_van { Refit { stock: empty } } else { none } }
  kit = search.improve(records, goal, empty, 300_000).kit
  (missed, cents, _) = rank(kit, records, limits)
  expect missed == 2 * 52 and 100 * cents <= 102 * least
}
