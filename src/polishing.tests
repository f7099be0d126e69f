import ./records { Money }
import ./samples { Few, SmallDepot }

test "the kit keeps to every limit, is no worse than the start, and is the same each time" (
  small: SmallDepot,
  held: [Few; 4]?,
  spare_spend: Few,
  work: u16,
) {
  records = small.records()
  start = kits.safety_kit(records.parts)
  refit = held.map(counts => {
    stock = kits.cut_to_max_stock(records.parts, List.filled_by(4, part => counts[part]))
    safety = kits.spend(records.parts, stock, start)
    kits.Refit { stock, max_spend: Money.units(safety.units + spare_spend) }
  })

  goal = small.goal(refit)
  kit = polish(records, goal, start, 2000, 10 * Int(work))
  expect kits.inspect(records.parts, kit, goal.limits) succeeds
  expect refit?.can_afford(records.parts, kit) else true
  expect not is_better(goal.draft(records, start).score, goal.draft(records, kit).score)
  expect polish(records, goal, start, 2000, 10 * Int(work)) == kit
}
