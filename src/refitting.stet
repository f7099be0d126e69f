// Looks for the best kit to change a real van's stock into. The search chooses the parts that the
// jobs will use, and then as much as possible of the rest is left aboard.
import ./big_repairs
import ./keeping
import ./kits { Kit, Limits, Refit }
import ./records { Count, Records }
import ./search { Found }
import ./van { Van }

// A try here can take far longer than one without a van, as when a small budget leaves every week
// short. So on average it may only do this share of the work that one of those did. There are up to
// 2.1 times as many, and the whole run may take about three times as long.
const pace_percent = 60

// Beside the rest of a run, this much work for each try takes next to no time.
const least_pace = 60

// `fresh` is what was found without regard to the van. The safety items have to be within all the
// limits. The same arguments always give the same kit.
pub fn improve(records: Records, limits: Limits, real: Refit, fresh: Found, tries: Count) -> Kit {
  // Every kit unloads the units that are over a max_stock, so they don't affect which is best.
  refit = Refit { ..real, stock: kits.cut_to_max_stock(records.parts, real.stock) }
  pace = max(fresh.work / max(tries, 1) * pace_percent / 100, least_pace)
  possible = big_repairs.jobs_that_fit(records, limits, refit)
  start = best_start(possible, limits, refit, fresh.kit)
  found = search.improve(possible, limits, start, tries, refit, pace).kit
  best = best_of([start, found], possible, refit)
  keeping.keep_most(possible, limits, refit, best, tries / 2, pace)
}

// The best kit that's at hand, and within all three limits.
fn best_start(records: Records, limits: Limits, refit: Refit, fresh: Kit) -> Kit {
  safety = kits.safety_kit(records.parts)
  made_safe: Kit = List.filled_by(safety.size, part => max(refit.stock[part], safety[part]))
  allowed = [made_safe, Van(records, made_safe).kit(), fresh, safety]
    .filter(kit => kits.faults(records.parts, kit, limits).is_empty())
    .filter(kit => refit.can_afford(records.parts, kit))
  best_of(allowed, records, refit)
}

fn best_of(choices: [Kit], records: Records, refit: Refit) -> Kit {
  vans = choices.map(kit => Van.keeping(records, kit, refit.stock))
  best = vans.min_by(van => keeping.rank(van.score)) else panic("the safety items fit")
  best.kit()
}
