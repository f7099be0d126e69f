// Looks for the best kit to change a real van's stock into.
import ./big_repairs
import ./keeping
import ./kits { Kit, Limits, Refit }
import ./records { Count, Records }
import ./search
import ./van { Van }

// `fresh` is the kit that was chosen without regard to the van. The safety items have to be within
// all three limits. The same arguments always give the same kit.
pub fn improve(records: Records, limits: Limits, refit: Refit, fresh: Kit, tries: Count) -> Kit {
  possible = big_repairs.jobs_that_fit(records, limits, refit)
  start = best_start(possible, limits, refit, fresh)
  found = search.improve(possible, limits, start, tries, refit)
  keeping.keep_most(possible, limits, refit, best_of([start, found], possible, refit), tries / 2)
}

// The best kit that's at hand, and within all three limits.
fn best_start(records: Records, limits: Limits, refit: Refit, fresh: Kit) -> Kit {
  safety = kits.safety_kit(records.parts)
  made_safe: Kit = List.filled_by(safety.size, part => max(refit.stock[part], safety[part]))
  allowed = [made_safe, Van(records, made_safe).kit(), fresh, safety]
    .filter(kit => kits.faults(records.parts, kit, limits).is_empty())
    .filter(kit => refit.can_afford(records.parts, kit))
  best_of(allowed, records, refit)
}

fn best_of(choices: [Kit], records: Records, refit: Refit) -> Kit {
  vans = choices.map(kit => Van.keeping(records, kit, refit.stock))
  best = vans.min_by(van => keeping.rank(van.score)) else panic("the safety items fit")
  best.kit()
}
