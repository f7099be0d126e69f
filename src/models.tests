// Slow, plain ways to judge a kit, which the searches are checked against. They share nothing with
// judging.stet or draft.stet.
import ./kits { Kit, Limits }
import ./records { Records }
import ./replay { replay }

pub fn completed(kit: Kit, records: Records) -> Int {
  replay(kit, records.weeks).count(is_done => is_done)
}

// The jobs missed, the cents and the grams, so a better kit has a lower rank. This fails if the van
// may not carry the kit.
pub fn rank(kit: Kit, records: Records, limits: Limits) -> (Int, Int, Int) {
  load = kits.inspect(records.parts, kit, limits)
  (records.jobs().size - completed(kit, records), load.value.units, load.weight.units)
}

pub fn best_rank(records: Records, limits: Limits) -> (Int, Int, Int)? {
  all = every_kit(records, kits.safety_kit(records.parts))
  all.filter_map(kit => some(rank(kit, records, limits)) catch _ { none }).min()
}

// Every kit that has the safety items, up to as many of each part as any week asks for or `stock`
// has.
pub fn every_kit(records: Records, stock: Kit) -> List<Kit> {
  var all: List<Kit> = [[]]
  for at, part in records.parts {
    var most = max(part.required, stock[at])
    for week in records.weeks {
      most = max(most, week.jobs.sum(job => job.needs.get(at) else 0))
    }

    var longer = List<Kit>()
    for kit in all {
      for count in part.required..=most { longer.push(kit + [count]) }
    }

    all = longer
  }

  all
}
