// Leaves aboard as much of a real van's stock as it can, around the parts that the jobs need.
import ./kits { Kit, Limits, Refit }
import ./records { Records }
import ./van { Score, Van }

// More jobs come first, then less spend, fewer units loaded and unloaded, less value and less
// weight.
pub fn rank(score: Score) -> (Int, Int, i128, Int, Int) {
  (-score.completed, score.spent, score.moved, score.cents, score.grams)
}

// `start` has to be within the limits. The result ranks no worse, and one more unit of the van's
// stock would break a limit or lose jobs.
pub fn keep_most(records: Records, limits: Limits, refit: Refit, start: Kit) -> Kit {
  var van = Van.keeping(records, start, refit.stock)
  put_back(edit van, records, limits, List.filled_by(start.size, part => Size(part)))
  van.kit()
}

// Puts back all that fits and loses no jobs, going through the parts in this order.
fn put_back(edit van: Van, records: Records, limits: Limits, order: [Size]) {
  loop {
    at_start = van.score
    for part in order {
      var units = units_that_fit(van, records, limits, part)
      while units > 0 {
        before = van.score
        van.add_units(part, units)
        if rank(van.score) < rank(before) {
          van.keep()
          units = min(units, units_that_fit(van, records, limits, part))
        } else {
          van.undo()
          units /= 2
        }
      }
    }

    // A unit that would have lost jobs may be harmless beside one that was put back later.
    if van.score == at_start { return }
  }
}

// How many of the part's unloaded units there's room for.
fn units_that_fit(van: Van, records: Records, limits: Limits, part: Size) -> Int {
  grams = records.parts[part].weight.units
  cents = records.parts[part].value.units
  var units = van.unloaded(part)
  if grams > 0 {
    units = min(units, (limits.weight.units - van.score.grams) / grams)
  }

  if cents > 0 {
    units = min(units, (limits.value.units - van.score.cents) / cents)
  }

  units
}
