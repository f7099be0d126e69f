// Looks for the best kit to change a real van's stock into.
import ./keeping
import ./kits { Kit, Limits, Refit }
import ./records { Records }

// `fresh` is the kit that was chosen without regard to the van.
pub fn improve(records: Records, limits: Limits, refit: Refit, fresh: Kit) -> Kit {
  start = if refit.can_afford(records.parts, fresh) {
    fresh
  } else {
    kits.safety_kit(records.parts)
  }

  keeping.keep_most(records, limits, refit, start)
}
