// Looks for the best kit to change a real van's stock into. The search chooses the parts that the
// jobs will use, and then as much as possible of the rest is left aboard.
import ./big_repairs
import ./draft { Draft }
import ./judging { Goal }
import ./keeping
import ./kits { Kit }
import ./records { Count, Records }
import ./search

// A try here can take far longer than one without a van, as when a small budget leaves every week
// short. So on average it may only do this share of the work that one of those did. There are up to
// 2.1 times as many, and the whole run may take about three times as long.
const pace_percent = 60

// Beside the rest of a run, this much work for each try takes next to no time.
const least_pace = 60

// `fresh` is the kit that was found without regard to the van, and `tries` and `work` are those of
// the search that found it. The safety items have to be within all the limits. The same arguments
// always give the same kit.
pub fn improve(records: Records, given: Goal, fresh: Kit, tries: Count, work: Int) -> Kit {
  goal = given.without_excess_stock(records.parts)
  pace = max(work / max(tries, 1) * pace_percent / 100, least_pace)
  possible = big_repairs.jobs_that_fit(records, goal)
  start = best_start(possible, goal, fresh)
  found = search.improve(possible, goal, start, tries, pace).kit
  best = best_of([start, found], possible, goal)
  keeping.keep_most(possible, goal, best, tries / 2, pace)
}

// The best kit that's at hand, and within all three limits.
fn best_start(records: Records, goal: Goal, fresh: Kit) -> Kit {
  safety = kits.safety_kit(records.parts)
  held = goal.held(records.parts)
  made_safe: Kit = List.filled_by(safety.size, part => max(held[part], safety[part]))
  at_hand = [made_safe, Draft(records, made_safe).kit(), fresh, safety]
  best_of(at_hand.filter(kit => goal.allows_kit(records.parts, kit)), records, goal)
}

fn best_of(choices: [Kit], records: Records, goal: Goal) -> Kit {
  drafts = choices.map(kit => goal.keeping_draft(records, kit))
  best = drafts.min_by(draft => judging.rank(draft.score)) else panic("the safety items fit")
  best.kit()
}
