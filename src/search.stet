// Looks for the kit that completes the most jobs, by simulated annealing over bundles of parts.
//
// Weight and value each have a price, in jobs, which rises while the kit is over that limit and
// falls while it's under. So the search can add a good bundle first and make room for it afterward.
// It remembers the best kit that was within both limits.
//
// A price misjudges a bundle that takes up much of the van, and once such a bundle is out there's
// no room to put it back. So the search is run again with the best of the big repairs required.
//
// For a real van with a spend limit, the spend has a price too, and a repair may be big for that.
//
// Last, the best kit is polished, by changes that one bundle at a time can't make.
import random
import ./big_repairs
import ./judging { Goal, Prices, is_better }
import ./kits { Kit }
import ./moves
import ./polishing
import ./records { Count, Records }

// A temperature is about how many jobs a try may lose and still be kept.
const warm = 0.5
const cold = 0.05

// The share of the tries that's spent again on big repairs, and the share that one's trial takes
// out of that.
const big_repair_percent = 60
const trial_percent = 3

// `work` is a measure of the time that the tries took, which is the same on every run. Polishing
// adds a fixed share to it.
pub data Found { kit: Kit, work: Int }

// `pace` is the most work that the tries may take on average.
type Search { goal: Goal, pace: Int?, work: Int = 0 }

// `start` has to be a kit that the van may carry. The same arguments always give the same kit.
pub fn improve(records: Records, goal: Goal, start: Kit, tries: Count, pace: Int? = none) -> Found {
  var search = Search { goal, pace }
  var best = goal.draft(records, heat_and_cool(records, edit search, start, tries))
  for kit in with_big_repairs(records, edit search, tries) {
    draft = goal.draft(records, kit)
    if is_better(draft.score, best.score) { best = draft }
  }

  kit = polishing.polish(records, goal, best.kit(), tries, search.work)
  Found { kit, work: search.work }
}

// Gives each common, big repair a short trial, and the rest of the tries to the one that did best.
// Returns the kit from each of those searches.
fn with_big_repairs(records: Records, edit search: Search, tries: Count) -> List<Kit> {
  percent = tries / 100
  if percent == 0 { return [] }

  options = big_repairs.options(records, search.goal)
  trials = options.map(option => fill(option, edit search, trial_percent * percent))
  best = trials.find_max_by(kit => search.goal.draft(records, kit).score.completed) else return []
  rest = (big_repair_percent - trials.size * trial_percent) * percent
  trials + [fill(options[best], edit search, rest)]
}

// Fills the room that the required parts leave. Annealing seldom ends on the very best of many like
// bundles, so the last tries go to swaps.
fn fill(records: Records, edit search: Search, tries: Int) -> Kit {
  swaps = tries / 8
  annealed = heat_and_cool(records, edit search, kits.safety_kit(records.parts), tries - swaps)
  swap_bundles(records, edit search, annealed, swaps)
}

// Adds a missed job's bundle, removes another if the kit is then over a limit, and keeps only what
// makes the kit better. There has to be a job.
fn swap_bundles(records: Records, edit search: Search, start: Kit, tries: Int) -> Kit {
  jobs = records.job_count()
  var draft = search.goal.draft(records, start), rng = random.new(1)
  var spare = draft.spare_parts()
  for done in 0..tries {
    if draft.is_behind(done, search.pace) { continue }

    before = draft.score
    job = rng.below(jobs)
    if draft.completes(job) { continue }

    draft.add_bundle(job)
    if not search.goal.allows(draft.score) and rng.choice(spare) is some(part) {
      if draft.can_spare(part) { draft.remove_bundle(part) }
    }

    if search.goal.allows(draft.score) and is_better(draft.score, before) {
      draft.keep()
      spare = draft.spare_parts()
    } else {
      draft.undo()
    }
  }

  search.work += draft.work
  draft.kit()
}

fn heat_and_cool(records: Records, edit search: Search, start: Kit, tries: Int) -> Kit {
  // No round's work is thrown away: each starts from the last one's kit, and the last gives the
  // answer.
  claim before anneal(_, _, from, _, _, _) {
    anneal never called or (last anneal returned kit and from == kit)
  }

  claim last anneal returned kit and result == kit

  // One bundle can win a job in every week, so it takes a hot round to trade the big ones.
  hot = warm + F64(records.weeks.size) / 4.0
  rough = anneal(records, edit search, start, tries / 3, hot, warm)
  anneal(records, edit search, rough, tries - tries / 3, warm, cold)
}

fn anneal(
  records: Records,
  edit search: Search,
  start: Kit,
  tries: Int,
  first_temperature: F64,
  last_temperature: F64,
) -> Kit {
  jobs = records.job_count()
  var draft = search.goal.draft(records, start), rng = random.new(1)
  var best = draft.kit(), best_score = draft.score
  var prices = Prices(search.goal, jobs, tries)
  if jobs == 0 { return best }

  for done in 0..tries {
    if not draft.is_behind(done, search.pace) {
      before = draft.score
      if moves.draw(draft, rng.below(jobs), edit rng) is some(move) { move.make(edit draft) }
      after = draft.score
      if search.goal.allows(after) and is_better(after, best_score) {
        best = draft.kit()
        best_score = after
      }

      gain = prices.gain(after.since(before))
      progress = F64(done) / F64(tries)
      temperature = first_temperature * (last_temperature / first_temperature).pow(progress)
      is_kept = search.goal.nearly_allows(after) and rng.float() < (gain / temperature).exp()
      if is_kept { draft.keep() } else { draft.undo() }
    }

    prices.adjust(draft.score)
  }

  search.work += draft.work
  best
}
