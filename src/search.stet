// Looks for the kit that completes the most jobs, by simulated annealing over bundles of parts.
//
// Weight and value each have a price, in jobs, which rises while the van is over that limit and
// falls while it's under. So the search can add a good bundle first and make room for it afterward.
// It remembers the best kit that was within both limits.
//
// A price misjudges a bundle that takes up much of the van, and once such a bundle is out there's
// no room to put it back. So the search is run again with the best of the big repairs required.
//
// For a real van with a spend limit, the spend has a price too, and a repair may be big for that.
import random
import ./big_repairs
import ./kits { Kit, Limits, Refit }
import ./records { Count, Job, Records }
import ./van { Score, Van }

// A temperature is about how many jobs a try may lose and still be kept.
const warm = 0.5
const cold = 0.05

// How far past a limit the search may go. Without this, a common repair that can't fit would drive
// the price up until nothing else was worth carrying.
const overload_percent = 10

// Over one round, a price can change by a factor of e to this power.
const price_travel = 100.0

// The share of the tries that's spent again on big repairs, and the share that one's trial takes
// out of that.
const big_repair_percent = 60
const trial_percent = 3

// What one gram or one cent costs, in jobs.
type Price { limit: Int, per_unit: F64, lowest: F64, highest: F64, step: F64 }

// At the lowest price a whole vanload costs next to nothing, and at the highest one unit costs
// more than all the jobs.
fn Price.new(limit: Int, jobs: Int, tries: Int) -> Price {
  vanload = F64(limit) + 1.0
  Price {
    limit,
    per_unit: F64(jobs) / 10.0 / vanload,
    lowest: 0.01 / vanload,
    highest: F64(jobs) + 1.0,
    step: 1.0 + price_travel / (F64(tries) + price_travel),
  }
}

fn Price.adjust(edit self, load: Int) {
  changed = if load > @limit { @per_unit * @step } else { @per_unit / @step }
  @per_unit = changed.clamp(@lowest, @highest)
}

// `work` is a measure of the time that the search took, which is the same on every run.
pub data Found { kit: Kit, work: Int }

// `refit` is the real van that the kit is for, if there is one, and `pace` is the most work that
// its tries may take on average.
type Search { limits: Limits, refit: Refit?, pace: Int?, work: Int = 0 }

fn Search.van(self, records: Records, kit: Kit) -> Van { Van(records, kit, @refit?.stock) }

fn Search.max_spend(self) -> Int? { @refit?.max_spend?.units }

fn Search.allows(self, score: Score, extra_percent: Int = 0) -> Bool {
  is_within(score.grams, @limits.weight.units, extra_percent)
    and is_within(score.cents, @limits.value.units, extra_percent)
    and (@max_spend() is not some(most) or is_within(score.spent, most, extra_percent))
}

fn is_within(amount: Int, limit: Int, extra_percent: Int) -> Bool {
  i128(amount) * 100 <= i128(limit) * (100 + extra_percent)
}

// More jobs come first, then less spend, less value and less weight. With no real van, the spend is
// just the value.
fn is_better(a: Score, b: Score) -> Bool {
  (-a.completed, a.spent, a.cents, a.grams) < (-b.completed, b.spent, b.cents, b.grams)
}

// `start` has to be a kit that the van may carry. The same arguments always give the same kit.
pub fn improve(
  records: Records,
  limits: Limits,
  start: Kit,
  tries: Count,
  refit: Refit? = none,
  pace: Int? = none,
) -> Found {
  var search = Search { limits, refit, pace }
  var best = search.van(records, heat_and_cool(records, edit search, start, tries))
  for kit in with_big_repairs(records, edit search, tries) {
    van = search.van(records, kit)
    if is_better(van.score, best.score) { best = van }
  }

  Found { kit: best.kit(), work: search.work }
}

// Gives each common, big repair a short trial, and the rest of the tries to the one that did best.
// Returns the kit from each of those searches.
fn with_big_repairs(records: Records, edit search: Search, tries: Count) -> List<Kit> {
  percent = tries / 100
  if percent == 0 { return [] }

  options = big_repairs.options(records, search.limits, search.refit)
  trials = options.map(option => fill(option, edit search, trial_percent * percent))
  best = trials.find_max_by(kit => search.van(records, kit).score.completed) else return []
  rest = (big_repair_percent - trials.size * trial_percent) * percent
  trials + [fill(options[best], edit search, rest)]
}

// Fills the room that the required parts leave. Annealing seldom ends on the very best of many like
// bundles, so the last tries go to swaps.
fn fill(records: Records, edit search: Search, tries: Int) -> Kit {
  swaps = tries / 8
  annealed = heat_and_cool(records, edit search, kits.safety_kit(records.parts), tries - swaps)
  swap_bundles(records, edit search, annealed, swaps)
}

// Adds a missed job's bundle, removes another if the van is then over a limit, and keeps only what
// makes the kit better. There has to be a job.
fn swap_bundles(records: Records, edit search: Search, start: Kit, tries: Int) -> Kit {
  jobs = records.weeks.sum(week => week.jobs.size)
  var van = search.van(records, start), rng = random.new(1)
  var spare = van.spare_parts()
  for done in 0..tries {
    if van.is_behind(done, search.pace) { continue }

    before = van.score
    job = rng.below(jobs)
    if van.completes(job) { continue }

    van.add_bundle(job)
    if not search.allows(van.score) and rng.choice(spare) is some(part) {
      if van.can_spare(part) { van.remove_bundle(part) }
    }

    if search.allows(van.score) and is_better(van.score, before) {
      van.keep()
      spare = van.spare_parts()
    } else {
      van.undo()
    }
  }

  search.work += van.work
  van.kit()
}

fn heat_and_cool(records: Records, edit search: Search, start: Kit, tries: Int) -> Kit {
  // No round's work is thrown away: each starts from the last one's kit, and the last gives the
  // answer.
  claim before anneal(_, _, from, _, _, _) {
    anneal never called or (last anneal returned kit and from == kit)
  }

  claim last anneal returned kit and result == kit

  // One bundle can win a job in every week, so it takes a hot round to trade the big ones.
  hot = warm + F64(records.weeks.size) / 4.0
  rough = anneal(records, edit search, start, tries / 3, hot, warm)
  anneal(records, edit search, rough, tries - tries / 3, warm, cold)
}

fn anneal(
  records: Records,
  edit search: Search,
  start: Kit,
  tries: Int,
  first_temperature: F64,
  last_temperature: F64,
) -> Kit {
  jobs = records.jobs()
  var van = search.van(records, start), rng = random.new(1)
  var best = van.kit(), best_score = van.score
  var weight = Price(search.limits.weight.units, jobs.size, tries)
  var value = Price(search.limits.value.units, jobs.size, tries)
  var spend = search.max_spend().map(most => Price(most, jobs.size, tries))
  if jobs.is_empty() { return best }

  for done in 0..tries {
    if not van.is_behind(done, search.pace) {
      before = van.score
      change_a_bundle(edit van, jobs, edit rng)
      after = van.score
      if search.allows(after) and is_better(after, best_score) {
        best = van.kit()
        best_score = after
      }

      gain = F64(after.completed - before.completed)
        - weight.per_unit * F64(after.grams - before.grams)
        - value.per_unit * F64(after.cents - before.cents)
        - (spend?.per_unit else 0.0) * F64(after.spent - before.spent)
      progress = F64(done) / F64(tries)
      temperature = first_temperature * (last_temperature / first_temperature).pow(progress)
      is_kept = search.allows(after, overload_percent) and rng.float() < (gain / temperature).exp()
      if is_kept { van.keep() } else { van.undo() }
    }

    weight.adjust(van.score.grams)
    value.adjust(van.score.cents)
    if edit spend is some(price) { price.adjust(van.score.spent) }
  }

  search.work += van.work
  best
}

// Picks a job. If it's missed, adds its bundle, and otherwise removes that of one of its parts.
fn change_a_bundle(edit van: Van, jobs: [Job], edit rng: random.Rng) {
  job = rng.below(jobs.size)
  if not van.completes(job) { return van.add_bundle(job) }

  part = rng.choice(jobs[job].needs.keys()) else return
  if van.can_spare(part) { van.remove_bundle(part) }
}
