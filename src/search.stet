// Looks for the kit that completes the most jobs, by simulated annealing over bundles of parts.
//
// Each try adds or removes one bundle. A limit isn't a wall but a price, in jobs, which rises while
// the van is over the limit and falls while it's under. So the search can add a good bundle first
// and make room for it afterward. It remembers the best kit that was within both limits.
import random
import ./kits { Kit, Limits }
import ./records { Count, Job, Records }
import ./van { Score, Van }

// The temperature is about how many jobs a try may lose and still be kept.
const first_temperature = 0.5
const last_temperature = 0.1

// How much a price changes after each try.
const price_step = 1.001

// What one gram or one cent costs, in jobs.
type Price { limit: Int, per_unit: F64, lowest: F64, highest: F64 }

// At the lowest price a whole vanload costs next to nothing, and at the highest one unit costs
// more than all the jobs.
fn Price.new(limit: Int, jobs: Int) -> Price {
  vanload = F64(limit) + 1.0
  Price { limit, per_unit: 1.0 / vanload, lowest: 0.01 / vanload, highest: F64(jobs) + 1.0 }
}

fn Price.adjust(edit self, load: Int) {
  changed = if load > @limit { @per_unit * price_step } else { @per_unit / price_step }
  @per_unit = changed.clamp(@lowest, @highest)
}

// More jobs come first, then less value, and then less weight.
fn is_better(a: Score, b: Score) -> Bool {
  (-a.completed, a.cents, a.grams) < (-b.completed, b.cents, b.grams)
}

// `start` has to be a kit that the van may carry. The same arguments always give the same kit.
pub fn improve(records: Records, limits: Limits, start: Kit, tries: Count) -> Kit {
  jobs = records.jobs()
  var van = Van(records, start), rng = random.new(1)
  var best = van.kit(), best_score = van.score
  var weight = Price(limits.weight.units, jobs.size), value = Price(limits.value.units, jobs.size)
  if jobs.is_empty() { return best }

  for done in 0..tries {
    before = van.score
    if not change_a_bundle(edit van, jobs, edit rng) { continue }

    after = van.score
    if after.grams <= weight.limit and after.cents <= value.limit and is_better(after, best_score) {
      best = van.kit()
      best_score = after
    }

    gain = F64(after.completed - before.completed)
      - weight.per_unit * F64(after.grams - before.grams)
      - value.per_unit * F64(after.cents - before.cents)
    temperature =
      first_temperature * (last_temperature / first_temperature).pow(F64(done) / F64(tries))
    if gain >= 0.0 or rng.float() < (gain / temperature).exp() { van.keep() } else { van.undo() }

    weight.adjust(van.score.grams)
    value.adjust(van.score.cents)
  }

  best
}

// Picks a job. If it's missed, adds its bundle, and otherwise removes one of its parts' bundles.
// Returns false if that leaves nothing to try.
fn change_a_bundle(edit van: Van, jobs: [Job], edit rng: random.Rng) -> Bool {
  job = rng.below(jobs.size)
  if not van.completes(job) {
    van.add_bundle(job)
    return true
  }

  part = rng.choice(jobs[job].needs.keys()) else return false
  if not van.can_spare(part) { return false }
  van.remove_bundle(part)
  true
}
