// How a search judges a kit: by the limits and the order of preference, or by prices that let it
// trade jobs against the room that they take.
import ./draft { Draft, Score }
import ./kits { Kit, Limits, Refit }
import ./records { Part, Records }

// How far past a limit a search may go. Without this, a common repair that can't fit would drive
// the price up until nothing else was worth carrying.
const overload_percent = 10

// Over one round, a price can change by a factor of e to this power.
const price_travel = 100.0

// `refit` is the real van that the kit is for, if there is one.
pub data Goal { limits: Limits, refit: Refit? = none }

// What's aboard before any change, which is nothing if there's no real van.
pub fn Goal.held(self, parts: [Part]) -> Kit { @refit?.stock else List.filled(parts.size, 0) }

// Every kit unloads the units that are over a max_stock, so they don't affect which is best.
pub fn Goal.without_excess_stock(self, parts: [Part]) -> Goal {
  refit = @refit.map(van => Refit { ..van, stock: kits.cut_to_max_stock(parts, van.stock) })
  Goal { ..self, refit }
}

pub fn Goal.draft(self, records: Records, kit: Kit) -> Draft { Draft(records, kit, @refit?.stock) }

pub fn Goal.keeping_draft(self, records: Records, kit: Kit) -> Draft {
  Draft.keeping(records, kit, @held(records.parts))
}

fn Goal.max_spend(self) -> Int? { @refit?.max_spend?.units }

pub fn Goal.allows(self, score: Score, extra_percent: Int = 0) -> Bool {
  is_within(score.grams, @limits.weight.units, extra_percent)
    and is_within(score.cents, @limits.value.units, extra_percent)
    and (@max_spend() is not some(most) or is_within(score.spent, most, extra_percent))
}

pub fn Goal.nearly_allows(self, score: Score) -> Bool { @allows(score, overload_percent) }

// Judges every unit of the kit, where a score leaves out those that no job uses.
pub fn Goal.allows_kit(self, parts: [Part], kit: Kit) -> Bool {
  load = kits.weigh(parts, kit)
  spend = kits.spend(parts, @held(parts), kit)
  @allows(Score { grams: load.weight.units, cents: load.value.units, spent: spend.units })
}

fn is_within(amount: Int, limit: Int, extra_percent: Int) -> Bool {
  i128(amount) * 100 <= i128(limit) * (100 + extra_percent)
}

// The order of preference, in which a better kit ranks lower. More jobs come first, then less
// spend, fewer units loaded and unloaded, less value and less weight.
pub fn rank(score: Score) -> (Int, Int, i128, Int, Int) {
  (-score.completed, score.spent, score.moved, score.cents, score.grams)
}

// The same order without the units moved, for choosing the parts that the jobs will use. Those kits
// leave out the rest of a real van's stock until keeping.stet puts it back, so their count of units
// moved isn't the final one. With no real van, that count plays no part, and the spend is the
// value.
pub fn is_better(a: Score, b: Score) -> Bool {
  rank(Score { ..a, moved: 0 }) < rank(Score { ..b, moved: 0 })
}

// What one gram or one cent costs, in jobs.
type Price { limit: Int, per_unit: F64, lowest: F64, highest: F64, step: F64 }

// At the lowest price a whole vanload costs next to nothing, and at the highest one unit costs
// more than all the jobs.
fn Price.new(limit: Int, jobs: Int, tries: Int) -> Price {
  vanload = F64(limit) + 1.0
  Price {
    limit,
    per_unit: F64(jobs) / 10.0 / vanload,
    lowest: 0.01 / vanload,
    highest: F64(jobs) + 1.0,
    step: 1.0 + price_travel / (F64(tries) + price_travel),
  }
}

fn Price.adjust(edit self, load: Int) {
  changed = if load > @limit { @per_unit * @step } else { @per_unit / @step }
  @per_unit = changed.clamp(@lowest, @highest)
}

// What it costs to add to a load, if the price holds at the limit and the whole load's cost grows
// as this power of it.
fn Price.curved_cost(self, load: Int, added: Int, power: i32) -> F64 {
  vanload = max(F64(@limit), 1.0)
  (before, after) = (F64(load) / vanload, (F64(load) + F64(added)) / vanload)
  @per_unit * vanload * (after.powi(power) - before.powi(power)) / F64(power)
}

pub type Prices { weight: Price, value: Price, spend: Price?, jobs: Int, tries: Int }

// They're to be adjusted once for each of the tries.
pub fn Prices.new(goal: Goal, jobs: Int, tries: Int) -> Prices {
  Prices {
    weight: Price(goal.limits.weight.units, jobs, tries),
    value: Price(goal.limits.value.units, jobs, tries),
    spend: goal.max_spend().map(most => Price(most, jobs, tries)),
    jobs,
    tries,
  }
}

// From now on, the price of spending rises until less than this is spent.
pub fn Prices.aim_to_spend_under(edit self, cents: Int) {
  price = @spend else Price(cents, @jobs, @tries)
  @spend = Price { ..price, limit: cents - 1 }
}

// The jobs that a change wins, less the price of what it adds.
pub fn Prices.gain(self, change: Score) -> F64 {
  F64(change.completed)
    - @weight.per_unit * F64(change.grams)
    - @value.per_unit * F64(change.cents)
    - (@spend?.per_unit else 0.0) * F64(change.spent)
}

// The same, but room is cheaper under a limit and dearer over it, which draws the kit to its
// limits. A higher power draws it harder.
pub fn Prices.curved_gain(self, before: Score, change: Score, power: i32) -> F64 {
  F64(change.completed)
    - @weight.curved_cost(before.grams, change.grams, power)
    - @value.curved_cost(before.cents, change.cents, power)
    - (@spend?.curved_cost(before.spent, change.spent, power) else 0.0)
}

pub fn Prices.adjust(edit self, score: Score) {
  @weight.adjust(score.grams)
  @value.adjust(score.cents)
  if edit @spend is some(price) { price.adjust(score.spent) }
}
