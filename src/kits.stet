// Which kits a van may carry.
import ./records { Count, Kilograms, Money, Part, Value, Weight }

// How many of each part are aboard after restocking, in the order of the list of parts.
pub type Kit = List<Count>

pub data Limits { weight: Weight, value: Value }

// A real van: what it holds after restocking, and the most that may be spent on changing that.
pub data Refit { stock: Kit, max_spend: Value? = none }

pub data Load { weight: Weight, value: Value }

spec fn grams_before(end: Int, parts: [Part], kit: [Count]) -> Int {
  range_list(0, end).sum(at => if 0 <= at < parts.size and at < kit.size {
    parts[at].weight.units * kit[at]
  } else {
    0
  })
}

spec fn cents_before(end: Int, parts: [Part], kit: [Count]) -> Int {
  range_list(0, end).sum(at => if 0 <= at < parts.size and at < kit.size {
    parts[at].value.units * kit[at]
  } else {
    0
  })
}

pub spec fn grams(parts: [Part], kit: [Count]) -> Int { grams_before(parts.size, parts, kit) }
pub spec fn cents(parts: [Part], kit: [Count]) -> Int { cents_before(parts.size, parts, kit) }

pub spec fn is_allowed(parts: [Part], kit: [Count], limits: Limits) -> Bool {
  is_allowed_ignoring_max_stock(parts, kit, limits) and keeps_to_max_stock(parts, kit)
}

pub spec fn keeps_to_max_stock(parts: [Part], kit: [Count]) -> Bool {
  kit.size == parts.size and every at, part in parts {
    if part.max_stock is some(most) { kit[at] <= most }
  }
}

pub spec fn is_allowed_ignoring_max_stock(parts: [Part], kit: [Count], limits: Limits) -> Bool {
  kit.size == parts.size
    and grams(parts, kit) <= limits.weight.units
    and cents(parts, kit) <= limits.value.units
    and every at in 0..parts.size { kit[at] >= parts[at].required }
}

// What can be wrong with a kit.
pub type Fault =
  | wrong_size
  | missing_safety_item
  | too_heavy
  | too_valuable
  | over_max_stock(code: Text)

pub fn Fault.message(self) -> Text {
  match self {
    :wrong_size => "doesn't match the list of parts"
    :missing_safety_item => "lacks a safety item"
    :too_heavy => "is over the weight limit"
    :too_valuable => "is over the value limit"
    :over_max_stock(code) => "is over the max_stock of {code}"
  }
}

// A real van's stock isn't refused, but gets a warning for each fault.
pub fn Fault.warning(self) -> Text {
  if self is :missing_safety_item { "is short of safety items" } else { @message() }
}

// Returns what the kit weighs and is worth, or the first reason that the van can't carry it.
pub fn inspect(parts: [Part], kit: [Count], limits: Limits) -> Load {
  claim succeeds == is_allowed(parts, kit, limits)
  claim if succeeds {
    result.weight.units == grams(parts, kit) and result.value.units == cents(parts, kit)
  }

  load = inspect_ignoring_max_stock(parts, kit, limits)
  if max_stock_faults(parts, kit).first() is some(fault) { fail fault }
  load
}

pub fn inspect_ignoring_max_stock(parts: [Part], kit: [Count], limits: Limits) -> Load {
  claim succeeds == is_allowed_ignoring_max_stock(parts, kit, limits)
  claim if succeeds {
    result.weight.units == grams(parts, kit) and result.value.units == cents(parts, kit)
  }

  if kit.size != parts.size { fail Fault.wrong_size }

  var weight = 0, value = 0
  for at, part in parts {
    invariant weight == grams_before(at, parts, kit) and weight <= limits.weight.units
    invariant value == cents_before(at, parts, kit) and value <= limits.value.units

    if kit[at] < part.required { fail Fault.missing_safety_item }

    // These are exact, however large the numbers are.
    new_weight = i128(weight) + i128(part.weight.units) * kit[at]
    new_value = i128(value) + i128(part.value.units) * kit[at]

    // The later parts only add to these, so a kit that's over a limit here is over it in the end.
    proof later_parts_only_add(parts, kit, at + 1)
    if new_weight > limits.weight.units { fail Fault.too_heavy }
    if new_value > limits.value.units { fail Fault.too_valuable }

    weight = Int(new_weight)
    value = Int(new_value)
  }

  Load { weight: Kilograms.units(weight), value: Money.units(value) }
}

proof fn later_parts_only_add(parts: [Part], kit: [Count], end: Int) {
  require 0 <= end <= parts.size
  claim grams(parts, kit) >= grams_before(end, parts, kit)
  claim cents(parts, kit) >= cents_before(end, parts, kit)
  decreases parts.size - end

  if end < parts.size { later_parts_only_add(parts, kit, end + 1) }
}

// What any kit weighs and is worth, even one that the van may not carry.
pub fn weigh(parts: [Part], kit: [Count]) -> Load {
  require kit.size == parts.size
  claim result.weight.units == grams(parts, kit) and result.value.units == cents(parts, kit)

  var weight = 0, value = 0
  for at, part in parts {
    weight += part.weight.units * kit[at]
    value += part.value.units * kit[at]
  }

  Load { weight: Kilograms.units(weight), value: Money.units(value) }
}

// All that's wrong with a real van's stock, in the order of its warnings.
pub fn faults(parts: [Part], stock: [Count], limits: Limits) -> List<Fault> {
  require stock.size == parts.size
  claim result.is_empty() == is_allowed(parts, stock, limits)
  claim result.has(:too_heavy) == (grams(parts, stock) > limits.weight.units)
  claim result.has(:too_valuable) == (cents(parts, stock) > limits.value.units)
  claim result.has(:missing_safety_item)
    == any at in 0..parts.size { stock[at] < parts[at].required }

  load = weigh(parts, stock)
  var found = List<Fault>()
  if load.weight > limits.weight { found.push(:too_heavy) }
  if load.value > limits.value { found.push(:too_valuable) }
  if surplus(safety_kit(parts), stock).any(units => units > 0) { found.push(:missing_safety_item) }
  found + max_stock_faults(parts, stock)
}

// There's one for each part of which the kit has more than its `max_stock`, in order.
fn max_stock_faults(parts: [Part], kit: [Count]) -> List<Fault> {
  require kit.size == parts.size
  claim result.is_empty() == keeps_to_max_stock(parts, kit)
  claim every fault in result { fault is :over_max_stock(_) }

  var found = List<Fault>()
  for at, part in parts {
    if not part.allows(kit[at]) { found.push(:over_max_stock(part.code)) }
  }

  found
}

// `cut` is `kit` without the units that are over a part's `max_stock`, and with all the others.
pub spec fn is_cut_of(cut: [Count], parts: [Part], kit: [Count]) -> Bool {
  kit.size == parts.size and cut.size == parts.size and every at, part in parts {
    cut[at] == if part.max_stock is some(most) and kit[at] > most { most } else { kit[at] }
  }
}

pub fn cut_to_max_stock(parts: [Part], kit: [Count]) -> Kit {
  require kit.size == parts.size
  claim is_cut_of(result, parts, kit)

  List.filled_by(kit.size, at => min(kit[at], parts[at].max_stock else kit[at]))
}

// The units that `kit` has and `other` lacks.
pub spec fn units_beyond(kit: [Count], other: [Count]) -> [Count] {
  claim result.size == kit.size

  range_list(0, kit.size).map(at => max((kit.get(at) else 0) - (other.get(at) else 0), 0))
}

pub fn surplus(kit: [Count], other: [Count]) -> Kit {
  require kit.size == other.size
  claim result == units_beyond(kit, other)

  List.filled_by(kit.size, at => max(kit[at] - other[at], 0))
}

// The value of all that's loaded to turn `stock` into `kit`. Unloading earns nothing back.
pub spec fn cents_spent(parts: [Part], stock: [Count], kit: [Count]) -> Int {
  cents(parts, units_beyond(kit, stock))
}

pub fn spend(parts: [Part], stock: [Count], kit: [Count]) -> Value {
  claim result.units == cents_spent(parts, stock, kit)

  weigh(parts, surplus(kit, stock)).value
}

pub spec fn is_affordable(parts: [Part], refit: Refit, kit: [Count]) -> Bool {
  most = refit.max_spend else return true
  cents_spent(parts, refit.stock, kit) <= most.units
}

pub fn Refit.can_afford(self, parts: [Part], kit: [Count]) -> Bool {
  claim result == is_affordable(parts, self, kit)

  most = @max_spend else return true
  spend(parts, @stock, kit) <= most
}

pub spec fn required_counts(parts: [Part]) -> [Count] { parts.map(part => part.required) }

pub fn safety_kit(parts: [Part]) -> Kit {
  claim result == required_counts(parts)

  parts.map(part => part.required)
}

// If the van may carry any kit, it may carry the safety items alone.
pub proof fn safety_kit_is_least(parts: [Part], limits: Limits) {
  claim every kit: Kit {
    if is_allowed(parts, kit, limits) { is_allowed(parts, required_counts(parts), limits) }
  } by {
    fewer_units_add_up_to_less(parts, required_counts(parts), kit, parts.size)
  }
}

// Crossing units off breaks no other rule, so long as the van may carry the safety items.
pub proof fn cut_is_allowed(cut: [Count], parts: [Part], kit: [Count], limits: Limits) {
  require is_cut_of(cut, parts, kit), is_allowed_ignoring_max_stock(parts, kit, limits)
  require is_allowed(parts, required_counts(parts), limits)
  claim is_allowed(parts, cut, limits)

  fewer_units_add_up_to_less(parts, cut, kit, parts.size)
}

// No kit that the van may carry costs less to load than the safety items alone.
pub proof fn safety_kit_costs_least(parts: [Part], limits: Limits, stock: [Count]) {
  claim every kit: Kit {
    if is_allowed(parts, kit, limits) {
      cents_spent(parts, stock, required_counts(parts)) <= cents_spent(parts, stock, kit)
    }
  } by {
    fewer_units_add_up_to_less(
      parts,
      units_beyond(required_counts(parts), stock),
      units_beyond(kit, stock),
      parts.size,
    )
  }
}

pub proof fn keeping_costs_nothing(parts: [Part], stock: [Count], end: Int) {
  require 0 <= end <= parts.size
  claim cents_before(end, parts, units_beyond(stock, stock)) == 0

  if end > 0 { keeping_costs_nothing(parts, stock, end - 1) }
}

proof fn fewer_units_add_up_to_less(parts: [Part], less: [Count], more: [Count], end: Int) {
  require 0 <= end <= parts.size, less.size == parts.size, more.size == parts.size
  require every at in 0..parts.size { less[at] <= more[at] }
  claim grams_before(end, parts, less) <= grams_before(end, parts, more)
  claim cents_before(end, parts, less) <= cents_before(end, parts, more)

  if end > 0 { fewer_units_add_up_to_less(parts, less, more, end - 1) }
}
