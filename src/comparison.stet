// Sets the new kit beside the old one. Nothing is proved about the Python or the search, so what
// they return is checked here.
import glue
import tasks
import ./judging { Goal }
import ./kits {
  Fault, Kit, Limits, Load, Refit, cents, cents_spent, grams, is_affordable, is_allowed,
}
import ./old_module { OldModule }
import ./records { Count, Records, Value }
import ./refitting
import ./replay { is_true_replay, replay }
import ./search

// `completed` has an item for each recorded job.
pub data Outcome { kit: Kit, load: Load, completed: List<Bool> }

pub data Comparison { baseline: Outcome, chosen: Outcome }

pub type Failure =
  | safety_items_refused(Fault)
  | safety_items_unaffordable(Value)
  | old_kit_refused(Fault)
  | wrong_replay

pub fn count_completed(completed: [Bool]) -> Int { completed.count(is_done => is_done) }

// The kit is one that the van may carry, and all that's said about it is true.
pub spec fn is_sound(outcome: Outcome, records: Records, limits: Limits) -> Bool {
  is_allowed(records.parts, outcome.kit, limits) and is_accurate(outcome, records)
}

pub spec fn is_accurate(outcome: Outcome, records: Records) -> Bool {
  outcome.kit.size == records.parts.size
    and outcome.load.weight.units == grams(records.parts, outcome.kit)
    and outcome.load.value.units == cents(records.parts, outcome.kit)
    and is_true_replay(outcome.kit, records.weeks, outcome.completed)
}

pub fn compare(records: Records, limits: Limits, tries: Count) -> Comparison {
  claim if succeeds {
    is_sound(result.baseline, records, limits) and is_sound(result.chosen, records, limits)
  }

  claim if succeeds {
    result.baseline.completed == replay(result.baseline.kit, records.weeks)
      and result.chosen.completed == replay(result.chosen.kit, records.weeks)
  }

  // The engineer never drives back more often than with the old kit.
  claim if succeeds {
    result.chosen.completed.count(is_done => is_done)
      >= result.baseline.completed.count(is_done => is_done)
  }

  // The baseline is the old module's own kit, for these jobs and these limits, cut to max_stock.
  claim before OldModule.popular_kit(given, allowed) {
    identical(given, records) and allowed == limits
  }

  claim OldModule.popular_kit.calls.size <= 1
  claim if succeeds {
    any OldModule.popular_kit(_, _) returned kit {
      kits.is_cut_of(result.baseline.kit, records.parts, kit)
    }
  }

  // The search's kit is the new one, unless it breaks a rule or completes fewer jobs.
  claim if succeeds {
    last search.improve returned found
      and result.chosen.kit
        == if is_allowed(records.parts, found.kit, limits)
            and replay(found.kit, records.weeks).count(is_done => is_done)
              >= result.baseline.completed.count(is_done => is_done) {
                found.kit
              } else {
                result.baseline.kit
              }
  }

  // The safety items are blamed exactly when there's no kit that the van may carry.
  claim (fails Failure.safety_items_refused(_))
    == not is_allowed(records.parts, kits.required_counts(records.parts), limits)
  claim if fails Failure.safety_items_refused(_) {
    every kit: Kit { not is_allowed(records.parts, kit, limits) }
  }

  // Otherwise there's an answer, unless the old module fails or is wrong. That a StopReport only
  // comes from its crash isn't claimed, so isolate nothing here but a call to it.
  claim if fails glue.LibraryError { OldModule.popular_kit failed _ or OldModule.replay failed _ }
  claim if fails Failure.old_kit_refused(_) {
    any OldModule.popular_kit(_, _) returned kit {
      not kits.is_allowed_ignoring_max_stock(records.parts, kit, limits)
    }
  }

  claim if fails Failure.wrong_replay {
    any OldModule.replay(_, kit) returned completed { completed != replay(kit, records.weeks) }
  }

  // This is all that a run without a van does, so `compare_with_van` can be set against it.
  claim if succeeds {
    last compare_without_van(given, allowed, effort) returned (both, _)
      and identical(given, records)
      and allowed == limits
      and effort == tries
      and result == both
  }

  proof kits.safety_kit_is_least(records.parts, limits)
  compare_without_van(records, limits, tries).0
}

// Also returns the work that the search took, which sets the pace of the one for a real van.
fn compare_without_van(records: Records, limits: Limits, tries: Count) -> (Comparison, Int) {
  check_safety_items_fit(records, limits)

  // A call to Python panics if its process ends, or if its answer has the wrong type. Isolating
  // each call turns that into a StopReport.
  popular = tasks.isolated(() => OldModule.popular_kit(records, limits))
  _ = kits.inspect_ignoring_max_stock(records.parts, popular, limits) catch fault {
    fail Failure.old_kit_refused(fault)
  }

  // The old module knows nothing of max_stock. Left uncut, its kit could complete more jobs than
  // any that the van may carry.
  baseline = outcome_of(records, kits.cut_to_max_stock(records.parts, popular))
  proof kits.cut_is_allowed(baseline.kit, records.parts, popular, limits)
  found = search.improve(records, Goal { limits }, baseline.kit, tries)
  (Comparison { baseline, chosen: choose(records, limits, baseline, found.kit) }, found.work)
}

fn check_safety_items_fit(records: Records, limits: Limits) {
  _ = kits.inspect(records.parts, kits.safety_kit(records.parts), limits) catch fault {
    fail Failure.safety_items_refused(fault)
  }
}

// Sets the new kit beside a real van's stock.
pub fn compare_with_van(
  records: Records,
  limits: Limits,
  refit: Refit,
  tries: Count,
) -> Comparison {
  require refit.stock.size == records.parts.size

  // The van is shown as it is, and whatever it held, the new kit is one that it may carry.
  claim if succeeds {
    result.baseline.kit == refit.stock
      and is_accurate(result.baseline, records)
      and is_sound(result.chosen, records, limits)
  }

  claim if succeeds { is_affordable(records.parts, refit, result.chosen.kit) }

  // The engineer never drives back more often than with a van that met the rules.
  claim if succeeds and is_allowed(records.parts, refit.stock, limits) {
    result.chosen.completed.count(is_done => is_done)
      >= result.baseline.completed.count(is_done => is_done)
  }

  // Nor more often than with the kit from a run without the van, if that kit can be afforded.
  claim before compare_without_van(given, allowed, effort) {
    identical(given, records) and allowed == limits and effort == tries
  }

  claim if succeeds {
    last compare_without_van returned (plain, _)
      and if is_affordable(records.parts, refit, plain.chosen.kit) {
        result.chosen.completed.count(is_done => is_done)
          >= plain.chosen.completed.count(is_done => is_done)
      }
  }

  // The safety items are blamed exactly when they alone break a limit, and their cost is right.
  claim (fails Failure.safety_items_refused(_))
    == not is_allowed(records.parts, kits.required_counts(records.parts), limits)
  claim (fails Failure.safety_items_unaffordable(_))
    == (is_allowed(records.parts, kits.required_counts(records.parts), limits)
      and not is_affordable(records.parts, refit, kits.required_counts(records.parts)))
  claim if fails Failure.safety_items_unaffordable(cost) {
    cost.units == cents_spent(records.parts, refit.stock, kits.required_counts(records.parts))
  }

  claim if fails Failure.safety_items_unaffordable(_) {
    every kit: Kit { not is_permitted(kit, records, limits, refit) }
  }

  // The old module is only blamed if it failed or was wrong.
  claim if fails glue.LibraryError { OldModule.popular_kit failed _ or OldModule.replay failed _ }
  claim if fails Failure.old_kit_refused(_) {
    any OldModule.popular_kit(_, _) returned kit {
      not kits.is_allowed_ignoring_max_stock(records.parts, kit, limits)
    }
  }

  claim if fails Failure.wrong_replay {
    any OldModule.replay(_, kit) returned completed { completed != replay(kit, records.weeks) }
  }

  proof kits.safety_kit_costs_least(records.parts, limits, refit.stock)
  check_safety_items_fit(records, limits)
  safety = kits.safety_kit(records.parts)
  if not refit.can_afford(records.parts, safety) {
    fail Failure.safety_items_unaffordable(kits.spend(records.parts, refit.stock, safety))
  }

  (plain, work) = compare_without_van(records, limits, tries)
  proof kits.keeping_costs_nothing(records.parts, refit.stock, records.parts.size)
  fresh = plain.chosen.kit
  proposal = refitting.improve(records, Goal { limits, refit }, fresh, tries, work)
  kit = choose_refit(records, limits, refit, fresh, proposal)
  Comparison { baseline: outcome_of(records, refit.stock), chosen: outcome_of(records, kit) }
}

spec fn is_permitted(kit: [Count], records: Records, limits: Limits, refit: Refit) -> Bool {
  is_allowed(records.parts, kit, limits) and is_affordable(records.parts, refit, kit)
}

fn does_as_well(kit: Kit, other: Kit, records: Records) -> Bool {
  count_completed(replay(kit, records.weeks)) >= count_completed(replay(other, records.weeks))
}

// The proposal is taken unless it breaks a rule, or a kit that breaks none completes more jobs.
fn choose_refit(records: Records, limits: Limits, refit: Refit, fresh: Kit, proposal: Kit) -> Kit {
  proved require is_permitted(kits.required_counts(records.parts), records, limits, refit)
  claim is_permitted(result, records, limits, refit)
  claim if is_permitted(refit.stock, records, limits, refit) {
    does_as_well(result, refit.stock, records)
  }

  claim if is_permitted(fresh, records, limits, refit) { does_as_well(result, fresh, records) }
  claim if is_permitted(proposal, records, limits, refit) {
    result == proposal or not does_as_well(proposal, result, records)
  }

  var best = kits.safety_kit(records.parts)
  best = prefer(records, limits, refit, fresh, best)
  best = prefer(records, limits, refit, refit.stock, best)
  prefer(records, limits, refit, proposal, best)
}

fn prefer(records: Records, limits: Limits, refit: Refit, kit: Kit, fallback: Kit) -> Kit {
  _ = kits.inspect(records.parts, kit, limits) catch _ { return fallback }
  if refit.can_afford(records.parts, kit) and does_as_well(kit, fallback, records) {
    kit
  } else {
    fallback
  }
}

fn outcome_of(records: Records, kit: Kit) -> Outcome {
  Outcome { kit, load: kits.weigh(records.parts, kit), completed: checked_replay(records, kit) }
}

// The old kit stays unless the proposal is allowed, and completes at least as many jobs.
fn choose(records: Records, limits: Limits, baseline: Outcome, proposal: Kit) -> Outcome {
  load = kits.inspect(records.parts, proposal, limits) catch _ { return baseline }
  completed = checked_replay(records, proposal)
  if count_completed(completed) < count_completed(baseline.completed) { return baseline }
  Outcome { kit: proposal, load, completed }
}

fn checked_replay(records: Records, kit: Kit) -> List<Bool> {
  completed = tasks.isolated(() => OldModule.replay(records, kit))
  if completed != replay(kit, records.weeks) { fail Failure.wrong_replay }
  completed
}

// The positions of the jobs that `winner` completes and `loser` doesn't.
pub fn jobs_gained(winner: [Bool], loser: [Bool]) -> List<Size> {
  require winner.size == loser.size
  claim result
    == range_list(0, winner.size).filter(at => winner.get(at) == true and loser.get(at) == false)

  var gained = List<Size>()
  for job, is_done in winner {
    if is_done and not loser[job] { gained.push(job) }
  }

  gained
}
