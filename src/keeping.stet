// Leaves aboard as much of a real van's stock as it can, around the parts that the jobs need.
//
// It puts the smallest units back first, and then tries a few random changes at a time, judging
// each kit by the whole order of preference.
import random
import ./draft { Draft }
import ./judging { Goal, rank }
import ./kits { Kit, Limits }
import ./records { Records }

// How many blends of weight and value are tried as a unit's size, besides weight alone.
const blends = 16

// The most changes that one try begins with, and the most parts that it then unloads to make room.
const most_changes = 4

// `start` has to be within all three limits. The result ranks no worse, and one more unit of the
// van's stock would break a limit or lose jobs.
pub fn keep_most(records: Records, goal: Goal, start: Kit, tries: Int, pace: Int) -> Kit {
  packed = pack(records, goal, start)
  pack(records, goal, rearrange(records, goal, packed, tries, pace))
}

// Fills the room that `kit` leaves, or all that its jobs leave, whichever turns out better.
fn pack(records: Records, goal: Goal, kit: Kit) -> Kit {
  in_use = goal.keeping_draft(records, Draft(records, kit).kit())
  unloaded = in_use.unloaded_parts()
  var best = goal.keeping_draft(records, kit)
  put_back(edit best, records, goal.limits, List.filled_by(kit.size, part => Size(part)))

  // A size is a share of the room. Under a loose limit, that's all that the stock could take up.
  load = kits.weigh(records.parts, goal.held(records.parts))
  room_grams = min(goal.limits.weight.units - in_use.score.grams, load.weight.units)
  room_cents = min(goal.limits.value.units - in_use.score.cents, load.value.units)
  for blend in 0..=blends {
    per_gram = F64(blends - blend) / (F64(room_grams) + 1.0)
    per_cent = F64(blend) / (F64(room_cents) + 1.0)
    smallest_first = unloaded.sorted_by(part => {
      (grams, cents) = (records.parts[part].weight.units, records.parts[part].value.units)
      (per_gram * F64(grams) + per_cent * F64(cents), cents, grams)
    })

    var draft = copy in_use
    put_back(edit draft, records, goal.limits, smallest_first)
    if rank(draft.score) < rank(best.score) { best = draft }
  }

  best.kit()
}

// Puts back all that fits and loses no jobs, going through the parts in this order.
fn put_back(edit draft: Draft, records: Records, limits: Limits, order: [Size]) {
  loop {
    at_start = draft.score
    for part in order {
      var units = units_that_fit(draft, records, limits, part)
      while units > 0 {
        before = draft.score
        draft.add_units(part, units)
        if rank(draft.score) < rank(before) {
          draft.keep()
          units = min(units, units_that_fit(draft, records, limits, part))
        } else {
          draft.undo()
          units /= 2
        }
      }
    }

    // A unit that would have lost jobs may be harmless beside one that was put back later.
    if draft.score == at_start { return }
  }
}

// How many of the part's unloaded units there's room for.
fn units_that_fit(draft: Draft, records: Records, limits: Limits, part: Size) -> Int {
  grams = records.parts[part].weight.units
  cents = records.parts[part].value.units
  var units = draft.unloaded(part)
  if grams > 0 {
    units = min(units, (limits.weight.units - draft.score.grams) / grams)
  }

  if cents > 0 {
    units = min(units, (limits.value.units - draft.score.cents) / cents)
  }

  units
}

// What could be changed in a kit.
type Choices { missed_jobs: List<Size>, unloaded_parts: List<Size>, spare_parts: List<Size> }

fn Choices.new(draft: Draft) -> Choices {
  Choices {
    missed_jobs: draft.missed_jobs(),
    unloaded_parts: draft.unloaded_parts(),
    spare_parts: draft.spare_parts(),
  }
}

// About how many ways there are to trade one thing for another.
fn Choices.trades(self) -> Int {
  (@missed_jobs.size + @unloaded_parts.size + 1) * (@spare_parts.size + 1)
}

// Keeps each try that makes the kit better. Once every trade has had a few chances, which only
// happens in a small depot, it keeps a worse one and goes on from there.
fn rearrange(records: Records, goal: Goal, start: Kit, tries: Int, pace: Int) -> Kit {
  var draft = goal.keeping_draft(records, start), rng = random.new(1)
  var best = draft.kit(), best_score = draft.score
  var choices = Choices(draft), failures = 0
  for done in 0..tries {
    if draft.is_behind(done, pace) { continue }

    before = draft.score
    is_stuck = failures > 4 * choices.trades()
    change_a_few(edit draft, choices, edit rng, is_stuck)
    make_room(edit draft, records, goal, choices, edit rng)
    if not goal.allows(draft.score) or not (is_stuck or rank(draft.score) < rank(before)) {
      draft.undo()
      failures += 1
      continue
    }

    draft.keep()
    choices = Choices(draft)
    failures = 0
    if rank(draft.score) < rank(best_score) {
      best = draft.kit()
      best_score = draft.score
    }
  }

  best
}

fn change_a_few(edit draft: Draft, choices: Choices, edit rng: random.Rng, is_stuck: Bool) {
  changes = if is_stuck { 2 * most_changes } else { 1 + rng.below(1 + rng.below(most_changes)) }
  for _ in 0..changes {
    match rng.below(3) {
      0 => if rng.choice(choices.missed_jobs) is some(job) and not draft.completes(job) {
        draft.add_bundle(job)
      }
      1 => if rng.choice(choices.unloaded_parts) is some(part) and draft.unloaded(part) > 0 {
        draft.add_units(part, some_of(draft.unloaded(part), edit rng))
      }
      else => if rng.choice(choices.spare_parts) is some(part) and draft.can_spare(part) {
        draft.add_units(part, -some_of(draft.spare_units(part), edit rng))
      }
    }
  }
}

// From 1 to `most`, with small numbers the likeliest however large `most` is.
fn some_of(most: Int, edit rng: random.Rng) -> Int {
  var reach = 1
  while reach < most and rng.below(3) > 0 {
    reach = if reach > most / 4 { most } else { reach * 4 }
  }

  1 + rng.below(reach)
}

// Unloads from a few parts at random, until the draft is within its limits.
fn make_room(
  edit draft: Draft,
  records: Records,
  goal: Goal,
  choices: Choices,
  edit rng: random.Rng,
) {
  for _ in 0..most_changes {
    if goal.allows(draft.score) { return }

    part = rng.choice(choices.spare_parts) else return
    if not draft.can_spare(part) { continue }

    enough = max(
      units_to_shed(draft.score.grams - goal.limits.weight.units, records.parts[part].weight.units),
      units_to_shed(draft.score.cents - goal.limits.value.units, records.parts[part].value.units),
    )
    draft.add_units(part, -min(enough, draft.spare_units(part)))
  }
}

fn units_to_shed(excess: Int, per_unit: Int) -> Int {
  if excess > 0 and per_unit > 0 { excess.ceil_div(per_unit) } else { 1 }
}
