// Draws the random changes that the search and the polishing try on a draft.
import random
import ./draft { Draft }

pub type Move = add_bundle(job: Size) | remove_bundle(part: Size)

// If the job is missed, the move adds its bundle, and otherwise it removes that of one of its
// parts.
pub fn draw(draft: Draft, job: Size, edit rng: random.Rng) -> Move? {
  if not draft.completes(job) { return :add_bundle(job) }

  need = try rng.choice(draft.needs(job))
  if draft.can_spare(need.part) { :remove_bundle(need.part) } else { none }
}

// Draws a job that shares a part with one that was won or lost since the kit was last kept. Half of
// the time, it's from the same week.
pub fn draw_rival(draft: Draft, edit rng: random.Rng) -> Size? {
  job = try rng.choice(draft.flipped_jobs)
  need = try rng.choice(draft.needs(job))
  use = if rng.below(2) == 0 { need.use } else { try rng.choice(draft.uses_of(need.part)) }
  rng.choice(draft.jobs_in(use))
}

// How many units the move would add, or how many there are to remove from. While this stays the
// same, the move's effect usually does too.
pub fn Move.units_at_stake(self, draft: Draft) -> i128 {
  match self {
    :add_bundle(job) => draft.units_lacking(job)
    :remove_bundle(part) => draft.spare_units(part)
  }
}

pub fn Move.make(self, edit draft: Draft) {
  match self {
    :add_bundle(job) => draft.add_bundle(job)
    :remove_bundle(part) => draft.remove_bundle(part)
  }
}
