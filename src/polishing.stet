// Improves on the kit that the search has found.
//
// A job may take what several later ones needed. Then the way to a better kit starts by giving that
// job up, perhaps in every week, and annealing seldom accepts such a loss. So a rebuild cuts a
// part, refills the van around the jobs that this affects, and is only judged as a whole.
//
// Value has next to no price while its limit is loose, so nothing leads the search to the cheapest
// of the kits with the most jobs. A second round prices the spend as if its limit were just under
// the best kit's. A last one makes any rebuild that's better, by however little.
//
// Few moves stand a chance this late, so each one's last effect is remembered, and most that would
// fail are skipped without a replay.
import random
import ./draft { Draft, Score }
import ./judging { Goal, Prices, is_better }
import ./kits { Kit }
import ./moves
import ./records { Count, Records }

// `percent` is the round's work as a share of the search's. Its temperature falls from `warm` to
// `cold`.
table Round  | percent: Int | warm: F64 | cold: F64 {
  more_jobs  | 11           | 0.2       | 0.01
  less_spend | 14           | 0.1       | 0.005
}

// The shares of those rounds that go to rebuilds, and to single moves that are made whatever they
// did last time, which may be out of date. The rest goes to the single moves that look promising.
const rebuild_percent = 40
const recheck_percent = 10

// The last round's work, as a share of the search's.
const finish_percent = 4

// A round adjusts its prices and its temperature once for this many of the search's tries.
const tries_per_tick = 16

// The prices curve gently and steeply by turns. A gentle curve lets big bundles in and out, and a
// steep one fills the van to its limits, where the best kits are.
const ticks_per_phase = 64
const gentle_power = 2
const steep_power = 16

// The work of drawing a move, whether or not it's then made.
const draw_work = 15

// `start` has to be within the limits, and the result is too, and no worse. `tries` and `work` are
// those of the search that found it.
pub fn polish(records: Records, goal: Goal, start: Kit, tries: Count, work: Int) -> Kit {
  ticks = tries / tries_per_tick
  if ticks == 0 or records.job_count() == 0 { return start }

  var best = start
  for round in Round.all {
    var walk = Walk(records, goal, best, ticks)
    walk.anneal(round, ticks, work / 100 * round.percent)
    best = walk.best
  }

  var walk = Walk(records, goal, best, ticks)
  while walk.work() < work / 100 * finish_percent { walk.rebuild(:better) }
  walk.best
}

// What a move did when it was last made, with this many units at stake.
type Memory { units: i128, change: Score }

// A draft that's changed at random, and the best kit within the limits that it has held.
type Walk {
  goal: Goal,
  jobs: Int,
  needed_parts: List<Size>,
  draft: Draft,
  prices: Prices,
  rng: random.Rng,
  best: Kit,
  best_score: Score,
  memories: List<Memory?>,  // One for adding each job's bundle, and then for removing each part's.
  power: i32 = gentle_power,
  draws: Int = 0,
}

fn Walk.new(records: Records, goal: Goal, start: Kit, ticks: Int) -> Walk {
  draft = goal.draft(records, start)
  jobs = records.job_count()
  Walk {
    goal,
    jobs,
    needed_parts: draft.needed_parts(),
    prices: Prices(goal, jobs, ticks),
    rng: random.new(1),
    best: draft.kit(),
    best_score: draft.score,
    memories: List.filled(jobs + start.size, none),
    draft,
  }
}

fn Walk.work(self) -> Int { @draft.work + draw_work * @draws }

fn Walk.anneal(edit self, round: Round, ticks: Int, work: Int) {
  var rebuild_work = 0, recheck_work = 0
  for tick in 0..ticks {
    @power = if tick / ticks_per_phase % 2 == 0 { gentle_power } else { steep_power }
    temperature = round.warm * (round.cold / round.warm).pow(F64(tick) / F64(ticks))
    while @work() < work / ticks * (tick + 1) {
      done = @work()
      least_gain = temperature * @rng.float().ln()
      if 100 * rebuild_work <= rebuild_percent * done {
        @rebuild(:gains_over(least_gain))
        rebuild_work += @work() - done
      } else if 100 * recheck_work < recheck_percent * done {
        @try_move(least_gain, may_skip: false)
        recheck_work += @work() - done
      } else {
        @try_move(least_gain, may_skip: true)
      }
    }

    if round is :less_spend { @prices.aim_to_spend_under(@best_score.spent) }
    @prices.adjust(@draft.score)
  }
}

fn Walk.save_if_best(edit self) {
  if is_better(@draft.score, @best_score) and @goal.allows(@draft.score) {
    @best = @draft.kit()
    @best_score = @draft.score
  }
}

fn Walk.gain(self, before: Score, change: Score) -> F64 {
  @prices.curved_gain(before, change, @power)
}

// What changes have to do to be kept: gain this much at today's prices, or make the kit better.
type Hurdle = gains_over(F64) | better

// Whether the changes since the draft had this score clear the hurdle.
fn Walk.clears(self, hurdle: Hurdle, before: Score) -> Bool {
  match hurdle {
    :gains_over(least) =>
      @goal.nearly_allows(@draft.score) and @gain(before, @draft.score.since(before)) > least
    :better => @goal.allows(@draft.score) and is_better(@draft.score, before)
  }
}

fn Walk.try_move(edit self, least_gain: F64, may_skip: Bool) {
  @draws += 1
  move = moves.draw(@draft, @rng.below(@jobs), edit @rng) else return
  at = match move {
    :add_bundle(job) => job
    :remove_bundle(part) => @jobs + part
  }

  units = move.units_at_stake(@draft)
  if may_skip and @memories[at] is some(memory) and memory.units == units {
    if memory.change == Score {} or @gain(@draft.score, memory.change) <= least_gain { return }
  }

  before = @draft.score
  move.make(edit @draft)
  @memories[at] = Memory { units, change: @draft.score.since(before) }
  @save_if_best()
  if @clears(:gains_over(least_gain), before) { @draft.keep() } else { @draft.undo() }
}

fn Walk.rebuild(edit self, hurdle: Hurdle) {
  @draws += 1
  part = @rng.choice(@needed_parts) else return
  if not @draft.can_spare(part) { return }

  before = @draft.score
  spare = @draft.spare_units(part)
  cut = 1 + @rng.below(1 + @rng.below(spare))  // Small cuts are the likeliest.
  @draft.add_units(part, -cut)
  @save_if_best()
  @refill(part, spare - cut, if hurdle is :better { hurdle } else { :gains_over(0.0) })
  if @clears(hurdle, before) { @draft.keep() } else { @draft.undo() }
}

// Makes each drawn move that clears the hurdle without taking the part above `most_spare`, until
// from 4 to 32 in a row don't.
fn Walk.refill(edit self, part: Size, most_spare: Int, hurdle: Hurdle) {
  patience = 4 << @rng.below(4)
  var failures = 0
  while failures < patience and moves.draw_rival(@draft, edit @rng) is some(job) {
    @draws += 1
    failures += 1
    move = moves.draw(@draft, job, edit @rng) else continue
    before = @draft.score
    mark = @draft.mark()
    move.make(edit @draft)
    @save_if_best()
    if @draft.spare_units(part) <= most_spare and @clears(hurdle, before) {
      failures = 0
    } else {
      @draft.undo_to(mark)
    }
  }
}
