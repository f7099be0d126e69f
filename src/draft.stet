// A draft is a kit that a search changes one bundle of parts at a time, with its replay kept up to
// date.
//
// A change replays only the weeks that it can affect, and then unloads every unit that no completed
// job uses. Unloading those never changes the replay. A change can be undone until it's kept.
//
// It may be set against the stock that a real van holds, and then it also counts what has to be
// loaded and unloaded. That stock and the first kit have to be within each part's max_stock.
import ./kits { Kit }
import ./records { Job, Records }

// About how long it takes to check a job, and to make a change at all, if looking at a use takes 1.
const job_work = 4
const change_work = 50

// One part in one week: the jobs that ask for it, how many they ask for, and how many the completed
// ones use.
type Use { week: Size, jobs: List<Size> = [], wanted: Int = 0, used: Int = 0 }

pub data Need { part: Size, use: Size, quantity: Int }

type Stock {
  grams: Int,
  cents: Int,
  required: Int,
  max_stock: Int?,
  held: Int,
  count: Int = 0,
  uses: List<Size> = [],
}

type Visit { needs: List<Need>, is_completed: Bool = false }

// Where one week's visits and uses are. It's stale if it has to be replayed.
type WeekSpan {
  first_job: Size,
  end_job: Size,
  first_use: Size,
  end_use: Size,
  is_stale: Bool = false,
}

// `spent` is in cents, and `moved` counts the units that are loaded or unloaded.
pub data Score {
  completed: Int = 0,
  grams: Int = 0,
  cents: Int = 0,
  spent: Int = 0,
  moved: i128 = 0,
}

// How far each number has changed.
pub fn Score.since(self, before: Score) -> Score {
  Score {
    completed: @completed - before.completed,
    grams: @grams - before.grams,
    cents: @cents - before.cents,
    spent: @spent - before.spent,
    moved: @moved - before.moved,
  }
}

pub type Draft {
  pub readonly score: Score = Score {},
  // The jobs and uses that changes have looked at, as a measure of time.
  pub readonly work: Int = 0,
  stock: List<Stock>,
  keeps_held: Bool,
  visits: List<Visit> = [],
  uses: List<Use> = [],
  weeks: List<WeekSpan> = [],
  stale_weeks: List<Size> = [],
  old_counts: List<(Size, Int)> = [],  // What `undo` puts back, with the oldest change first.
  // The jobs that have been won or lost since the kit was last kept, oldest first.
  pub readonly flipped_jobs: List<Size> = [],
}

// Loads the kit, apart from the units that no completed job uses.
pub fn Draft.new(records: Records, kit: Kit, held: Kit? = none) -> Draft {
  loaded_draft(records, kit, held else List.filled(kit.size, 0), false)
}

// The same, but a unit that the real van holds is only unloaded when that's asked for.
pub fn Draft.keeping(records: Records, kit: Kit, held: Kit) -> Draft {
  loaded_draft(records, kit, held, true)
}

fn loaded_draft(records: Records, kit: Kit, held: Kit, keeps_held: Bool) -> Draft {
  var draft = Draft { stock: [], keeps_held }
  for at, part in records.parts {
    draft.stock.push(Stock {
      grams: part.weight.units,
      cents: part.value.units,
      required: part.required,
      max_stock: part.max_stock,
      held: held[at],
    })

    draft.score.moved += held[at]
  }

  for week in records.weeks { draft.add_week(week.jobs) }
  for part, count in kit { draft.set_count(part, count) }
  for week in 0..draft.weeks.size { draft.replay_week(week) }
  for part in 0..kit.size { draft.unload_unused(part) }
  draft.keep()
  draft.work = 0
  draft
}

fn Draft.add_week(edit self, jobs: [Job]) {
  first_job = @visits.size
  first_use = @uses.size
  var use_of_part = Map<Size, Size>()
  for job in jobs {
    var needs = List<Need>()
    for part, quantity in job.needs {
      use = use_of_part.get_or_insert(part, @uses.size)
      if use == @uses.size {
        @uses.push(Use { week: @weeks.size })
        @stock[part].uses.push(use)
      }

      @uses[use].jobs.push(@visits.size)
      @uses[use].wanted += quantity
      needs.push(Need { part, use, quantity })
    }

    @visits.push(Visit { needs })
  }

  @weeks.push(WeekSpan { first_job, end_job: @visits.size, first_use, end_use: @uses.size })
}

// Whether the tries that are done have taken more than `pace` work each, so that the next has to be
// skipped.
pub fn Draft.is_behind(self, tries_done: Int, pace: Int?) -> Bool {
  pace is some(per_try) and @work > tries_done * per_try
}

pub fn Draft.kit(self) -> Kit { @stock.map(stock => stock.count) }

pub fn Draft.completes(self, job: Size) -> Bool { @visits[job].is_completed }

// Whether it has more of this part than safety requires.
pub fn Draft.can_spare(self, part: Size) -> Bool { @stock[part].count > @stock[part].required }

// How many of the real van's units of this part are left out.
pub fn Draft.unloaded(self, part: Size) -> Int { max(@stock[part].held - @stock[part].count, 0) }

pub fn Draft.spare_units(self, part: Size) -> Int { @stock[part].count - @stock[part].required }

pub fn Draft.missed_jobs(self) -> List<Size> {
  List.filled_by(@visits.size, job => Size(job)).filter(job => not @completes(job))
}

pub fn Draft.unloaded_parts(self) -> List<Size> {
  List.filled_by(@stock.size, part => Size(part)).filter(part => @unloaded(part) > 0)
}

pub fn Draft.spare_parts(self) -> List<Size> {
  List.filled_by(@stock.size, part => Size(part)).filter(part => @can_spare(part))
}

// The parts that any job asks for.
pub fn Draft.needed_parts(self) -> List<Size> {
  List.filled_by(@stock.size, part => Size(part)).filter(part => not @stock[part].uses.is_empty())
}

pub fn Draft.needs(self, job: Size) -> [Need] { @visits[job].needs }

// A part has a use for each week that asks for it.
pub fn Draft.uses_of(self, part: Size) -> [Size] { @stock[part].uses }

pub fn Draft.jobs_in(self, use: Size) -> [Size] { @uses[use].jobs }

// How many units a missed job lacks, on top of what the rest of its week uses.
pub fn Draft.units_lacking(self, job: Size) -> i128 {
  @visits[job].needs.sum(need => {
    i128(max(@uses[need.use].used + need.quantity - @stock[need.part].count, 0))
  })
}

// Adds all that a missed job lacks, on top of what the rest of its week uses. A part stops at its
// max_stock, and then the job can only get it by taking it from a later one.
pub fn Draft.add_bundle(edit self, job: Size) {
  require not @completes(job)

  start = @mark()
  for at in 0..@visits[job].needs.size {
    need = @visits[job].needs[at]
    enough = @uses[need.use].used + need.quantity
    count = min(enough, @stock[need.part].max_stock else enough)
    if count > @stock[need.part].count { @change_count(need.part, count) }
  }

  @settle(start)
}

// Gives up the jobs that depend on the last unit of a part, and removes all that only they used.
pub fn Draft.remove_bundle(edit self, part: Size) {
  require @can_spare(part)

  @add_units(part, -1)
}

// A negative number unloads them.
pub fn Draft.add_units(edit self, part: Size, units: Int) {
  require units >= -@spare_units(part)

  start = @mark()
  @change_count(part, @stock[part].count + units)
  @settle(start)
}

pub fn Draft.keep(edit self) {
  @old_counts.clear()
  @flipped_jobs.clear()
}

// Goes back to the kit that was last kept.
pub fn Draft.undo(edit self) { @undo_to(Mark { counts: 0, flips: 0 }) }

// A point among the changes that aren't kept yet. It lasts until they're kept, or undone past it.
pub type Mark { counts: Size, flips: Size }

pub fn Draft.mark(self) -> Mark { Mark { counts: @old_counts.size, flips: @flipped_jobs.size } }

pub fn Draft.undo_to(edit self, mark: Mark) {
  while @old_counts.size > mark.counts and @old_counts.pop() is some((part, count)) {
    @load(part, count)
  }

  while @flipped_jobs.size > mark.flips and @flipped_jobs.pop() is some(job) {
    edit visit = @visits[job]
    visit.is_completed = not visit.is_completed
    sign = if visit.is_completed { 1 } else { -1 }
    @score.completed += sign
    for need in visit.needs { @uses[need.use].used += sign * need.quantity }
  }
}

fn Draft.load(edit self, part: Size, count: Int) {
  edit stock = @stock[part]
  @score.grams += (count - stock.count) * stock.grams
  @score.cents += (count - stock.count) * stock.cents
  @score.spent += (max(count, stock.held) - max(stock.count, stock.held)) * stock.cents
  @score.moved += (count - stock.held).abs() - (stock.count - stock.held).abs()
  stock.count = count
}

fn Draft.set_count(edit self, part: Size, count: Int) {
  @old_counts.push((part, @stock[part].count))
  @load(part, count)
}

// Whether this job is missed, though the kit has all that it needs.
fn Draft.is_near_miss(self, job: Size) -> Bool {
  not @completes(job) and @visits[job].needs.all(need => need.quantity <= @stock[need.part].count)
}

// Having more of a part matters only in a week that wanted more than there was, for a job that now
// has the rest too. Having less matters only in a week that used more than is left.
fn Draft.change_count(edit self, part: Size, count: Int) {
  before = @stock[part].count
  @set_count(part, count)
  @work += @stock[part].uses.size
  for at in @stock[part].uses {
    use = @uses[at]
    if @weeks[use.week].is_stale { continue }

    may_gain = count > before and use.wanted > before
    if may_gain { @work += job_work * use.jobs.size }

    matters = if may_gain { use.jobs.any(job => @is_near_miss(job)) } else { use.used > count }
    if matters {
      @weeks[use.week].is_stale = true
      @stale_weeks.push(use.week)
    }
  }
}

// Finishes the change that began at `start`.
fn Draft.settle(edit self, start: Mark) {
  @work += change_work
  while @stale_weeks.pop() is some(week) { @replay_week(week) }

  // Only a part whose count changed, or that a lost job used, can have units to spare.
  for at in start.counts..@old_counts.size { @unload_unused(@old_counts[at].0) }
  for at in start.flips..@flipped_jobs.size {
    job = @flipped_jobs[at]
    if @completes(job) { continue }
    for need in 0..@visits[job].needs.size { @unload_unused(@visits[job].needs[need].part) }
  }
}

fn Draft.replay_week(edit self, at: Size) {
  @weeks[at].is_stale = false
  week = @weeks[at]
  @work += job_work * (week.end_job - week.first_job)
  for edit use in @uses[week.first_use..week.end_use] { use.used = 0 }
  for job in week.first_job..week.end_job {
    edit visit = @visits[job]
    has_all =
      visit.needs.all(need => @uses[need.use].used + need.quantity <= @stock[need.part].count)
    if has_all {
      for need in visit.needs { @uses[need.use].used += need.quantity }
    }

    if has_all != visit.is_completed {
      visit.is_completed = has_all
      @score.completed += if has_all { 1 } else { -1 }
      @flipped_jobs.push(job)
    }
  }
}

fn Draft.unload_unused(edit self, part: Size) {
  var needed = @stock[part].required
  if @keeps_held {
    needed = max(needed, min(@stock[part].count, @stock[part].held))
  }

  for use in @stock[part].uses {
    if needed == @stock[part].count { return }
    needed = max(needed, @uses[use].used)
    @work += 1
  }

  if needed != @stock[part].count { @set_count(part, needed) }
}
