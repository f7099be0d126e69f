// Finds the common repairs that take up so much of the van that the search has to be told to carry
// them.
import ./judging { Goal }
import ./kits { Kit, Refit }
import ./records { Job, Part, Records, Week }

// A job is big if it takes this share of the room that the safety items leave under any limit.
const big_share = 0.25

// How many of the commonest big repairs are worth a trial.
const most_repairs = 4

// Some units of one part, beyond its required number.
data Extra { part: Size, units: Int }

// What the required parts leave of each limit.
data Room { grams: Int, cents: Int, budget: Budget? }

// What they leave to spend, and the units beyond them that the van already holds.
data Budget { cents: Int, free: Kit }

fn Room.new(parts: [Part], goal: Goal) -> Room {
  Room {
    grams: goal.limits.weight.units - parts.sum(part => part.required * part.weight.units),
    cents: goal.limits.value.units - parts.sum(part => part.required * part.value.units),
    budget: budget_left(parts, goal.refit),
  }
}

fn budget_left(parts: [Part], refit: Refit?) -> Budget? {
  van = try refit
  most = try van.max_spend
  required = kits.safety_kit(parts)
  Budget {
    cents: most.units - kits.spend(parts, van.stock, required).units,
    free: kits.surplus(van.stock, required),
  }
}

// The share of the room that these take, under the tightest limit, or none if they don't fit.
fn Room.share(self, parts: [Part], extras: [Extra]) -> F64? {
  if extras.any(extra => not parts[extra.part].allows(parts[extra.part].required + extra.units)) {
    return none
  }

  grams = extras.sum(extra => extra.units * parts[extra.part].weight.units)
  cents = extras.sum(extra => extra.units * parts[extra.part].value.units)
  load = max(try fraction(grams, @grams), try fraction(cents, @cents))
  budget = @budget else return load
  spend = extras.sum(extra => {
    max(extra.units - budget.free[extra.part], 0) * parts[extra.part].value.units
  })

  max(load, try fraction(spend, budget.cents))
}

fn fraction(amount: Int, room: Int) -> F64? {
  if amount > room { none } else { F64(amount) / F64(max(room, 1)) }
}

// What a job lacks if the van set out with just the required parts, and those in `used` are gone.
fn lacking(job: Job, parts: [Part], used: Map<Size, Int>) -> List<Extra> {
  job.needs.filter_map((part, quantity) => {
    left = parts[part].required - (used.get(part) else 0)
    if quantity > left { Extra { part, units: quantity - left } } else { none }
  })
}

// The big jobs in which the same part takes the most room, with what each of them lacks.
type Repair { jobs: List<List<Extra>> = [], weeks: Set<Size> = Set() }

// What most of the jobs lack, which leaves out a part or a quantity that's only needed now and
// then.
fn Repair.usual_extras(self) -> List<Extra> {
  by_part = @jobs.flat_map(extras => extras).group_by(extra => extra.part)
  by_part.filter_map((_, extras) => extras.sorted_by(extra => -extra.units).get(@jobs.size / 2))
}

// Those that come up in the most weeks are first.
fn find_repairs(records: Records, room: Room) -> List<Repair> {
  parts = records.parts
  var repairs = Map<Size, Repair>()
  for number, week in records.weeks {
    var used = Map<Size, Int>()
    for job in week.jobs {
      extras = lacking(job, parts, used)
      if extras.is_empty() {
        for part, quantity in job.needs { used.get_or_insert(part, 0) += quantity }
      } else if room.share(parts, extras) is some(share) and share >= big_share {
        biggest = extras.max_by(extra => (room.share(parts, [extra]) else 0.0, extra.part))
          else panic("the job lacks something")
        edit repair = repairs.get_or_insert(biggest.part, Repair {})
        repair.jobs.push(extras)
        repair.weeks.add(number)
      }
    }
  }

  repairs.values().sorted_by(repair => -repair.weeks.size)
}

// Marks the repair's usual parts as required, and leaves out the jobs that can't fit beside them.
// It's none if no job can.
fn with_required(repair: Repair, records: Records, goal: Goal) -> Records? {
  var parts = copy records.parts
  for extra in repair.usual_extras() { parts[extra.part].required += extra.units }
  fitting = jobs_that_fit(Records { parts, weeks: records.weeks }, goal)
  if fitting.weeks.all(week => week.jobs.is_empty()) { return none }
  fitting
}

// Leaves out the jobs that no kit within the limits could complete.
pub fn jobs_that_fit(records: Records, goal: Goal) -> Records {
  parts = records.parts
  room = Room(parts, goal)
  weeks = records.weeks.map(week => Week {
    jobs: week.jobs.filter(job => room.share(parts, lacking(job, parts, Map())) is not none),
  })

  Records { parts, weeks }
}

// Versions of the records in each of which a common, big repair is required. The last has two, if
// another fits beside the commonest, and that may be the same repair twice a week. The van may
// carry each one's required parts, and a kit that has those completes as many jobs there as in
// `records`.
pub fn options(records: Records, goal: Goal) -> List<Records> {
  room = Room(records.parts, goal)
  repairs = find_repairs(records, room)
  commonest = repairs.first() else return []

  // A repair that's far rarer than that is left out, since it could win a trial by luck.
  rare = max(commonest.weeks.size / 3, 1)
  common = repairs.first_items(most_repairs).filter(repair => repair.weeks.size > rare)
  singles = common.filter_map(repair => with_required(repair, records, goal))
  first = singles.first() else return []
  second =
    find_repairs(first, room).first_where(repair => repair.weeks.size > rare) else return singles
  singles + [with_required(second, first, goal) else return singles]
}
