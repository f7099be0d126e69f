// What the depot knows: its parts, and the jobs of past weeks.
import time

pub type Kilograms = Decimal(3)
pub type Money = Decimal(2)
pub type Weight = Kilograms where it >= 0, "can't be negative"
pub type Value = Money where it >= 0, "can't be negative"
pub type Count = Int where it >= 0, "can't be negative"
pub type Quantity = Int where it >= 1, "has to be at least 1"

// The weight and the value are those of one unit. A safety item has a `required` above 0.
// `max_stock` is the most units that the van may hold, if there's a limit.
pub data Part {
  code: Text,
  name: Text,
  weight: Weight,
  value: Value,
  required: Count,
  max_stock: Count? = none,
}

pub fn Part.allows(self, units: Int) -> Bool { @max_stock is not some(most) or units <= most }

// Each key of `needs` is a position in the list of parts.
pub data Job { id: Text, date: time.Date, needs: Map<Size, Quantity> }

// The jobs between one restocking and the next, in the order in which they were done.
pub data Week { jobs: List<Job> }

pub data Records { parts: List<Part>, weeks: List<Week> }

// A job's position, in a replay or a report, is its position in this list.
pub spec fn all_jobs(weeks: [Week]) -> [Job] { weeks.flat_map(week => week.jobs) }

// Numbers the weeks that run from Monday to Sunday. Day 0, 1970-01-01, was a Thursday.
pub spec fn week_number(job: Job) -> Int { (time.epoch_day(job.date) + 3).floor_div(7) }

// No week is empty, and two jobs share a week exactly when no Monday morning comes between them.
pub spec fn are_calendar_weeks(weeks: [Week]) -> Bool {
  (every week in weeks { week.jobs.size > 0 }) and every i, one in weeks {
    every j, other in weeks {
      every a in one.jobs {
        every b in other.jobs { (week_number(a) == week_number(b)) == (i == j) }
      }
    }
  }
}

pub fn Records.jobs(self) -> List<Job> {
  claim identical(result, all_jobs(@weeks))

  @weeks.flat_map(week => week.jobs)
}

pub fn Records.job_count(self) -> Int { @weeks.sum(week => week.jobs.size) }
