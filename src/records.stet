// What the depot knows: its parts, and the jobs of past weeks.
import time

pub type Kilograms = Decimal(3)
pub type Money = Decimal(2)
pub type Weight = Kilograms where it >= 0, "can't be negative"
pub type Value = Money where it >= 0, "can't be negative"
pub type Count = Int where it >= 0, "can't be negative"
pub type Quantity = Int where it >= 1, "has to be at least 1"

// The weight and the value are those of one unit. A safety item has a `required` above 0.
pub data Part { code: Text, name: Text, weight: Weight, value: Value, required: Count }

// Each key of `needs` is a position in the list of parts.
pub data Job { id: Text, date: time.Date, needs: Map<Size, Quantity> }

// The jobs between one restocking and the next, in the order in which they were done.
pub data Week { jobs: List<Job> }

pub data Records { parts: List<Part>, weeks: List<Week> }

// A job's position, in a replay or a report, is its position in this list.
pub spec fn all_jobs(weeks: [Week]) -> [Job] { weeks.flat_map(week => week.jobs) }

pub fn Records.jobs(self) -> List<Job> {
  claim identical(result, all_jobs(@weeks))

  @weeks.flat_map(week => week.jobs)
}
