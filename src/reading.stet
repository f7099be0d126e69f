// Reads the parts file and the jobs file, which are both CSV.
part proofs/reading

import csv
import time
import ./kits { Limits }
import ./records {
  Count, Job, Kilograms, Money, Part, Quantity, Records, Value, Week, Weight, all_jobs,
  are_calendar_weeks, week_number,
}

pub data BadLine { line: Int, problem: Text }

BadLine is Shown {
  fn text(self) -> Text { "{@problem}, on line {@line}" }
}

pub data TooLarge {}

TooLarge is Shown {
  fn text(self) -> Text {
    "the parts that these jobs need are too many, heavy or valuable to add up"
  }
}

type Code = Text where not it.is_empty(), "can't be blank"

data PartRow { part: Code, name: Text?, weight_kg: Weight, value: Value, required: Count? }
PartRow is csv.Csv

// Python has no year 0.
type Day = time.Date where it.year >= 1, "can't be in the year 0"

// A job that needed no parts has one row, with a blank part and a blank quantity.
data JobRow { job: Code, date: Day, part: Text?, quantity: Quantity? }
JobRow is csv.Csv

// Checks the header itself, so that a misspelled `required` can't leave the safety items behind.
fn open(text: Str, columns: [Str]) -> csv.Reader {
  var reader = csv.named_reader(text, ',')
  reader.rename_columns(name => name.trim().lower_ascii())
  for column in columns {
    if not reader.names.any(name => name == column) {
      fail BadLine { line: 1, problem: "there's no column named {column}" }
    }
  }

  reader
}

pub fn read_parts(text: Str) -> List<Part> {
  var reader = open(text, ["part", "weight_kg", "value", "required"])
  var parts = List<Part>(), codes = Set<Text>()
  while reader.next() {
    row = reader.decode<PartRow>(csv.RecordOptions { allow_missing: ["name"], trim_cells: true })
    if codes.has(row.part) {
      fail BadLine { line: reader.line, problem: "part {row.part} is listed twice" }
    }

    codes.add(row.part)
    parts.push(Part {
      code: row.part,
      name: row.name else "",
      weight: row.weight_kg,
      value: row.value,
      required: row.required else 0,
    })
  }

  parts
}

// A job has a row for each of its parts, and those rows needn't be next to each other.
pub fn read_jobs(text: Str, take parts: List<Part>) -> Records {
  var positions = Map<Text, Size>()
  for position, part in parts { positions[part.code] = position }

  var reader = open(text, ["job", "date", "part", "quantity"]), jobs = Map<Text, Job>()
  while reader.next() {
    row = reader.decode<JobRow>(csv.RecordOptions { trim_cells: true })
    edit job = jobs.get_or_insert(row.job, Job { id: row.job, date: row.date, needs: Map() })
    add_row(edit job, row, positions, reader.line)
  }

  check_totals(parts, jobs.values())
  Records { parts, weeks: into_weeks(jobs.values()) }
}

// The search never loads more than the safety items and every job's parts together. If those can be
// added up, none of its sums can overflow.
fn check_totals(parts: [Part], jobs: [Job]) {
  var everything = kits.safety_kit(parts)
  for job in jobs {
    for part, quantity in job.needs {
      everything[part] = quantity.checked_add(everything[part]) else fail TooLarge {}
    }
  }

  largest = Limits { weight: Kilograms.units(Int.max_value()), value: Money.units(Int.max_value()) }
  _ = kits.inspect(parts, everything, largest) catch _ { fail TooLarge {} }
}

fn add_row(edit job: Job, row: JobRow, positions: Map<Text, Size>, line: Int) {
  if row.date != job.date {
    fail BadLine { line, problem: "job {job.id} is dated both {job.date} and {row.date}" }
  }

  if row.part is none and row.quantity is none { return }

  code = row.part else fail BadLine { line, problem: "there's a quantity but no part" }
  quantity = row.quantity else fail BadLine { line, problem: "part {code} has no quantity" }
  part = positions.get(code)
    else fail BadLine { line, problem: "part {code} isn't in the parts file" }
  job.needs[part] = quantity.checked_add(job.needs.get(part) else 0) else fail TooLarge {}
}

fn into_weeks(take jobs: List<Job>) -> List<Week> {
  // No job is lost, repeated or changed.
  claim is_permutation(all_jobs(result), old jobs)

  // The jobs are in order of date, and one day's stay in the order that they had.
  claim all_jobs(result).sorted((a, b) => a.date < b.date)
  claim keeps_ties(all_jobs(result), old jobs, (a, b) => a.date < b.date)

  claim are_calendar_weeks(result)

  jobs.sort_by(job => job.date)
  weeks = jobs.chunks_by(job => job.date.monday()).map(week => Week { jobs: week })
  proof runs_join_up(jobs)
  proof flat_map_same(weeks, week => week.jobs, runs(jobs), run => run)
  prove identical(all_jobs(weeks), jobs)
  proof runs_are_weeks(jobs)
  weeks
}
