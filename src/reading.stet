// Reads the parts file, the jobs file and the van file, which are all CSV. sheet.stet finds their
// columns.
part reading_terms, proofs/reading

import csv
import time
import unicode
import ./kits { Kit, Limits }
import ./records {
  Count, Job, Kilograms, Money, Part, Quantity, Records, Value, Week, Weight, all_jobs,
  are_calendar_weeks, week_number,
}
import ./sheet { BadLine, Columns, Sheet }

pub data TooLarge {}

TooLarge is Shown {
  fn text(self) -> Text {
    "the parts that these jobs need are too many, heavy or valuable to add up"
  }
}

pub data VanTooLarge {}

VanTooLarge is Shown {
  fn text(self) -> Text { "the van's parts are too heavy or valuable to add up" }
}

// The rows that name a part, and have the same job, part and quantity as an earlier row.
pub data Repeats { count: Int, first_line: Int }

Repeats is Shown {
  fn text(self) -> Text {
    "repeated rows were added up: {@count}, the first on line {@first_line}"
  }
}

pub data Input { records: Records, repeats: Repeats? }

type Code = Text where not unicode.trim(it).is_empty(), "can't be blank"

// `required` is needed even if it's all blank, so that a misspelled heading can't leave the safety
// items behind.
const part_columns = Columns {
  needed: ["part", "weight_kg", "value", "required"],
  optional: ["name", "max_stock"],
  spell_checked: ["max_stock"],
}

const job_columns = Columns { needed: ["job", "date", "part", "quantity"] }
const van_columns = Columns { needed: ["part", "quantity"] }

data PartRow {
  part: Code,
  name: Text?,
  weight_kg: Weight,
  value: Value,
  required: Count?,
  max_stock: Count?,
}

PartRow is csv.Csv

// Python has no year 0.
type Day = time.Date where it.year >= 1, "can't be in the year 0"

// A job that needed no parts has one row, with a blank part and a blank quantity.
data JobRow { job: Code, date: Day, part: Text?, quantity: Quantity? }
JobRow is csv.Csv

data VanRow { part: Code, quantity: Count }
VanRow is csv.Csv

// This has a name so that a claim can count the rows apart from the header.
fn next_row(edit reader: csv.Reader) -> Bool { reader.next() }

// `trim_cells` only knows spaces and tabs. Any other kind, such as a no-break space, would turn an
// id or a code into a second one that looks the same, so those are trimmed again.
fn decode_part_row(reader: csv.Reader) -> PartRow {
  row = reader.decode<PartRow>(csv.RecordOptions {
    allow_missing: part_columns.optional,
    trim_cells: true,
  })

  PartRow { ..row, part: unicode.trim(row.part) }
}

pub fn read_parts(text: Str) -> List<Part> {
  // No part is left out, so no safety item is.
  claim if succeeds {
    has_reached_end(result.size) and are_parts_of(result, part_rows())
  }

  claim if succeeds { has_unique_codes(result) }

  sheet.check_one_line_a_row(text)
  var reader = Sheet(text, part_columns).reader()
  var parts = List<Part>(), codes = Set<Text>()
  while next_row(edit reader) {
    invariant are_parts_of(parts, part_rows()) and next_row.calls.size == parts.size
    invariant has_unique_codes(parts) and every part in parts { codes.has(part.code) }

    row = decode_part_row(reader)
    if codes.has(row.part) {
      fail BadLine { line: reader.line, problem: "part {row.part} is listed twice" }
    }

    codes.add(row.part)
    parts.push(Part {
      code: row.part,
      name: row.name else "",
      weight: row.weight_kg,
      value: row.value,
      required: row.required else 0,
      max_stock: row.max_stock,
    })
  }

  parts
}

pub fn read_jobs(text: Str, take parts: List<Part>) -> Input {
  proved require has_unique_codes(parts)
  claim if succeeds { result.records.parts == old parts }
  claim if succeeds {
    any gather_jobs(from, known) returned (jobs, repeats) {
      from == text
        and known == result.records.parts
        and is_schedule_of(result.records.weeks, jobs)
        and result.repeats == repeats
    }
  }

  (jobs, repeats) = gather_jobs(text, parts)
  check_totals(parts, jobs, kits.safety_kit(parts))
  Input { records: Records { parts, weeks: into_weeks(jobs) }, repeats }
}

fn decode_job_row(reader: csv.Reader) -> JobRow {
  row = reader.decode<JobRow>(csv.RecordOptions { trim_cells: true })
  part = unicode.trim(row.part else "")
  JobRow { ..row, job: unicode.trim(row.job), part: if part.is_empty() { none } else { part } }
}

// A job has a row for each of its parts, and those rows needn't be next to each other.
fn gather_jobs(text: Str, parts: [Part]) -> (List<Job>, Repeats?) {
  proved require has_unique_codes(parts)

  // No row is skipped, and no job is made up.
  claim if succeeds { has_reached_end(job_rows().size) }
  claim if succeeds {
    every row in job_rows() {
      any job in result.0 { job.id == row.job }
    }
  }

  claim if succeeds {
    every job in result.0 { agrees_with_rows(job, job_rows(), parts) }
  }

  // Each job comes once, in the order of its first row.
  claim if succeeds { result.0.map(job => job.id) == ids_in(job_rows()) }
  claim if succeeds {
    every j, later in result.0 {
      every i in 0..j { result.0[i].id != later.id }
    }
  }

  positions = positions_by_code(parts)
  var reader = Sheet(text, job_columns).reader(), jobs = Map<Text, Job>()
  var bookings = Bookings {}
  while next_row(edit reader) {
    invariant every id, job in jobs { job.id == id and agrees_with_rows(job, job_rows(), parts) }
    invariant every row in job_rows() { jobs.has(row.job) }
    invariant jobs.entry_list().map(entry => entry.key) == ids_in(job_rows())
    invariant next_row.calls.size == job_rows().size

    spec earlier = job_rows()
    row = decode_job_row(reader)
    prove identical(job_rows(), earlier + [row])
    proof others_are_unchanged(jobs, earlier, row, parts)
    edit job = jobs.get_or_insert(row.job, Job { id: row.job, date: row.date, needs: Map() })
    spec before = job
    add_row(edit job, row, positions, reader.line)
    proof one_more_row(job, before, earlier, row, parts, positions)
    bookings.add(row, reader.line)
  }

  gathered = jobs.values()
  prove every at, job in gathered { job.id == jobs.entry_list()[at].key }
  (gathered, bookings.repeats)
}

// The job, part and quantity of each row so far.
type Bookings { seen: Set<(Text, Text, Int)> = Set(), repeats: Repeats? = none }

fn Bookings.add(edit self, row: JobRow, line: Int) {
  (some(part), some(quantity)) = (row.part, row.quantity) else return
  if @seen.add((row.job, part, quantity)) { return }

  earlier = @repeats else Repeats { count: 0, first_line: line }
  @repeats = Repeats { ..earlier, count: earlier.count + 1 }
}

fn positions_by_code(parts: [Part]) -> Map<Text, Size> {
  claim if has_unique_codes(parts) { finds_each_part(result, parts) }

  var positions = Map<Text, Size>()
  for position, part in parts { positions[part.code] = position }
  positions
}

// The search never loads more of a part than the safety items and all the jobs need together, or
// than it starts with. If those can be added up, none of its sums can overflow.
fn check_totals(parts: [Part], jobs: [Job], start: Kit) {
  var everything = kits.safety_kit(parts)
  for job in jobs {
    for part, quantity in job.needs {
      everything[part] = quantity.checked_add(everything[part]) else fail TooLarge {}
    }
  }

  for at, edit count in everything { count = max(count, start[at]) }

  largest = Limits { weight: Kilograms.units(Int.max_value()), value: Money.units(Int.max_value()) }
  _ = kits.inspect_ignoring_max_stock(parts, everything, largest) catch _ { fail TooLarge {} }
}

fn add_row(edit job: Job, row: JobRow, positions: Map<Text, Size>, line: Int) {
  claim if succeeds { has_row_added(job, old job, row, positions) }

  if row.date != job.date {
    fail BadLine { line, problem: "job {job.id} is dated both {job.date} and {row.date}" }
  }

  if row.part is none and row.quantity is none { return }

  code = row.part else fail BadLine { line, problem: "there's a quantity but no part" }
  quantity = row.quantity else fail BadLine { line, problem: "part {code} has no quantity" }
  part = positions.get(code)
    else fail BadLine { line, problem: "part {code} isn't in the parts file" }
  job.needs[part] = quantity.checked_add(job.needs.get(part) else 0) else fail TooLarge {}
}

fn into_weeks(take jobs: List<Job>) -> List<Week> {
  claim is_schedule_of(result, old jobs)

  jobs.sort_by(job => job.date)
  weeks = jobs.chunks_by(job => job.date.monday()).map(week => Week { jobs: week })

  proof runs_join_up(jobs)
  proof flat_map_same(weeks, week => week.jobs, runs(jobs), run => run)

  // Joining the weeks gives back the sorted jobs.
  prove identical(all_jobs(weeks), jobs)

  proof runs_are_weeks(jobs)
  weeks
}

fn decode_van_row(reader: csv.Reader) -> VanRow {
  row = reader.decode<VanRow>(csv.RecordOptions { trim_cells: true })
  VanRow { ..row, part: unicode.trim(row.part) }
}

// Returns what the van holds after restocking.
pub fn read_van(text: Str, records: Records) -> Kit {
  proved require has_unique_codes(records.parts)

  // No row is left out, and a part that no row lists isn't aboard.
  claim if succeeds {
    has_reached_end(van_rows().size) and is_stock_of(result, van_rows(), records.parts)
  }

  sheet.check_one_line_a_row(text)
  positions = positions_by_code(records.parts)
  var reader = Sheet(text, van_columns).reader(), codes = Set<Text>()
  var stock: Kit = List.filled(records.parts.size, 0)
  while next_row(edit reader) {
    invariant is_stock_of(stock, van_rows(), records.parts)
    invariant next_row.calls.size == van_rows().size
    invariant every row in van_rows() { codes.has(row.part) }

    row = decode_van_row(reader)
    part = positions.get(row.part)
      else fail BadLine { line: reader.line, problem: "part {row.part} isn't in the parts file" }
    if codes.has(row.part) {
      fail BadLine { line: reader.line, problem: "part {row.part} is listed twice" }
    }

    codes.add(row.part)
    stock[part] = row.quantity
  }

  check_totals(records.parts, records.jobs(), stock) catch _ { fail VanTooLarge {} }
  stock
}
