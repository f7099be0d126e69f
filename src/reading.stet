// Reads the parts file, the jobs file and the van file, which are all CSV.
part reading_terms, proofs/reading

import csv
import time
import unicode
import ./kits { Kit, Limits }
import ./records {
  Count, Job, Kilograms, Money, Part, Quantity, Records, Value, Week, Weight, all_jobs,
  are_calendar_weeks, week_number,
}

pub data BadLine { line: Int, problem: Text }

BadLine is Shown {
  fn text(self) -> Text { "{@problem}, on line {@line}" }
}

pub data TooLarge {}

TooLarge is Shown {
  fn text(self) -> Text {
    "the parts that these jobs need are too many, heavy or valuable to add up"
  }
}

pub data VanTooLarge {}

VanTooLarge is Shown {
  fn text(self) -> Text { "the van's parts are too heavy or valuable to add up" }
}

// The rows that name a part, and have the same job, part and quantity as an earlier row.
pub data Repeats { count: Int, first_line: Int }

Repeats is Shown {
  fn text(self) -> Text {
    "repeated rows were added up: {@count}, the first on line {@first_line}"
  }
}

pub data Input { records: Records, repeats: Repeats? }

type Code = Text where not unicode.trim(it).is_empty(), "can't be blank"

const part_columns: List<Str> = ["part", "weight_kg", "value", "required"]
const optional_part_columns: List<Str> = ["name", "max_stock"]
const job_columns: List<Str> = ["job", "date", "part", "quantity"]
const van_columns: List<Str> = ["part", "quantity"]

data PartRow {
  part: Code,
  name: Text?,
  weight_kg: Weight,
  value: Value,
  required: Count?,
  max_stock: Count?,
}

PartRow is csv.Csv

// Python has no year 0.
type Day = time.Date where it.year >= 1, "can't be in the year 0"

// A job that needed no parts has one row, with a blank part and a blank quantity.
data JobRow { job: Code, date: Day, part: Text?, quantity: Quantity? }
JobRow is csv.Csv

data VanRow { part: Code, quantity: Count }
VanRow is csv.Csv

fn column_name(heading: Str) -> Text { unicode.trim(heading).lower_ascii() }

// The CSV reader refuses a repeated heading, even of a column that isn't read. So this puts a
// number before each of those. They keep their text, since a line break in it counts toward line
// numbers.
fn number_other_columns(text: Str, columns: [Str]) -> Text {
  var header = csv.reader(text, ','), changes = List<csv.Change>()
  _ = header.next()
  for at, heading in header.row {
    if not columns.has(column_name(heading)) {
      changes.push(:set(header.row_number, at, "{at} {heading}"))
    }
  }

  csv.with_changes(text, csv.Writer.for_programs(','), changes) catch csv.MissingRow(_) {
    panic("the header was just read")
  }
}

// Checks the header itself, so that a misspelled `required` can't leave the safety items behind.
fn open(text: Str, columns: [Str]) -> csv.Reader {
  var reader = csv.named_reader(text, ',')
  reader.rename_columns(column_name)
  for column in columns {
    if not reader.names.any(name => name == column) {
      fail BadLine { line: reader.line, problem: "there's no column named {column}" }
    }
  }

  reader
}

// This has a name so that a claim can count the rows apart from the header.
fn next_row(edit reader: csv.Reader) -> Bool { reader.next() }

// `trim_cells` only knows spaces and tabs. Any other kind, such as a no-break space, would turn an
// id or a code into a second one that looks the same, so those are trimmed again.
fn decode_part_row(reader: csv.Reader) -> PartRow {
  row = reader.decode<PartRow>(csv.RecordOptions {
    allow_missing: optional_part_columns,
    trim_cells: true,
  })

  PartRow { ..row, part: unicode.trim(row.part) }
}

// CSV lets a quoted cell run on over lines, so two stray quotes would hide the rows between them.
// This reads each line by itself, which finds the first of the two.
fn check_one_line_a_row(text: Str) {
  for at, line in text.lines() {
    has_break = csv.rows(line, ',').any(row => row.any(cell => cell.has('\r'))) catch e {
      if e.kind is not :unclosed_quote { fail csv.ParseError { ..e, line: at + 1 } }
      true
    }

    if has_break {
      fail BadLine {
        line: at + 1,
        problem: "a cell has a line break, or a quote isn't closed, so look for a stray quote",
      }
    }
  }
}

// The column is optional, so under a heading such as `Max Stock` its limits would be ignored.
// Beside the real column, that heading may be the warehouse's own.
fn check_max_stock_heading(text: Str) {
  var header = csv.reader(text, ',')
  _ = header.next()
  if header.row.any(heading => column_name(heading) == "max_stock") { return }

  heading = header.row.first_where(heading => lowercase_letters(heading) == "maxstock") else return
  fail BadLine {
    line: header.line,
    problem: "the heading \"{heading}\" has to be spelled max_stock",
  }
}

fn lowercase_letters(text: Str) -> Text {
  var letters = ""
  for char in text.chars {
    if unicode.is_letter(char) { letters.push_char(char) }
  }

  unicode.lower(letters)
}

pub fn read_parts(text: Str) -> List<Part> {
  // No part is left out, so no safety item is.
  claim if succeeds {
    has_reached_end(result.size) and are_parts_of(result, part_rows())
  }

  claim if succeeds { has_unique_codes(result) }

  check_one_line_a_row(text)
  check_max_stock_heading(text)
  numbered = number_other_columns(text, part_columns + optional_part_columns)
  var reader = open(numbered, part_columns)
  var parts = List<Part>(), codes = Set<Text>()
  while next_row(edit reader) {
    invariant are_parts_of(parts, part_rows()) and next_row.calls.size == parts.size
    invariant has_unique_codes(parts) and every part in parts { codes.has(part.code) }

    row = decode_part_row(reader)
    if codes.has(row.part) {
      fail BadLine { line: reader.line, problem: "part {row.part} is listed twice" }
    }

    codes.add(row.part)
    parts.push(Part {
      code: row.part,
      name: row.name else "",
      weight: row.weight_kg,
      value: row.value,
      required: row.required else 0,
      max_stock: row.max_stock,
    })
  }

  parts
}

pub fn read_jobs(text: Str, take parts: List<Part>) -> Input {
  proved require has_unique_codes(parts)
  claim if succeeds { result.records.parts == old parts }
  claim if succeeds {
    any gather_jobs(from, known) returned (jobs, repeats) {
      from == text
        and known == result.records.parts
        and is_schedule_of(result.records.weeks, jobs)
        and result.repeats == repeats
    }
  }

  (jobs, repeats) = gather_jobs(text, parts)
  check_totals(parts, jobs, kits.safety_kit(parts))
  Input { records: Records { parts, weeks: into_weeks(jobs) }, repeats }
}

fn decode_job_row(reader: csv.Reader) -> JobRow {
  row = reader.decode<JobRow>(csv.RecordOptions { trim_cells: true })
  part = unicode.trim(row.part else "")
  JobRow { ..row, job: unicode.trim(row.job), part: if part.is_empty() { none } else { part } }
}

// A job has a row for each of its parts, and those rows needn't be next to each other.
fn gather_jobs(text: Str, parts: [Part]) -> (List<Job>, Repeats?) {
  proved require has_unique_codes(parts)

  // No row is skipped, and no job is made up.
  claim if succeeds { has_reached_end(job_rows().size) }
  claim if succeeds {
    every row in job_rows() {
      any job in result.0 { job.id == row.job }
    }
  }

  claim if succeeds {
    every job in result.0 { agrees_with_rows(job, job_rows(), parts) }
  }

  // Each job comes once, in the order of its first row.
  claim if succeeds { result.0.map(job => job.id) == ids_in(job_rows()) }
  claim if succeeds {
    every j, later in result.0 {
      every i in 0..j { result.0[i].id != later.id }
    }
  }

  positions = positions_by_code(parts)
  numbered = number_other_columns(text, job_columns)
  var reader = open(numbered, job_columns), jobs = Map<Text, Job>()
  var bookings = Bookings {}
  while next_row(edit reader) {
    invariant every id, job in jobs { job.id == id and agrees_with_rows(job, job_rows(), parts) }
    invariant every row in job_rows() { jobs.has(row.job) }
    invariant jobs.entry_list().map(entry => entry.key) == ids_in(job_rows())
    invariant next_row.calls.size == job_rows().size

    spec earlier = job_rows()
    row = decode_job_row(reader)
    prove identical(job_rows(), earlier + [row])
    proof others_are_unchanged(jobs, earlier, row, parts)
    edit job = jobs.get_or_insert(row.job, Job { id: row.job, date: row.date, needs: Map() })
    spec before = job
    add_row(edit job, row, positions, reader.line)
    proof one_more_row(job, before, earlier, row, parts, positions)
    bookings.add(row, reader.line)
  }

  gathered = jobs.values()
  prove every at, job in gathered { job.id == jobs.entry_list()[at].key }
  (gathered, bookings.repeats)
}

// The job, part and quantity of each row so far.
type Bookings { seen: Set<(Text, Text, Int)> = Set(), repeats: Repeats? = none }

fn Bookings.add(edit self, row: JobRow, line: Int) {
  (some(part), some(quantity)) = (row.part, row.quantity) else return
  if @seen.add((row.job, part, quantity)) { return }

  earlier = @repeats else Repeats { count: 0, first_line: line }
  @repeats = Repeats { ..earlier, count: earlier.count + 1 }
}

fn positions_by_code(parts: [Part]) -> Map<Text, Size> {
  claim if has_unique_codes(parts) { finds_each_part(result, parts) }

  var positions = Map<Text, Size>()
  for position, part in parts { positions[part.code] = position }
  positions
}

// The search never loads more of a part than the safety items and all the jobs need together, or
// than it starts with. If those can be added up, none of its sums can overflow.
fn check_totals(parts: [Part], jobs: [Job], start: Kit) {
  var everything = kits.safety_kit(parts)
  for job in jobs {
    for part, quantity in job.needs {
      everything[part] = quantity.checked_add(everything[part]) else fail TooLarge {}
    }
  }

  for at, edit count in everything { count = max(count, start[at]) }

  largest = Limits { weight: Kilograms.units(Int.max_value()), value: Money.units(Int.max_value()) }
  _ = kits.inspect_ignoring_max_stock(parts, everything, largest) catch _ { fail TooLarge {} }
}

fn add_row(edit job: Job, row: JobRow, positions: Map<Text, Size>, line: Int) {
  claim if succeeds { has_row_added(job, old job, row, positions) }

  if row.date != job.date {
    fail BadLine { line, problem: "job {job.id} is dated both {job.date} and {row.date}" }
  }

  if row.part is none and row.quantity is none { return }

  code = row.part else fail BadLine { line, problem: "there's a quantity but no part" }
  quantity = row.quantity else fail BadLine { line, problem: "part {code} has no quantity" }
  part = positions.get(code)
    else fail BadLine { line, problem: "part {code} isn't in the parts file" }
  job.needs[part] = quantity.checked_add(job.needs.get(part) else 0) else fail TooLarge {}
}

fn into_weeks(take jobs: List<Job>) -> List<Week> {
  claim is_schedule_of(result, old jobs)

  jobs.sort_by(job => job.date)
  weeks = jobs.chunks_by(job => job.date.monday()).map(week => Week { jobs: week })

  proof runs_join_up(jobs)
  proof flat_map_same(weeks, week => week.jobs, runs(jobs), run => run)

  // Joining the weeks gives back the sorted jobs.
  prove identical(all_jobs(weeks), jobs)

  proof runs_are_weeks(jobs)
  weeks
}

fn decode_van_row(reader: csv.Reader) -> VanRow {
  row = reader.decode<VanRow>(csv.RecordOptions { trim_cells: true })
  VanRow { ..row, part: unicode.trim(row.part) }
}

// Returns what the van holds after restocking.
pub fn read_van(text: Str, records: Records) -> Kit {
  proved require has_unique_codes(records.parts)

  // No row is left out, and a part that no row lists isn't aboard.
  claim if succeeds {
    has_reached_end(van_rows().size) and is_stock_of(result, van_rows(), records.parts)
  }

  check_one_line_a_row(text)
  positions = positions_by_code(records.parts)
  numbered = number_other_columns(text, van_columns)
  var reader = open(numbered, van_columns), codes = Set<Text>()
  var stock: Kit = List.filled(records.parts.size, 0)
  while next_row(edit reader) {
    invariant is_stock_of(stock, van_rows(), records.parts)
    invariant next_row.calls.size == van_rows().size
    invariant every row in van_rows() { codes.has(row.part) }

    row = decode_van_row(reader)
    part = positions.get(row.part)
      else fail BadLine { line: reader.line, problem: "part {row.part} isn't in the parts file" }
    if codes.has(row.part) {
      fail BadLine { line: reader.line, problem: "part {row.part} is listed twice" }
    }

    codes.add(row.part)
    stock[part] = row.quantity
  }

  check_totals(records.parts, records.jobs(), stock) catch _ { fail VanTooLarge {} }
  stock
}
