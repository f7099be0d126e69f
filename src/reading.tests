import ./samples { Few, SmallDepot }

const parts_file = "part,weight_kg,value,required\nbelt,0.4,12.50,\nseal,0.015,3,\n"

fn weeks_of(rows: Str) -> List<Week> {
  read_jobs("job,date,part,quantity\n{rows}", read_parts(parts_file)).records.weeks
}

fn ids_by_week(rows: Str) -> List<Text> {
  weeks_of(rows).map(week => week.jobs.map(job => job.id).join(" "))
}

fn parts_problem(text: Str) -> Text {
  _ = read_parts(text) catch e { return "{e}" }
  "accepted"
}

fn jobs_file_problem(text: Str) -> Text {
  _ = read_jobs(text, read_parts(parts_file)) catch e { return "{e}" }
  "accepted"
}

fn jobs_problem(rows: Str) -> Text { jobs_file_problem("job,date,part,quantity\n{rows}") }

test "columns are found by name, in any order or case, and others are ignored" {
  expect read_parts(
    "Required, Value,bin,weight_kg,name,part\r\n2, 9.5,B4,1.25,\"Lock, red\", lock\r\n"
  ) == [Part { code: "lock", name: "Lock, red", weight: 1.25, value: 9.50, required: 2 }]
}

test "max_stock is a whole number, which may be 0, and a blank cell sets no limit" {
  text =
    "part, Max_Stock ,weight_kg,value,required\na,4,1,1,\nb,0,1,1,\nc,,1,1,\nd, ,1,1,\ne, 07 ,1,1,"
  expect read_parts(text).map(part => part.max_stock) == [4, 0, none, none, 7]
}

test "a max_stock column that's all blank is the same as none" {
  expect read_parts("part,weight_kg,value,required,max_stock\nbelt,0.4,12.50,,\nseal,0.015,3,,\n")
    == read_parts(parts_file)
}

const non_letters: List<Text> = [
  " ",
  "_",
  "-",
  ".",
  ",",
  "\"",
  "(",
  "2",
  "\t",
  "\u{a0}",
  "\u{2013}",
  "\u{200b}",
  "\u{feff}",
]

// The letters of max_stock in either case, with other characters put in anywhere.
data Spelling { capitals: [Bool; 8], insertions: List<(u8, u8)> }

fn Spelling.heading(self) -> Text {
  var pieces = List<Text>()
  for at, letter in "maxstock".char_list() {
    pieces.push(if @capitals[at] { "{letter}".upper_ascii() } else { "{letter}" })
  }

  for (position, pick) in @insertions {
    pieces.insert(position % (pieces.size + 1), non_letters[pick % non_letters.size])
  }

  pieces.join("")
}

fn with_column(text: Str, position: u8, heading: Str, cell: Str) -> Text {
  var writer = csv.Writer.for_programs(','), rows = csv.rows(text, ',')
  for at, edit row in rows {
    row.insert(position % (row.size + 1), if at == 0 { heading } else { cell })
    writer.write_row(row)
  }

  writer.take_text()
}

test "however its heading is capitalized, spaced or punctuated, a limit is never ignored" (
  spelling: Spelling,
  position: u8,
) {
  parts = read_parts(with_column(parts_file, position, spelling.heading(), "1")) catch e {
    expect "{e}".contains("has to be spelled max_stock")
    return
  }

  expect parts.map(part => part.max_stock) == [1, 1]
}

test "beside a real max_stock, no other spelling of it counts" (spelling: Spelling, position: u8) {
  if sheet.column_name(spelling.heading()) == "max_stock" { return }

  text = with_column(parts_file, 4, " MAX_STOCK", "1")
  expect read_parts(with_column(text, position, spelling.heading(), "0")) == read_parts(text)
}

test "a heading with other letters isn't taken for max_stock" {
  heading = each("max", "max_stok", "maximum stock", "max stock (kg)", "max stock\u{e9}")
  expect read_parts(with_column(parts_file, 4, heading, "0")) == read_parts(parts_file)
}

fn max_stock_problem(cell: Str) -> Text {
  parts_problem("part,weight_kg,value,required,max_stock\na,1,1,,\nb,1,1,,{cell}")
}

test max_stock_problem {
  "-1"                  => "max_stock: can't be negative, on line 3"
  "1.5"                 => "max_stock: must be a whole number, on line 3"
  "none"                => "max_stock: must be a whole number, on line 3"
  "9223372036854775807" => "accepted"
  "9223372036854775808" => "max_stock: must be a whole number, on line 3"
}

test "two columns that are ignored may have the same heading" {
  expect parts_problem("part,weight_kg,unit,value,unit,required\nbelt,0.4,kg,12.50,EUR,")
    == "accepted"
}

// Drawn text is seldom the same twice, so most headings come from this list.
const other_headings: List<Text> = ["note", "Note", " note ", "", " ", "bin\nnumber", "0 note", "1"]

type Heading = listed(u8) | drawn(Text)
data OtherColumn { position: u8, heading: Heading, cell: Text }

fn on_one_line(text: Str) -> Text { text.replace("\n", " ").replace("\r", " ") }

fn with_other_columns(text: Str, others: [OtherColumn], write: fn(Str) -> Text) -> Text {
  var rows = csv.rows(text, ',')
  for other in others {
    heading: Text = match other.heading {
      :listed(pick) => other_headings[pick % other_headings.size]
      :drawn(words) => "x{words}"  // No column that's read starts with an x.
    }

    for at, edit row in rows {
      cell = write(if at == 0 { heading } else { other.cell })
      row.insert(other.position % (row.size + 1), cell)
    }
  }

  var writer = csv.Writer.for_programs(',')
  for row in rows { writer.write_row(row) }
  writer.take_text()
}

test "other columns never change what's read, whatever they're named and wherever they are" (
  others: List<OtherColumn>,
) {
  parts_text = "part,name,weight_kg,value,required\nbelt,Belt,0.4,12.50,\nseal,Seal,0.015,3,2"
  jobs_text = "job,date,part,quantity\na,2026-03-02,seal,2\nb,2026-03-09,,"
  parts = read_parts(with_other_columns(parts_text, others, on_one_line))
  expect read_jobs(with_other_columns(jobs_text, others, cell => cell), parts)
    == read_jobs(jobs_text, read_parts(parts_text))
}

test "a column that's read may not be repeated, since either one could be meant" {
  heading = each("part", "Name", "weight_kg", " value", "REQUIRED", "Max_stock")
  expect parts_problem("part,name,weight_kg,value,required,max_stock,{heading}\n")
    == "two columns have the same name, on line 1"
}

test "a line break in another column's heading counts toward a bad row's line" {
  text = "job,date,part,quantity,\"bin\nnumber\"\n,2026-03-02,,,B4"
  expect jobs_file_problem(text) == "job: can't be blank, on line 3"
}

// What a person might type in a cell, with quotes that are proper or stray.
type Typed = plain | quoted | doubled_quote | opening_quote | inch_mark | quote_alone

table as_typed(cell: Typed) -> Str {
  :plain         => "Hose"
  :quoted        => `"Hose, red"`
  :doubled_quote => `"Pipe 3/4"""`
  :opening_quote => `"Hose`
  :inch_mark     => `Pipe 3/4"`
  :quote_alone   => `"`
}

table LineEnd | text: Str {
  lf          | "\n"
  cr_lf       | "\r\n"
  blank_line  | "\n\n"
  cr          | "\r"
}

data TypedLine { name: Typed, note: Typed, required: Few, end: LineEnd }
type TypedLines = List<TypedLine> where it.size <= 5

test "if a parts file is accepted, each of its lines is a part, with its required number" (
  heading: Typed,
  lines: TypedLines,
) {
  var text = "part,name,weight_kg,value,required,{as_typed(heading)}\n"
  for at, line in lines {
    text.add("p{at},{as_typed(line.name)},1,1,{line.required},{as_typed(line.note)}{line.end.text}")
  }

  parts = read_parts(text) catch _ {
    cells = lines.flat_map(line => [line.name, line.note]) + [heading]
    expect lines.any(line => line.end is :cr)
      or cells.any(cell => cell is :opening_quote | :inch_mark | :quote_alone)
    return
  }

  expect parts.map(part => (part.code, Int(part.required)))
    == List.filled_by(lines.size, at => ("p{at}", Int(lines[at].required)))
}

const line_break_problem =
  "a cell has a line break, or a quote isn't closed, so look for a stray quote"

test "a line break in any cell of the parts file is refused, on the line where its row starts" {
  var rows = csv.rows("part,name,weight_kg,value,required,note\na,A,1,1,,\nb,B,1,1,2,x", ',')
  row = each(0..3)
  edit cell = rows[row][each(0..6)]
  cell = "\"{cell}{each("\n", "\r\n", "\r")}\""
  blank_lines = each(0, 2)
  text = "\n".repeat(blank_lines) + rows.map(cells => cells.join(",")).join(each("\n", "\r\n"))
  expect parts_problem(text) == "{line_break_problem}, on line {blank_lines + row + 1}"
}

test "a stray quote is blamed on its own line, whatever it runs into" {
  rest = each("", "b,B,1,1,\n", "b,B,1,1\",\n", "b,3/4\" pipe,1,1,\n", "b,\"B\",1,1,\n")
  expect parts_problem("part,name,weight_kg,value,required\na,\"A,1,1,\n{rest}")
    == "{line_break_problem}, on line 2"
}

test "a missing column is reported on the header's line" {
  blank_lines = each(0..3)
  expect parts_problem("\n".repeat(blank_lines) + "part,weight_kg,value\nbelt,1,1")
    == "there's no column named required, on line {blank_lines + 1}"
}

test "a job's rows are gathered, and those for the same part are added up" {
  [week] = weeks_of("a,2026-03-02,seal,2\nb,2026-03-02,,\na,2026-03-02,belt,1\na,2026-03-02,seal,3")
    else panic("there's one week")
  expect week.jobs.map(job => job.needs) == [Map.of_pairs([(1, 5), (0, 1)]), Map()]
}

// `is_spelled_oddly` adds spaces and a leading zero, which don't change what's read.
data Booking {
  is_a: Bool,
  part: Few,
  is_two: Bool,
  is_spelled_oddly: Bool,
  note_breaks: Few,
  blank_lines: Few,
}

test "the rows that repeat an earlier job, part and quantity are counted, and the first is found" (
  heading_breaks: Few,
  has_cr: Bool,
  rows: List<Booking>,
) {
  end = if has_cr { "\r\n" } else { "\n" }
  var text = "job,date,part,quantity,\"note{end.repeat(heading_breaks)}\"{end}", lines = List<Int>()
  for at, row in rows {
    text.add(end.repeat(row.blank_lines))
    is_repeat = row.part != 0 and rows[..at].any(earlier => {
      (earlier.is_a, earlier.part, earlier.is_two) == (row.is_a, row.part, row.is_two)
    })

    if is_repeat { lines.push(text.count("\n") + 1) }

    (space, zero) = if row.is_spelled_oddly { ("\u{a0} ", " 0") } else { ("", "") }
    job = if row.is_a { "a" } else { "b" }
    need = if row.part == 0 {
      ","
    } else {
      "p{row.part}{space},{zero}{if row.is_two { 2 } else { 1 }}"
    }

    text.add("{job}{space},2026-03-02,{need},\"{at}{end.repeat(row.note_breaks)}\"{end}")
  }

  parts = read_parts("part,weight_kg,value,required\np1,1,1,\np2,1,1,\np3,1,1,")
  expect read_jobs(text, parts).repeats
    == lines.first().map(first_line => Repeats { count: lines.size, first_line })
}

test "a week runs from Monday to Sunday, even over New Year" {
  expect ids_by_week("a,2026-12-27,,\nb,2026-12-28,,\nc,2027-01-03,,\nd,2027-01-04,,")
    == ["a", "b c", "d"]
}

test "jobs are put in order of date, and one day's keep the file's order" {
  expect ids_by_week("far,9999-12-31,,\nz,2026-03-03,,\ny,2026-03-02,,\nx,2026-03-03,,")
    == ["y z x", "far"]
}

test "a job's place in its day is that of its first row" {
  expect ids_by_week("z,2026-03-03,belt,1\ny,2026-03-03,belt,1\nz,2026-03-03,seal,1") == ["z y"]
}

test "ids and codes are matched exactly, apart from spaces around them" {
  expect ids_by_week("a,2026-03-02,belt,1\n a ,2026-03-02, belt ,1\nA,2026-03-02,,") == ["a A"]
  expect jobs_problem("a,2026-03-02,BELT,1") == "part BELT isn't in the parts file, on line 2"
}

// Every character that Unicode counts as a space.
const spaces = "\t\n\u{b}\u{c}\r \u{85}\u{a0}\u{1680}\u{2000}\u{2001}\u{2002}\u{2003}\u{2004}"
  + "\u{2005}\u{2006}\u{2007}\u{2008}\u{2009}\u{200a}\u{2028}\u{2029}\u{202f}\u{205f}\u{3000}"

// Each ~ is a place for spaces.
const spaced_parts = """
  "~part~","~name~","~weight_kg~","~value~","~required~"
  "~v belt~",Belt,1,1,
  "~seal~",Seal,1,1,2
  """

const spaced_jobs = """
  "~job~","~date~","~part~","~quantity~"
  "~a 1~",2026-03-02,"~v belt~",1
  "~a 1~",2026-03-02,"~seal~",1
  "~a1~",2026-03-02,"~",
  """

// `picks` has an item for each ~, which chooses the spaces that go there.
fn with_spaces(text: Str, choices: Str, picks: [List<u8>]) -> Text {
  kinds = choices.char_list()
  pieces = text.split('~').list()
  var filled: Text = pieces[0]
  for at, piece in pieces[1..] {
    for pick in picks[at] { filled.push_char(kinds[pick % kinds.size]) }
    filled.add(piece)
  }

  filled
}

test "no kind of space around a heading, an id or a code changes what's read" (
  in_parts: [List<u8>; 14],
  in_jobs: [List<u8>; 19],
) {
  plain = read_jobs(spaced_jobs.replace("~", ""), read_parts(spaced_parts.replace("~", "")))
  expect plain.records.jobs().map(job => job.id) == ["a 1", "a1"]
  parts = read_parts(with_spaces(spaced_parts, on_one_line(spaces), in_parts))
  expect read_jobs(with_spaces(spaced_jobs, spaces, in_jobs), parts) == plain
}

test "no kind of space passes for an id or a code, or makes a new one" {
  space = each(spaces.char_list())
  expect jobs_problem("\"{space}\",2026-03-02,,") == "job: can't be blank, on line 2"
  if space is '\n' | '\r' { return }  // The parts file may have no line break in a cell.

  expect parts_problem("{parts_file}\"{space}\",1,1,") == "part: can't be blank, on line 4"
  expect parts_problem("{parts_file}\"seal{space}\",1,1,") == "part seal is listed twice, on line 4"
}

test "the same week of another year is another week, and an idle week isn't one" {
  expect ids_by_week("a,2025-03-03,,\nb,2026-03-02,,\nc,2026-03-16,,") == ["a", "b", "c"]
}

test "there may be no jobs" { expect weeks_of("").is_empty() }

// The claims only cover a file that's accepted, so this also shows that a valid one is.
test "a depot that's written out, latest week first, reads back" (small: SmallDepot) {
  var records = small.records(), parts_text = "part,weight_kg,value,required,max_stock\n", rows = ""
  for part in records.parts {
    max_stock = part.max_stock.map(most => "{most}") else ""
    parts_text.add("{part.code},{part.weight},{part.value},{part.required},{max_stock}\n")
  }

  for number, edit week in reverse records.weeks {
    for at, edit job in week.jobs {
      job.id = "{number}.{at}"
      job.date = job.date.plus_days(2 * at) else panic("the samples are in 2026")
      if job.needs.is_empty() { rows.add("{job.id},{job.date},,\n") }
      for part, quantity in job.needs {
        rows.add("{job.id},{job.date},{records.parts[part].code},1\n".repeat(quantity))
      }
    }
  }

  expect read_jobs("job,date,part,quantity\n{rows}", read_parts(parts_text)).records == records
}

test parts_problem {
  ""                                         => "there's no column named part, on line 1"
  "part,weight_kg,value,requird\n"           => "there's no column named required, on line 1"
  "part,weight_kg,value,required\na,1,1,\na,2,2," => "part a is listed twice, on line 3"
  "part,weight_kg,value,required\n,1,1,"     => "part: can't be blank, on line 2"
  "part,weight_kg,value,required\na,-1,1,"   => "weight_kg: can't be negative, on line 2"
  "part,weight_kg,value,required\na,0.0004,1," => "weight_kg: must be a number with at most 3 decimal places, on line 2"
  "part,weight_kg,value,required\na,1,-1,"   => "value: can't be negative, on line 2"
  "part,weight_kg,value,required\na,1,1,yes" => "required: must be a whole number, on line 2"
  "part,weight_kg,value,required\na 3\",1,1," => "an unquoted cell contains a quote, on line 2 (put the whole cell in quotes, and double any quote inside it)"
  "part,weight_kg,value,required\na,1,1"     => "a row has a different number of cells than the header, on line 2"
}

test jobs_problem {
  "a,2026-03-02,cog,1"             => "part cog isn't in the parts file, on line 2"
  "a,2026-03-02,belt,"             => "part belt has no quantity, on line 2"
  "a,2026-03-02,,1"                => "there's a quantity but no part, on line 2"
  "a,2026-03-02,,\na,2026-03-03,," => "job a is dated both 2026-03-02 and 2026-03-03, on line 3"
  "a,2026-03-02,belt,0"            => "quantity: has to be at least 1, on line 2"
  "a,2026-02-30,belt,1"            => "date: must be a date, such as 2026-01-02, on line 2"
  "a,0000-03-01,belt,1"            => "date: can't be in the year 0, on line 2"
}

test "the safety items count toward what has to be added up" {
  parts = read_parts("part,weight_kg,value,required\npin,0,0,1")
  expect read_jobs(
    "job,date,part,quantity\na,2026-03-02,pin,9223372036854775807",
    parts,
  ) fails TooLarge {}
}

test "jobs may need more of a part than its max_stock" {
  parts = read_parts("part,weight_kg,value,required,max_stock\npin,1,1,,0")
  expect read_jobs("job,date,part,quantity\na,2026-03-02,pin,5", parts).records.jobs().size == 1
}

test "numbers that are too large to add up are refused" {
  rows = each(
    "a,2026-03-02,belt,9223372036854775807\na,2026-03-02,belt,1",
    "a,2026-03-02,belt,9223372036854775807\nb,2026-03-02,belt,1",
    "a,2026-03-02,belt,9000000000000000",
  )
  expect weeks_of(rows) fails TooLarge {}
}

fn stock_of(text: Str) -> Kit {
  read_van(text, Records { parts: read_parts(parts_file), weeks: weeks_of("a,2026-03-02,seal,1") })
}

fn van_problem(text: Str) -> Text {
  _ = stock_of(text) catch e { return "{e}" }
  "accepted"
}

test "a van's columns and codes are found as the parts file's are" {
  expect stock_of("\u{feff}Bin, Quantity ,bin,PART\r\nA1, 6,, seal\u{a0}\r\n\r\nA2,0,,belt")
    == [0, 6]
}

test "a part that isn't listed isn't aboard" {
  expect stock_of("part,quantity\nbelt,2\n") == [2, 0]
  expect stock_of("part,quantity") == [0, 0]
}

test van_problem {
  ""                                     => "there's no column named part, on line 1"
  "part,quantty\n"                       => "there's no column named quantity, on line 1"
  "part,quantity\nbelt,1\ncog,0"         => "part cog isn't in the parts file, on line 3"
  "part,quantity\nbelt,0\n\n belt,0"     => "part belt is listed twice, on line 4"
  "part,quantity\n,1"                    => "part: can't be blank, on line 2"
  "part,quantity\nbelt,"                 => "quantity: is empty, but must be a whole number, on line 2"
  "part,quantity\nbelt,1.5"              => "quantity: must be a whole number, on line 2"
  "part,quantity\nbelt,-1"               => "quantity: can't be negative, on line 2"
  "part,quantity\nbelt,9000000000000000" => "the van's parts are too heavy or valuable to add up"
}

test "two stray quotes can't hide a row of the van file" {
  expect van_problem("part,quantity,name\nbelt,1,\"Belt\nseal,2,Seal 3/4\"\n")
    == "{line_break_problem}, on line 2"
}

test "a file with several faults is blamed for the first of these" {
  expect parts_problem("part,Max Stock,part\n\"a") == "{line_break_problem}, on line 2"
  expect parts_problem("part,Max Stock,part")
    == "the heading \"Max Stock\" has to be spelled max_stock, on line 1"
  expect jobs_file_problem("job,job\n\"a") == "a quote isn't closed, on line 2"
  expect jobs_file_problem("job,job\na") == "two columns have the same name, on line 1"
  expect jobs_file_problem("job\na,b") == "there's no column named date, on line 1"
}
