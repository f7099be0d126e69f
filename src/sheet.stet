// Finds the columns of a CSV file by its header, whatever the file is about.
import csv
import unicode

pub data BadLine { line: Int, problem: Text }

BadLine is Shown {
  fn text(self) -> Text { "{@problem}, on line {@line}" }
}

// The columns that are read from a file. Any others are ignored. `spell_checked` has those of the
// optional ones that it would be harmful to overlook.
pub data Columns { needed: List<Str>, optional: List<Str> = [], spell_checked: List<Str> = [] }

// A CSV file that's ready to read, as in `Sheet(text, columns).reader()`. It owns the text that the
// reader borrows.
pub type Sheet { text: Text, needed: List<Str> }

pub fn Sheet.new(text: Str, columns: Columns) -> Sheet {
  var header = csv.reader(text, ',')
  _ = header.next()
  for column in columns.spell_checked { check_spelling(header, column) }
  numbered = number_other_columns(text, header, columns.needed + columns.optional)
  Sheet { text: numbered, needed: columns.needed }
}

// The reader knows each column by its `column_name`, and has all that are needed.
pub fn Sheet.reader(self) -> csv.Reader {
  var reader = csv.named_reader(@text, ',')
  reader.rename_columns(column_name)
  for column in @needed {
    if not reader.names.any(name => name == column) {
      fail BadLine { line: reader.line, problem: "there's no column named {column}" }
    }
  }

  reader
}

pub fn column_name(heading: Str) -> Text { unicode.trim(heading).lower_ascii() }

// Under a heading such as `Max Stock`, the optional column max_stock would be ignored. Beside the
// real column, that heading may be the warehouse's own.
fn check_spelling(header: csv.Reader, column: Str) {
  if header.row.any(heading => column_name(heading) == column) { return }

  letters = lowercase_letters(column)
  heading = header.row.first_where(heading => lowercase_letters(heading) == letters) else return
  fail BadLine {
    line: header.line,
    problem: "the heading \"{heading}\" has to be spelled {column}",
  }
}

fn lowercase_letters(text: Str) -> Text {
  var letters = ""
  for char in text.chars {
    if unicode.is_letter(char) { letters.push_char(char) }
  }

  unicode.lower(letters)
}

// The CSV reader refuses a repeated heading, even of a column that isn't read. So this puts a
// number before each of those. They keep their text, since a line break in it counts toward line
// numbers.
fn number_other_columns(text: Str, header: csv.Reader, columns: [Str]) -> Text {
  var changes = List<csv.Change>()
  for at, heading in header.row {
    if not columns.has(column_name(heading)) {
      changes.push(:set(header.row_number, at, "{at} {heading}"))
    }
  }

  csv.with_changes(text, csv.Writer.for_programs(','), changes) catch csv.MissingRow(_) {
    panic("the header was just read")
  }
}

// CSV lets a quoted cell run on over lines, so two stray quotes would hide the rows between them.
// This reads each line by itself, which finds the first of the two.
pub fn check_one_line_a_row(text: Str) {
  for at, line in text.lines() {
    has_break = csv.rows(line, ',').any(row => row.any(cell => cell.has('\r'))) catch e {
      if e.kind is not :unclosed_quote { fail csv.ParseError { ..e, line: at + 1 } }
      true
    }

    if has_break {
      fail BadLine {
        line: at + 1,
        problem: "a cell has a line break, or a quote isn't closed, so look for a stray quote",
      }
    }
  }
}
