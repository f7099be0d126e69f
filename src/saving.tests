import ./samples { depot }

test "there's a row for each stocked part, in the parts file's order" {
  var records = depot("a")
  records.parts[0].name = `Pipe 3/4", steel`
  records.parts[4].code = "=E1"
  expect van_file(records, [2, 0, 0, 0, 10, 0])
    == "part,quantity,name\na,2,\"Pipe 3/4\"\", steel\"\n=E1,10,\n"
  expect van_file(records, [0, 0, 0, 0, 0, 0]) == "part,quantity,name\n"
}

// Drawn text seldom has what's special to CSV or to a spreadsheet, so most comes from this list.
const awkward: List<Text> = [
  ",",
  "\"",
  " ",
  "\t",
  "=",
  "-",
  "'",
  "#",
  "\u{0}",
  "\u{a0}",
  "\u{2028}",
  "\u{feff}",
  "part",
  "7",
]

type Piece = listed(u8) | drawn(Text)
data Line { code: List<Piece>, name: List<Piece>, count: u32 }

fn cell(pieces: [Piece]) -> Text {
  text = pieces
    .map(piece => match piece {
      :listed(pick) => awkward[pick % awkward.size]
      :drawn(words) => words.replace("\n", "").replace("\r", "")
    })
    .join("")
  "\"{text.replace("\"", "\"\"")}\""
}

test "a saved kit reads back, whatever codes and names the parts file has" (lines: List<Line>) {
  var parts_text = "part,name,weight_kg,value,required\n", kit = Kit()
  for line in lines {
    longer = "{parts_text}{cell(line.code)},{cell(line.name)},0.001,0.01,\n"
    _ = reading.read_parts(longer) catch _ { continue }  // The code is blank, or is taken.
    parts_text = longer
    kit.push(line.count)
  }

  records = Records { parts: reading.read_parts(parts_text), weeks: [] }
  expect reading.read_van(van_file(records, kit), records) == kit
}
