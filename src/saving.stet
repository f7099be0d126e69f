// Writes a kit as next time's van file.
import csv
import ./kits { Kit }
import ./reading { has_unique_codes }
import ./records { Records }

pub fn van_file(records: Records, kit: Kit) -> Text {
  proved require has_unique_codes(records.parts)

  // The file may replace the only record of the van's stock, so it's read back before it's used.
  claim any reading.read_van(text, known) returned stock {
    text == result and identical(known, records) and stock == kit
  }

  var writer = csv.Writer.for_programs(',', line_ending: :lf)
  writer.write_row(["part", "quantity", "name"])
  for at, part in records.parts {
    if kit[at] > 0 { writer.write_row([part.code, "{kit[at]}", part.name]) }
  }

  text = writer.take_text()
  stock = reading.read_van(text, records) catch _ { panic("a saved kit can be read") }
  if stock != kit { panic("a saved kit reads back the same") }
  text
}
