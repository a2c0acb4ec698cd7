// Reads any table's rows from CSV, less what's to be ignored. It makes a tidy copy of the file,
// with each row still on its own line, for the csv library to decode and to word the errors of.
import csv { Csv }

pub fn decode<T: Csv + Owned>(text: Str) -> List<T> {
  var tidy = ""
  add_tidy_rows(edit tidy, text) catch e {
    // The first mistake in the file is the one to report.
    if not tidy.is_empty() { _ = csv.decode<T>(tidy, ',') }
    fail e
  }

  csv.decode<T>(tidy, ',')
}

fn add_tidy_rows(edit tidy: Text, text: Str) {
  var reader = csv.reader(text, ','), writer = csv.Writer.for_programs(',', line_ending: :lf)
  var line = 1
  while reader.next() {
    for cell in reader.row { writer.write_cell(cell.trim()) }

    // The library skips empty lines, but counts them.
    row = writer.take_text()
    tidy.add("\n".repeat(reader.line - line))
    tidy.add(row)
    line = reader.line + row.count("\n")
  }
}
