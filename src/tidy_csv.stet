// Reads any table's rows from CSV, less what's to be ignored. It makes a tidy copy of the file,
// with each row still on its own line, for the csv library to decode and to word the errors of.
import csv { Csv }

pub fn decode<T: Csv + Owned>(text: Str) -> List<T> {
  var tidy = ""
  add_tidy_rows(edit tidy, text, csv.column_names<T>()) catch e {
    // The first mistake in the file is the one to report.
    if not tidy.is_empty() { _ = csv.decode<T>(tidy, ',') }
    fail e
  }

  csv.decode<T>(tidy, ',')
}

fn add_tidy_rows(edit tidy: Text, text: Str, used_columns: [Text]) {
  strict = csv.repair(text, ',', csv.Leniency { trim_around_quotes: true })
  var reader = csv.reader(strict, ','), writer = csv.Writer.for_programs(',', line_ending: :lf)
  var line = 1
  while reader.next() {
    if reader.row.all(cell => cell.trim().is_empty()) { continue }
    if tidy.is_empty() {
      writer.write_row(tidy_header(reader.row, used_columns))
    } else {
      for cell in reader.row { writer.write_cell(cell.trim()) }
    }

    // The library skips empty lines, but counts them.
    row = writer.take_text()
    tidy.add("\n".repeat(reader.line - line))
    tidy.add(row)
    line = reader.line + row.count("\n")
  }
}

// The library refuses any name that's repeated, so an unused column's repeats are left nameless.
fn tidy_header(cells: [Text], used_columns: [Text]) -> List<Text> {
  var names = List<Text>(), seen = Set<Text>()
  for cell in cells {
    name = cell.trim()
    is_first = seen.add(name)
    names.push(if is_first or used_columns.has(name) { name } else { "" })
  }

  names
}
