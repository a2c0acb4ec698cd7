import ./site { Spot }
import ./tidy_csv

// Returns false if the text was left to the general reader.
fn is_read_alike(text: Str) -> Bool {
  rows = parse(text) else return false
  plain = tidy_csv.decode<Spot>(text)
  expect rows == plain.map(spot => SpotRow.of(spot))
  true
}

const sample = "{heading}\r\na b,-1.5,20.25,1000000000,é,0.001\nc,-0,007,3,loam,999999999999999\n"

test "a file of the usual shape is read, with or without its last line end" {
  expect is_read_alike(each(sample, sample.trim_end(), heading))
}

test "after any one edit, a file is read as the general reader reads it, or not at all" {
  edits = [
    "",
    " ",
    "\t",
    "\"",
    ",",
    ";",
    "\r",
    "\n",
    "\u{b}",
    "\u{c}",
    "-",
    "+",
    ".",
    "0",
    "9",
    "e",
    "\0",
    "\u{feff}",
  ]
  for at in 0..sample.size {
    for new in edits {
      for replaced in 0..=1 {
        edited = concat([sample.bytes[..at], new, sample.bytes[at + replaced..]])
        if edited.utf8() is some(text) { _ = is_read_alike(text) }
      }
    }
  }
}
