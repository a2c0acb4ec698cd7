// What the printers of matches and of comparisons share: writing a cell, and passing on the output.
import csv

// A cell that has only these needs no quotes.
const plain = ascii_set_where(c => c is 'a'..='z' | 'A'..='Z' | '0'..='9' | '-' | '_' | '.' | '/')

pub spec fn is_plain_text(text: [u8]) -> Bool {
  every byte in text { plain.has(byte) }
}

// How a cell is quoted is only tested.
pub spec fn cell_of(text: [u8]) -> [u8] {
  opaque
  if is_plain_text(text) { text } else { quoted(text) else [] }
}

pub fn is_plain(text: [u8]) -> Bool {
  claim result == is_plain_text(text)

  text.skip(0, plain) == text.size
}

pub fn cell(text: [u8]) -> List<u8> {
  claim result == cell_of(text)

  if is_plain(text) { text } else { quoted(text) else panic("it was a text") }
}

// The cell as the csv library writes it.
fn quoted(text: [u8]) -> List<u8>? {
  // The first cell of a file has rules of its own, so this one goes on a second row.
  var writer = csv.Writer.for_programs(',', line_ending: :lf)
  writer.write_row(["x"])
  writer.write_row([try text.utf8()])
  written = writer.take_text()
  written.bytes[2..written.size - 1]
}

// All that has been passed to `add`.
pub spec fn sent() -> [u8] { send.calls.flat_map(call => call.result else []) }

// A claim can't name a parameter's calls, so it names this function's.
pub fn send<E>(bytes: [u8], add: fn([u8]) fails E) -> ProofOnly<List<u8>> {
  claim if succeeds { result == bytes }

  add(bytes)
  proof_only(bytes)
}
