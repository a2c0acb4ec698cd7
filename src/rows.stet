// Prints a search's matches as CSV, with a row for each spot and plant.
//
// A spot's rows differ only in the plant. So each is written as a plant's cell, and then all that
// lies between that and the next row's.
import csv
import masks
import cpu/simd512
import ./executor { Match }
import ./join { PlantIndex, run_size }
import ./spots { SpotTable }

// A piece of the output has as many spots as could make this many rows.
const most_rows_in_piece = 8192

// Short texts are copied in one move of this size, so each is followed by this much room.
const move_size = 32

// A cell that has only these needs no quotes.
const plain = ascii_set_where(c => c is 'a'..='z' | 'A'..='Z' | '0'..='9' | '-' | '_' | '.' | '/')

// Cells as they're printed, end to end.
data Cells { bytes: List<u8>, spans: List<Span> }
data Span { start: Size, size: Size }

type Printer {
  spots: read SpotTable,
  index: read PlantIndex,
  plants: List<List<Span>>,  // For each soil's candidates.
  plant_cells: List<u8>,
  soils: Cells,
  are_names_plain: Bool,
}

// Its buffers are used again for later pieces.
data Piece { out: List<u8> = [], size: Size = 0, rows: Size = 0, between: List<u8> = [] }

// Returns how many rows follow the heading.
pub fn print<E>(
  matches: [Match],
  spots: SpotTable,
  index: PlantIndex,
  add: fn([u8]) fails E,
) -> Size {
  plants = cells(index.plants.map(it => it.name))
  printer = Printer {
    spots,
    index,
    plants: index.by_soil.map(it => it.plants.map(at => plants.spans[at])),
    plant_cells: plants.bytes,
    soils: cells(spots.soils),
    are_names_plain: is_plain(spots.names()),
  }

  add("spot,plant,soil,slope,shade_hours\n")
  most_plants = index.by_soil.map(it => it.cost()).max() else 1
  var piece = Piece {}, rows: Size = 0
  for part in matches.chunks(most_rows_in_piece.ceil_div(most_plants)) {
    printer.fill(part, edit piece)
    add(piece.out[..piece.size])
    rows += piece.rows
  }

  rows
}

simd fn Printer.fill(self, matches: [Match], edit piece: Piece) {
  simd512.enable()
  var at: Size = 0, rows: Size = 0
  for it in matches {
    (soil, slope) = (@spots.soil_number(it.spot), @spots.slope(it.spot))
    (row_end, size) = @write_between(it, edit piece.between)
    (candidates, plants, between) = (@index.by_soil[soil], @plants[soil], piece.between[..])

    make_room(edit piece.out, at + size)
    put(edit piece.out, at, between, Span { start: row_end, size: size - row_end })
    at += size - row_end
    for run in 0..plants.size.ceil_div(run_size) {
      var suited = candidates.suited(run, slope, it.hours)
      rows += suited.count_ones()
      while suited != 0 {
        plant = plants[run * run_size + masks.first_set_bit(suited)]
        suited = masks.clear_first_set_bit(suited)
        make_room(edit piece.out, at + plant.size + size)
        put(edit piece.out, at, @plant_cells, plant)
        put(edit piece.out, at + plant.size, between, Span { start: 0, size })
        at += plant.size + size
      }
    }

    // No row follows the last, so the name that would begin one is taken back.
    at -= size - row_end
  }

  (piece.size, piece.rows) = (at, rows)
}

// Writes the end of one of a spot's rows and the start of the next, and returns where each ends.
inline fn Printer.write_between(self, it: Match, edit out: List<u8>) -> (Size, Size) {
  (soil, name) = (@soils.spans[@spots.soil_number(it.spot)], @spots.name(it.spot))

  // At worst, the name is all quotes, which are doubled.
  make_room(edit out, soil.size + 2 * longest_number + 2 * name.size + 2 * move_size)
  out[0] = ','
  put(edit out, 1, @soils.bytes, soil)
  slope_end = put_number(edit out, 1 + soil.size, @spots.slope(it.spot).units)
  row_end = put_number(edit out, slope_end, it.hours.units) + 1
  out[row_end - 1] = '\n'

  name_end = if @are_names_plain {
    put_all(edit out, row_end, name)
  } else {
    put_all(edit out, row_end, cell(name))
  }

  out[name_end] = ','
  (row_end, name_end + 1)
}

inline fn make_room(edit out: List<u8>, size: Size) {
  if size + move_size > out.size { out.grow_to(size + 4096, 0) }
}

// This may overwrite up to `move_size` bytes after them.
inline fn put(edit out: [u8], at: Size, from: [u8], span: Span) {
  if span.size <= move_size {
    out[at..at + move_size].copy_from(from[span.start..span.start + move_size])
  } else {
    _ = put_all(edit out, at, from[span.start..span.start + span.size])
  }
}

inline fn put_all(edit out: [u8], at: Size, text: [u8]) -> Size {
  out[at..at + text.size].copy_from(text)
  at + text.size
}

const longest_number = ",9223372036854775.807".size

// Up to four characters, as a word.
data Short { word: u32, size: u8 }

fn Short.of(text: Str) -> Short {
  Short { word: u32(text.bytes.load_le64_padded()), size: u8(text.size) }
}

const wholes = List.filled_by(1000, n => Short.of(",{n}"))

const fractions =
  List.filled_by(1000, n => Short.of("0.{n.zero_pad(3)}".without_trailing_zeros()[1..]))

// Writes a comma and a number of thousandths, with no trailing zeros, and returns where they end.
inline fn put_number(edit out: [u8], at: Size, units: Int) -> Size {
  (whole, fraction) = (units / 1000, fractions[units % 1000])
  point = if whole < wholes.size {
    put_short(edit out, at, wholes[whole])
  } else {
    put_all(edit out, at, ",{whole}")
  }

  put_short(edit out, point, fraction)
}

inline fn put_short(edit out: [u8], at: Size, text: Short) -> Size {
  out.store_le32(at, text.word)
  at + text.size
}

fn cells(texts: [Text]) -> Cells {
  var bytes = List<u8>(), spans = List<Span>()
  for text in texts {
    start = bytes.size
    bytes.append(cell(text))
    spans.push(Span { start, size: bytes.size - start })
  }

  bytes.grow_by(move_size, 0)
  Cells { bytes, spans }
}

fn is_plain(text: [u8]) -> Bool { text.skip(0, plain) == text.size }

fn cell(text: [u8]) -> List<u8> {
  if is_plain(text) { return text }

  // The first cell of a file has rules of its own, so this one goes on a second row.
  var writer = csv.Writer.for_programs(',', line_ending: :lf)
  writer.write_row(["x"])
  writer.write_row([text.utf8() else panic("it was a text")])
  written = writer.take_text()
  written.bytes[2..written.size - 1]
}
