// Prints a search's matches as CSV, with a row for each spot and plant.
//
// A spot's rows differ only in the plant. So each is written as a plant's cell, and then all that
// lies between that and the next row's.
import csv
import masks
import ./executor { Match }
import ./join { PlantIndex, run_size }
import ./spots { SpotTable }

// The output is passed on in pieces of about this size.
const piece_size = 64 * 1024

// Short texts are copied in one move of this size, so each is followed by this much room.
const move_size = 32

// A cell that has only these needs no quotes.
const plain = ascii_set_where(c => c is 'a'..='z' | 'A'..='Z' | '0'..='9' | '-' | '_' | '.' | '/')

// Cells as they're printed, end to end.
data Cells { bytes: List<u8>, spans: List<Span> }
data Span { start: Size, size: Size }

type Printer {
  plants: List<List<Span>>,  // For each soil's candidates.
  plant_cells: List<u8>,
  soils: Cells,
  are_names_plain: Bool,
  between: List<u8> = [],
  out: List<u8>,
  used: Size = 0,  // How much of `out` has been written.
  rows: Size = 0,
}

// Returns how many rows follow the heading.
pub fn print<E>(
  matches: [Match],
  spots: SpotTable,
  index: PlantIndex,
  add: fn([u8]) fails E,
) -> Size {
  plants = cells(index.plants.map(it => it.name))
  heading = "spot,plant,soil,slope,shade_hours\n"
  var printer = Printer {
    plants: index.by_soil.map(it => it.plants.map(at => plants.spans[at])),
    plant_cells: plants.bytes,
    soils: cells(spots.soils),
    are_names_plain: is_plain(spots.names()),
    out: copy heading.bytes,
    used: heading.size,
  }

  printer.out.grow_by(min(matches.size * 256, piece_size), 0)
  var done: Size = 0
  loop {
    done += printer.fill(matches[done..], spots, index)
    add(printer.out[..printer.used])
    printer.used = 0
    if done == matches.size { return printer.rows }
  }
}

// Writes the first matches, until there's a piece to pass on, and returns how many it wrote.
simd fn Printer.fill(edit self, matches: [Match], spots: SpotTable, index: PlantIndex) -> Size {
  for done, it in matches {
    if @used >= piece_size { return done }

    (soil, slope) = (spots.soil_number(it.spot), spots.slope(it.spot))
    @between.clear()
    @between.push(',')
    @between.extend(@soils.bytes[@soils.spans[soil].start..][..@soils.spans[soil].size])
    @between.push(',')
    add_thousandths(edit @between, slope.units)
    @between.push(',')
    add_thousandths(edit @between, it.hours.units)
    @between.push('\n')
    row_end = @between.size

    name = spots.name(it.spot)
    if @are_names_plain { @between.extend(name) } else { add_cell(edit @between, name) }
    @between.push(',')
    size = @between.size
    @between.grow_by(2 * move_size, 0)

    @out.grow_to(@used + size + move_size, 0)
    put(edit @out, @used, @between, Span { start: row_end, size: size - row_end })
    var at = @used + size - row_end
    (candidates, plants) = (index.by_soil[soil], @plants[soil])
    for run in 0..plants.size.ceil_div(run_size) {
      var suited = candidates.suited(run, slope, it.hours)
      @rows += suited.count_ones()
      while suited != 0 {
        plant = plants[run * run_size + masks.first_set_bit(suited)]
        suited = masks.clear_first_set_bit(suited)
        end = at + plant.size + size
        if end + move_size > @out.size { @out.grow_to(end + move_size + 4096, 0) }
        put(edit @out, at, @plant_cells, plant)
        put(edit @out, at + plant.size, @between, Span { start: 0, size })
        at = end
      }
    }

    // No row follows the last, so the name that would begin one is taken back.
    @used = at - (size - row_end)
  }

  matches.size
}

// This may overwrite up to `move_size` bytes after them.
inline fn put(edit out: [u8], at: Size, from: [u8], span: Span) {
  if span.size <= move_size {
    out[at..at + move_size].copy_from(from[span.start..span.start + move_size])
  } else {
    out[at..at + span.size].copy_from(from[span.start..span.start + span.size])
  }
}

// With no trailing zeros.
inline fn add_thousandths(edit out: List<u8>, units: Int) {
  out.extend_number(units / 1000, 10)
  var rest = units % 1000
  if rest != 0 { out.push('.') }
  while rest != 0 {
    out.push('0' + u8(rest / 100))
    rest = rest % 100 * 10
  }
}

fn cells(texts: [Text]) -> Cells {
  var bytes = List<u8>(), spans = List<Span>()
  for text in texts {
    start = bytes.size
    add_cell(edit bytes, text)
    spans.push(Span { start, size: bytes.size - start })
  }

  bytes.grow_by(move_size, 0)
  Cells { bytes, spans }
}

fn is_plain(text: [u8]) -> Bool { text.skip(0, plain) == text.size }

fn add_cell(edit out: List<u8>, text: [u8]) {
  if is_plain(text) { return out.extend(text) }

  // The first cell of a file has rules of its own, so this one goes on a second row.
  var writer = csv.Writer.for_programs(',', line_ending: :lf)
  writer.write_row(["x"])
  writer.write_row([text.utf8() else panic("it was a text")])
  written = writer.take_text()
  out.extend(written.bytes[2..written.size - 1])
}
