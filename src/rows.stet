// Prints a search's matches as CSV, with a row for each spot and plant.
//
// A spot's rows differ only in the plant. So each is written as a plant's cell, and then all that
// lies between that and the next row's.
part proofs/rows

import masks
import cpu/simd512
import ./csv_output { cell, cell_of, is_plain, is_plain_text, send, sent }
import ./executor { Match }
import ./join { Candidates, PlantIndex, allows, run_size }
import ./site { Hours, Plant, Slope, Spot }
import ./spots { SpotTable }

// A piece of the output has as many spots as could make this many rows.
const most_rows_in_piece = 8192

// Short texts are copied in one move of this size, so each is followed by this much room.
const move_size = 32

// Cells as they're printed, end to end.
data Cells { bytes: List<u8>, spans: List<Span> }
data Span { start: Size, size: Size }

type Printer {
  spots: read SpotTable,
  index: read PlantIndex,
  plants: List<List<Span>>,  // For each soil's candidates.
  plant_cells: List<u8>,
  soils: Cells,
  are_names_plain: Bool,
}
  claim @index.soils == @spots.soils and are_cells_of(@soils.bytes, @soils.spans, @spots.soils)
  claim @plants.size == @index.by_soil.size and every at, it in @index.by_soil {
    are_cells_of(@plant_cells, @plants[at], it.members.map(plant => plant.name))
  }

  claim if @are_names_plain {
    every at in 0..@spots.size { is_plain_text(@spots.entry(at).name) }
  }

const heading = "spot,plant,soil,slope,shade_hours\n"

// Each match has a row for just the plants that suit it, in order.
pub spec fn rows_of(matches: [Match], spots: SpotTable, plants: [Plant]) -> [u8] {
  matches.flat_map(it => spot_rows(spots.entry(it.spot), it.hours, plants))
}

pub spec fn row_count(matches: [Match], spots: SpotTable, plants: [Plant]) -> Int {
  matches.sum(it => suited_plants(spots.entry(it.spot), it.hours, plants).size)
}

spec fn suited_plants(spot: Spot, hours: Hours, plants: [Plant]) -> [Plant] {
  plants.filter(it => it.soils.names.has(spot.soil) and allows(it, spot.slope, hours.units))
}

spec fn spot_rows(spot: Spot, hours: Hours, plants: [Plant]) -> [u8] {
  suited_plants(spot, hours, plants)
    .flat_map(it => row_start(spot) + cell_of(it.name) + row_end(spot, hours))
}

spec fn row_start(spot: Spot) -> [u8] { cell_of(spot.name) + [','] }

spec fn row_end(spot: Spot, hours: Hours) -> [u8] {
  [','] + cell_of(spot.soil) + number_text(spot.slope.units) + number_text(hours.units) + ['\n']
}

// Its buffers are used again for later pieces.
data Piece { out: List<u8> = [], size: Size = 0, rows: Size = 0, between: List<u8> = [] }

// Returns how many rows follow the heading.
pub fn print<E>(
  matches: [Match],
  spots: SpotTable,
  index: PlantIndex,
  add: fn([u8]) fails E,
) -> Size {
  proved require index.soils == spots.soils
  claim if succeeds {
    sent() == heading.bytes + rows_of(matches, spots, index.plants)
      and result == row_count(matches, spots, index.plants)
  }

  printer = Printer.of(spots, index)
  _ = send(heading, add)
  most_plants = index.by_soil.map(it => max(it.plants.size, 1)).max() else 1
  var piece = Piece {}, rows: Size = 0, done: Size = 0
  while done < matches.size {
    invariant done <= matches.size and rows == row_count(matches[..done], spots, index.plants)
    invariant sent() == heading.bytes + rows_of(matches[..done], spots, index.plants)

    part = matches[done..].first_items(most_rows_in_piece.ceil_div(most_plants))
    printer.fill(part, edit piece)
    _ = send(piece.out[..piece.size], add)
    proof pieces_join(matches, done, part, spots, index.plants)
    (rows, done) = (rows + piece.rows, done + part.size)
  }

  rows
}

fn Printer.of(spots: SpotTable, index: PlantIndex) -> Printer {
  proved require index.soils == spots.soils
  claim identical(result.spots, spots) and identical(result.index, index)

  names = cells(index.plants.map(it => it.name))
  plants = index.by_soil.map(it => it.plants.map(at => names.spans[at]))

  Printer {
    spots,
    index,
    plants,
    plant_cells: names.bytes,
    soils: cells(spots.soils),
    are_names_plain: is_plain(spots.names()),
  }
}

simd fn Printer.fill(self, matches: [Match], edit piece: Piece) {
  claim piece.size <= piece.out.size
    and piece.out[..piece.size] == rows_of(matches, @spots, @index.plants)
  claim piece.rows == row_count(matches, @spots, @index.plants)

  simd512.enable()
  var at: Size = 0, rows: Size = 0
  for done, it in matches {
    invariant at <= piece.out.size
      and piece.out[..at] == rows_of(matches[..done], @spots, @index.plants)
    invariant rows == row_count(matches[..done], @spots, @index.plants)

    (end, added) = @add_rows(it, at, edit piece.out, edit piece.between)
    (at, rows) = (end, rows + added)
  }

  (piece.size, piece.rows) = (at, rows)
}

// Returns where the spot's rows end, and how many there are.
inline fn Printer.add_rows(
  self,
  it: Match,
  start: Size,
  edit out: List<u8>,
  edit buffer: List<u8>,
) -> (Size, Size) {
  spec spot = @spots.entry(it.spot)
  proved require start <= out.size
  claim result.0 <= out.size
    and out[..result.0] == (old out)[..start] + spot_rows(spot, it.hours, @index.plants)
  claim result.1 == suited_plants(spot, it.hours, @index.plants).size

  (soil, slope) = (@spots.soil_number(it.spot), @spots.slope(it.spot))
  (end_size, size) = @write_between(it, edit buffer)
  (candidates, plants, between) = (@index.by_soil[soil], @plants[soil], buffer[..])

  make_room(edit out, start + size)
  put(edit out, start, between, Span { start: end_size, size: size - end_size })
  var at: Size = start + size - end_size, rows: Size = 0
  spec before = out[..at]
  prove before == (old out)[..start] + row_start(spot)
  for run in 0..plants.size.ceil_div(run_size) {
    spec chosen = chosen_of(candidates, slope, it.hours, run * run_size)

    invariant at <= out.size and out[..at] == before + listed(chosen, between[..size])
    invariant rows == chosen.size

    var suited = candidates.suited(run, slope, it.hours)
    spec var next = run * run_size
    while suited != 0 {
      spec so_far = chosen_of(candidates, slope, it.hours, next)

      invariant are_left(suited, candidates, slope, it.hours, run, next)
      invariant at <= out.size and out[..at] == before + listed(so_far, between[..size])
      invariant rows == so_far.size

      place = run * run_size + masks.first_set_bit(suited)
      proof takes_first(suited, candidates, slope, it.hours, run, next, between[..size])
      suited = masks.clear_first_set_bit(suited)
      spec next = place + 1
      prove is_cell_of(@plant_cells, plants[place], candidates.members[place].name)
      at = add_plant(edit out, at, @plant_cells, plants[place], between, size)
      rows += 1
    }

    proof none_are_left(candidates, slope, it.hours, run, next)
  }

  // No row follows the last, so the name that would begin one is taken back.
  proof all_are_chosen(
    candidates,
    spot,
    it.hours,
    @index.plants,
    plants.size.ceil_div(run_size) * run_size,
  )
  proof rows_line_up(
    suited_plants(spot, it.hours, @index.plants),
    row_start(spot),
    row_end(spot, it.hours),
  )
  (at - (size - end_size), rows)
}

inline fn add_plant(
  edit out: List<u8>,
  at: Size,
  cells: [u8],
  plant: Span,
  between: [u8],
  size: Size,
) -> Size {
  proved require at <= out.size
  claim result <= out.size
    and out[..result] == (old out)[..at] + plant.within(cells) + between[..size]

  make_room(edit out, at + plant.size + size)
  put(edit out, at, cells, plant)
  put(edit out, at + plant.size, between, Span { start: 0, size })
  at + plant.size + size
}

// Writes the end of one of a spot's rows and the start of the next, and returns where each ends.
inline fn Printer.write_between(self, it: Match, edit out: List<u8>) -> (Size, Size) {
  spec spot = @spots.entry(it.spot)
  claim result.0 <= result.1 <= out.size
  claim out[..result.0] == row_end(spot, it.hours) and out[result.0..result.1] == row_start(spot)

  (soil, name) = (@soils.spans[@spots.soil_number(it.spot)], @spots.name(it.spot))

  // At worst, the name is all quotes, which are doubled.
  make_room(edit out, soil.size + 2 * longest_number + 2 * name.size + 2 * move_size)
  out[0] = ','
  put(edit out, 1, @soils.bytes, soil)
  slope_end = put_number(edit out, 1 + soil.size, @spots.slope(it.spot).units)
  line_end = put_number(edit out, slope_end, it.hours.units) + 1
  out[line_end - 1] = '\n'

  name_end = if @are_names_plain {
    put_all(edit out, line_end, name)
  } else {
    put_all(edit out, line_end, cell(name))
  }

  out[name_end] = ','
  (line_end, name_end + 1)
}

inline fn make_room(edit out: List<u8>, size: Size) {
  claim (old out).is_prefix_of(out)

  if size + move_size > out.size { out.grow_to(size + 4096, 0) }
}

// This may overwrite up to `move_size` bytes after them.
inline fn put(edit out: [u8], at: Size, from: [u8], span: Span) {
  claim span.start + span.size <= from.size
    and adds(out, old out, at, span.within(from), at + span.size)

  if span.size <= move_size {
    out[at..at + move_size].copy_from(from[span.start..span.start + move_size])
  } else {
    _ = put_all(edit out, at, from[span.start..span.start + span.size])
  }
}

inline fn put_all(edit out: [u8], at: Size, text: [u8]) -> Size {
  claim adds(out, old out, at, text, result)

  out[at..at + text.size].copy_from(text)
  at + text.size
}

const longest_number = ",9223372036854775.807".size

// Up to four characters, as a word.
data Short { word: u32, size: u8 } where size <= 4

fn Short.of(text: Str) -> Short {
  Short { word: u32(text.bytes.load_le64_padded()), size: u8(text.size) }
}

const wholes = List.filled_by(1000, n => Short.of(",{n}"))

const fractions =
  List.filled_by(1000, n => Short.of("0.{n.zero_pad(3)}".without_trailing_zeros()[1..]))

// Writes a comma and a number of thousandths, with no trailing zeros, and returns where they end.
inline fn put_number(edit out: [u8], at: Size, units: Int) -> Size {
  proved require units >= 0
  claim adds(out, old out, at, number_text(units), result)

  (whole, fraction) = (units / 1000, fractions[units % 1000])
  point = if whole < wholes.size {
    put_short(edit out, at, wholes[whole])
  } else {
    put_all(edit out, at, ",{whole}")
  }

  put_short(edit out, point, fraction)
}

inline fn put_short(edit out: [u8], at: Size, text: Short) -> Size {
  claim adds(out, old out, at, text.bytes(), result)

  out.store_le32(at, text.word)
  at + text.size
}

fn cells(texts: [Text]) -> Cells {
  claim are_cells_of(result.bytes, result.spans, texts)

  var bytes = List<u8>(), spans = List<Span>()
  for done, text in texts {
    invariant are_cells_of(bytes, spans, texts[..done])

    start = bytes.size
    bytes.append(cell(text))
    spans.push(Span { start, size: bytes.size - start })
  }

  bytes.grow_by(move_size, 0)
  Cells { bytes, spans }
}
