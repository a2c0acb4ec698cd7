// The table of spots, packed in columns. It's the same bytes in memory as in a file, so there's
// nothing to build when it's loaded.
part proofs/spots

import bytes { Bytes }
import ./geometry { Coordinate, Meters, Point, max_coordinate }
import ./site { Slope, Soil, Spot }

const word_size = 8

// A spot's place in its table.
pub type SpotId = u32

// A spot whose texts are borrowed.
pub data SpotRow { name: Str, position: Point, soil: Str, slope: Slope } where not name.is_empty()

pub fn SpotRow.of(spot: Spot) -> SpotRow {
  SpotRow { name: spot.name, position: spot.position(), soil: spot.soil, slope: spot.slope }
}

// The bytes are a header, each column in turn, the names, and a word of zeros, so that a whole word
// can be loaded for any number.
pub type SpotTable {
  pub readonly bytes: List<u8>,
  pub readonly size: Size,
  pub readonly soils: List<Soil>,  // Each one that a spot has, once.
  columns: [Column; column_count],
  names_start: Size,
}
  // Every row is a valid spot, however the table was made.
  claim is_well_formed(@bytes, @size, @soils.size, @columns, @names_start)

  // The bytes decide the other fields.
  claim if read_header(@bytes) is some((header, header_size)) {
    header.describes(header_size, @size, @soils, @columns, @names_start)
  }

// The spot at this place, which is how other modules' claims see the table.
pub spec fn SpotTable.entry(self, at: Int) -> Spot {
  opaque
  if not 0 <= at < @size {
    return Spot { name: "?", x: 0, y: 0, z: 0, soil: "?", slope: 0 }
  }

  row_is_valid(self, at)
  Spot {
    name: name_in(@bytes, @columns, @names_start, at),
    x: Meters.units(@columns[Int(Field.x)].number(@bytes, at)),
    y: Meters.units(@columns[Int(Field.y)].number(@bytes, at)),
    z: Meters.units(@columns[Int(Field.z)].number(@bytes, at)),
    soil: @soils[@columns[Int(Field.soil)].number(@bytes, at)],
    slope: Slope.units(@columns[Int(Field.slope)].number(@bytes, at)),
  }
}

pub spec fn SpotRow.is_of(self, spot: Spot) -> Bool {
  @name == spot.name
    and @position == spot.position()
    and @soil == spot.soil
    and @slope == spot.slope
}

pub SpotTable is Equal

const column_count = 6
type Field = name_end | x | y | z | soil | slope

data Header { size: Size, soils: List<Soil>, ranges: [Range; column_count] }

Header is Bytes { is_saved = true }

// A column holds how far each number is above the least, in as few bytes as the greatest needs.
data Range { least: Int, width: Width }
type Width = Int where 0 <= it <= word_size

data Column { start: Size, range: Range, mask: u64 }

pub fn SpotTable.of(spots: [Spot]) -> SpotTable {
  // It gives back the spots that it was made of.
  claim result.size == spots.size and every at, spot in spots { result.entry(at) == spot }

  SpotTable.of_rows(spots.map(spot => SpotRow.of(spot)))
}

// The same rows always make the same bytes.
pub fn SpotTable.of_rows(rows: [SpotRow]) -> SpotTable {
  claim result.size == rows.size and every at, row in rows { row.is_of(result.entry(at)) }

  (soils, soil_of) = number_soils(rows)
  ends = name_ends(rows)
  names_size = ends.last() else 0
  header = Header {
    size: rows.size,
    soils,
    ranges: [
      Range.between(0, names_size),
      Range.of(rows, row => row.position.x.units),
      Range.of(rows, row => row.position.y.units),
      Range.of(rows, row => row.position.z.units),
      Range.between(0, max(soils.size - 1, 0)),
      Range.of(rows, row => row.slope.units),
    ],
  }

  var packed = bytes.encode(header)
  spec heading = packed
  (columns, names_start) = header.lay_out(packed.size)
  packed.reserve_exact(names_start - packed.size + names_size + word_size)
  packed.grow_to(names_start + word_size, 0)

  // Each store runs over into the next number's bytes, so the columns are filled in order.
  columns[Int(Field.name_end)].fill(edit packed, ends, it => it)
  columns[Int(Field.x)].fill(edit packed, rows, row => row.position.x.units)
  columns[Int(Field.y)].fill(edit packed, rows, row => row.position.y.units)
  columns[Int(Field.z)].fill(edit packed, rows, row => row.position.z.units)
  columns[Int(Field.soil)].fill(edit packed, soil_of, it => it)
  columns[Int(Field.slope)].fill(edit packed, rows, row => row.slope.units)
  prove have_rows(columns, packed, rows, ends, soil_of)

  spec filled = packed
  packed.truncate(names_start)
  add_names(edit packed, rows)
  packed.grow_by(word_size, 0)
  proof rows_are_packed(rows, ends, soil_of, header.soils, columns, names_start, filled, packed)
  prove heading.size <= names_start and packed[..heading.size] == heading
  table = SpotTable { bytes: packed, size: rows.size, soils: header.soils, columns, names_start }
  prove every at, row in rows { row.is_of(table.entry(at)) } by { unfold table.entry(at) }
  table
}

// Returns the soils in the order that they first appear, and each row's place among them.
fn number_soils(rows: [SpotRow]) -> (List<Soil>, List<u32>) {
  claim are_soils_of(result.0, result.1, rows)

  var places = Map<Text, Int>(), soils = List<Soil>(), soil_of = List<u32>()
  soil_of.reserve_exact(rows.size)
  for row in rows {
    invariant every soil, place in places { 0 <= place < soils.size and soils[place] == soil }

    place = places.get_or_insert(row.soil, soils.size)
    if place == soils.size { soils.push(row.soil) }
    soil_of.push(u32(place))
  }

  (soils, soil_of)
}

fn name_ends(rows: [SpotRow]) -> List<Size> {
  claim are_name_ends_of(result, rows)
  claim every it in result { it <= (result.last() else 0) }

  var ends = List<Size>(), end: Size = 0
  ends.reserve_exact(rows.size)
  for row in rows {
    end += row.name.size
    ends.push(end)
  }

  ends
}

fn add_names(edit packed: List<u8>, rows: [SpotRow]) {
  claim packed == old packed + names_of(rows)

  for row in rows { packed.extend(row.name) }
}

fn Range.between(least: Int, greatest: Int) -> Range {
  claim result.least == least and result.has_room_for(greatest)

  Range { least, width: u64(greatest - least).bit_width().ceil_div(8) }
}

fn Range.of(rows: [SpotRow], number: fn(SpotRow) -> Int) -> Range {
  claim every row in rows { result.has_room_for(number(row)) }
  claim rows.is_empty() or any row in rows { result.least == number(row) }

  var least = number(rows.first() else return Range.between(0, 0)), greatest = least
  for done, row in rows {
    invariant every it in rows[..done] { least <= number(it) <= greatest }
    invariant any it in rows { least == number(it) }

    (least, greatest) = (min(least, number(row)), max(greatest, number(row)))
  }

  Range.between(least, greatest)
}

// Returns the columns that follow a header of this size, and where they end.
fn Header.lay_out(self, header_size: Size) -> ([Column; column_count], Size) {
  claim @describes(header_size, @size, @soils, result.0, result.1)

  var columns = [Column { start: 0, range: @ranges[0], mask: 0 }; column_count], start = header_size
  for at, range in @ranges {
    mask = if range.width == 0 { 0 } else { u64.max_value() >> (64 - 8 * range.width) }
    columns[at] = Column { start, range, mask }
    start += @size * range.width
  }

  (columns, start)
}

inline fn Column.fill<T>(self, edit packed: [u8], items: [T], number: fn(T) -> Int) {
  spec numbers = items.map(it => number(it))
  proved require @mask == mask_of(@range.width)
  proved require every it in items { @range.has_room_for(number(it)) }
  proved require @end(items.size) + word_size <= packed.size
  claim packed.size == old packed.size and @holds(packed, numbers)
  claim packed[..@start] == (old packed)[..@start]
  claim every earlier: Column, others: List<Int> {
    if earlier.holds(old packed, others) and earlier.end(others.size) <= @start {
      earlier.holds(packed, others)
    }
  }

  for at, it in items {
    invariant packed.size == old packed.size and packed[..@start] == (old packed)[..@start]
    invariant @holds(packed, numbers[..at])

    spec before = packed
    packed.store_le64(@start + at * @range.width, u64(number(it) - @range.least))
    proof store_adds_number(self, before, packed, numbers[..at], number(it))
    prove numbers[..at + 1] == numbers[..at] + [number(it)]
  }

  prove every earlier: Column, others: List<Int> {
    if earlier.holds(old packed, others) and earlier.end(others.size) <= @start {
      earlier.holds(packed, others)
    }
  } by {
    later_bytes_dont_matter(earlier, others, old packed, packed, @start)
  }
}

inline fn Column.excess(self, packed: [u8], at: Size) -> u64 {
  claim @range.least + Int(result) == @number(packed, at)

  packed.load_le64(@start + at * @range.width) & @mask
}

// Returns how many spots a table's bytes say that it has. Each takes at least a byte, for its name.
pub fn size_of(packed: [u8]) -> Size? {
  (header, _) = try read_header(packed)
  if header.size <= packed.size { header.size } else { none }
}

// Returns the header, and how many bytes it takes.
fn read_header(packed: [u8]) -> (Header, Size)? {
  claim every header: Header {
    size = bytes.written(header).size
    if result is some(found) and size <= packed.size and bytes.spells(packed[..size], header) {
      found.0 == header and found.1 == size
    }
  }

  var size = 0
  header = try bytes.try_decode_at<Header>(packed, edit size)
  (header, size)
}

// Returns none unless every row of the table is a valid spot.
pub fn SpotTable.from_bytes(take packed: List<u8>) -> SpotTable? {
  // A table's bytes are never read as another table.
  claim every table: SpotTable {
    if result is some(found) and table.bytes == old packed { found == table }
  }

  (header, header_size) = try read_header(packed)
  if header.size > packed.size { return none }

  (columns, names_start) = header.lay_out(header_size)
  if names_start + word_size > packed.size { return none }

  size = header.size
  is_valid = columns[Int(Field.name_end)].has_names(packed, size, names_start)
    and columns[Int(Field.x)].is_within(packed, size, -max_coordinate.units, max_coordinate.units)
    and columns[Int(Field.y)].is_within(packed, size, -max_coordinate.units, max_coordinate.units)
    and columns[Int(Field.z)].is_within(packed, size, -max_coordinate.units, max_coordinate.units)
    and columns[Int(Field.soil)].is_within(packed, size, 0, header.soils.size - 1)
    and columns[Int(Field.slope)].is_within(packed, size, 0, Int.max_value())
  if not is_valid { return none }

  SpotTable { bytes: packed, size, soils: header.soils, columns, names_start }
}

fn Column.is_within(self, packed: [u8], size: Size, low: Int, high: Int) -> Bool {
  claim if result { @stays_within(packed, size, low, high) }

  if not low <= @range.least <= high { return size == 0 }

  room = u64(high - @range.least)
  if @mask <= room { return true }
  for at in 0..size {
    if @excess(packed, at) > room { return false }
  }

  true
}

// Each name is whole characters, and none is blank.
fn Column.has_names(self, packed: [u8], size: Size, names_start: Size) -> Bool {
  require names_start + word_size <= packed.size
  claim if result { @ends_names(packed, size, names_start) }

  names = packed[names_start..packed.size - word_size]
  if @range.least != 0 or names.utf8() is none { return false }

  var start: u64 = 0
  for at in 0..size {
    invariant start == @name_start(packed, at)
    invariant every done in 0..at {
      0 <= @name_start(packed, done) < @number(packed, done) <= names.size
        and not is_continuation_byte(names, @name_start(packed, done))
    }

    end = @excess(packed, at)
    if not start < end <= names.size or names[Int(start)] is 0x80..=0xbf { return false }
    start = end
  }

  if start != names.size { return false }

  prove every at in 0..size { @ends_name(packed, names, at) } by {
    utf8_part(names, @name_start(packed, at), @number(packed, at))
  }

  true
}

// All the names, end to end.
pub fn SpotTable.names(self) -> [u8] {
  claim every at in 0..@size {
    every byte in @entry(at).name.bytes { result.has(byte) }
  }

  @bytes[@names_start..@bytes.size - word_size]
}

inline fn SpotTable.number(self, field: Field, at: Size) -> Int {
  require at < @size
  claim at < @size and result == @columns[Int(field)].number(@bytes, at)
  claim never panics

  proof row_is_valid(self, at)
  column = @columns[Int(field)]
  column.range.least + Int(column.excess(@bytes, at))
}

pub inline fn SpotTable.name(self, at: Size) -> [u8] {
  require at < @size
  claim result == @entry(at).name.bytes
  claim never panics

  proof row_is_valid(self, at)
  proof unfold @entry(at)
  @names()[if at == 0 { 0 } else { @number(:name_end, at - 1) }..@number(:name_end, at)]
}

pub inline fn SpotTable.position(self, at: Size) -> Point {
  require at < @size
  claim result == @entry(at).position()
  claim never panics

  proof row_is_valid(self, at)
  Point {
    x: Meters.units(@number(:x, at)),
    y: Meters.units(@number(:y, at)),
    z: Meters.units(@number(:z, at)),
  }
}

// The soil's place in `soils`.
pub inline fn SpotTable.soil_number(self, at: Size) -> Size {
  require at < @size
  claim result < @soils.size and @soils[result] == @entry(at).soil
  claim never panics

  @number(:soil, at)
}

pub inline fn SpotTable.slope(self, at: Size) -> Slope {
  require at < @size
  claim result == @entry(at).slope
  claim never panics

  Slope.units(@number(:slope, at))
}

pub fn SpotTable.row(self, at: Size) -> SpotRow {
  require at < @size
  claim result.is_of(@entry(at))
  claim never panics

  SpotRow {
    name: @name(at).utf8() else panic("the names were checked"),
    position: @position(at),
    soil: @soils[@soil_number(at)],
    slope: @slope(at),
  }
}

pub fn SpotTable.spot(self, at: Size) -> Spot {
  require at < @size
  claim result == @entry(at)
  claim never panics

  SpotRow { name, position, soil, slope } = @row(at)
  Spot { name, x: position.x, y: position.y, z: position.z, soil, slope }
}

pub fn SpotTable.ids(self) -> List<SpotId> {
  claim result.size == @size and every at in 0..@size { result[at] == at }

  List.filled_by(@size, at => SpotId(at))
}

pub fn SpotTable.all(self) -> List<Spot> {
  claim result.size == @size and every at in 0..@size { result[at] == @entry(at) }

  List.filled_by(@size, at => @spot(at))
}
