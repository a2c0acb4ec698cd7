// The table of spots, packed in columns. It's the same bytes in memory as in a file, so there's
// nothing to build when it's loaded.
import bytes { Bytes }
import ./geometry { Coordinate, Meters, Point }
import ./site { Slope, Soil, Spot }

const word_size = 8
const max_coordinate: Coordinate = 1_000_000_000

// A spot's place in its table.
pub type SpotId = u32

// A spot whose texts are borrowed.
pub data SpotRow { name: Str, position: Point, soil: Str, slope: Slope }

pub fn SpotRow.of(spot: Spot) -> SpotRow {
  SpotRow { name: spot.name, position: spot.position(), soil: spot.soil, slope: spot.slope }
}

// The bytes are a header, each column in turn, the names, and a word of zeros, so that a whole word
// can be loaded for any number.
pub type SpotTable {
  pub readonly bytes: List<u8>,
  pub readonly size: Size,
  pub readonly soils: List<Soil>,  // Each one that a spot has, once.
  columns: [Column; column_count],
  names_start: Size,
}

pub SpotTable is Equal

const column_count = 6
type Field = name_end | x | y | z | soil | slope

data Header { size: Size, soils: List<Soil>, ranges: [Range; column_count] }

Header is Bytes { is_saved = true }

// A column holds how far each number is above the least, in as few bytes as the greatest needs.
data Range { least: Int, width: Width }
type Width = Int where 0 <= it <= word_size

data Column { start: Size, range: Range, mask: u64 }

pub fn SpotTable.of(spots: [Spot]) -> SpotTable {
  SpotTable.of_rows(spots.map(spot => SpotRow.of(spot)))
}

// The same rows always make the same bytes.
pub fn SpotTable.of_rows(rows: [SpotRow]) -> SpotTable {
  var soil_numbers = Map<Text, Int>()
  soil_of = rows.map(row => u32(soil_numbers.get_or_insert(row.soil, soil_numbers.size)))
  names_size = rows.sum(row => row.name.size)
  header = Header {
    size: rows.size,
    soils: soil_numbers.map((soil, _) => soil),
    ranges: [
      Range.between(0, names_size),
      Range.of(rows, row => row.position.x.units),
      Range.of(rows, row => row.position.y.units),
      Range.of(rows, row => row.position.z.units),
      Range.between(0, max(soil_numbers.size - 1, 0)),
      Range.of(rows, row => row.slope.units),
    ],
  }

  var packed = bytes.encode(header), name_end = 0
  (columns, names_start) = header.lay_out(packed.size)
  packed.reserve_exact(names_start - packed.size + names_size + word_size)
  packed.grow_to(names_start + word_size, 0)

  // Each store runs over into the next number's bytes, so the columns are filled in order.
  for at, row in rows {
    name_end += row.name.size
    columns[Int(Field.name_end)].store(edit packed, at, name_end)
  }

  for at, row in rows {
    columns[Int(Field.x)].store(edit packed, at, row.position.x.units)
  }

  for at, row in rows {
    columns[Int(Field.y)].store(edit packed, at, row.position.y.units)
  }

  for at, row in rows {
    columns[Int(Field.z)].store(edit packed, at, row.position.z.units)
  }

  for at, soil in soil_of { columns[Int(Field.soil)].store(edit packed, at, soil) }
  for at, row in rows {
    columns[Int(Field.slope)].store(edit packed, at, row.slope.units)
  }

  packed.truncate(names_start)
  for row in rows { packed.extend(row.name) }
  packed.grow_by(word_size, 0)
  SpotTable { bytes: packed, size: rows.size, soils: header.soils, columns, names_start }
}

fn Range.between(least: Int, greatest: Int) -> Range {
  Range { least, width: u64(greatest - least).bit_width().ceil_div(8) }
}

fn Range.of(rows: [SpotRow], number: fn(SpotRow) -> Int) -> Range {
  var least = number(rows.first() else return Range.between(0, 0)), greatest = least
  for row in rows {
    (least, greatest) = (min(least, number(row)), max(greatest, number(row)))
  }

  Range.between(least, greatest)
}

// Returns the columns that follow a header of this size, and where they end.
fn Header.lay_out(self, header_size: Size) -> ([Column; column_count], Size) {
  var columns = [Column { start: 0, range: @ranges[0], mask: 0 }; column_count], start = header_size
  for at, range in @ranges {
    mask = if range.width == 0 { 0 } else { u64.max_value() >> (64 - 8 * range.width) }
    columns[at] = Column { start, range, mask }
    start += @size * range.width
  }

  (columns, start)
}

inline fn Column.store(self, edit packed: [u8], at: Size, number: Int) {
  packed.store_le64(@start + at * @range.width, u64(number - @range.least))
}

inline fn Column.excess(self, packed: [u8], at: Size) -> u64 {
  packed.load_le64(@start + at * @range.width) & @mask
}

// Returns how many spots a table's bytes say that it has. Each takes at least a byte, for its name.
pub fn size_of(packed: [u8]) -> Size? {
  var header_size = 0
  header = try bytes.try_decode_at<Header>(packed, edit header_size)
  if header.size <= packed.size { header.size } else { none }
}

// Returns none unless every row of the table is a valid spot.
pub fn SpotTable.from_bytes(take packed: List<u8>) -> SpotTable? {
  var header_size = 0
  header = try bytes.try_decode_at<Header>(packed, edit header_size)
  if header.size > packed.size { return none }

  (columns, names_start) = header.lay_out(header_size)
  if names_start + word_size > packed.size { return none }

  table = SpotTable { bytes: packed, size: header.size, soils: header.soils, columns, names_start }
  is_valid = table.has_names()
    and [Field.x, :y, :z].all(
      it => table.is_within(it, -max_coordinate.units, max_coordinate.units)
    )
    and table.is_within(:soil, 0, table.soils.size - 1)
    and table.is_within(:slope, 0, Int.max_value())
  if is_valid { table } else { none }
}

fn SpotTable.is_within(self, field: Field, low: Int, high: Int) -> Bool {
  column = @columns[Int(field)]
  if not low <= column.range.least <= high { return @size == 0 }

  room = u64(high - column.range.least)
  if column.mask <= room { return true }
  for at in 0..@size {
    if column.excess(@bytes, at) > room { return false }
  }

  true
}

// Each name is whole characters, and none is blank.
fn SpotTable.has_names(self) -> Bool {
  (names, ends) = (@names(), @columns[Int(Field.name_end)])
  if ends.range.least != 0 or names.utf8() is none { return false }

  var start: u64 = 0
  for at in 0..@size {
    end = ends.excess(@bytes, at)
    if not start < end <= names.size or names[Int(start)] is 0x80..=0xbf { return false }
    start = end
  }

  start == names.size
}

// All the names, end to end.
pub fn SpotTable.names(self) -> [u8] { @bytes[@names_start..@bytes.size - word_size] }

inline fn SpotTable.number(self, field: Field, at: Size) -> Int {
  require at < @size

  column = @columns[Int(field)]
  column.range.least + Int(column.excess(@bytes, at))
}

pub inline fn SpotTable.name(self, at: Size) -> [u8] {
  @names()[if at == 0 { 0 } else { @number(:name_end, at - 1) }..@number(:name_end, at)]
}

pub inline fn SpotTable.position(self, at: Size) -> Point {
  Point {
    x: Meters.units(@number(:x, at)),
    y: Meters.units(@number(:y, at)),
    z: Meters.units(@number(:z, at)),
  }
}

// The soil's place in `soils`.
pub inline fn SpotTable.soil_number(self, at: Size) -> Size { @number(:soil, at) }

pub inline fn SpotTable.slope(self, at: Size) -> Slope { Slope.units(@number(:slope, at)) }

pub fn SpotTable.row(self, at: Size) -> SpotRow {
  SpotRow {
    name: @name(at).utf8() else panic("the names were checked"),
    position: @position(at),
    soil: @soils[@soil_number(at)],
    slope: @slope(at),
  }
}

pub fn SpotTable.spot(self, at: Size) -> Spot {
  SpotRow { name, position, soil, slope } = @row(at)
  Spot { name, x: position.x, y: position.y, z: position.z, soil, slope }
}

pub fn SpotTable.ids(self) -> List<SpotId> { List.filled_by(@size, at => SpotId(at)) }

pub fn SpotTable.all(self) -> List<Spot> { List.filled_by(@size, at => @spot(at)) }
