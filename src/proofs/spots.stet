// What a packed table's bytes mean, and why packing them loses nothing.
part of spots

spec fn mask_of(width: Width) -> u64 {
  match width {
    0 => 0
    1 => 0xff
    2 => 0xffff
    3 => 0xff_ffff
    4 => 0xffff_ffff
    5 => 0xff_ffff_ffff
    6 => 0xffff_ffff_ffff
    7 => 0xff_ffff_ffff_ffff
    else => 0xffff_ffff_ffff_ffff
  }
}

spec fn Range.has_room_for(self, number: Int) -> Bool { 0 <= number - @least <= mask_of(@width) }

spec fn Column.end(self, size: Int) -> Int { @start + size * @range.width }

spec fn Column.number(self, packed: [u8], at: Int) -> Int {
  opaque

  claim 0 <= result - @range.least <= @mask

  place = @end(at)
  @range.least
    + if 0 <= place <= packed.size - word_size { Int(packed.load_le64(place) & @mask) } else { 0 }
}

spec fn Column.holds(self, packed: [u8], numbers: [Int]) -> Bool {
  opaque
  @mask == mask_of(@range.width)
    and @end(numbers.size) + word_size <= packed.size
    and every at in 0..numbers.size { @number(packed, at) == numbers[at] }
}

// The columns follow one another, and end here.
spec fn are_laid_out(columns: [Column; column_count], size: Int, end: Int) -> Bool {
  columns[column_count - 1].end(size) == end
    and (every at in 1..column_count { columns[at - 1].end(size) == columns[at].start })
    and every it in columns { it.mask == mask_of(it.range.width) and it.end(size) <= end }
}

spec fn Header.describes(
  self,
  header_size: Int,
  size: Int,
  soils: [Soil],
  columns: [Column; column_count],
  names_start: Int,
) -> Bool {
  size == @size
    and soils == @soils
    and columns[0].start == header_size
    and are_laid_out(columns, size, names_start)
    and every at in 0..column_count { columns[at].range == @ranges[at] }
}

spec fn Column.stays_within(self, packed: [u8], size: Int, low: Int, high: Int) -> Bool {
  every at in 0..size { low <= @range.least and @number(packed, at) <= high }
}

spec fn Column.name_start(self, packed: [u8], at: Int) -> Int {
  if at == 0 { 0 } else { @number(packed, at - 1) }
}

spec fn Column.ends_name(self, packed: [u8], names: [u8], at: Int) -> Bool {
  (start, end) = (@name_start(packed, at), @number(packed, at))
  0 <= start < end <= names.size and is_utf8(names[start..end])
}

spec fn Column.ends_names(self, packed: [u8], size: Int, names_start: Int) -> Bool {
  0 <= names_start <= packed.size - word_size and @range.least == 0 and every at in 0..size {
    @ends_name(packed, packed[names_start..packed.size - word_size], at)
  }
}

spec fn is_well_formed(
  packed: [u8],
  size: Int,
  soils: Int,
  columns: [Column; column_count],
  names_start: Int,
) -> Bool {
  opaque
  are_laid_out(columns, size, names_start)
    and columns[Int(Field.name_end)].ends_names(packed, size, names_start)
    and columns[Int(Field.x)].stays_within(
      packed,
      size,
      -max_coordinate.units,
      max_coordinate.units,
    )
    and columns[Int(Field.y)].stays_within(
      packed,
      size,
      -max_coordinate.units,
      max_coordinate.units,
    )
    and columns[Int(Field.z)].stays_within(
      packed,
      size,
      -max_coordinate.units,
      max_coordinate.units,
    )
    and columns[Int(Field.soil)].stays_within(packed, size, 0, soils - 1)
    and columns[Int(Field.slope)].stays_within(packed, size, 0, Int.max_value())
}

spec fn name_in(packed: [u8], columns: [Column; column_count], names_start: Int, at: Int) -> [u8] {
  ends = columns[Int(Field.name_end)]
  (start, end) = (names_start + ends.name_start(packed, at), names_start + ends.number(packed, at))
  if 0 <= start <= end <= packed.size { packed[start..end] } else { [] }
}

proof fn row_is_valid(table: SpotTable, at: Int) {
  spec (packed, columns) = (table.bytes, table.columns)

  require 0 <= at < table.size

  claim table.names_start + word_size <= packed.size
  claim every it in columns {
    it.end(at) <= table.names_start
      and it.number(packed, at) - it.range.least <= Int.max_value()
      and it.number(packed, at) <= Int.max_value()
  }

  claim columns[Int(Field.name_end)].ends_name(
    packed,
    packed[table.names_start..packed.size - word_size],
    at,
  )
  claim is_utf8(name_in(packed, columns, table.names_start, at))
    and name_in(packed, columns, table.names_start, at).size > 0
  claim every field in [Field.x, :y, :z] {
    -max_coordinate.units <= columns[Int(field)].number(packed, at) <= max_coordinate.units
  }

  claim 0 <= columns[Int(Field.soil)].number(packed, at) < table.soils.size
  claim 0 <= columns[Int(Field.slope)].number(packed, at)

  unfold is_well_formed(packed, table.size, table.soils.size, columns, table.names_start)
}

// A number is read from just its own bytes, though a whole word is loaded.
proof fn reads_own_bytes(a: [u8], b: [u8], place: Int, width: Width) {
  require 0 <= place, place + word_size <= a.size, place + word_size <= b.size
  require every at in place..place + width { a[at] == b[at] }
  claim a.load_le64(place) & mask_of(width) == b.load_le64(place) & mask_of(width)
}

proof fn later_bytes_dont_matter(column: Column, numbers: [Int], a: [u8], b: [u8], kept: Int) {
  require column.holds(a, numbers), column.end(numbers.size) <= kept
  require kept <= a.size, kept + word_size <= b.size, a[..kept] == b[..kept]
  claim column.holds(b, numbers)

  prove every at in 0..numbers.size { column.number(b, at) == column.number(a, at) } by {
    reads_own_bytes(a, b, column.end(at), column.range.width)
  }
}

proof fn store_adds_number(column: Column, before: [u8], after: [u8], numbers: [Int], next: Int) {
  spec place = column.end(numbers.size)

  require column.holds(before, numbers), column.range.has_room_for(next)
  require after.size == before.size,
    0 <= place,
    column.end(numbers.size + 1) + word_size <= after.size
  require place + word_size <= after.size, after[..place] == before[..place]
  require after.load_le64(place) == next - column.range.least

  claim column.holds(after, numbers + [next])

  later_bytes_dont_matter(column, numbers, before, after, place)
  prove column.number(after, numbers.size) == next
}

spec fn are_soils_of(soils: [Soil], soil_of: [u32], rows: [SpotRow]) -> Bool {
  soil_of.size == rows.size
    and every at, row in rows { soil_of[at] < soils.size and soils[soil_of[at]] == row.soil }
}

spec fn are_name_ends_of(ends: [Size], rows: [SpotRow]) -> Bool {
  ends.size == rows.size and every at, row in rows {
    ends[at] == (if at == 0 { 0 } else { ends[at - 1] }) + row.name.size
  }
}

spec fn names_of(rows: [SpotRow]) -> [u8] { rows.flat_map(row => row.name.bytes) }

proof fn names_are_in_place(ends: [Size], rows: [SpotRow]) {
  require are_name_ends_of(ends, rows)
  claim names_of(rows).size == (ends.last() else 0)
  claim every at, row in rows {
    row.name.size <= ends[at] <= names_of(rows).size
      and names_of(rows)[ends[at] - row.name.size..ends[at]] == row.name.bytes
  }

  if rows.size == 0 { return }
  last = rows.size - 1
  names_are_in_place(ends[..last], rows[..last])
}

spec fn have_rows(
  columns: [Column; column_count],
  packed: [u8],
  rows: [SpotRow],
  ends: [Size],
  soil_of: [u32],
) -> Bool {
  columns[Int(Field.name_end)].holds(packed, ends.map(it => Int(it)))
    and columns[Int(Field.x)].holds(packed, rows.map(row => row.position.x.units))
    and columns[Int(Field.y)].holds(packed, rows.map(row => row.position.y.units))
    and columns[Int(Field.z)].holds(packed, rows.map(row => row.position.z.units))
    and columns[Int(Field.soil)].holds(packed, soil_of.map(it => Int(it)))
    and columns[Int(Field.slope)].holds(packed, rows.map(row => row.slope.units))
}

proof fn numbers_are_kept(column: Column, numbers: [Int], a: [u8], b: [u8], kept: Int) {
  require column.holds(a, numbers), column.end(numbers.size) <= kept
  require kept <= a.size, kept + word_size <= b.size, a[..kept] == b[..kept]
  claim every at in 0..numbers.size { column.number(b, at) == numbers[at] }

  later_bytes_dont_matter(column, numbers, a, b, kept)
}

proof fn rows_are_packed(
  rows: [SpotRow],
  ends: [Size],
  soil_of: [u32],
  soils: [Soil],
  columns: [Column; column_count],
  names_start: Size,
  filled: [u8],
  packed: [u8],
) {
  require are_name_ends_of(ends, rows), are_soils_of(soils, soil_of, rows)
  require are_laid_out(columns, rows.size, names_start),
    have_rows(columns, filled, rows, ends, soil_of)
  require names_start <= filled.size, names_start + word_size <= packed.size
  require packed[..names_start] == filled[..names_start]
  require packed[names_start..packed.size - word_size] == names_of(rows)
  require columns[Int(Field.name_end)].range.least == 0, columns[Int(Field.soil)].range.least == 0
  require rows.is_empty()
    or (columns[Int(Field.slope)].range.least >= 0 and every field in [Field.x, :y, :z] {
      columns[Int(field)].range.least >= -max_coordinate.units
    })

  claim is_well_formed(packed, rows.size, soils.size, columns, names_start)
  claim every at, row in rows {
    name_in(packed, columns, names_start, at) == row.name.bytes
      and columns[Int(Field.x)].number(packed, at) == row.position.x.units
      and columns[Int(Field.y)].number(packed, at) == row.position.y.units
      and columns[Int(Field.z)].number(packed, at) == row.position.z.units
      and columns[Int(Field.soil)].number(packed, at) == soil_of[at]
      and columns[Int(Field.slope)].number(packed, at) == row.slope.units
  }

  numbers_are_kept(
    columns[Int(Field.name_end)],
    ends.map(it => Int(it)),
    filled,
    packed,
    names_start,
  )
  numbers_are_kept(
    columns[Int(Field.x)],
    rows.map(row => row.position.x.units),
    filled,
    packed,
    names_start,
  )
  numbers_are_kept(
    columns[Int(Field.y)],
    rows.map(row => row.position.y.units),
    filled,
    packed,
    names_start,
  )
  numbers_are_kept(
    columns[Int(Field.z)],
    rows.map(row => row.position.z.units),
    filled,
    packed,
    names_start,
  )
  numbers_are_kept(
    columns[Int(Field.soil)],
    soil_of.map(it => Int(it)),
    filled,
    packed,
    names_start,
  )
  numbers_are_kept(
    columns[Int(Field.slope)],
    rows.map(row => row.slope.units),
    filled,
    packed,
    names_start,
  )
  names_are_in_place(ends, rows)
  column = columns[Int(Field.name_end)]
  prove every at, row in rows {
    column.number(packed, at) == ends[at]
      and column.name_start(packed, at) == ends[at] - row.name.size
  }

  prove column.ends_names(packed, rows.size, names_start)
  unfold is_well_formed(packed, rows.size, soils.size, columns, names_start)
}
