// Changing and listing a site's tables, whose rows come and go as CSV.
import csv { Csv }
import ./designs { Design, DesignRow }
import ./site { Building, Plant, Site, Spot, Sun }
import ./spot_csv
import ./spots { SpotRow, SpotTable }
import ./tidy_csv { decode }

pub type Table = spots | buildings | suns | plants | designs

pub type Change =
  | put(csv: Text)      // Adds rows, and replaces those that have the same names.
  | replace(csv: Text)  // Makes these the table's only rows.
  | remove(names: List<Text>)

pub type BadRow =
  | repeated(name: Text)
  | repeated_building(design: Text, building: Text)
  | missing(name: Text)

pub BadRow is Shown {
  fn text(self) -> LogLine {
    match self {
      :repeated(name) => "two rows are named {name}"
      :repeated_building(design, building) =>
        "two rows are named {design}, with building {building}"
      :missing(name) => "no row is named {name}"
    }
  }
}

// What a table adds, replaces or removes whole. For designs, that's all the rows with one name.
trait Named { key(self) -> Text }

Spot is Named {
  fn key(self) -> Text { @name }
}

Building is Named {
  fn key(self) -> Text { @name }
}

Sun is Named {
  fn key(self) -> Text { @name }
}

Plant is Named {
  fn key(self) -> Text { @name }
}

Design is Named {
  fn key(self) -> Text { @name }
}

pub fn apply(edit site: Site, table: Table, change: Change) {
  // A change that's refused changes nothing, and no change touches another table.
  claim if fails { site == old site }
  claim table is :spots or site.spots == old site.spots
  claim table is :buildings or site.buildings == old site.buildings
  claim table is :suns or site.suns == old site.suns
  claim table is :plants or site.plants == old site.plants
  claim table is :designs or site.designs == old site.designs

  match table {
    :spots => site.spots = spots_after(site.spots, change)
    :buildings => site.buildings = rows_after(site.buildings, change)
    :suns => site.suns = rows_after(site.suns, change)
    :plants => site.plants = rows_after(site.plants, change)
    :designs => site.designs = designs_after(site.designs, change)
  }
}

// The name of the row that replaces a stored one. It only differs if an earlier version stored the
// name with a line break or a form feed around it, which a file's cells now lose.
fn name_as_put(stored: Str) -> Str { stored.trim() }

// It first tries a way that builds no record or text for a spot. The general way words any refusal.
fn spots_after(table: SpotTable, change: Change) -> SpotTable {
  quick = match change {
    :put(text) => put_usual_spots(table, text)
    :replace(text) => put_usual_spots(SpotTable.of([]), text)
    :remove(names) => remove_known_spots(table, Set.of(names))
  }

  quick else SpotTable.of(rows_after(table.all(), change))
}

// Returns none if a name is unknown.
fn remove_known_spots(table: SpotTable, names: Set<Text>) -> SpotTable? {
  var kept = List<SpotRow>()
  kept.reserve_exact(table.size)
  for at in 0..table.size {
    row = table.row(at)
    if not names.has(row.name) { kept.push(row) }
  }

  if kept.size == table.size - names.size { SpotTable.of_rows(kept) } else { none }
}

// Returns none if the file is unusual or repeats a name, or if a stored name isn't as it would be
// put, since the merge relies on the two sorting alike.
fn put_usual_spots(table: SpotTable, text: Str) -> SpotTable? {
  var rows = try spot_csv.parse(text)
  rows.sort_by(row => row.name)
  for at in 1..rows.size {
    if rows[at - 1].name == rows[at].name { return none }
  }

  if table.size == 0 { return SpotTable.of_rows(rows) }

  var merged = List<SpotRow>(), next: Size = 0
  for at in 0..table.size {
    kept = table.row(at)
    if name_as_put(kept.name).size < kept.name.size { return none }

    while next < rows.size and rows[next].name <= kept.name {
      merged.push(rows[next])
      next += 1
    }

    if next == 0 or rows[next - 1].name != kept.name { merged.push(kept) }
  }

  merged.extend(rows[next..])
  SpotTable.of_rows(merged)
}

// For a table that has one row for each name.
fn rows_after<T: Named + Csv + Owned + Copy>(rows: [T], change: Change) -> List<T> {
  apply_by_name(rows, change, text => parse_rows<T>(text))
}

fn designs_after(stored: [Design], change: Change) -> List<Design> {
  apply_by_name(stored, change, text => parse_designs(text))
}

fn apply_by_name<T: Named + Owned + Copy, E>(
  rows: [T],
  change: Change,
  read_rows: fn(Str) -> Map<Text, T> fails E,
) -> List<T> {
  var by_name = Map.of(rows, row => (row.key(), row))
  match change {
    :put(text) => {
      new_rows = read_rows(text)
      by_name.retain((name, _) => not new_rows.has(name_as_put(name)))
      for name, row in new_rows { by_name[name] = row }
    }
    :replace(text) => by_name = read_rows(text)
    :remove(names) => for name in Set.of(names) {
      if by_name.swap_remove(name) is none { fail BadRow.missing(name) }
    }
  }

  by_name.values().sorted_by(row => row.key())
}

fn parse_rows<T: Named + Csv + Owned>(text: Str) -> Map<Text, T> {
  var by_name = Map<Text, T>()
  for row in take decode<T>(text) {
    name = row.key()
    if by_name.has(name) { fail BadRow.repeated(name) }
    by_name[name] = row
  }

  by_name
}

fn parse_designs(text: Str) -> Map<Text, Design> {
  var rows = decode<DesignRow>(text), by_name = Map<Text, Design>()
  rows.sort_by(row => (row.name[..], row.building[..]))
  for same in rows.chunks_by(row => row.name[..]) {
    name = same[0].name
    for at in 1..same.size {
      building = same[at].building
      if building == same[at - 1].building { fail BadRow.repeated_building(name, building) }
    }

    by_name[name] = Design { name, alterations: same.map(row => row.alteration()) }
  }

  by_name
}

pub fn as_csv(site: Site, table: Table) -> Text {
  match table {
    :spots => write(site.spots.all())
    :buildings => write(site.buildings)
    :suns => write(site.suns)
    :plants => write(site.plants)
    :designs => write(site.designs.flat_map(it => it.rows()))
  }
}

fn write<T: Csv>(rows: [T]) -> Text {
  var out = csv.Writer.for_programs(',', line_ending: :lf)
  out.write_header<T>()
  for row in rows {
    out.write_record(row) catch _ { panic("every field fits in a cell") }
  }

  out.take_text()
}
