// Prints a comparison as CSV.
import ./comparison { Comparison, Tally }
import ./csv_output { cell, cell_of, send, sent }
import ./geometry { Point }
import ./site { Hours, Plant }

const heading = "spot,plant,change,x,y,shade_before,shade_after\n"

// The rows for the spot at this place: one for each plant that just one side lists with it.
spec fn rows_at(compared: Comparison, at: Int, plants: [Plant]) -> [u8] {
  plants.flat_map(it => row_of(compared, at, it))
}

spec fn row_of(compared: Comparison, at: Int, plant: Plant) -> [u8] {
  (spot, before, after) = (compared.spots.entry(at), compared.before, compared.after)
  was_listed = before.lists(compared.spots, at, plant)
  if was_listed == after.lists(compared.spots, at, plant) { return [] }

  cell_of(spot.name)
    + [',']
    + cell_of(plant.name)
    + (if was_listed { ",lost".bytes } else { ",gained".bytes })
    + row_end(spot.position(), before.hours(at), after.hours(at)).bytes
}

proof fn other_soils_have_no_rows(compared: Comparison, at: Int, plants: [Plant]) {
  spec soil = compared.spots.entry(at).soil
  claim rows_at(compared, at, plants)
    == rows_at(compared, at, plants.filter(it => it.soils.names.has(soil)))

  if not plants.is_empty() {
    other_soils_have_no_rows(compared, at, plants[..plants.size - 1])
  }
}

// Prints a row for each pair of a spot and a plant that just one side lists.
pub fn print<E>(compared: Comparison, add: fn([u8]) fails E) {
  proved require compared.index.soils == compared.spots.soils
  claim if succeeds {
    sent()
      == heading.bytes + range_list(0, compared.spots.size)
        .flat_map(at => rows_at(compared, at, compared.index.plants))
  }

  plant_cells = compared.index.plants.map(it => cell(it.name))
  _ = send(heading, add)
  var out = List<u8>()
  for at in 0..compared.spots.size {
    invariant sent()
      == heading.bytes
        + range_list(0, at).flat_map(it => rows_at(compared, it, compared.index.plants))

    out.clear()
    add_rows(edit out, compared, at, plant_cells)
    _ = send(out, add)
  }
}

fn add_rows(edit out: List<u8>, compared: Comparison, at: Size, plant_cells: [List<u8>]) {
  proved require compared.index.soils == compared.spots.soils
  proved require plant_cells.size == compared.index.plants.size
  proved require every place, it in compared.index.plants { plant_cells[place] == cell_of(it.name) }
  claim out == old out + rows_at(compared, at, compared.index.plants)

  (before, after) = compared.standings(at) else return
  if before == after { return }

  (name, position) = (cell(compared.spots.name(at)), compared.spots.position(at))
  end = row_end(position, before.hours, after.hours)
  candidates = compared.index.by_soil[compared.spots.soil_number(at)]
  proof other_soils_have_no_rows(compared, at, compared.index.plants)
  for done, place in candidates.plants {
    invariant out == old out + rows_at(compared, at, candidates.members[..done])

    plant = compared.index.plants[place]
    if before.lists(plant) == after.lists(plant) { continue }

    out.extend(name)
    out.push(',')
    out.extend(plant_cells[place])
    out.extend(if before.lists(plant) { ",lost" } else { ",gained" })
    out.extend(end)
  }
}

fn row_end(position: Point, before: Hours, after: Hours) -> Text {
  numbers = [position.x.text(), position.y.text(), before.text(), after.text()]
  ",{numbers.map(it => it.without_trailing_zeros()).join(",")}\n"
}

const summary_heading = "plant,before,after,lost,gained\n"

// It has a row for each plant, with its tally.
pub fn summary(plants: [Plant], tallies: [Tally]) -> List<u8> {
  var out = copy summary_heading.bytes
  for at, it in tallies {
    out.append(cell(plants[at].name))
    out.extend(",{it.before},{it.after},{it.lost},{it.gained}\n")
  }

  out
}
