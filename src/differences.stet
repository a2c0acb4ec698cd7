// Prints a comparison as CSV.
import ./comparison { Comparison, Tally }
import ./geometry { Point }
import ./rows { cell }
import ./site { Hours, Plant }

const heading = "spot,plant,change,x,y,shade_before,shade_after\n"

// Prints a row for each pair of a spot and a plant that just one side lists.
pub fn print<E>(compared: Comparison, add: fn([u8]) fails E) {
  plant_cells = compared.index.plants.map(it => cell(it.name))
  add(heading)
  var out = List<u8>()
  for at in 0..compared.spots.size {
    out.clear()
    add_rows(edit out, compared, at, plant_cells)
    add(out)
  }
}

fn add_rows(edit out: List<u8>, compared: Comparison, at: Size, plant_cells: [List<u8>]) {
  (before, after) = compared.standings(at) else return
  if before == after { return }

  (name, position) = (cell(compared.spots.name(at)), compared.spots.position(at))
  end = row_end(position, before.hours, after.hours)
  for place in compared.index.by_soil[compared.spots.soil_number(at)].plants {
    plant = compared.index.plants[place]
    if before.lists(plant) == after.lists(plant) { continue }

    out.extend(name)
    out.push(',')
    out.extend(plant_cells[place])
    out.extend(if before.lists(plant) { ",lost" } else { ",gained" })
    out.extend(end)
  }
}

fn row_end(position: Point, before: Hours, after: Hours) -> Text {
  numbers = [position.x.text(), position.y.text(), before.text(), after.text()]
  ",{numbers.map(it => it.without_trailing_zeros()).join(",")}\n"
}

const summary_heading = "plant,before,after,lost,gained\n"

// It has a row for each plant, with its tally.
pub fn summary(plants: [Plant], tallies: [Tally]) -> List<u8> {
  var out = copy summary_heading.bytes
  for at, it in tallies {
    out.append(cell(plants[at].name))
    out.extend(",{it.before},{it.after},{it.lost},{it.gained}\n")
  }

  out
}
