// Designs are kept beside the site. Each holds only how its buildings differ from the site's.
import bytes { Bytes }
import csv { Csv }
import ./geometry { Coordinate }
import ./site { Building, Name }

pub type Alteration =
  | build(Building)  // Adds it, or has it stand in for the site's building of that name.
  | take_away(name: Name)

pub Alteration is Bytes

pub fn Alteration.building_name(self) -> Name {
  match self {
    :build(building) => building.name
    :take_away(name) => name
  }
}

// Its alterations are sorted by their buildings' names.
pub data Design { name: Name, alterations: List<Alteration> }

pub Design is Bytes

// An alteration as it's put and listed.
pub data DesignRow {
  name: Name,
  building: Name,
  min_x: Coordinate? = none,
  min_y: Coordinate? = none,
  min_z: Coordinate? = none,
  max_x: Coordinate? = none,
  max_y: Coordinate? = none,
  max_z: Coordinate? = none,
}
  where [min_y, min_z, max_x, max_y, max_z].all(it => (it is none) == (min_x is none)),
    "give all six numbers, or leave them all empty",
    is_below(min_x, max_x) and is_below(min_y, max_y) and is_below(min_z, max_z),
    "each min has to be below its max"

pub DesignRow is Csv

fn is_below(low: Coordinate?, high: Coordinate?) -> Bool {
  if low is some(a) and high is some(b) { a < b } else { true }
}

pub fn DesignRow.alteration(self) -> Alteration {
  (some(min_x), some(min_y), some(min_z), some(max_x), some(max_y), some(max_z)) =
    (@min_x, @min_y, @min_z, @max_x, @max_y, @max_z) else return :take_away(@building)
  :build(Building { name: @building, min_x, min_y, min_z, max_x, max_y, max_z })
}

pub fn Design.rows(self) -> List<DesignRow> {
  @alterations.map(it => match it {
    :build(Building { name, min_x, min_y, min_z, max_x, max_y, max_z }) => DesignRow {
      name: @name,
      building: name,
      min_x,
      min_y,
      min_z,
      max_x,
      max_y,
      max_z,
    }
    :take_away(building) => DesignRow { name: @name, building }
  })
}
