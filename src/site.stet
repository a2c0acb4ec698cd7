// The five tables that describe a site.
import bytes { Bytes }
import csv { Csv }
import ./designs { Design }
import ./geometry { Block, Component, Coordinate, Direction, Point }
import ./spots { SpotTable }

pub type Name = Text where not it.is_empty(), "can't be blank"
pub type Soil = Text where not it.is_empty() and not it.has(';'), "has to be one soil's name"
pub type Slope = Decimal(3) where it >= 0, "can't be negative"  // In percent.
pub type Hours = Decimal(3) where it >= 0, "can't be negative"

pub data Spot { name: Name, x: Coordinate, y: Coordinate, z: Coordinate, soil: Soil, slope: Slope }

pub data Building {
  name: Name,
  min_x: Coordinate,
  min_y: Coordinate,
  min_z: Coordinate,
  max_x: Coordinate,
  max_y: Coordinate,
  max_z: Coordinate,
} where min_x < max_x and min_y < max_y and min_z < max_z, "each min has to be below its max"

pub const max_sun_hours: Hours = 8784

// A direction toward the sun, and how long the sun is taken to stay there.
pub data Sun { name: Name, x: Component, y: Component, z: Component, hours: Hours }
  where z > 0, "z has to be above 0, since a sun on or below the horizon gives no light",
    hours <= max_sun_hours, "hours can't be more than a year's 8784"

pub data Plant { name: Name, soils: Soils, max_slope: Slope, min_shade: Hours, max_shade: Hours }
  where min_shade <= max_shade, "min_shade is above max_shade"

// One cell of a CSV file, such as "clay;loam".
pub data Soils { names: List<Soil> }

pub Soils is Shown {
  fn text(self) -> Text { @names.join(";") }
}

pub Soils is FromText {
  misfit = "has to be soils with ; between them"
  fn read(text: Str) -> Soils? {
    var names = List<Soil>()
    for name in text.split(';') { names.push(try Soil.of(name.trim())) }
    Soils { names }
  }
}

pub Spot is Bytes, Csv
pub Building is Bytes, Csv
pub Sun is Bytes, Csv
pub Plant is Bytes, Csv

// Each table is sorted by name, so the order in which its rows arrived doesn't count as a change.
pub data Site {
  spots: SpotTable = SpotTable.of([]),
  buildings: List<Building> = [],
  suns: List<Sun> = [],
  plants: List<Plant> = [],
  designs: List<Design> = [],
}

pub fn Spot.position(self) -> Point { Point { x: @x, y: @y, z: @z } }

pub fn Sun.direction(self) -> Direction { Direction { x: @x, y: @y, z: @z } }

pub fn Building.block(self) -> Block {
  Block {
    low: Point { x: @min_x, y: @min_y, z: @min_z },
    high: Point { x: @max_x, y: @max_y, z: @max_z },
  }
}
