// Whether a ray toward the sun meets a box. The arithmetic is exact, so the answer at an edge
// doesn't depend on rounding.

pub type Meters = Decimal(3)

pub const max_coordinate: Meters = 1_000_000_000

// The ranges of these two keep a distance times a component inside an Int.
pub type Coordinate = Meters
  where -max_coordinate <= it <= max_coordinate, "has to be within a billion meters of 0"

pub type Component = Decimal(6) where -1 <= it <= 1, "has to be from -1 to 1"

// x runs east, y north and z up.
pub data Point { x: Coordinate, y: Coordinate, z: Coordinate }

// Points toward the sun. Its length doesn't matter.
pub data Direction { x: Component, y: Component, z: Component } where z > 0

// A box whose edges run along the axes. Its faces are part of it.
pub data Block { low: Point, high: Point }
  where low.x < high.x and low.y < high.y and low.z < high.z

// The ray, on one axis and turned to run forward, is within the box at each time t for which
// near <= speed * t <= far.
data Span { near: Distance, far: Distance, speed: Speed }
type Distance = Int where -2_000_000_000_000 <= it <= 2_000_000_000_000
type Speed = Int where 0 <= it <= 1_000_000

fn span(from: Coordinate, step: Component, low: Coordinate, high: Coordinate) -> Span {
  if step >= 0 {
    Span { near: low.units - from.units, far: high.units - from.units, speed: step.units }
  } else {
    Span { near: from.units - high.units, far: from.units - low.units, speed: -step.units }
  }
}

fn Span.is_behind(self) -> Bool { @speed > 0 and @far <= 0 }

// Each span begins before the other ends. The times are fractions, so they're cross-multiplied.
fn Span.overlaps(self, other: Span) -> Bool {
  @near * other.speed <= other.far * @speed and other.near * @speed <= @far * other.speed
}

// Returns true if any point of the ray, other than its start, is in the box. Touching counts, so no
// light slips between two buildings that share a wall.
pub fn ray_meets(from: Point, toward: Direction, block: Block) -> Bool {
  claim result == any n: Int, d: Int { is_in_block_at(from, toward, block, n, d) }

  x = span(from.x, toward.x, block.low.x, block.high.x)
  y = span(from.y, toward.y, block.low.y, block.high.y)
  z = span(from.z, toward.z, block.low.z, block.high.z)

  // If the ray is ever in the box, it's in it at the moment that it leaves the first span.
  prove if not (x.is_behind() or y.is_behind() or z.is_behind())
      and x.overlaps(y)
      and x.overlaps(z)
      and y.overlaps(z) {
    is_in_block_at(from, toward, block, x.far, x.speed)
      or is_in_block_at(from, toward, block, y.far, y.speed)
      or is_in_block_at(from, toward, block, z.far, z.speed)
  }

  if x.is_behind() or y.is_behind() or z.is_behind() { return false }
  x.overlaps(y) and x.overlaps(z) and y.overlaps(z)
}

// The point `from + toward * n / d` is ahead of `from`, and in the box.
pub spec fn is_in_block_at(from: Point, toward: Direction, block: Block, n: Int, d: Int) -> Bool {
  n > 0
    and d > 0
    and block.low.x.units * d <= from.x.units * d + toward.x.units * n <= block.high.x.units * d
    and block.low.y.units * d <= from.y.units * d + toward.y.units * n <= block.high.y.units * d
    and block.low.z.units * d <= from.z.units * d + toward.z.units * n <= block.high.z.units * d
}
