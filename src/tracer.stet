// Traces many spots quickly, with the answers of `shade.trace_spot`.
//
// It takes a tile of nearby spots and a fan of nearby suns at a time. Most buildings are ruled out
// for the whole tile, and most of the rest for a spot. What's left is tested against a fan's rays
// at once, in floating point. A ray that's too close to an edge to call is left to the exact test.
import masks
import parallel
import ./fans { Fan, Heading, Limits, Row, Sector, lanes }
import ./geometry { Point }
import ./rough { Gap, max_offset, past_start }
import ./shade { Scene, Shade }
import ./site { Building, Hours }

const max_sun_hours: Hours = 8784  // The limit in `site.Sun`.

const tile_rows = 4
pub const tile_size = tile_rows * lanes

pub type Tracer { pub readonly scene: read Scene, sectors: List<Sector>, walls: List<Walls> }
  claim identical(@sectors, fans.sectors(@scene.suns)) and identical(@walls, all_walls(@scene))

// The buildings' faces on each axis, 16 buildings at a time. The spare lanes repeat the last.
data Walls { low: [[F64; lanes]; 3], high: [[F64; lanes]; 3] }

// How far a ray has to go along each axis to enter and to leave each of 16 boxes.
data Gaps { near_x: Row, far_x: Row, near_y: Row, far_y: Row, near_z: Row, far_z: Row }

const no_row = [F32(0); lanes]

const no_gaps = Gaps {
  near_x: no_row,
  far_x: no_row,
  near_y: no_row,
  far_y: no_row,
  near_z: no_row,
  far_z: no_row,
}

// A number for each spot of a tile.
type Column = [F32; tile_size]

const no_column = [F32(0); tile_size]

// The same for one box, from each spot of a tile.
data SpotGaps {
  near_x: Column = no_column,
  far_x: Column = no_column,
  near_y: Column = no_column,
  far_y: Column = no_column,
  near_z: Column = no_column,
  far_z: Column = no_column,
}

// A tile as a sector's rays see it, so that they run forward on every axis from its corner.
data Tile { points: [Point], x: Side, y: Side, z: Side }

// One axis of a tile, along which the rays go this way.
data Side { sign: Int, corner: Int, width: F32, offsets: Column }

// For each ray of a fan, 0 if it's clear, and otherwise twice the number of the first building that
// may block it, counted from 1. That has 1 added if it's too close to call.
type Blockers = [u32; lanes]

// A spot's totals so far, lane by lane.
data Totals { hours: [u32; lanes], box_tests: [u32; lanes] }

const no_totals = Totals { hours: [0; lanes], box_tests: [0; lanes] }

pub fn Tracer.of(scene: Scene) -> Tracer {
  Tracer { scene, sectors: fans.sectors(scene.suns), walls: all_walls(scene) }
}

fn all_walls(scene: Scene) -> List<Walls> { scene.buildings.chunks(lanes).map(it => walls_of(it)) }

fn walls_of(buildings: [Building]) -> Walls {
  var walls = Walls { low: [[0.0; lanes]; 3], high: [[0.0; lanes]; 3] }
  for lane in 0..lanes {
    block = buildings[min(lane, buildings.size - 1)].block()
    for axis in 0..3 {
      walls.low[axis][lane] = F64(units(block.low)[axis])
      walls.high[axis][lane] = F64(units(block.high)[axis])
    }
  }

  walls
}

type Axis = Int where 0 <= it < 3

fn units(point: Point) -> [Int; 3] { [point.x.units, point.y.units, point.z.units] }

// Puts spots in the order in which they're quickest to trace: strips, each a whole number of tiles.
pub fn sort_into_tiles<T: Plain>(edit spots: [T], position: fn(T) -> Point) {
  if spots.size <= tile_size { return }

  spots.sort_by_int(it => position(it).x.units)
  strip_size = (spots.size / tile_size).isqrt() * tile_size
  for start in 0..spots.size by strip_size {
    spots[start..min(start + strip_size, spots.size)].sort_by_int(it => position(it).y.units)
  }
}

pub fn Tracer.trace_on_all_cores(self, points: [Point]) -> List<Shade> {
  parallel.map(points.chunks(tile_size).list(), tile => @trace(tile)).flatten()
}

// Returns each point's shade. They may be in any order.
pub fn Tracer.trace(self, points: [Point]) -> List<Shade> {
  tested claim result == points.map(point => shade.trace_spot(point, @scene))

  var shades = List.filled(points.size, Shade { hours: 0, box_tests: 0 })
  var gaps = List.filled(@walls.size, no_gaps), done: Size = 0
  while done < points.size {
    tile = first_tile(points[done..])
    @trace_tile(tile, edit gaps, edit shades[done..done + tile.size])
    done += tile.size
  }

  shades
}

fn first_tile(points: [Point]) -> [Point] {
  var low = units(points[0]), high = units(points[0])
  for at, point in points.first_items(tile_size) {
    for axis, it in units(point) {
      (low[axis], high[axis]) = (min(low[axis], it), max(high[axis], it))
      if high[axis] - low[axis] > max_offset { return points[..at] }
    }
  }

  points.first_items(tile_size)
}

fn Tile.of(points: [Point], heading: Heading) -> Tile {
  Tile {
    points,
    x: Side.of(points, 0, heading.x),
    y: Side.of(points, 1, heading.y),
    z: Side.of(points, 2, 1),
  }
}

inline fn Side.of(points: [Point], axis: Axis, sign: Int) -> Side {
  var low = units(points[0])[axis], high = low
  for point in points {
    (low, high) = (min(low, units(point)[axis]), max(high, units(point)[axis]))
  }

  corner = if sign < 0 { high } else { low }
  var offsets = no_column
  for at, point in points { offsets[at] = F32(F64((units(point)[axis] - corner).abs())) }
  Side { sign, corner, width: F32(F64(high - low)), offsets }
}

simd fn Tracer.trace_tile(self, points: [Point], edit gaps: [Gaps], edit shades: [Shade]) {
  require points.size <= tile_size, shades.size == points.size, gaps.size == @walls.size

  var blockers = [[u32(0); lanes]; tile_size], totals = [no_totals; tile_size]
  for sector in @sectors {
    tile = Tile.of(points, sector.heading)
    for at, walls in @walls { measure(walls, tile, edit gaps[at]) }

    for run in sector.fans.chunks(@fans_per_total()) {
      for fan in run {
        find_blockers(gaps, @scene.buildings.size, tile, fan, edit blockers)
        (hours, suns, buildings) = (fan.hours, u32(fan.suns.size), u32(@scene.buildings.size))
        for at in 0..points.size {
          if masks.bitmask_x16(lane => (blockers[at][lane] & 1) == 1) != 0 {
            @settle(points[at], fan, edit blockers[at])
          }

          add_up(blockers[at], hours, suns, buildings, edit totals[at])
          blockers[at] = [0; lanes]
        }
      }

      for at, edit it in shades {
        it.hours += Hours.units(sum(totals[at].hours))
        it.box_tests += sum(totals[at].box_tests)
        totals[at] = no_totals
      }
    }
  }
}

// How many fans a lane of the totals has room for.
fn Tracer.fans_per_total(self) -> Size {
  Int(u32.max_value()) / max(max_sun_hours.units, @scene.buildings.size)
}

inline fn sum(row: [u32; lanes]) -> Int {
  var total = 0
  for it in row { total += it }
  total
}

// The gaps from the tile's corner to 16 buildings.
inline fn measure(walls: Walls, tile: Tile, edit gaps: Gaps) {
  measure_axis(walls.low[0], walls.high[0], tile.x, edit gaps.near_x, edit gaps.far_x)
  measure_axis(walls.low[1], walls.high[1], tile.y, edit gaps.near_y, edit gaps.far_y)
  measure_axis(walls.low[2], walls.high[2], tile.z, edit gaps.near_z, edit gaps.far_z)
}

inline fn measure_axis(
  low: [F64; lanes],
  high: [F64; lanes],
  side: Side,
  edit near: Row,
  edit far: Row,
) {
  from = F64(side.corner)
  if side.sign < 0 {
    for lane in 0..lanes { near[lane] = F32(from - high[lane]) }
    for lane in 0..lanes { far[lane] = F32(from - low[lane]) }
  } else {
    // A ray that runs along the far face is in the box, so the box is widened to take it in.
    behind = F64(side.corner - Int(side.sign == 0))
    for lane in 0..lanes { near[lane] = F32(low[lane] - from) }
    for lane in 0..lanes { far[lane] = F32(high[lane] - behind) }
  }
}

inline fn Gaps.of_box(self, box: Size) -> Gap {
  Gap {
    near_x: @near_x[box],
    far_x: @far_x[box],
    near_y: @near_y[box],
    far_y: @far_y[box],
    near_z: @near_z[box],
    far_z: @far_z[box],
  }
}

inline fn SpotGaps.of_spot(self, at: Size) -> Gap {
  Gap {
    near_x: @near_x[at],
    far_x: @far_x[at],
    near_y: @near_y[at],
    far_y: @far_y[at],
    near_z: @near_z[at],
    far_z: @far_z[at],
  }
}

// Turns a gap from the tile's corner into one from a spot.
inline fn Tile.gap_from(self, at: Size, box: Gap) -> Gap {
  Gap {
    near_x: box.near_x - @x.offsets[at],
    far_x: box.far_x - @x.offsets[at],
    near_y: box.near_y - @y.offsets[at],
    far_y: box.far_y - @y.offsets[at],
    near_z: past_start(box.near_z - @z.offsets[at]),
    far_z: box.far_z - @z.offsets[at],
  }
}

// Or into one that takes in every spot's.
inline fn Tile.widest_gap(self, box: Gap) -> Gap {
  Gap {
    ..box,
    near_x: box.near_x - @x.width,
    near_y: box.near_y - @y.width,
    near_z: past_start(box.near_z - @z.width),
  }
}

// The buildings are taken from last to first, so that the first to block a ray is the one that
// stays.
simd fn find_blockers(
  all_gaps: [Gaps],
  buildings: Size,
  tile: Tile,
  fan: Fan,
  edit blockers: [Blockers; tile_size],
) {
  (limits, rise_x, rise_y) = (fan.limits, fan.rise_x, fan.rise_y)
  var spot_gaps = SpotGaps {}
  for group, gaps in reverse all_gaps {
    var candidates =
      masks.bitmask_x16(box => tile.widest_gap(gaps.of_box(box)).may_block_any(limits))
    while candidates != 0 {
      box = candidates.bit_width() - 1
      candidates ^= u16(1) << box
      number = group * lanes + box + 1
      if number > buildings { continue }

      spots = spots_behind(gaps.of_box(box), tile, limits, edit spot_gaps)
      mark_spots(spots, spot_gaps, rise_x, rise_y, number, edit blockers)
    }
  }
}

// Has a bit for each spot that the box may shade from a ray within the limits.
inline fn spots_behind(box: Gap, tile: Tile, limits: Limits, edit gaps: SpotGaps) -> u64 {
  var spots: u64 = 0
  for row in 0..min(tile.points.size.ceil_div(lanes), tile_rows) {
    start = row * lanes
    for lane in 0..lanes {
      at = start + lane
      gap = tile.gap_from(at, box)
      (gaps.near_x[at], gaps.near_y[at], gaps.near_z[at]) = (gap.near_x, gap.near_y, gap.near_z)
      (gaps.far_x[at], gaps.far_y[at], gaps.far_z[at]) = (gap.far_x, gap.far_y, gap.far_z)
    }

    found = masks.bitmask_x16(lane => gaps.of_spot(start + lane).may_block_any(limits))
    spots |= u64(found) << start
  }

  spots & (u64.max_value() >> (tile_size - tile.points.size))
}

// Tests a fan's rays against the building with this number, from each of these spots.
inline fn mark_spots(
  spots: u64,
  gaps: SpotGaps,
  rise_x: Row,
  rise_y: Row,
  number: Size,
  edit blockers: [Blockers; tile_size],
) {
  (sure, unsure) = (u32(2 * number), u32(2 * number + 1))
  var left = spots
  while left != 0 {
    at = masks.first_set_bit(left)
    left = masks.clear_first_set_bit(left)
    gap = gaps.of_spot(at)
    var found = blockers[at]
    for lane in 0..lanes {
      found[lane] = if gap.may_block(rise_x[lane], rise_y[lane]) { unsure } else { found[lane] }
      found[lane] = if gap.surely_blocks(rise_x[lane], rise_y[lane]) { sure } else { found[lane] }
    }

    blockers[at] = found
  }
}

// Gives the rays that were too close to call to the exact test.
fn Tracer.settle(self, from: Point, fan: Fan, edit blockers: Blockers) {
  for lane, sun in fan.suns {
    if (blockers[lane] & 1) == 0 { continue }
    first = Int(blockers[lane] / 2) - 1
    found = @scene.buildings[first..].find_where(
      it => geometry.ray_meets(from, sun.direction(), it.block())
    )
    blockers[lane] = if found is some(at) { u32(2 * (first + at + 1)) } else { 0 }
  }
}

inline fn add_up(
  blockers: Blockers,
  hours: [u32; lanes],
  suns: u32,
  buildings: u32,
  edit totals: Totals,
) {
  var box_tests = [u32(0); lanes]
  for lane in 0..lanes {
    tests = if blockers[lane] == 0 { buildings } else { blockers[lane] >> 1 }
    box_tests[lane] = if u32(lane) < suns { tests } else { 0 }
  }

  for lane in 0..lanes {
    totals.hours[lane] += if blockers[lane] == 0 { 0 } else { hours[lane] }
  }

  for lane in 0..lanes { totals.box_tests[lane] += box_tests[lane] }
}
