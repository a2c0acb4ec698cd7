// Traces many spots quickly, with the answers of `shade.trace_spot`.
//
// It takes a tile of nearby spots and a fan of nearby suns at a time. Most buildings are ruled out
// for the whole tile, and most of the rest for a spot. What's left is tested against a fan's rays
// at once, in floating point. A ray that's too close to an edge to call is left to the exact test.
import masks
import parallel
import ./fans { Fan, Heading, Limits, Row, Sector, lanes }
import ./geometry { Point }
import ./shade { Scene, Shade }
import ./site { Building, Hours }

const max_sun_hours: Hours = 8784  // The limit in `site.Sun`.

const tile_rows = 4
pub const tile_size = tile_rows * lanes

// In millimeters. Distances are measured from a tile's corner, and an F32 holds them exactly up to
// twice this. So the distance from a spot to a wall is exact, or else the wall is far from the
// tile.
const max_tile_width = 1 << 22

// Each height at which a ray enters or leaves a box is off by at most 5 parts in 2^24. The two are
// only trusted to be in order if they differ by 32 parts.
const a_little_more: F32 = 1.0 + 1.0 / 524_288.0
const a_little_less: F32 = 1.0 - 1.0 / 524_288.0

// A ray's start doesn't count. It has risen more than this when it leaves a box that's ahead of it.
const least_rise: F32 = 1e-7

pub type Tracer { pub readonly scene: read Scene, sectors: List<Sector>, walls: List<Walls> }
  claim identical(@sectors, fans.sectors(@scene.suns)) and identical(@walls, all_walls(@scene))

// The buildings' faces on each axis, 16 buildings at a time. The spare lanes repeat the last.
data Walls { low: [[F64; lanes]; 3], high: [[F64; lanes]; 3] }

// How far a ray has to go along each axis to enter and to leave each of 16 boxes.
data Gaps { near_x: Row, far_x: Row, near_y: Row, far_y: Row, near_z: Row, far_z: Row }

const no_row = [F32(0); lanes]

const no_gaps = Gaps {
  near_x: no_row,
  far_x: no_row,
  near_y: no_row,
  far_y: no_row,
  near_z: no_row,
  far_z: no_row,
}

// A tile as a sector's rays see it, so that they run forward on every axis from its corner.
data Tile { points: [Point], corner: [F64; 3], width: [F32; 3], offsets: [[Row; tile_rows]; 3] }

// For each ray of a fan, 0 if it's clear, and otherwise twice the number of the first building that
// may block it, counted from 1. That has 1 added if it's too close to call.
type Blockers = [u32; lanes]

// A spot's totals so far, lane by lane.
data Totals { hours: [u32; lanes], box_tests: [u32; lanes] }

const no_totals = Totals { hours: [0; lanes], box_tests: [0; lanes] }

pub fn Tracer.of(scene: Scene) -> Tracer {
  Tracer { scene, sectors: fans.sectors(scene.suns), walls: all_walls(scene) }
}

fn all_walls(scene: Scene) -> List<Walls> { scene.buildings.chunks(lanes).map(it => walls_of(it)) }

fn walls_of(buildings: [Building]) -> Walls {
  var walls = Walls { low: [[0.0; lanes]; 3], high: [[0.0; lanes]; 3] }
  for lane in 0..lanes {
    block = buildings[min(lane, buildings.size - 1)].block()
    for axis in 0..3 {
      walls.low[axis][lane] = F64(units(block.low)[axis])
      walls.high[axis][lane] = F64(units(block.high)[axis])
    }
  }

  walls
}

fn units(point: Point) -> [Int; 3] { [point.x.units, point.y.units, point.z.units] }

// Puts spots in the order in which they're quickest to trace: strips, each a whole number of tiles.
pub fn sort_into_tiles<T: Plain>(edit spots: [T], position: fn(T) -> Point) {
  if spots.size <= tile_size { return }

  spots.sort_by_int(it => position(it).x.units)
  strip_size = (spots.size / tile_size).isqrt() * tile_size
  for start in 0..spots.size by strip_size {
    spots[start..min(start + strip_size, spots.size)].sort_by_int(it => position(it).y.units)
  }
}

pub fn Tracer.trace_on_all_cores(self, points: [Point]) -> List<Shade> {
  parallel.map(points.chunks(tile_size).list(), tile => @trace(tile)).flatten()
}

// Returns each point's shade. They may be in any order.
pub fn Tracer.trace(self, points: [Point]) -> List<Shade> {
  tested claim result == points.map(point => shade.trace_spot(point, @scene))

  var shades = List.filled(points.size, Shade { hours: 0, box_tests: 0 })
  var gaps = List.filled(@walls.size, no_gaps), done: Size = 0
  while done < points.size {
    tile = first_tile(points[done..])
    @trace_tile(tile, edit gaps, edit shades[done..done + tile.size])
    done += tile.size
  }

  shades
}

fn first_tile(points: [Point]) -> [Point] {
  var low = units(points[0]), high = units(points[0])
  for at, point in points.first_items(tile_size) {
    for axis, it in units(point) {
      (low[axis], high[axis]) = (min(low[axis], it), max(high[axis], it))
      if high[axis] - low[axis] > max_tile_width { return points[..at] }
    }
  }

  points.first_items(tile_size)
}

fn Tile.of(points: [Point], heading: Heading) -> Tile {
  var corner = [0.0; 3], width = [F32(0); 3], offsets = [[no_row; tile_rows]; 3]
  for axis, sign in [heading.x, heading.y, 1] {
    var low = units(points[0])[axis], high = low
    for point in points {
      (low, high) = (min(low, units(point)[axis]), max(high, units(point)[axis]))
    }

    start = if sign < 0 { high } else { low }
    (corner[axis], width[axis]) = (F64(start), F32(high - low))
    for at, point in points {
      offsets[axis][at / lanes][at % lanes] = F32((units(point)[axis] - start).abs())
    }
  }

  Tile { points, corner, width, offsets }
}

simd fn Tracer.trace_tile(self, points: [Point], edit gaps: [Gaps], edit shades: [Shade]) {
  require points.size <= tile_size, shades.size == points.size, gaps.size == @walls.size

  var blockers = [[u32(0); lanes]; tile_size], totals = [no_totals; tile_size]
  for sector in @sectors {
    tile = Tile.of(points, sector.heading)
    for at, walls in @walls { measure(walls, tile, sector.heading, edit gaps[at]) }

    for run in sector.fans.chunks(@fans_per_total()) {
      for fan in run {
        find_blockers(gaps, @scene.buildings.size, tile, fan, edit blockers)
        (hours, suns, buildings) = (fan.hours, u32(fan.suns.size), u32(@scene.buildings.size))
        for at in 0..points.size {
          if masks.bitmask_x16(lane => (blockers[at][lane] & 1) == 1) != 0 {
            @settle(points[at], fan, edit blockers[at])
          }

          add_up(blockers[at], hours, suns, buildings, edit totals[at])
          blockers[at] = [0; lanes]
        }
      }

      for at, edit it in shades {
        it.hours += Hours.units(sum(totals[at].hours))
        it.box_tests += sum(totals[at].box_tests)
        totals[at] = no_totals
      }
    }
  }
}

// How many fans a lane of the totals has room for.
fn Tracer.fans_per_total(self) -> Size {
  Int(u32.max_value()) / max(max_sun_hours.units, @scene.buildings.size)
}

inline fn sum(row: [u32; lanes]) -> Int {
  var total = 0
  for it in row { total += it }
  total
}

// The gaps from the tile's corner to 16 buildings.
inline fn measure(walls: Walls, tile: Tile, heading: Heading, edit gaps: Gaps) {
  measure_axis(walls, 0, heading.x, tile.corner[0], edit gaps.near_x, edit gaps.far_x)
  measure_axis(walls, 1, heading.y, tile.corner[1], edit gaps.near_y, edit gaps.far_y)
  measure_axis(walls, 2, 1, tile.corner[2], edit gaps.near_z, edit gaps.far_z)
}

inline fn measure_axis(
  walls: Walls,
  axis: Size,
  sign: Int,
  from: F64,
  edit near: Row,
  edit far: Row,
) {
  require axis < 3

  if sign < 0 {
    for lane in 0..lanes { near[lane] = F32(from - walls.high[axis][lane]) }
    for lane in 0..lanes { far[lane] = F32(from - walls.low[axis][lane]) }
  } else {
    // A ray that runs along a face is in the box, so the box is widened to take it in.
    extra = if sign == 0 { 0.5 } else { 0.0 }
    for lane in 0..lanes { near[lane] = F32(walls.low[axis][lane] - (from + extra)) }
    for lane in 0..lanes { far[lane] = F32(walls.high[axis][lane] - (from - extra)) }
  }
}

// The buildings are taken from last to first, so that the first to block a ray is the one that
// stays.
simd fn find_blockers(
  all_gaps: [Gaps],
  buildings: Size,
  tile: Tile,
  fan: Fan,
  edit blockers: [Blockers; tile_size],
) {
  (limits, rise_x, rise_y) = (fan.limits, fan.rise_x, fan.rise_y)
  rows = min(tile.points.size.ceil_div(lanes), tile_rows)
  in_tile = u64.max_value() >> (tile_size - tile.points.size)
  var near_x = [F32(0); tile_size], near_y = [F32(0); tile_size], near_z = [F32(0); tile_size]
  var far_x = [F32(0); tile_size], far_y = [F32(0); tile_size], far_z = [F32(0); tile_size]

  for group, gaps in reverse all_gaps {
    var candidates = masks.bitmask_x16(
      lane => may_meet(
        limits,
        gaps.near_x[lane] - tile.width[0],
        gaps.far_x[lane],
        gaps.near_y[lane] - tile.width[1],
        gaps.far_y[lane],
        larger(gaps.near_z[lane] - tile.width[2], least_rise),
        gaps.far_z[lane],
      )
    )

    while candidates != 0 {
      box = candidates.bit_width() - 1
      candidates ^= u16(1) << box
      number = group * lanes + box + 1
      if number > buildings { continue }

      (x0, x1, y0, y1) = (gaps.near_x[box], gaps.far_x[box], gaps.near_y[box], gaps.far_y[box])
      (z0, z1) = (gaps.near_z[box], gaps.far_z[box])
      var spots: u64 = 0
      for row in 0..rows {
        start = row * lanes
        for lane in 0..lanes {
          near_x[start + lane] = x0 - tile.offsets[0][row][lane]
          far_x[start + lane] = x1 - tile.offsets[0][row][lane]
          near_y[start + lane] = y0 - tile.offsets[1][row][lane]
          far_y[start + lane] = y1 - tile.offsets[1][row][lane]
          near_z[start + lane] = larger(z0 - tile.offsets[2][row][lane], least_rise)
          far_z[start + lane] = z1 - tile.offsets[2][row][lane]
        }

        found = masks.bitmask_x16(lane => {
          at = start + lane
          may_meet(limits, near_x[at], far_x[at], near_y[at], far_y[at], near_z[at], far_z[at])
        })

        spots |= u64(found) << start
      }

      spots &= in_tile
      (sure, unsure) = (u32(2 * number), u32(2 * number + 1))
      while spots != 0 {
        at = masks.first_set_bit(spots)
        spots = masks.clear_first_set_bit(spots)
        (nx, ny, nz, fx, fy, fz) =
          (near_x[at], near_y[at], near_z[at], far_x[at], far_y[at], far_z[at])
        var found = blockers[at]
        for lane in 0..lanes {
          enters = larger(larger(nx * rise_x[lane], ny * rise_y[lane]), nz)
          leaves = smaller(smaller(fx * rise_x[lane], fy * rise_y[lane]), fz)
          found[lane] = if enters <= leaves * a_little_more { unsure } else { found[lane] }
          found[lane] = if enters <= leaves * a_little_less { sure } else { found[lane] }
        }

        blockers[at] = found
      }
    }
  }
}

// Returns false only if no ray within the limits meets the box. `near_z` is at least `least_rise`.
inline fn may_meet(
  limits: Limits,
  near_x: F32,
  far_x: F32,
  near_y: F32,
  far_y: F32,
  near_z: F32,
  far_z: F32,
) -> Bool {
  enters = larger(larger(near_x * limits.least_rise_x, near_y * limits.least_rise_y), least_rise)
  (enters <= far_z)
    & (near_z <= smaller(far_x * limits.most_rise_x, far_y * limits.most_rise_y))
    & (near_x * limits.least_y_per_x <= far_y)
    & (near_y * limits.least_x_per_y <= far_x)
}

// These are one instruction each, as they needn't handle NaN.
inline fn larger(a: F32, b: F32) -> F32 {
  if a > b { a } else { b }
}

inline fn smaller(a: F32, b: F32) -> F32 {
  if a < b { a } else { b }
}

// Gives the rays that were too close to call to the exact test.
fn Tracer.settle(self, from: Point, fan: Fan, edit blockers: Blockers) {
  for lane, sun in fan.suns {
    if (blockers[lane] & 1) == 0 { continue }
    first = Int(blockers[lane] / 2) - 1
    found = @scene.buildings[first..].find_where(
      it => geometry.ray_meets(from, sun.direction(), it.block())
    )
    blockers[lane] = if found is some(at) { u32(2 * (first + at + 1)) } else { 0 }
  }
}

inline fn add_up(
  blockers: Blockers,
  hours: [u32; lanes],
  suns: u32,
  buildings: u32,
  edit totals: Totals,
) {
  var box_tests = [u32(0); lanes]
  for lane in 0..lanes {
    tests = if blockers[lane] == 0 { buildings } else { blockers[lane] >> 1 }
    box_tests[lane] = if u32(lane) < suns { tests } else { 0 }
  }

  for lane in 0..lanes {
    totals.hours[lane] += if blockers[lane] == 0 { 0 } else { hours[lane] }
  }

  for lane in 0..lanes { totals.box_tests[lane] += box_tests[lane] }
}
