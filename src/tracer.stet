// Traces many spots quickly, with the answers of `shade.trace_spot`.
//
// It takes a tile of nearby spots and a fan of nearby suns at a time. Most buildings are ruled out
// for the whole tile, and most of the rest for a spot. What's left is tested against a fan's rays
// at once, in floating point. A ray that's too close to an edge to call is left to the exact test.
part proofs/tracer

import masks
import parallel
import ./fans { Fan, Heading, Lanes, Limits, Sector, lanes }
import ./geometry { Block, Point }
import ./rough { Gap, max_offset, past_start, to_far, to_near }
import ./shade { Scene, Shade, blocks, boxes_tried, hours_lost }
import ./site { Building, Hours, Sun, max_sun_hours }

const tile_rows = 4
pub const tile_size = tile_rows * lanes

pub type Tracer { pub readonly scene: read Scene, sectors: List<Sector>, walls: List<Walls> }
  claim fans.are_sectors_of(@sectors, @scene.suns) and are_walls_of(@walls, @scene.buildings)

// The buildings' faces on each axis, 16 buildings at a time. The spare lanes repeat the last.
data Walls { low: [[F64; lanes]; 3], high: [[F64; lanes]; 3] }

// How far a ray has to go along each axis to enter and to leave each of 16 boxes.
data Gaps { near_x: Lanes, far_x: Lanes, near_y: Lanes, far_y: Lanes, near_z: Lanes, far_z: Lanes }

const zero_lanes = [F32(0); lanes]

const no_gaps = Gaps {
  near_x: zero_lanes,
  far_x: zero_lanes,
  near_y: zero_lanes,
  far_y: zero_lanes,
  near_z: zero_lanes,
  far_z: zero_lanes,
}

// A number for each spot of a tile.
type Column = [F32; tile_size]

const no_column = [F32(0); tile_size]

// The same for one box, from each spot of a tile.
data SpotGaps {
  near_x: Column = no_column,
  far_x: Column = no_column,
  near_y: Column = no_column,
  far_y: Column = no_column,
  near_z: Column = no_column,
  far_z: Column = no_column,
}

// A tile as a sector's rays see it, so that they run forward on every axis from its corner.
data Tile { points: [Point], x: TileAxis, y: TileAxis, z: TileAxis }

// One axis of a tile, along which the rays go this way.
data TileAxis { sign: Int, corner: Int, width: F32, offsets: Column }

// For each ray of a fan, 0 if it's clear, and otherwise twice the number of the first building that
// may block it, counted from 1. That has 1 added if it's too close to call.
type Blockers = [u32; lanes]

// A spot's totals so far, lane by lane.
data Totals { hours: [u32; lanes], box_tests: [u32; lanes] }

const no_totals = Totals { hours: [0; lanes], box_tests: [0; lanes] }

pub fn Tracer.of(scene: Scene) -> Tracer {
  claim result.scene == scene

  Tracer { scene, sectors: fans.sectors(scene.suns), walls: all_walls(scene.buildings) }
}

fn all_walls(buildings: [Building]) -> List<Walls> {
  claim are_walls_of(result, buildings)

  var all = List<Walls>()
  for group in 0..buildings.size.ceil_div(lanes) { all.push(walls_of(buildings[group * lanes..])) }

  all
}

// Takes the first 16.
fn walls_of(buildings: [Building]) -> Walls {
  claim every lane in 0..min(lanes, buildings.size) { result.has(lane, buildings[lane]) }

  var walls = Walls { low: [[0.0; lanes]; 3], high: [[0.0; lanes]; 3] }
  for lane in 0..lanes {
    invariant every done in 0..min(lane, buildings.size) { walls.has(done, buildings[done]) }

    block = buildings[min(lane, buildings.size - 1)].block()
    for axis in 0..3 {
      walls.low[axis][lane] = F64(units(block.low)[axis])
      walls.high[axis][lane] = F64(units(block.high)[axis])
    }
  }

  walls
}

type Axis = Int where 0 <= it < 3

fn units(point: Point) -> [Int; 3] { [point.x.units, point.y.units, point.z.units] }

// Puts spots in the order in which they're quickest to trace: strips, each a whole number of tiles.
pub fn sort_into_tiles<T: Plain>(edit spots: [T], position: fn(T) -> Point) {
  claim is_permutation(spots, old spots)

  if spots.size <= tile_size { return }

  spots.sort_by_int(it => position(it).x.units)
  strip_size = (spots.size / tile_size).isqrt() * tile_size
  for start in 0..spots.size by strip_size {
    spots[start..min(start + strip_size, spots.size)].sort_by_int(it => position(it).y.units)
  }
}

pub spec fn are_shades_of(shades: [Shade], points: [Point], scene: Scene) -> Bool {
  shades.size == points.size and every at in 0..points.size { shades[at].is_for(points[at], scene) }
}

// Counts the points that are traced, where a proof can't count calls. It can't be copied.
pub unique type Meter { pub readonly points: Size }

pub fn Meter.new() -> Meter { Meter { points: 0 } }

pub fn Tracer.trace_on_all_cores(self, points: [Point], edit meter: Meter) -> List<Shade> {
  claim are_shades_of(result, points, @scene)
  claim meter.points == old meter.points + points.size

  meter.points += points.size
  tiles = points.chunks(tile_size).list()
  shades = parallel.map(tiles, tile => @trace(tile))
  proof pieces_join(shades, tiles, @scene)
  shades.flatten()
}

// Returns each point's shade. They may be in any order.
pub fn Tracer.trace(self, points: [Point]) -> List<Shade> {
  // Each has the hours of just the suns that a building blocks, and a plain scan's cost.
  claim are_shades_of(result, points, @scene)

  var shades = List<Shade>(), gaps = List.filled(@walls.size, no_gaps)
  while shades.size < points.size {
    shades.append(@trace_tile(first_tile(points[shades.size..]), edit gaps))
  }

  shades
}

fn first_tile(points: [Point]) -> [Point] {
  claim result.size <= points.size and result == points[..result.size] and is_compact(result)

  var low = units(points[0]), high = units(points[0])
  for at, point in points.first_items(tile_size) {
    invariant every axis in 0..3 { high[axis] - low[axis] <= max_offset }
    invariant every done in 0..at {
      every axis in 0..3 { low[axis] <= units(points[done])[axis] <= high[axis] }
    }

    for axis, it in units(point) {
      (low[axis], high[axis]) = (min(low[axis], it), max(high[axis], it))
      if high[axis] - low[axis] > max_offset { return points[..at] }
    }
  }

  points.first_items(tile_size)
}

fn Tile.of(points: [Point], heading: Heading) -> Tile {
  proved require is_compact(points)
  claim result.points == points and result.heading() == heading and result.is_sound()

  Tile {
    points,
    x: TileAxis.of(points, 0, heading.x),
    y: TileAxis.of(points, 1, heading.y),
    z: TileAxis.of(points, 2, 1),
  }
}

inline fn TileAxis.of(points: [Point], axis: Axis, sign: Int) -> TileAxis {
  proved require is_compact(points)
  claim result.sign == sign and 1 <= points.size <= tile_size
  claim every at in 0..points.size { result.holds(at, units(points[at])[axis]) }

  var low = units(points[0])[axis], high = low
  for done, point in points {
    invariant any it in points { units(it)[axis] == low }
    invariant any it in points { units(it)[axis] == high }
    invariant every at in 0..done { low <= units(points[at])[axis] <= high }

    (low, high) = (min(low, units(point)[axis]), max(high, units(point)[axis]))
  }

  prove high - low <= max_offset
  corner = if sign < 0 { high } else { low }
  var offsets = no_column
  for at, point in points { offsets[at] = F32(F64((units(point)[axis] - corner).abs())) }
  TileAxis { sign, corner, width: F32(F64(high - low)), offsets }
}

simd fn Tracer.trace_tile(self, points: [Point], edit gaps: [Gaps]) -> List<Shade> {
  require points.size <= tile_size, gaps.size == @walls.size
  proved require is_compact(points)
  claim are_shades_of(result, points, @scene)

  var shades = List.filled(points.size, Shade { hours: 0, box_tests: 0 })
  spec at_first = shades
  for done, sector in @sectors {
    spec traced = @sectors[..done].flat_map(it => fans.suns_of(it.fans))

    invariant have_added(shades, at_first, traced, points, @scene.buildings)

    @trace_sector(points, sector, edit gaps, edit shades)
  }

  proof add_all(shades, at_first, @sectors.flat_map(it => fans.suns_of(it.fans)), points, @scene)
  shades
}

inline fn Tracer.trace_sector(
  self,
  points: [Point],
  sector: Sector,
  edit gaps: [Gaps],
  edit shades: [Shade],
) {
  proved require is_compact(points), gaps.size == @walls.size, shades.size == points.size
  proved require every fan in sector.fans { fan.is_sound(sector.heading) }
  claim have_added(shades, old shades, fans.suns_of(sector.fans), points, @scene.buildings)

  tile = Tile.of(points, sector.heading)
  measure_all(@walls, @scene.buildings, tile, edit gaps)

  var done: Size = 0
  while done < sector.fans.size {
    invariant have_added(
      shades,
      old shades,
      fans.suns_of(sector.fans[..done]),
      points,
      @scene.buildings,
    )

    run = sector.fans[done..].first_items(@fans_per_total())
    trace_run(gaps, @scene.buildings, tile, run, edit shades)
    done += run.size
  }
}

inline fn trace_run(
  gaps: [Gaps],
  buildings: [Building],
  tile: Tile,
  run: [Fan],
  edit shades: [Shade],
) {
  proved require tile.is_sound(),
    tile.has_measured(gaps, buildings),
    shades.size == tile.points.size
  proved require every fan in run { fan.is_sound(tile.heading()) }
  claim have_added(shades, old shades, fans.suns_of(run), tile.points, buildings)

  var blockers = [[u32(0); lanes]; tile_size], totals = [no_totals; tile_size]
  for done, fan in run {
    invariant every at in 0..tile.points.size {
      totals[at].has_added(no_totals, fans.suns_of(run[..done]), tile.points[at], buildings)
    }

    find_blockers(gaps, buildings, tile, fan, edit blockers)
    add_up_all(fan, buildings, tile.points, edit blockers, edit totals)
  }

  for at, edit it in shades {
    it.hours += Hours.units(sum(totals[at].hours))
    it.box_tests += sum(totals[at].box_tests)
  }
}

// How many fans a lane of the totals has room for.
fn Tracer.fans_per_total(self) -> Size {
  Int(u32.max_value()) / max(max_sun_hours.units, @scene.buildings.size)
}

inline fn sum(row: [u32; lanes]) -> Int {
  claim result == row.sum()

  var total = 0
  for it in row { total += it }
  total
}

// Only the proof reads `_buildings`. It needs them to say whose gaps these are.
inline fn measure_all(walls: [Walls], _buildings: [Building], tile: Tile, edit gaps: [Gaps]) {
  proved require are_walls_of(walls, _buildings), gaps.size == walls.size, tile.is_sound()
  claim tile.has_measured(gaps, _buildings)

  for group, it in walls { measure(it, tile, edit gaps[group]) }
}

// The gaps from the tile's corner to 16 buildings.
inline fn measure(walls: Walls, tile: Tile, edit gaps: Gaps) {
  proved require tile.is_sound()
  claim every lane in 0..lanes {
    every it: Building {
      if walls.has(lane, it) { tile.measures(gaps.of_box(lane), it) }
    }
  }

  measure_axis(walls.low[0], walls.high[0], tile.x, edit gaps.near_x, edit gaps.far_x)
  measure_axis(walls.low[1], walls.high[1], tile.y, edit gaps.near_y, edit gaps.far_y)
  measure_axis(walls.low[2], walls.high[2], tile.z, edit gaps.near_z, edit gaps.far_z)
  prove every lane in 0..lanes {
    every it: Building {
      if walls.has(lane, it) { tile.measures(gaps.of_box(lane), it) }
    }
  } by {
    lane_is_measured(tile, walls, lane, gaps.of_box(lane), it)
  }
}

inline fn measure_axis(
  low: [F64; lanes],
  high: [F64; lanes],
  axis: TileAxis,
  edit near: Lanes,
  edit far: Lanes,
) {
  proved require is_coordinate(axis.corner)
  claim every lane in 0..lanes {
    axis.has_subtracted(near[lane], far[lane], low[lane], high[lane])
  }

  from = F64(axis.corner)
  if axis.sign < 0 {
    for lane in 0..lanes { near[lane] = F32(from - high[lane]) }
    for lane in 0..lanes { far[lane] = F32(from - low[lane]) }
  } else {
    // A ray that runs along the far face is in the box, so the box is widened to take it in.
    behind = F64(axis.corner - Int(axis.sign == 0))
    for lane in 0..lanes { near[lane] = F32(low[lane] - from) }
    for lane in 0..lanes { far[lane] = F32(high[lane] - behind) }
  }
}

inline fn Gaps.of_box(self, box: Size) -> Gap {
  Gap {
    near_x: @near_x[box],
    far_x: @far_x[box],
    near_y: @near_y[box],
    far_y: @far_y[box],
    near_z: @near_z[box],
    far_z: @far_z[box],
  }
}

inline fn SpotGaps.of_spot(self, at: Size) -> Gap {
  Gap {
    near_x: @near_x[at],
    far_x: @far_x[at],
    near_y: @near_y[at],
    far_y: @far_y[at],
    near_z: @near_z[at],
    far_z: @far_z[at],
  }
}

// Turns a gap from the tile's corner into one from a spot.
inline fn Tile.gap_from(self, at: Size, box: Gap) -> Gap {
  Gap {
    near_x: box.near_x - @x.offsets[at],
    far_x: box.far_x - @x.offsets[at],
    near_y: box.near_y - @y.offsets[at],
    far_y: box.far_y - @y.offsets[at],
    near_z: past_start(box.near_z - @z.offsets[at]),
    far_z: box.far_z - @z.offsets[at],
  }
}

// Or into one that takes in every spot's.
inline fn Tile.widest_gap(self, box: Gap) -> Gap {
  Gap {
    ..box,
    near_x: box.near_x - @x.width,
    near_y: box.near_y - @y.width,
    near_z: past_start(box.near_z - @z.width),
  }
}

// The buildings are taken from last to first, so that the first to block a ray is the one that
// stays.
simd fn find_blockers(
  all_gaps: [Gaps],
  buildings: [Building],
  tile: Tile,
  fan: Fan,
  edit blockers: [Blockers; tile_size],
) {
  proved require tile.is_sound(),
    tile.has_measured(all_gaps, buildings),
    fan.is_sound(tile.heading())
  proved require are_clear(blockers, tile.points.size)
  claim are_marked(blockers, fan.suns, tile.points, buildings, 0)

  (limits, rise_x, rise_y) = (fan.limits, fan.rise_x, fan.rise_y)
  var spot_gaps = SpotGaps {}
  for group, gaps in reverse all_gaps {
    // The marks are right for all the buildings after this group,
    invariant are_marked(blockers, fan.suns, tile.points, buildings, group * lanes)

    var candidates = candidates_among(gaps, tile, limits)
    spec var left = lanes
    while candidates != 0 {
      // and for those of this one that have been tried or passed over.
      invariant are_marked(blockers, fan.suns, tile.points, buildings, group * lanes + left)
      invariant every box in 0..lanes {
        has_bit(candidates, box) == (box < left and tile.may_be_behind(gaps.of_box(box), limits))
      }

      box = take_highest(edit candidates)
      proof skip_boxes(blockers, all_gaps, buildings, tile, fan, group, box + 1, left)
      spec left = box
      spec before = blockers
      number = group * lanes + box + 1
      if number <= buildings.size {
        spots = spots_behind(gaps.of_box(box), tile, limits, edit spot_gaps)
        mark_spots(spots, spot_gaps, rise_x, rise_y, number, edit blockers)
        proof try_box(blockers, before, all_gaps, buildings, tile, fan, group, box)
      } else {
        // A spare lane has no building of its own.
        proof skip_boxes(blockers, all_gaps, buildings, tile, fan, group, box, box + 1)
      }
    }

    proof skip_boxes(blockers, all_gaps, buildings, tile, fan, group, 0, left)
  }
}

inline fn candidates_among(gaps: Gaps, tile: Tile, limits: Limits) -> u16 {
  claim every box in 0..lanes {
    has_bit(result, box) == tile.may_be_behind(gaps.of_box(box), limits)
  }

  masks.bitmask_x16(box => tile.widest_gap(gaps.of_box(box)).may_block_any(limits))
}

// Clears the highest bit, and returns its place.
inline fn take_highest(edit mask: u16) -> Size {
  require mask != 0
  claim result < lanes and has_bit(old mask, result)
  claim every bit in 0..lanes {
    if has_bit(old mask, bit) { bit <= result }
  }

  claim every bit in 0..lanes {
    has_bit(mask, bit) == (bit < result and has_bit(old mask, bit))
  }

  highest = mask.bit_width() - 1
  mask ^= u16(1) << highest
  highest
}

// Has a bit for each spot that the box may shade from a ray within the limits.
inline fn spots_behind(box: Gap, tile: Tile, limits: Limits, edit gaps: SpotGaps) -> u64 {
  proved require tile.is_sound()
  claim every at in 0..tile_size {
    has_bit(result, at) == (at < tile.points.size and is_behind(tile.gap_from(at, box), limits))
  }

  claim every at in 0..tile.points.size { identical(gaps.of_spot(at), tile.gap_from(at, box)) }

  var spots: u64 = 0
  for row in 0..min(tile.points.size.ceil_div(lanes), tile_rows) {
    invariant every at in 0..tile_size {
      has_bit(spots, at) == (at < row * lanes and is_behind(tile.gap_from(at, box), limits))
    }

    start = row * lanes
    for lane in 0..lanes {
      at = start + lane
      gap = tile.gap_from(at, box)
      (gaps.near_x[at], gaps.near_y[at], gaps.near_z[at]) = (gap.near_x, gap.near_y, gap.near_z)
      (gaps.far_x[at], gaps.far_y[at], gaps.far_z[at]) = (gap.far_x, gap.far_y, gap.far_z)
    }

    found = spots_in_row(gaps, start, limits)
    spots |= u64(found) << start
  }

  spots & (u64.max_value() >> (tile_size - tile.points.size))
}

inline fn spots_in_row(gaps: SpotGaps, start: Size, limits: Limits) -> u16 {
  proved require start + lanes <= tile_size
  claim every at in start..start + lanes {
    has_bit(result, at - start) == is_behind(gaps.of_spot(at), limits)
  }

  masks.bitmask_x16(lane => gaps.of_spot(start + lane).may_block_any(limits))
}

// Tests a fan's rays against the building with this number, from each of these spots.
inline fn mark_spots(
  spots: u64,
  gaps: SpotGaps,
  rise_x: Lanes,
  rise_y: Lanes,
  number: Size,
  edit blockers: [Blockers; tile_size],
) {
  claim every at in 0..tile_size {
    if has_bit(spots, at) {
      is_tested(blockers[at], (old blockers)[at], gaps.of_spot(at), rise_x, rise_y, number)
    } else {
      blockers[at] == (old blockers)[at]
    }
  }

  (sure, unsure) = (u32(2 * number), u32(2 * number + 1))
  var left = spots
  while left != 0 {
    invariant every at in 0..tile_size {
      if has_bit(left, at) { has_bit(spots, at) }
    }

    invariant every at in 0..tile_size {
      if has_bit(spots, at) and not has_bit(left, at) {
        is_tested(blockers[at], (old blockers)[at], gaps.of_spot(at), rise_x, rise_y, number)
      } else {
        blockers[at] == (old blockers)[at]
      }
    }

    at = masks.first_set_bit(left)
    left = masks.clear_first_set_bit(left)
    blockers[at] = tested(blockers[at], gaps.of_spot(at), rise_x, rise_y, sure, unsure)
  }
}

inline fn tested(
  before: Blockers,
  gap: Gap,
  rise_x: Lanes,
  rise_y: Lanes,
  sure: u32,
  unsure: u32,
) -> Blockers {
  proved require sure % 2 == 0 and unsure == sure + 1
  claim is_tested(result, before, gap, rise_x, rise_y, sure / 2)

  var found = before
  for lane in 0..lanes {
    found[lane] = if gap.may_block(rise_x[lane], rise_y[lane]) { unsure } else { found[lane] }
    found[lane] = if gap.surely_blocks(rise_x[lane], rise_y[lane]) { sure } else { found[lane] }
  }

  found
}

// Adds a fan's rays to each spot's totals, and clears its blockers for the next.
inline fn add_up_all(
  fan: Fan,
  buildings: [Building],
  points: [Point],
  edit blockers: [Blockers; tile_size],
  edit totals: [Totals; tile_size],
) {
  proved require any heading: Heading { fan.is_sound(heading) }
  proved require are_marked(blockers, fan.suns, points, buildings, 0)
  claim are_clear(blockers, points.size)
  claim every at in 0..points.size {
    totals[at].has_added((old totals)[at], fan.suns, points[at], buildings)
  }

  (hours, suns, count) = (fan.hours, u32(fan.suns.size), u32(buildings.size))
  for at in 0..points.size {
    if has_close_call(blockers[at]) { settle(points[at], fan.suns, buildings, edit blockers[at]) }
    add_up(blockers[at], hours, suns, count, edit totals[at])
    proof adds_fan(totals[at], (old totals)[at], blockers[at], fan, points[at], buildings)
    blockers[at] = [0; lanes]
  }
}

inline fn has_close_call(blockers: Blockers) -> Bool {
  claim result or every lane in 0..lanes { blockers[lane] % 2 == 0 }

  masks.bitmask_x16(lane => (blockers[lane] & 1) == 1) != 0
}

// Gives the rays that were too close to call to the exact test.
fn settle(from: Point, suns: [Sun], buildings: [Building], edit blockers: Blockers) {
  proved require is_spot_marked(blockers, suns, from, buildings, 0)
  claim is_spot_marked(blockers, suns, from, buildings, 0)
  claim every lane in 0..suns.size { blockers[lane] % 2 == 0 }

  for lane, sun in suns {
    if (blockers[lane] & 1) == 1 {
      blockers[lane] = settled(blockers[lane], sun, from, buildings)
    }
  }
}

inline fn settled(mark: u32, sun: Sun, from: Point, buildings: [Building]) -> u32 {
  proved require is_marked(mark, sun, from, buildings, 0), mark != 0
  claim is_marked(result, sun, from, buildings, 0) and result % 2 == 0

  first = Int(mark / 2) - 1
  found = buildings[first..].find_where(it => geometry.ray_meets(from, sun.direction(), it.block()))
  if found is some(at) { u32(2 * (first + at + 1)) } else { 0 }
}

inline fn add_up(
  blockers: Blockers,
  hours: [u32; lanes],
  suns: u32,
  buildings: u32,
  edit totals: Totals,
) {
  claim totals.has_counted(old totals, blockers, hours, suns, buildings)

  var box_tests = [u32(0); lanes]
  for lane in 0..lanes {
    tests = if blockers[lane] == 0 { buildings } else { blockers[lane] >> 1 }
    box_tests[lane] = if u32(lane) < suns { tests } else { 0 }
  }

  for lane in 0..lanes {
    totals.hours[lane] += if blockers[lane] == 0 { 0 } else { hours[lane] }
  }

  for lane in 0..lanes { totals.box_tests[lane] += box_tests[lane] }
}
