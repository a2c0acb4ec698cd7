// Why the tracer's loops give each spot its true shade. rough.stet has the error bounds.
part of tracer

// What the walls, the tiles and the gaps hold.

spec fn is_coordinate(n: Int) -> Bool { -1_000_000_000_000 <= n <= 1_000_000_000_000 }

spec fn Walls.has(self, lane: Int, it: Building) -> Bool {
  0 <= lane < lanes
    and identical(@low[0][lane], F64(it.min_x.units))
    and identical(@high[0][lane], F64(it.max_x.units))
    and identical(@low[1][lane], F64(it.min_y.units))
    and identical(@high[1][lane], F64(it.max_y.units))
    and identical(@low[2][lane], F64(it.min_z.units))
    and identical(@high[2][lane], F64(it.max_z.units))
}

spec fn are_walls_of(walls: [Walls], buildings: [Building]) -> Bool {
  buildings.size <= walls.size * lanes
    and every at in 0..buildings.size { walls[at / lanes].has(at % lanes, buildings[at]) }
}

spec fn is_compact(points: [Point]) -> Bool {
  opaque
  every a in points {
    every b in points {
      a.x.units - b.x.units <= max_offset
        and a.y.units - b.y.units <= max_offset
        and a.z.units - b.z.units <= max_offset
    }
  }
}

// This is where the spot with this place in the tile lies.
spec fn TileAxis.holds(self, at: Int, coordinate: Int) -> Bool {
  offset = if @sign < 0 { @corner - coordinate } else { coordinate - @corner }
  0 <= at < tile_size
    and is_coordinate(@corner)
    and 0 <= offset <= max_offset
    and identical(@offsets[at], F32(F64(offset)))
    and 0.0 <= @offsets[at] <= @width <= 5e6
}

spec fn Tile.is_sound(self) -> Bool {
  opaque
  1 <= @points.size <= tile_size
    and @z.sign == 1
    and is_coordinate(@x.corner)
    and is_coordinate(@y.corner)
    and is_coordinate(@z.corner)
    and every at, it in @points {
      @x.holds(at, it.x.units) and @y.holds(at, it.y.units) and @z.holds(at, it.z.units)
    }
}

spec fn Tile.heading(self) -> Heading { Heading { x: @x.sign, y: @y.sign } }

spec fn TileAxis.measures(self, near: F32, far: F32, low: Int, high: Int) -> Bool {
  is_coordinate(@corner)
    and is_coordinate(low)
    and is_coordinate(high)
    and near == F32(F64(to_near(@sign, @corner, low, high)))
    and far == F32(F64(to_far(@sign, @corner, low, high)))
}

// It's the gap from the tile's corner to this building.
spec fn Tile.measures(self, box: Gap, it: Building) -> Bool {
  opaque
  @x.measures(box.near_x, box.far_x, it.min_x.units, it.max_x.units)
    and @y.measures(box.near_y, box.far_y, it.min_y.units, it.max_y.units)
    and @z.measures(box.near_z, box.far_z, it.min_z.units, it.max_z.units)
}

spec fn Tile.has_measured(self, gaps: [Gaps], buildings: [Building]) -> Bool {
  opaque
  buildings.size <= gaps.size * lanes and every at in 0..buildings.size {
    @measures(gaps[at / lanes].of_box(at % lanes), buildings[at])
  }
}

spec fn TileAxis.has_subtracted(self, near: F32, far: F32, low: F64, high: F64) -> Bool {
  require is_coordinate(@corner)

  if @sign < 0 {
    identical(near, F32(F64(@corner) - high)) and identical(far, F32(F64(@corner) - low))
  } else {
    behind = if @sign == 0 { @corner - 1 } else { @corner }
    identical(near, F32(low - F64(@corner))) and identical(far, F32(high - F64(behind)))
  }
}

proof fn subtraction_is_exact(a: F64, b: F64, exact_a: Int, exact_b: Int) {
  require identical(a, F64(exact_a)), identical(b, F64(exact_b))
  require -1_000_000_000_001 <= exact_a <= 1_000_000_000_001,
    -1_000_000_000_001 <= exact_b <= 1_000_000_000_001
  claim F32(a - b) == F32(F64(exact_a - exact_b))

  prove F64(exact_a) - F64(exact_b) == F64(exact_a - exact_b)
}

proof fn axis_is_measured(
  axis: TileAxis,
  near: F32,
  far: F32,
  a: F64,
  b: F64,
  low: Int,
  high: Int,
) {
  require is_coordinate(axis.corner), is_coordinate(low), is_coordinate(high)
  require axis.has_subtracted(near, far, a, b), identical(a, F64(low)), identical(b, F64(high))
  claim axis.measures(near, far, low, high)

  behind = if axis.sign == 0 { axis.corner - 1 } else { axis.corner }
  if axis.sign < 0 {
    subtraction_is_exact(F64(axis.corner), b, axis.corner, high)
    subtraction_is_exact(F64(axis.corner), a, axis.corner, low)
  } else {
    subtraction_is_exact(a, F64(axis.corner), low, axis.corner)
    subtraction_is_exact(b, F64(behind), high, behind)
  }
}

proof fn lane_is_measured(tile: Tile, walls: Walls, lane: Int, box: Gap, it: Building) {
  require is_coordinate(tile.x.corner), is_coordinate(tile.y.corner), is_coordinate(tile.z.corner)
  require walls.has(lane, it)

  spec low = [walls.low[0][lane], walls.low[1][lane], walls.low[2][lane]]
  spec high = [walls.high[0][lane], walls.high[1][lane], walls.high[2][lane]]

  require tile.x.has_subtracted(box.near_x, box.far_x, low[0], high[0])
  require tile.y.has_subtracted(box.near_y, box.far_y, low[1], high[1])
  require tile.z.has_subtracted(box.near_z, box.far_z, low[2], high[2])

  claim tile.measures(box, it)

  axis_is_measured(tile.x, box.near_x, box.far_x, low[0], high[0], it.min_x.units, it.max_x.units)
  axis_is_measured(tile.y, box.near_y, box.far_y, low[1], high[1], it.min_y.units, it.max_y.units)
  axis_is_measured(tile.z, box.near_z, box.far_z, low[2], high[2], it.min_z.units, it.max_z.units)
}

// The three rough tests, for a tile, a spot and a ray.

spec fn Tile.may_be_behind(self, box: Gap, limits: Limits) -> Bool {
  opaque
  @widest_gap(box).may_block_any(limits)
}

spec fn is_behind(gap: Gap, limits: Limits) -> Bool {
  opaque
  gap.may_block_any(limits)
}

spec fn is_tested(
  after: Blockers,
  before: Blockers,
  gap: Gap,
  x: Lanes,
  y: Lanes,
  number: Int,
) -> Bool {
  opaque
  every lane in 0..lanes {
    after[lane]
      == if gap.surely_blocks(x[lane], y[lane]) {
        2 * number
      } else if gap.may_block(x[lane], y[lane]) {
        2 * number + 1
      } else {
        before[lane]
      }
  }
}

proof fn face_is_close(axis: TileAxis, at: Int, coordinate: Int, face: F32, distance: Int) {
  spec offset = if axis.sign < 0 { axis.corner - coordinate } else { coordinate - axis.corner }

  require axis.holds(at, coordinate),
    -2_000_000_000_001 <= distance - offset,
    distance <= 2_000_000_000_001
  require face == F32(F64(distance))

  claim rough.is_close(face - axis.offsets[at], distance - offset)
  claim -3e12 <= face - axis.width <= face - axis.offsets[at] <= face <= 3e12

  rough.difference_is_close(distance, offset)
  prove -2.1e12 <= face <= 2.1e12
  prove face - axis.offsets[at] == F32(F64(distance)) - F32(F64(offset))
}

proof fn axis_is_close(
  axis: TileAxis,
  at: Int,
  from: Int,
  near: F32,
  far: F32,
  low: Int,
  high: Int,
) {
  require axis.holds(at, from), is_coordinate(from), axis.measures(near, far, low, high)
  claim rough.is_close(near - axis.offsets[at], to_near(axis.sign, from, low, high))
  claim rough.is_close(far - axis.offsets[at], to_far(axis.sign, from, low, high))
  claim -3e12 <= near - axis.width <= near - axis.offsets[at] <= 3e12
  claim -3e12 <= far - axis.offsets[at] <= far <= 3e12

  face_is_close(axis, at, from, near, to_near(axis.sign, axis.corner, low, high))
  face_is_close(axis, at, from, far, to_far(axis.sign, axis.corner, low, high))
}

proof fn gap_is_close(tile: Tile, at: Int, box: Gap, it: Building) {
  require tile.is_sound(), tile.measures(box, it), 0 <= at < tile.points.size, at < tile_size

  spec gap = tile.gap_from(at, box)
  claim gap.is_between(tile.points[at], it.block(), tile.heading())
  claim gap.is_in_range() and gap.encloses(gap) and tile.widest_gap(box).encloses(gap)

  spot = tile.points[at]
  axis_is_close(tile.x, at, spot.x.units, box.near_x, box.far_x, it.min_x.units, it.max_x.units)
  axis_is_close(tile.y, at, spot.y.units, box.near_y, box.far_y, it.min_y.units, it.max_y.units)
  axis_is_close(tile.z, at, spot.z.units, box.near_z, box.far_z, it.min_z.units, it.max_z.units)
}

// A building that blocks a ray gets past all three tests, and one that's sure to really does.
proof fn tests_are_safe(tile: Tile, at: Int, fan: Fan, lane: Int, box: Gap, it: Building) {
  require tile.is_sound(), tile.measures(box, it), 0 <= at < tile.points.size, at < tile_size
  require fan.is_sound(tile.heading()), 0 <= lane < fan.suns.size, lane < lanes

  spec gap = tile.gap_from(at, box)
  spec is_blocked = blocks(it, fan.suns[lane], tile.points[at])
  claim if is_blocked {
    tile.may_be_behind(box, fan.limits) and is_behind(gap, fan.limits)
  }

  claim if is_blocked { gap.may_block(fan.rise_x[lane], fan.rise_y[lane]) }
  claim if gap.surely_blocks(fan.rise_x[lane], fan.rise_y[lane]) { is_blocked }

  prove fan.has_ray(lane) and Heading.of(fan.suns[lane]) == tile.heading()

  gap_is_close(tile, at, box, it)
  rough.is_never_wrong(gap, it, fan.suns[lane], tile.points[at])
  if is_blocked {
    rough.is_ruled_out_safely(gap, gap, fan.limits, fan.rise_x[lane], fan.rise_y[lane])
    rough.is_ruled_out_safely(
      gap,
      tile.widest_gap(box),
      fan.limits,
      fan.rise_x[lane],
      fan.rise_y[lane],
    )
  }
}

// What the blockers hold, once the buildings from `from` on have been tried.

spec fn is_marked(mark: u32, sun: Sun, spot: Point, buildings: [Building], from: Int) -> Bool {
  first = if mark == 0 { buildings.size } else { Int(mark) / 2 - 1 }
  0 <= from
    and (mark == 0
      or (from <= first < buildings.size
        and (mark % 2 == 1 or blocks(buildings[first], sun, spot))))
    and every at in from..first { not blocks(buildings[at], sun, spot) }
}

spec fn is_spot_marked(
  marks: Blockers,
  suns: [Sun],
  spot: Point,
  buildings: [Building],
  from: Int,
) -> Bool {
  suns.size <= lanes
    and every lane in 0..suns.size { is_marked(marks[lane], suns[lane], spot, buildings, from) }
}

spec fn are_marked(
  all: [Blockers],
  suns: [Sun],
  points: [Point],
  buildings: [Building],
  from: Int,
) -> Bool {
  opaque
  points.size <= all.size
    and every at in 0..points.size { is_spot_marked(all[at], suns, points[at], buildings, from) }
}

spec fn are_clear(all: [Blockers], size: Int) -> Bool {
  size <= all.size and every at in 0..size {
    every lane in 0..lanes { all[at][lane] == 0 }
  }
}

spec fn Tile.is_ready(self, gaps: [Gaps], buildings: [Building], fan: Fan) -> Bool {
  @is_sound() and @has_measured(gaps, buildings) and fan.is_sound(@heading())
}

// The marks stand if a box is passed over, either for the tile or because its lane is a spare.
proof fn skip_boxes(
  all: [Blockers; tile_size],
  gaps: [Gaps],
  buildings: [Building],
  tile: Tile,
  fan: Fan,
  group: Int,
  from: Int,
  to: Int,
) {
  require tile.is_ready(gaps, buildings, fan), 0 <= group < gaps.size, 0 <= from <= to <= lanes
  require are_marked(all, fan.suns, tile.points, buildings, group * lanes + to)
  require every box in from..to {
    group * lanes + box >= buildings.size
      or not tile.may_be_behind(gaps[group].of_box(box), fan.limits)
  }

  decreases to - from
  claim are_marked(all, fan.suns, tile.points, buildings, group * lanes + from)

  if from == to { return }
  skip_boxes(all, gaps, buildings, tile, fan, group, from + 1, to)
  place = group * lanes + from
  if place < buildings.size {
    prove every at in 0..tile.points.size {
      every lane in 0..fan.suns.size {
        not blocks(buildings[place], fan.suns[lane], tile.points[at])
      }
    } by {
      tests_are_safe(tile, at, fan, lane, gaps[group].of_box(from), buildings[place])
    }
  }
}

proof fn try_box(
  all: [Blockers; tile_size],
  before: [Blockers; tile_size],
  gaps: [Gaps],
  buildings: [Building],
  tile: Tile,
  fan: Fan,
  group: Int,
  box: Int,
) {
  spec place = group * lanes + box

  require tile.is_ready(gaps, buildings, fan), 0 <= group < gaps.size, 0 <= box < lanes
  require place < buildings.size, are_marked(before, fan.suns, tile.points, buildings, place + 1)
  require every at in 0..min(tile.points.size, tile_size) {
    is_tried(all[at], before[at], tile.gap_from(at, gaps[group].of_box(box)), fan, place + 1)
  }

  claim are_marked(all, fan.suns, tile.points, buildings, place)

  prove every at in 0..tile.points.size {
    is_spot_marked(all[at], fan.suns, tile.points[at], buildings, place)
  } by {
    try_spot(all[at], before[at], gaps[group].of_box(box), buildings, tile, at, fan, place)
  }
}

spec fn is_tried(after: Blockers, before: Blockers, gap: Gap, fan: Fan, number: Int) -> Bool {
  if is_behind(gap, fan.limits) {
    is_tested(after, before, gap, fan.rise_x, fan.rise_y, number)
  } else {
    after == before
  }
}

proof fn try_spot(
  after: Blockers,
  before: Blockers,
  box: Gap,
  buildings: [Building],
  tile: Tile,
  at: Int,
  fan: Fan,
  place: Int,
) {
  require tile.is_sound(), fan.is_sound(tile.heading()), 0 <= at < tile.points.size, at < tile_size
  require 0 <= place < buildings.size, tile.measures(box, buildings[place])
  require is_spot_marked(before, fan.suns, tile.points[at], buildings, place + 1)
  require is_tried(after, before, tile.gap_from(at, box), fan, place + 1)
  claim is_spot_marked(after, fan.suns, tile.points[at], buildings, place)

  prove every lane in 0..fan.suns.size {
    is_marked(after[lane], fan.suns[lane], tile.points[at], buildings, place)
  } by {
    tests_are_safe(tile, at, fan, lane, box, buildings[place])
  }
}

// What the totals and the shades hold.

spec fn Totals.has_counted(
  self,
  before: Totals,
  marks: Blockers,
  hours: [u32; lanes],
  suns: Int,
  buildings: Int,
) -> Bool {
  every lane in 0..lanes {
    tests = if marks[lane] == 0 { buildings } else { Int(marks[lane]) / 2 }
    @hours[lane] == before.hours[lane] + (if marks[lane] == 0 { 0 } else { hours[lane] })
      and @box_tests[lane] == before.box_tests[lane] + (if lane < suns { tests } else { 0 })
  }
}

spec fn Totals.has_added(
  self,
  before: Totals,
  suns: [Sun],
  spot: Point,
  buildings: [Building],
) -> Bool {
  @hours.sum() == before.hours.sum() + suns.sum(sun => hours_lost(sun, spot, buildings))
    and @box_tests.sum()
      == before.box_tests.sum() + suns.sum(sun => boxes_tried(sun, spot, buildings))
}

proof fn lanes_add_up(after: [u32], before: [u32], suns: [Sun], share: fn(Sun) -> Int) {
  require after.size == before.size, suns.size <= after.size
  require every lane in 0..after.size {
    after[lane] == before[lane] + if lane < suns.size { share(suns[lane]) } else { 0 }
  }

  claim after.sum() == before.sum() + suns.sum(share)

  if suns.size > 0 { lanes_add_up(after[1..], before[1..], suns[1..], share) }
}

proof fn adds_fan(
  after: Totals,
  before: Totals,
  marks: Blockers,
  fan: Fan,
  spot: Point,
  buildings: [Building],
) {
  require fan.has_hours(), is_spot_marked(marks, fan.suns, spot, buildings, 0)
  require every lane in 0..fan.suns.size { marks[lane] % 2 == 0 }
  require after.has_counted(before, marks, fan.hours, fan.suns.size, buildings.size)
  claim after.has_added(before, fan.suns, spot, buildings)

  lanes_add_up(after.hours, before.hours, fan.suns, sun => hours_lost(sun, spot, buildings))
  lanes_add_up(
    after.box_tests,
    before.box_tests,
    fan.suns,
    sun => boxes_tried(sun, spot, buildings),
  )
}

spec fn have_added(
  after: [Shade],
  before: [Shade],
  suns: [Sun],
  points: [Point],
  buildings: [Building],
) -> Bool {
  after.size == points.size and before.size == points.size and every at, spot in points {
    after[at].hours.units
        == before[at].hours.units + suns.sum(sun => hours_lost(sun, spot, buildings))
      and after[at].box_tests
        == before[at].box_tests + suns.sum(sun => boxes_tried(sun, spot, buildings))
  }
}

proof fn add_all(shades: [Shade], first: [Shade], suns: [Sun], points: [Point], scene: Scene) {
  require have_added(shades, first, suns, points, scene.buildings), is_permutation(suns, scene.suns)
  require every it in first { it.hours == 0 and it.box_tests == 0 }
  claim are_shades_of(shades, points, scene)

  // The fans have the suns in another order, which doesn't change a sum.
  prove every at, spot in points { shades[at].is_for(spot, scene) } by {
    permutation_sum(suns, scene.suns, sun => hours_lost(sun, spot, scene.buildings))   // Its hours.
    permutation_sum(suns, scene.suns, sun => boxes_tried(sun, spot, scene.buildings))  // Its cost.
  }
}

proof fn pieces_join(shades: [List<Shade>], tiles: [[Point]], scene: Scene) {
  require shades.size == tiles.size,
    every at in 0..tiles.size { are_shades_of(shades[at], tiles[at], scene) }
  claim are_shades_of(shades.flat_map(it => it), tiles.flat_map(it => it), scene)

  if tiles.size > 0 {
    pieces_join(shades[..tiles.size - 1], tiles[..tiles.size - 1], scene)
  }
}
