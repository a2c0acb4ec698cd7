// The rough test of a ray against a box, in floating point. It compares the heights at which the
// ray enters and leaves the box, and answers yes, no, or that it's too close to call.
part proofs/rough

import ./fans { Heading, Limits, rise }
import ./geometry { Block, Point }
import ./shade { blocks }
import ./site { Building, Sun }

// In millimeters. A spot is at most this far from the corner that its distances are measured from.
pub const max_offset = 1 << 22

// Each height is off by at most 6 parts in ten million. Two are only trusted to be in order if they
// differ by 19 parts.
const a_little_more: F32 = 1.0 + 1.0 / 524_288.0
const a_little_less: F32 = 1.0 - 1.0 / 524_288.0

// A ray's start doesn't count. It has risen more than this when it leaves a box that's ahead of it.
const least_rise: F32 = 1e-7

// How far a ray has to go along each axis to enter and to leave a box. `near_z` has been through
// `past_start`.
pub data Gap { near_x: F32, far_x: F32, near_y: F32, far_y: F32, near_z: F32, far_z: F32 }

pub inline fn past_start(near_z: F32) -> F32 { larger(near_z, least_rise) }

pub inline fn Gap.may_block(self, rise_x: F32, rise_y: F32) -> Bool {
  @enters(rise_x, rise_y) <= @leaves(rise_x, rise_y) * a_little_more
}

pub inline fn Gap.surely_blocks(self, rise_x: F32, rise_y: F32) -> Bool {
  @enters(rise_x, rise_y) <= @leaves(rise_x, rise_y) * a_little_less
}

inline fn Gap.enters(self, rise_x: F32, rise_y: F32) -> F32 {
  larger(larger(@near_x * rise_x, @near_y * rise_y), @near_z)
}

inline fn Gap.leaves(self, rise_x: F32, rise_y: F32) -> F32 {
  smaller(smaller(@far_x * rise_x, @far_y * rise_y), @far_z)
}

// Returns false only if no ray within the limits meets the box.
pub inline fn Gap.may_block_any(self, limits: Limits) -> Bool {
  enters = larger(larger(@near_x * limits.least_rise_x, @near_y * limits.least_rise_y), least_rise)
  (enters <= @far_z)
    & (@near_z <= smaller(@far_x * limits.most_rise_x, @far_y * limits.most_rise_y))
    & (@near_x * limits.least_y_per_x <= @far_y)
    & (@near_y * limits.least_x_per_y <= @far_x)
}

// These are one instruction each, as they needn't handle NaN.
inline fn larger(a: F32, b: F32) -> F32 {
  if a > b { a } else { b }
}

inline fn smaller(a: F32, b: F32) -> F32 {
  if a < b { a } else { b }
}

// The exact distances to a box's two faces on one axis, for a ray that goes this way along it.
pub spec fn to_near(sign: Int, from: Int, low: Int, high: Int) -> Int {
  if sign < 0 { from - high } else { low - from }
}

// A ray that runs along the far face is in the box, so the box is widened to take it in.
pub spec fn to_far(sign: Int, from: Int, low: Int, high: Int) -> Int {
  if sign < 0 { from - low } else if sign == 0 { high + 1 - from } else { high - from }
}

// A distance that's ahead is off by at most 4 parts in ten million. One that isn't keeps its sign.
pub spec fn is_close(rounded: F32, exact: Int) -> Bool {
  opaque
  -2_000_000_000_001 <= exact <= 2_000_000_000_001
    and if exact <= 0 {
      -3e12 <= rounded <= 0.0
    } else {
      F64(exact) * 0.9999996 <= F64(rounded) <= F64(exact) * 1.0000004
    }
}

pub spec fn Gap.is_between(self, spot: Point, block: Block, heading: Heading) -> Bool {
  (low, high) = (block.low, block.high)
  near_z = low.z.units - spot.z.units
  is_close(@near_x, to_near(heading.x, spot.x.units, low.x.units, high.x.units))
    and is_close(@far_x, to_far(heading.x, spot.x.units, low.x.units, high.x.units))
    and is_close(@near_y, to_near(heading.y, spot.y.units, low.y.units, high.y.units))
    and is_close(@far_y, to_far(heading.y, spot.y.units, low.y.units, high.y.units))
    and (if near_z <= 0 { @near_z == least_rise } else { is_close(@near_z, near_z) })
    and is_close(@far_z, high.z.units - spot.z.units)
}

// Taking a spot's offset from a wall's distance loses little, even where they nearly cancel.
pub proof fn difference_is_close(distance: Int, offset: Int) {
  require 0 <= offset <= max_offset
  require -2_000_000_000_001 <= distance - offset, distance <= 2_000_000_000_001
  claim is_close(F32(F64(distance)) - F32(F64(offset)), distance - offset)

  unfold is_close(F32(F64(distance)) - F32(F64(offset)), distance - offset)
  is_exact_in_f32(offset)
  prove F64(distance) - F64(offset) == F64(distance - offset)
  if distance < 0 {
    prove -2.1e12 <= F32(F64(distance)) <= 0.0
  } else if distance < exact_below {
    is_exact_in_f32(distance)
  } else {
    far_difference_is_close(F64(distance), F32(F64(offset)))
  }
}

// Rounding never makes the rough test wrong, for any spot, building and sun.
pub proof fn is_never_wrong(gap: Gap, building: Building, sun: Sun, spot: Point) {
  spec rise_x = F32(rise(sun.x.units.abs(), sun.z.units))
  spec rise_y = F32(rise(sun.y.units.abs(), sun.z.units))

  require gap.is_between(spot, building.block(), Heading.of(sun))

  claim if blocks(building, sun, spot) { gap.may_block(rise_x, rise_y) }
  claim if gap.surely_blocks(rise_x, rise_y) { blocks(building, sun, spot) }

  x = axis(sun.x.units, spot.x.units, building.min_x.units, building.max_x.units)
  y = axis(sun.y.units, spot.y.units, building.min_y.units, building.max_y.units)
  z = axis(sun.z.units, spot.z.units, building.min_z.units, building.max_z.units)
  prove blocks(building, sun, spot) == all_overlap(x, y, z)

  agrees_with_overlap(gap, x, y, z)
}

// It begins no later than the other on each axis, and ends no earlier.
pub spec fn Gap.encloses(self, other: Gap) -> Bool {
  -4e12 <= @near_x <= other.near_x
    and -4e12 <= @near_y <= other.near_y
    and @near_z <= other.near_z
    and other.far_x <= @far_x <= 4e12
    and other.far_y <= @far_y <= 4e12
    and other.far_z <= @far_z
}

pub spec fn Gap.is_in_range(self) -> Bool {
  -3e12 <= @near_x <= 3e12
    and -3e12 <= @near_y <= 3e12
    and least_rise <= @near_z <= 3e12
    and -3e12 <= @far_x <= 3e12
    and -3e12 <= @far_y <= 3e12
    and (-3e12 <= @far_z <= 0.0 or 0.5 <= @far_z <= 3e12)
}

// A box that's ruled out for a fan, or for a whole tile, couldn't have blocked any of its rays.
pub proof fn is_ruled_out_safely(gap: Gap, wider: Gap, limits: Limits, rise_x: F32, rise_y: F32) {
  require gap.is_in_range(), wider.encloses(gap), limits.cover(rise_x, rise_y)
  require gap.may_block(rise_x, rise_y)
  claim wider.may_block_any(limits)

  prove 8e-7 <= rise_x <= 3e14 and 8e-7 <= rise_y <= 3e14

  heights = gap.heights(rise_x, rise_y)
  prove -1e27 <= heights.near_x <= 1e27 and -1e27 <= heights.far_x <= 1e27
  prove -1e27 <= heights.near_y <= 1e27 and -1e27 <= heights.far_y <= 1e27
  (enters, leaves) = (gap.enters(rise_x, rise_y), gap.leaves(rise_x, rise_y))
  prove heights.has_ends(enters, leaves)
  prove 1e-8 <= leaves <= 3e12
  prove F64(enters) <= F64(leaves) * 1.000003
  is_ahead(gap.far_x, rise_x)
  is_ahead(gap.far_y, rise_y)
  enters_before_top(gap.near_x, wider.near_x, rise_x, limits.least_rise_x, leaves)
  enters_before_top(gap.near_y, wider.near_y, rise_y, limits.least_rise_y, leaves)
  leaves_above_base(gap.far_x, wider.far_x, rise_x, limits.most_rise_x, enters)
  leaves_above_base(gap.far_y, wider.far_y, rise_y, limits.most_rise_y, enters)
  passes_corner(gap.near_x, wider.near_x, rise_x, gap.far_y, rise_y, limits.least_y_per_x)
  passes_corner(gap.near_y, wider.near_y, rise_y, gap.far_x, rise_x, limits.least_x_per_y)
  prove least_rise <= gap.far_z
}
