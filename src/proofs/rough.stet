// The error bounds behind rough.stet.
part of rough

// The prover only knows that a rounding is small, and not that an F32 holds a small whole number
// exactly. So the build tries each number that matters, and fails if one is rounded.
const exact_below = 5_300_000
const tried = Tried.of(exact_below)

type Tried { below: Size }
  claim every n in 0..@below { F64(F32(F64(n))) == F64(n) }

fn Tried.of(below: Size) -> Tried {
  for n in 0..below {
    if F64(F32(F64(n))) != F64(n) { panic("an F32 rounds a whole number") }
  }

  Tried { below }
}

proof fn is_exact_in_f32(n: Int) {
  require 0 <= n < exact_below
  claim F64(F32(F64(n))) == F64(n)

  prove tried.below == exact_below
}

proof fn far_difference_is_close(distance: F64, offset: F32) {
  require 5.3e6 <= distance <= 2.1e12, 0.0 <= F64(offset) <= 4_194_304.0
  claim (distance - F64(offset)) * 0.9999996 <= F64(F32(distance) - offset)
  claim F64(F32(distance) - offset) <= (distance - F64(offset)) * 1.0000004
}

// One axis of the exact test. The ray is between the faces from near / speed to far / speed.
spec data Axis { near: Int, far: Int, speed: Int }

spec fn axis(step: Int, from: Int, low: Int, high: Int) -> Axis {
  Axis {
    near: to_near(step, from, low, high),
    far: to_far(step, from, low, high),
    speed: if step < 0 { -step } else { step },
  }
}

spec fn Axis.begins_before(self, other: Axis) -> Bool { @near * other.speed <= other.far * @speed }

spec fn all_overlap(x: Axis, y: Axis, z: Axis) -> Bool {
  x.far > 0
    and y.far > 0
    and z.far > 0
    and x.begins_before(y)
    and x.begins_before(z)
    and y.begins_before(x)
    and y.begins_before(z)
    and z.begins_before(x)
    and z.begins_before(y)
}

// It's close to how far the ray has risen when it has gone this distance along an axis.
spec fn is_height(height: F32, distance: Int, speed: Int, up: Int) -> Bool {
  opaque
  -2_000_000_000_001 <= distance <= 2_000_000_000_001
    and 0 <= speed <= 1_000_000
    and 1 <= up <= 1_000_000
    and if distance <= 0 {
      -1e27 <= height <= 0.0
    } else {
      exact = F64(distance) * rise(speed, up)
      exact * 0.9999994 <= F64(height) <= exact * 1.0000006
    }
}

proof fn product_is_height(rounded: F32, distance: Int, speed: Int, up: Int) {
  require is_close(rounded, distance), 0 <= speed <= 1_000_000, 1 <= up <= 1_000_000
  claim is_height(rounded * F32(rise(speed, up)), distance, speed, up)
}

proof fn z_is_height(rounded: F32, distance: Int, up: Int) {
  require is_close(rounded, distance), 1 <= up <= 1_000_000
  claim is_height(rounded, distance, up, up)
  claim rounded <= 3e12
}

proof fn height_range(height: F32, distance: Int, speed: Int, up: Int) {
  require is_height(height, distance, speed, up)
  claim if distance <= 0 { -1e27 <= height <= 0.0 } else { 9e-7 <= height <= 1e27 }
  claim if distance > 0 and speed == 0 { height >= 9e13 }
}

proof fn conversion_keeps_order(a: Int, b: Int) {
  require 0 <= a <= b <= 3_000_000_000_000_000_000
  claim F64(a) <= F64(b)
}

// If the ray reaches one face no later than another, their heights are nearly in that order.
proof fn heights_keep_order(
  low: F32,
  a: Int,
  a_speed: Int,
  high: F32,
  b: Int,
  b_speed: Int,
  up: Int,
) {
  require is_height(low, a, a_speed, up), is_height(high, b, b_speed, up)
  require a > 0, b > 0, a_speed > 0, b_speed > 0, a * b_speed <= b * a_speed
  claim F64(low) <= F64(high) * 1.0000013

  conversion_keeps_order(a * b_speed, b * a_speed)
  height_range(low, a, a_speed, up)
  height_range(high, b, b_speed, up)
}

// One of the comparisons that the rough test makes, of where it enters `a` and leaves `b`.
proof fn compares_safely(enters: F32, a: Axis, leaves: F32, b: Axis, up: Int) {
  require is_height(enters, a.near, a.speed, up), is_height(leaves, b.far, b.speed, up), b.far > 0
  claim if a.begins_before(b) and (a.near <= 0 or a.speed > 0) and (b.speed > 0 or enters <= 1e13) {
    enters <= leaves * a_little_more
  }

  claim if enters <= leaves * a_little_less and (a.speed > 0 or enters <= 1e13) {
    a.begins_before(b)
  }

  height_range(enters, a.near, a.speed, up)
  if a.near > 0 and a.speed > 0 and b.speed > 0 {
    if a.begins_before(b) {
      heights_keep_order(enters, a.near, a.speed, leaves, b.far, b.speed, up)
    } else {
      heights_keep_order(leaves, b.far, b.speed, enters, a.near, a.speed, up)
    }
  }
}

spec fn Axis.has_heights(self, enters: F32, leaves: F32, up: Int) -> Bool {
  @near < @far and is_height(enters, @near, @speed, up) and is_height(leaves, @far, @speed, up)
}

spec fn Gap.has_axes(self, x: Axis, y: Axis, z: Axis) -> Bool {
  is_close(@near_x, x.near)
    and is_close(@far_x, x.far)
    and x.near < x.far
    and is_close(@near_y, y.near)
    and is_close(@far_y, y.far)
    and y.near < y.far
    and (if z.near <= 0 { @near_z == least_rise } else { is_close(@near_z, z.near) })
    and is_close(@far_z, z.far)
    and z.near < z.far
    and 0 <= x.speed <= 1_000_000
    and 0 <= y.speed <= 1_000_000
    and 1 <= z.speed <= 1_000_000
}

proof fn agrees_with_overlap(gap: Gap, x: Axis, y: Axis, z: Axis) {
  spec rise_x = F32(rise(x.speed, z.speed))
  spec rise_y = F32(rise(y.speed, z.speed))

  require gap.has_axes(x, y, z)

  claim if all_overlap(x, y, z) { gap.may_block(rise_x, rise_y) }
  claim if gap.surely_blocks(rise_x, rise_y) { all_overlap(x, y, z) }

  up = z.speed
  product_is_height(gap.near_x, x.near, x.speed, up)  // Where the ray enters, and then leaves.
  product_is_height(gap.far_x, x.far, x.speed, up)
  product_is_height(gap.near_y, y.near, y.speed, up)
  product_is_height(gap.far_y, y.far, y.speed, up)  // All six faces get a height.
  z_is_height(gap.far_z, z.far, up)
  if z.near > 0 { z_is_height(gap.near_z, z.near, up) }
  heights = gap.heights(rise_x, rise_y)
  (enters, leaves) = (gap.enters(rise_x, rise_y), gap.leaves(rise_x, rise_y))
  if all_overlap(x, y, z) { overlap_is_seen(heights, enters, leaves, x, y, z) }
  if enters <= leaves * a_little_less { seen_overlap_is_real(heights, enters, leaves, x, y, z) }
}

// From here on, a Gap holds the ray's heights at its six faces, and not the distances to them.
spec fn Gap.heights(self, rise_x: F32, rise_y: F32) -> Gap {
  Gap {
    near_x: @near_x * rise_x,
    far_x: @far_x * rise_x,
    near_y: @near_y * rise_y,
    far_y: @far_y * rise_y,
    near_z: @near_z,
    far_z: @far_z,
  }
}

spec fn Gap.are_heights_of(self, x: Axis, y: Axis, z: Axis) -> Bool {
  x.has_heights(@near_x, @far_x, z.speed)
    and y.has_heights(@near_y, @far_y, z.speed)
    and (if z.near <= 0 {
      @near_z == least_rise
    } else {
      is_height(@near_z, z.near, z.speed, z.speed)
    })
    and is_height(@far_z, z.far, z.speed, z.speed)
    and z.near < z.far
    and @near_z <= 3e12
    and @far_z <= 3e12
    and x.speed >= 0
    and y.speed >= 0
    and z.speed > 0
}

// They're the greatest of the near heights, and the least of the far ones.
spec fn Gap.has_ends(self, enters: F32, leaves: F32) -> Bool {
  @near_x <= enters
    and @near_y <= enters
    and @near_z <= enters
    and (identical(enters, @near_x) or identical(enters, @near_y) or identical(enters, @near_z))
    and leaves <= @far_x
    and leaves <= @far_y
    and leaves <= @far_z
    and (identical(leaves, @far_x) or identical(leaves, @far_y) or identical(leaves, @far_z))
}

proof fn heights_are_in_range(heights: Gap, x: Axis, y: Axis, z: Axis) {
  require heights.are_heights_of(x, y, z)
  claim -1e27 <= heights.near_x <= 1e27 and -1e27 <= heights.far_x <= 1e27
  claim -1e27 <= heights.near_y <= 1e27 and -1e27 <= heights.far_y <= 1e27
  claim least_rise <= heights.near_z and -1e27 <= heights.far_z
  claim if x.far > 0 { heights.far_x >= 9e-7 } else { heights.far_x <= 0.0 }
  claim if y.far > 0 { heights.far_y >= 9e-7 } else { heights.far_y <= 0.0 }
  claim if z.far > 0 { heights.far_z >= 9e-7 } else { heights.far_z <= 0.0 }

  height_range(heights.far_x, x.far, x.speed, z.speed)
  height_range(heights.near_y, y.near, y.speed, z.speed)
  height_range(heights.far_y, y.far, y.speed, z.speed)
  height_range(heights.far_z, z.far, z.speed, z.speed)
}

// The ray enters `a` before it leaves any axis, give or take the margin.
proof fn enters_in_time(enters: F32, a: Axis, heights: Gap, x: Axis, y: Axis, z: Axis) {
  require heights.are_heights_of(x, y, z), is_height(enters, a.near, a.speed, z.speed)
  require x.far > 0, y.far > 0, z.far > 0, a.speed >= 0
  require a.begins_before(x), a.begins_before(y), a.begins_before(z)
  claim enters <= heights.far_x * a_little_more
  claim enters <= heights.far_y * a_little_more
  claim enters <= heights.far_z * a_little_more

  heights_are_in_range(heights, x, y, z)
  compares_safely(enters, a, heights.far_z, z, z.speed)
  compares_safely(enters, a, heights.far_x, x, z.speed)
  compares_safely(enters, a, heights.far_y, y, z.speed)
}

proof fn overlap_is_seen(heights: Gap, enters: F32, leaves: F32, x: Axis, y: Axis, z: Axis) {
  require heights.are_heights_of(x, y, z), heights.has_ends(enters, leaves), all_overlap(x, y, z)
  claim enters <= leaves * a_little_more

  heights_are_in_range(heights, x, y, z)
  if identical(enters, heights.near_x) {
    enters_in_time(enters, x, heights, x, y, z)
  } else if identical(enters, heights.near_y) {
    enters_in_time(enters, y, heights, x, y, z)
  } else if z.near > 0 {
    enters_in_time(enters, z, heights, x, y, z)
  }
}

proof fn really_begins_before(
  enters: F32,
  a: Axis,
  leaves: F32,
  heights: Gap,
  x: Axis,
  y: Axis,
  z: Axis,
) {
  require heights.are_heights_of(x, y, z), is_height(enters, a.near, a.speed, z.speed)
  require x.far > 0, y.far > 0, z.far > 0, enters <= leaves * a_little_less
  require 0.0 <= leaves, leaves <= heights.far_x, leaves <= heights.far_y, leaves <= heights.far_z
  claim a.begins_before(x) and a.begins_before(y) and a.begins_before(z)

  heights_are_in_range(heights, x, y, z)
  prove enters <= 1e13
  prove leaves * a_little_less <= heights.far_x * a_little_less
  prove leaves * a_little_less <= heights.far_y * a_little_less
  prove leaves * a_little_less <= heights.far_z * a_little_less
  compares_safely(enters, a, heights.far_x, x, z.speed)
  compares_safely(enters, a, heights.far_y, y, z.speed)
  compares_safely(enters, a, heights.far_z, z, z.speed)
}

proof fn seen_overlap_is_real(heights: Gap, enters: F32, leaves: F32, x: Axis, y: Axis, z: Axis) {
  require heights.are_heights_of(x, y, z), heights.has_ends(enters, leaves)
  require enters <= leaves * a_little_less
  claim all_overlap(x, y, z)

  heights_are_in_range(heights, x, y, z)
  prove -1e27 <= leaves <= 3e12 and enters >= least_rise
  really_begins_before(heights.near_x, x, leaves, heights, x, y, z)
  really_begins_before(heights.near_y, y, leaves, heights, x, y, z)
  if z.near > 0 {
    really_begins_before(heights.near_z, z, leaves, heights, x, y, z)
  }
}

// The rest is for the four comparisons that rule a box out.
proof fn is_ahead(far: F32, rise: F32) {
  require -3e12 <= far <= 3e12, 8e-7 <= rise <= 3e14, far * rise >= 1e-8
  claim far >= 1e-23
}

proof fn enters_before_top(near: F32, nearer: F32, rise: F32, least: F32, leaves: F32) {
  require -4e12 <= nearer <= near, near <= 3e12, 8e-7 <= rise <= 3e14, 1e-8 <= leaves <= 3e12
  require 1e-7 <= F64(least) <= F64(rise) * 0.99995, F64(near * rise) <= F64(leaves) * 1.000003
  claim nearer * least <= leaves
}

proof fn leaves_above_base(far: F32, farther: F32, rise: F32, most: F32, enters: F32) {
  require 1e-23 <= far <= farther, farther <= 4e12, 8e-7 <= rise <= 3e14, 0.0 <= enters <= 1e28
  require F64(rise) * 1.00005 <= F64(most) <= 1e15, F64(enters) <= F64(far * rise) * 1.000003
  claim enters <= farther * most
}

proof fn passes_corner(near: F32, nearer: F32, rise: F32, far: F32, far_rise: F32, ratio: F32) {
  require -4e12 <= nearer <= near, near <= 3e12, 1e-23 <= far <= 3e12
  require 8e-7 <= rise <= 3e14, 8e-7 <= far_rise <= 3e14
  require 1e-21 <= F64(ratio) <= F64(rise) / F64(far_rise) * 0.99995
  require F64(near * rise) <= F64(far * far_rise) * 1.000003
  claim nearer * ratio <= far

  if near > 0.0 {
    (a, b, r, s) = (F64(near), F64(far), F64(rise), F64(far_rise))
    prove a * (r / s * 0.99995) <= b * 0.99996
  }
}
