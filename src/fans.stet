// Sorts the sun directions into fans: up to 16 that point much the same way, and are traced at
// once.
import ./site { Sun }

pub const lanes = 16
pub type Lanes = [F32; lanes]  // A number for each of 16 rays, or of 16 boxes.

// Stands for a ray that doesn't move along an axis. It takes it longer to go a millimeter that way
// than to rise past any building.
const standing_still: F64 = 1e14

// A fan's limits are widened by this share, which is far more than rounding can lose.
const slack: F64 = 1e-4

// The signs of a direction's x and y.
pub data Heading { x: Int, y: Int }

pub fn Heading.of(sun: Sun) -> Heading { Heading { x: sun.x.units.sign(), y: sun.y.units.sign() } }

pub data Sector { heading: Heading, fans: List<Fan> }

// The spare lanes repeat the last sun, and count for nothing.
pub data Fan {
  suns: List<Sun>,
  rise_x: Lanes,  // How far each ray rises as it goes a unit along x.
  rise_y: Lanes,
  hours: [u32; lanes],  // In thousandths.
  limits: Limits,
}

pub spec fn Fan.is_sound(self, heading: Heading) -> Bool {
  opaque
  @has_hours()
    and every lane in 0..@suns.size { @has_ray(lane) and Heading.of(@suns[lane]) == heading }
}

pub spec fn Fan.has_hours(self) -> Bool {
  @suns.size <= lanes and every lane in 0..lanes {
    @hours[lane] == if lane < @suns.size { @suns[lane].hours.units } else { 0 }
  }
}

pub spec fn Fan.has_ray(self, lane: Int) -> Bool {
  require 0 <= lane < @suns.size, lane < lanes

  sun = @suns[lane]
  identical(@rise_x[lane], F32(rise(sun.x.units.abs(), sun.z.units)))
    and identical(@rise_y[lane], F32(rise(sun.y.units.abs(), sun.z.units)))
    and @limits.cover(@rise_x[lane], @rise_y[lane])
}

// What's true of every ray in a fan.
pub data Limits {
  least_rise_x: F32,
  most_rise_x: F32,
  least_rise_y: F32,
  most_rise_y: F32,
  least_y_per_x: F32,
  least_x_per_y: F32,
}

// The ray is within the limits, with half of the slack to spare.
pub spec fn Limits.cover(self, rise_x: F32, rise_y: F32) -> Bool {
  (x, y) = (F64(rise_x), F64(rise_y))
  9e-7 <= x <= 2e14
    and 9e-7 <= y <= 2e14
    and 1e-7 <= F64(@least_rise_x) <= x * 0.99995
    and 1e-7 <= F64(@least_rise_y) <= y * 0.99995
    and x * 1.00005 <= F64(@most_rise_x) <= 1e15
    and y * 1.00005 <= F64(@most_rise_y) <= 1e15
    and 1e-21 <= F64(@least_y_per_x) <= x / y * 0.99995
    and 1e-21 <= F64(@least_x_per_y) <= y / x * 0.99995
}

fn Limits.of(sun: Sun) -> Limits {
  claim result.cover(
    F32(rise(sun.x.units.abs(), sun.z.units)),
    F32(rise(sun.y.units.abs(), sun.z.units)),
  )

  (x, y) = (rise(sun.x.units.abs(), sun.z.units), rise(sun.y.units.abs(), sun.z.units))
  Limits {
    least_rise_x: F32(x * (1.0 - slack)),
    most_rise_x: F32(x * (1.0 + slack)),
    least_rise_y: F32(y * (1.0 - slack)),
    most_rise_y: F32(y * (1.0 + slack)),
    least_y_per_x: F32(x / y * (1.0 - slack)),
    least_x_per_y: F32(y / x * (1.0 - slack)),
  }
}

fn Limits.union(self, other: Limits) -> Limits {
  Limits {
    least_rise_x: min(@least_rise_x, other.least_rise_x),
    most_rise_x: max(@most_rise_x, other.most_rise_x),
    least_rise_y: min(@least_rise_y, other.least_rise_y),
    most_rise_y: max(@most_rise_y, other.most_rise_y),
    least_y_per_x: min(@least_y_per_x, other.least_y_per_x),
    least_x_per_y: min(@least_x_per_y, other.least_x_per_y),
  }
}

// How far a ray rises as it goes a unit along an axis, from the two parts of its vector.
pub fn rise(speed: Int, up: Int) -> F64 {
  claim if 0 <= speed <= 1_000_000 and 1 <= up <= 1_000_000 { 9.9e-7 <= result <= 1e14 }

  if speed == 0 { standing_still } else { F64(up) / F64(speed) }
}

data Ray { sun: Sun, bearing: F64, height: F64 }

pub spec fn suns_of(fans: [Fan]) -> [Sun] { fans.flat_map(it => it.suns) }

// Each sun is in just one fan, whose numbers are right for it.
pub spec fn are_sectors_of(sectors: [Sector], suns: [Sun]) -> Bool {
  is_permutation(sectors.flat_map(it => suns_of(it.fans)), suns) and every sector in sectors {
    every fan in sector.fans { fan.is_sound(sector.heading) }
  }
}

pub fn sectors(suns: [Sun]) -> List<Sector> {
  claim are_sectors_of(result, suns)

  var sorted = copy suns
  sorted.sort_by_int(sun => 3 * Heading.of(sun).x + Heading.of(sun).y)
  var found = List<Sector>()
  runs = sorted.chunks_by(sun => Heading.of(sun))
  for done, alike in runs {
    invariant is_permutation(
      found.flat_map(it => suns_of(it.fans)),
      runs[..done].flat_map(it => it),
    )
    invariant every sector in found {
      every fan in sector.fans { fan.is_sound(sector.heading) }
    }

    found.push(sector(Heading.of(alike[0]), alike))
  }

  found
}

fn sector(heading: Heading, suns: [Sun]) -> Sector {
  proved require every sun in suns { Heading.of(sun) == heading }
  claim is_permutation(suns_of(result.fans), suns)
  claim every fan in result.fans { fan.is_sound(result.heading) }

  var rays = suns.map(sun => ray(sun))
  spec before = rays
  prove identical(before.map(it => it.sun), suns)
  arrange(edit rays)
  arranged = rays.map(it => it.sun)

  var fans = List<Fan>(), done: Size = 0
  while done < arranged.size {
    invariant done <= arranged.size and identical(suns_of(fans), arranged[..done])

    part = arranged[done..].first_items(lanes)
    fans.push(fan(part))
    done += part.size
  }

  Sector { heading, fans }
}

fn ray(sun: Sun) -> Ray {
  claim identical(result.sun, sun)

  (x, y, z) = (F64(sun.x.units.abs()), F64(sun.y.units.abs()), F64(sun.z.units))
  Ray { sun, bearing: y.atan2(x), height: 0.3 * (z / (x + y + z) + 0.03).ln() }
}

// Halves the rays across their wider spread, until each part is a fan. This only affects the speed.
fn arrange(edit rays: [Ray]) {
  claim is_permutation(rays, old rays)

  if rays.size <= lanes { return }

  by_bearing = spread(rays, it => it.bearing) > spread(rays, it => it.height)
  rays.sort_by(it => if by_bearing { it.bearing } else { it.height })
  half = rays.size.ceil_div(lanes) / 2 * lanes
  arrange(edit rays[..half])
  arrange(edit rays[half..])
}

fn spread(rays: [Ray], measure: fn(Ray) -> F64) -> F64 {
  var least = F64.infinity(), most = -F64.infinity()
  for it in rays {
    (least, most) = (min(least, measure(it)), max(most, measure(it)))
  }

  most - least
}

fn fan(suns: [Sun]) -> Fan {
  require 1 <= suns.size <= lanes
  claim identical(result.suns, suns)
  claim every heading: Heading {
    if suns.all(sun => Heading.of(sun) == heading) { result.is_sound(heading) }
  }

  var rise_x = [F32(0); lanes], rise_y = [F32(0); lanes], hours = [u32(0); lanes]
  for lane in 0..lanes {
    sun = suns[min(lane, suns.size - 1)]
    rise_x[lane] = F32(rise(sun.x.units.abs(), sun.z.units))
    rise_y[lane] = F32(rise(sun.y.units.abs(), sun.z.units))
    hours[lane] = if lane < suns.size { u32(sun.hours.units) } else { 0 }
  }

  var limits = Limits.of(suns[0])
  for done, sun in suns {
    invariant every lane in 0..max(done, 1) { limits.cover(rise_x[lane], rise_y[lane]) }

    limits = limits.union(Limits.of(sun))
  }

  Fan { suns, rise_x, rise_y, hours, limits }
}
