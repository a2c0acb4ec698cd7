// Sorts the sun directions into fans: up to 16 that point much the same way, and are traced at
// once.
import ./site { Sun }

pub const lanes = 16
pub type Row = [F32; lanes]

// Stands for a ray that doesn't move along an axis. It takes it longer to go half a millimeter that
// way than to rise past any building.
const standing_still: F64 = 1e14

// A fan's limits are widened by this share, which is far more than rounding can lose.
const slack: F64 = 1e-4

// The signs of a direction's x and y.
pub data Heading { x: Int, y: Int }

pub data Sector { heading: Heading, fans: List<Fan> }

// The spare lanes repeat the last sun, and count for nothing.
pub data Fan {
  suns: List<Sun>,
  rise_x: Row,  // How far each ray rises as it goes a unit along x.
  rise_y: Row,
  hours: [u32; lanes],  // In thousandths.
  limits: Limits,
}

// What's true of every ray in a fan.
pub data Limits {
  least_rise_x: F32,
  most_rise_x: F32,
  least_rise_y: F32,
  most_rise_y: F32,
  least_y_per_x: F32,
  least_x_per_y: F32,
}

data Ray { sun: Size, rise_x: F64, rise_y: F64, bearing: F64, height: F64 }

pub fn sectors(suns: [Sun]) -> List<Sector> {
  var rays = Map<Heading, List<Ray>>()
  for at, sun in suns {
    heading = Heading { x: sun.x.units.sign(), y: sun.y.units.sign() }
    rays.get_or_insert(heading, []).push(ray(at, sun))
  }

  var found = List<Sector>()
  for heading, edit alike in rays {
    arrange(edit alike)
    found.push(Sector { heading, fans: alike.chunks(lanes).map(part => fan(part, suns)) })
  }

  found
}

fn ray(at: Size, sun: Sun) -> Ray {
  (x, y, z) = (F64(sun.x.units.abs()), F64(sun.y.units.abs()), F64(sun.z.units))
  Ray {
    sun: at,
    rise_x: if x == 0.0 { standing_still } else { z / x },
    rise_y: if y == 0.0 { standing_still } else { z / y },
    bearing: y.atan2(x),
    height: 0.3 * (z / (x + y + z) + 0.03).ln(),
  }
}

// Halves the rays across their wider spread, until each part is a fan. This only affects the speed.
fn arrange(edit rays: [Ray]) {
  if rays.size <= lanes { return }

  (bearings, heights) = (range(rays, it => it.bearing), range(rays, it => it.height))
  by_bearing = bearings.1 - bearings.0 > heights.1 - heights.0
  rays.sort_by(it => if by_bearing { it.bearing } else { it.height })
  half = rays.size.ceil_div(lanes) / 2 * lanes
  arrange(edit rays[..half])
  arrange(edit rays[half..])
}

fn range(rays: [Ray], measure: fn(Ray) -> F64) -> (F64, F64) {
  var least = F64.infinity(), most = -F64.infinity()
  for it in rays {
    (least, most) = (min(least, measure(it)), max(most, measure(it)))
  }

  (least, most)
}

fn fan(rays: [Ray], suns: [Sun]) -> Fan {
  var rise_x = [F32(0); lanes], rise_y = [F32(0); lanes], hours = [u32(0); lanes]
  for lane in 0..lanes {
    it = rays[min(lane, rays.size - 1)]
    (rise_x[lane], rise_y[lane]) = (F32(it.rise_x), F32(it.rise_y))
    if lane < rays.size { hours[lane] = u32(suns[it.sun].hours.units) }
  }

  (x, y) = (range(rays, it => it.rise_x), range(rays, it => it.rise_y))
  y_per_x = range(rays, it => it.rise_x / it.rise_y)
  limits = Limits {
    least_rise_x: F32(x.0 * (1.0 - slack)),
    most_rise_x: F32(x.1 * (1.0 + slack)),
    least_rise_y: F32(y.0 * (1.0 - slack)),
    most_rise_y: F32(y.1 * (1.0 + slack)),
    least_y_per_x: F32(y_per_x.0 * (1.0 - slack)),
    least_x_per_y: F32((1.0 - slack) / y_per_x.1),
  }

  Fan { suns: rays.map(it => suns[it.sun]), rise_x, rise_y, hours, limits }
}
