import sim
import ./geometry { Component, Meters }
import ./samples { SmallSite }
import ./site { Sun }

fn expect_plain_shades(scene: Scene, points: [Point]) {
  expect Tracer.of(scene).trace(points) == points.map(point => shade.trace_spot(point, scene))
}

test "on small sites, where rays graze walls, it gives the plain answers" (small: SmallSite) {
  site = small.site()
  expect_plain_shades(Scene.of(site), site.spots.all().map(spot => spot.position()))
}

const billion_meters = 1_000_000_000_000

// Draws places on a lattice, some a millimeter off it, so that many rays touch or just miss an
// edge.
data Lattice { origin: Int, step: Int, size: Int }

fn Lattice.coordinate(self, steps: Int) -> Meters {
  Meters.units(@origin + steps * @step + sim.one_of([0, 0, 0, 1]))
}

fn Lattice.point(self) -> Point {
  Point {
    x: @coordinate(Sim.below(@size)),
    y: @coordinate(Sim.below(@size)),
    z: @coordinate(Sim.below(3)),
  }
}

fn Lattice.building(self) -> Building {
  (x, y, z) = (Sim.below(@size), Sim.below(@size), sim.one_of([0, 0, 1, 3]))
  Building {
    name: "b",
    min_x: @coordinate(x),
    min_y: @coordinate(y),
    min_z: @coordinate(z),
    max_x: @coordinate(x + 1 + Sim.below(3)),
    max_y: @coordinate(y + 1 + Sim.below(3)),
    max_z: @coordinate(z + 1 + Sim.below(5)),
  }
}

fn any_speed() -> Int {
  sim.one_of([1, 333_333, 499_999, 500_000, 999_999, 1_000_000, 1 + Sim.below(1_000_000)])
}

fn any_sun(signs: [Int]) -> Sun {
  Sun {
    name: "t",
    x: Component.units(sim.one_of(signs) * any_speed()),
    y: Component.units(sim.one_of(signs) * any_speed()),
    z: Component.units(any_speed()),
    hours: Hours.units(Sim.below(8_784_001)),
  }
}

test "so it does at any scale, with several tiles, fans and rows of buildings" (size: u8) {
  step = sim.one_of([2, 1000, 333_333, 4_194_304, 16_777_217, 40_000_000_001])
  origin = sim.one_of([-22 * step, -billion_meters, billion_meters - 48 * step])
  lattice = Lattice { origin, step, size: 2 + Int(size) % 40 }
  signs: List<Int> = if Sim.below(2) == 0 { [-1, 0, 1] } else { [sim.one_of([-1, 1])] }
  scene = Scene {
    suns: List.filled_by(Sim.below(50), _ => any_sun(signs)),
    buildings: List.filled_by(Sim.below(40), _ => lattice.building()),
  }

  var points = List.filled_by(Sim.below(150), _ => lattice.point())
  if Sim.below(2) == 0 { sort_into_tiles(edit points, point => point) }
  expect_plain_shades(scene, points)
}

fn cube(low: Meters, high: Meters) -> Building {
  Building { name: "b", min_x: low, min_y: low, min_z: low, max_x: high, max_y: high, max_z: high }
}

test "a ray that misses by a millimeter, a million kilometers away, goes on to the next building" {
  far: Meters = 999_999_999
  missed = Building { ..cube(far, far + 1), min_x: far - 1, max_x: far - each(0.001, 0) }
  scene = Scene {
    suns: [Sun { name: "t", x: 1, y: 1, z: 1, hours: 1 }],
    buildings: [missed, cube(far, far + 1)],
  }

  traced = Tracer.of(scene).trace([Point { x: -far, y: -far, z: -far }])
  expect traced == [Shade { hours: 1, box_tests: if missed.max_x == far { 1 } else { 2 } }]
}

test "the totals hold more hours than fit in a lane" {
  suns = List.filled(8000, Sun { name: "t", x: 0, y: 0, z: 1, hours: max_sun_hours })
  scene = Scene { suns, buildings: [cube(0, 2)] }
  expect Tracer.of(scene).trace([Point { x: 1, y: 1, z: 1 }])
    == [Shade { hours: Hours(8000 * 8784), box_tests: 8000 }]
}
