import ./samples { SmallBuilding, SmallSite, SmallSpot, SmallSun }

// Walks along the ray. On these sites, it only enters or leaves a box at a whole step.
fn is_hidden_by_walking(sun: SmallSun, spot: SmallSpot, building: SmallBuilding) -> Bool {
  rise = if sun.is_high { 2 } else { 1 }
  for step in 1..32 {
    // In quarters of a meter.
    (x, y, z) = (4 * spot.x + step * sun.x, 4 * spot.y + step * sun.y, 4 * spot.z + step * rise)
    if 0 <= x - 4 * building.x <= 4 * building.width()
        and 0 <= y - 4 * building.y <= 8
        and 0 <= z - 4 * building.z <= 4 * (building.height + 1) {
      return true
    }
  }

  false
}

test "tracing agrees with walking along each ray" (small: SmallSite, spot: SmallSpot) {
  hidden = small.suns.filter(sun => small.buildings.any(it => is_hidden_by_walking(sun, spot, it)))
  shade = trace_spot(spot.spot("a").position(), Scene.of(small.site()))
  expect shade.hours.units == 1000 * hidden.sum(sun => sun.hours)
}

test "a sun behind two buildings counts once, and its ray stops at the first" {
  roof = SmallBuilding { x: 0, y: 0, z: 1, height: 0 }
  overhead = SmallSun { x: 0, y: 0, is_high: true, hours: 3 }
  scene = Scene {
    suns: [overhead.sun("noon")],
    buildings: [roof.building("a"), roof.building("b")],
  }

  under = SmallSpot { x: 0, y: 0, z: 0, soil: :loam, slope: 0 }
  beside = SmallSpot { ..under, x: 3 }

  expect trace_spot(under.spot("under").position(), scene) == Shade { hours: 3, box_tests: 1 }
  expect trace_spot(beside.spot("beside").position(), scene) == Shade { hours: 0, box_tests: 2 }
}
