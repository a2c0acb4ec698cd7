// The costly calculation: a spot's hours of shade.
import bytes { Bytes }
import ./geometry { Point }
import ./site { Building, Hours, Site, Sun }

// All that a spot's shade depends on, besides the spot.
pub data Scene { suns: List<Sun>, buildings: List<Building> }

pub Scene is Bytes { is_saved = true }

pub fn Scene.of(site: Site) -> Scene { Scene { suns: site.suns, buildings: site.buildings } }

pub data Shade {
  hours: Hours,
  box_tests: Size,  // Its cost: the buildings up to each ray's first blocker, or all of them.
}

// A spot's shade, in thousandths of an hour.
pub spec fn true_shade(spot: Point, scene: Scene) -> Int {
  scene.suns.sum(sun => if is_hidden(sun, spot, scene.buildings) { sun.hours.units } else { 0 })
}

spec fn is_hidden(sun: Sun, spot: Point, buildings: [Building]) -> Bool {
  buildings.any(building => geometry.ray_meets(spot, sun.direction(), building.block()))
}

// The plain way, which says what tracer.stet has to answer.
pub fn trace_spot(spot: Point, scene: Scene) -> Shade {
  claim result.hours.units == true_shade(spot, scene)

  var hours: Hours = 0, box_tests: Size = 0
  for sun in scene.suns {
    toward = sun.direction()
    blocker =
      scene.buildings.find_where(building => geometry.ray_meets(spot, toward, building.block()))
    if blocker is some(at) {
      hours += sun.hours
      box_tests += at + 1
    } else {
      box_tests += scene.buildings.size
    }
  }

  Shade { hours, box_tests }
}
