// The costly calculation: a spot's hours of shade.
import bytes { Bytes }
import ./geometry { Point }
import ./site { Building, Hours, Site, Spot, Sun }

// All that a spot's shade depends on, besides the spot.
pub data Scene { suns: List<Sun>, buildings: List<Building> }

pub Scene is Bytes { is_saved = true }

pub spec fn scene_of(site: Site) -> Scene { Scene { suns: site.suns, buildings: site.buildings } }

pub fn Scene.of(site: Site) -> Scene {
  // No sun or building is left out.
  claim result == scene_of(site)

  Scene { suns: site.suns, buildings: site.buildings }
}

pub data Shade {
  hours: Hours,
  box_tests: Size,  // Its cost: the buildings up to each ray's first blocker, or all of them.
}

pub spec fn blocks(building: Building, sun: Sun, spot: Point) -> Bool {
  opaque
  geometry.ray_meets(spot, sun.direction(), building.block())
}

// What `blocks` means in the tables' own columns, with no helper that the code uses too: some point
// that's ahead of the spot, n / d of the way along the sun's vector, is in the building.
pub proof fn blocks_by_the_columns(building: Building, sun: Sun, spot: Spot) {
  claim blocks(building, sun, spot.position())
    == any n: Int, d: Int { is_in_building_at(building, sun, spot, n, d) }
}

pub spec fn is_in_building_at(it: Building, sun: Sun, spot: Spot, n: Int, d: Int) -> Bool {
  n > 0
    and d > 0
    and it.min_x.units * d <= spot.x.units * d + sun.x.units * n <= it.max_x.units * d
    and it.min_y.units * d <= spot.y.units * d + sun.y.units * n <= it.max_y.units * d
    and it.min_z.units * d <= spot.z.units * d + sun.z.units * n <= it.max_z.units * d
}

// A spot's shade, in thousandths of an hour.
pub spec fn true_shade(spot: Point, scene: Scene) -> Int {
  scene.suns.sum(sun => hours_lost(sun, spot, scene.buildings))
}

pub spec fn hours_lost(sun: Sun, spot: Point, buildings: [Building]) -> Int {
  if buildings.any(it => blocks(it, sun, spot)) { sun.hours.units } else { 0 }
}

// The box tests that a plain scan makes for a spot.
pub spec fn true_cost(spot: Point, scene: Scene) -> Int {
  scene.suns.sum(sun => boxes_tried(sun, spot, scene.buildings))
}

pub spec fn boxes_tried(sun: Sun, spot: Point, buildings: [Building]) -> Int {
  if buildings.find_where(it => blocks(it, sun, spot)) is some(at) {
    at + 1
  } else {
    buildings.size
  }
}

pub spec fn Shade.is_for(self, spot: Point, scene: Scene) -> Bool {
  @hours.units == true_shade(spot, scene) and @box_tests == true_cost(spot, scene)
}

// The plain way, which says what tracer.stet has to answer.
pub fn trace_spot(spot: Point, scene: Scene) -> Shade {
  claim result.is_for(spot, scene)

  var hours: Hours = 0, box_tests: Size = 0
  for done, sun in scene.suns {
    invariant box_tests == scene.suns[..done].sum(it => boxes_tried(it, spot, scene.buildings))

    toward = sun.direction()
    blocker =
      scene.buildings.find_where(building => geometry.ray_meets(spot, toward, building.block()))
    prove blocker == scene.buildings.find_where(it => blocks(it, sun, spot))
    if blocker is some(at) {
      hours += sun.hours
      box_tests += at + 1
    } else {
      box_tests += scene.buildings.size
    }
  }

  Shade { hours, box_tests }
}
