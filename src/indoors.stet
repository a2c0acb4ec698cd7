// Nothing can be planted inside a building.
import ./site { Building, Spot }

// A spot on a wall, on a roof or beneath a raised box isn't inside. One on the floor is.
pub spec fn is_inside(spot: Spot, buildings: [Building]) -> Bool {
  any it in buildings {
    it.min_x < spot.x < it.max_x and it.min_y < spot.y < it.max_y and it.min_z <= spot.z < it.max_z
  }
}
