// Nothing can be planted inside a building.
import ./geometry { Block, Point }
import ./shade { Scene, true_shade }
import ./site { Building, Spot }
import ./spots { SpotId, SpotTable }
import ./tracer { tile_size }

// A spot on a wall, on a roof or beneath a raised box isn't inside. One on the floor is.
pub spec fn is_inside(spot: Spot, buildings: [Building]) -> Bool {
  any it in buildings {
    it.min_x < spot.x < it.max_x and it.min_y < spot.y < it.max_y and it.min_z <= spot.z < it.max_z
  }
}

// Every ray from inside a building is blocked.
pub proof fn inside_is_dark(scene: Scene) {
  claim every spot: Spot {
    if is_inside(spot, scene.buildings) {
      true_shade(spot.position(), scene) == scene.suns.sum(sun => sun.hours.units)
    }
  }
}

// Returns a flag for each spot of the table, which is set if it's one of these and is inside.
pub fn flags(take ids: List<SpotId>, spots: SpotTable, buildings: [Building]) -> List<Bool> {
  claim result.size == spots.size
  claim every at: SpotId {
    if at < spots.size {
      result[at] == ((old ids).has(at) and is_inside(spots.entry(at), buildings))
    }
  }

  var found = List.filled(spots.size, false)
  if ids.is_empty() { return found }

  tracer.sort_into_tiles(edit ids, at => spots.position(at))
  flag(ids, spots, buildings.map(it => it.block()), edit found)
  found
}

// Halves the spots until they're one tile, and each time drops the boxes that are nowhere near.
fn flag(ids: [SpotId], spots: SpotTable, boxes: [Block], edit found: [Bool]) {
  require not ids.is_empty(), found.size == spots.size
  claim every at: SpotId {
    if at < spots.size {
      found[at]
        == ((old found)[at] or (ids.has(at) and any_holds(boxes, spots.entry(at).position())))
    }
  }

  (low, high) = bounds(ids, spots)
  near = boxes.filter(it => reaches(it, low, high))
  if ids.size > tile_size {
    half = (ids.size / 2).round_up(tile_size)
    flag(ids[..half], spots, near, edit found)
    flag(ids[half..], spots, near, edit found)
  } else {
    for at in ids {
      if any_holds(near, spots.position(at)) { found[at] = true }
    }
  }
}

fn any_holds(boxes: [Block], point: Point) -> Bool { boxes.any(it => reaches(it, point, point)) }

// It's true if the block's inside has any point that's from `low` to `high` on every axis.
fn reaches(block: Block, low: Point, high: Point) -> Bool {
  (block.low.x < high.x and low.x < block.high.x)
    and (block.low.y < high.y and low.y < block.high.y)
    and (block.low.z <= high.z and low.z < block.high.z)
}

// Returns the lowest and the highest corner of a box around these spots.
fn bounds(ids: [SpotId], spots: SpotTable) -> (Point, Point) {
  claim every at in ids { is_between(spots.entry(at), result.0, result.1) }

  var low = spots.position(ids[0]), high = low
  for at in ids {
    Point { x, y, z } = spots.position(at)
    low = Point { x: min(low.x, x), y: min(low.y, y), z: min(low.z, z) }
    high = Point { x: max(high.x, x), y: max(high.y, y), z: max(high.z, z) }
  }

  (low, high)
}

spec fn is_between(spot: Spot, low: Point, high: Point) -> Bool {
  low.x <= spot.x <= high.x and low.y <= spot.y <= high.y and low.z <= spot.z <= high.z
}
