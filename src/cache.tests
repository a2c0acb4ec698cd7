import ./samples { SmallBuilding, SmallSpot, SmallSun }

const roof = SmallBuilding { x: 0, y: 0, z: 1, height: 0 }
const overhead = SmallSun { x: 0, y: 0, is_high: true, hours: 3 }
const under = SmallSpot { x: 0, y: 0, z: 0, soil: :loam, slope: 0 }

fn covered() -> Scene {
  Scene { suns: [overhead.sun("noon")], buildings: [roof.building("roof")] }
}

// Returns a cache for a second search, after the first has traced the spot under the roof.
fn second_cache(scene: Scene, spot: Spot) -> Cache {
  var first = Cache.restore(none, covered(), [under.spot("a")])
  expect first.shade_of(under.spot("a")).hours == 3
  Cache.restore(Saved { scene: covered(), results: first.take_unsaved().results }, scene, [spot])
}

test "a spot is traced once, however often it's needed" {
  var cache = Cache.restore(none, covered(), [under.spot("a")])
  for _ in 0..3 { expect cache.shade_of(under.spot("a")).hours == 3 }
  expect (cache.traced, cache.reused(), cache.unsaved.size) == (1, 0, 1)
}

test "a saved result is reused while nothing has changed" {
  var cache = second_cache(covered(), under.spot("a"))
  for _ in 0..3 { expect cache.shade_of(under.spot("a")).hours == 3 }
  expect (cache.traced, cache.reused(), cache.unsaved.size) == (0, 1, 0)
}

test "it's dropped after any edit to its spot" {
  spot = each(SmallSpot { ..under, x: 3 }, SmallSpot { ..under, slope: 1 }).spot("a")
  expect second_cache(covered(), spot).known.is_empty()
}

test "it's dropped after any change to the suns or the buildings" {
  scene = each(
    Scene { ..covered(), buildings: [] },
    Scene { ..covered(), buildings: [SmallBuilding { ..roof, x: 2 }.building("roof")] },
    Scene { ..covered(), suns: [SmallSun { ..overhead, x: -1 }.sun("noon")] },
    Scene { ..covered(), suns: [SmallSun { ..overhead, hours: 1 }.sun("noon")] },
  )
  expect second_cache(scene, under.spot("a")).known.is_empty()
}
