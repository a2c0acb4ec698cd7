import ./samples { SmallBuilding, SmallSpot, SmallSun }
import ./site { Hours }

const roof = SmallBuilding { x: 0, y: 0, z: 1, height: 0 }
const overhead = SmallSun { x: 0, y: 0, is_high: true, hours: 3 }
const under = SmallSpot { x: 0, y: 0, z: 0, soil: :loam, slope: 0 }

fn covered() -> Scene {
  Scene { suns: [overhead.sun("noon")], buildings: [roof.building("roof")] }
}

fn table_of(spot: SmallSpot) -> SpotTable { SpotTable.of([spot.spot("a")]) }

fn hours_of_first(edit cache: Cache) -> Hours {
  cache.learn([0], _ => panic("one result isn't a batch"))
  cache.shade_of(0).hours
}

// Returns a cache for a second search, after the first has traced the spot under the roof.
fn second_cache(scene: Scene, spots: SpotTable) -> Cache {
  first_spots = table_of(under)
  var first = Cache.restore(none, covered(), first_spots)
  expect hours_of_first(edit first) == 3
  saved = Saved { scene: covered(), spots: first_spots, shades: first.known, others: [] }
  Cache.restore(saved, scene, spots)
}

test "a spot is traced once, however often it's needed" {
  spots = table_of(under)
  var cache = Cache.restore(none, covered(), spots)
  for _ in 0..3 { expect hours_of_first(edit cache) == 3 }
  expect (cache.traced, cache.reused, cache.unsaved.size) == (1, 0, 1)
}

test "a spot that's wanted twice at once is traced once, and one that isn't wanted is left alone" {
  spots = SpotTable.of([under.spot("a"), under.spot("b")])
  var cache = Cache.restore(none, covered(), spots)
  cache.learn([1, 1], _ => {})
  expect cache.uses == [:not_needed, :traced]
  expect (cache.traced, cache.reused, cache.not_needed(), cache.unsaved.size) == (1, 0, 1, 1)
}

test "a saved result is reused while nothing has changed" {
  spots = table_of(under)
  var cache = second_cache(covered(), spots)
  for _ in 0..3 { expect hours_of_first(edit cache) == 3 }
  expect (cache.traced, cache.reused, cache.unsaved.size) == (0, 1, 0)
}

test "it follows its spot when others are added before it" {
  spots = SpotTable.of([under.spot("A"), under.spot("a")])
  expect second_cache(covered(), spots).known == [none, Shade { hours: 3, box_tests: 1 }]
}

test "it's found among the others, even if the file's table has its spot" {
  (spots, shade) = (table_of(under), Shade { hours: 3, box_tests: 1 })
  gone = Result { spot: under.spot("gone"), shade }
  others = [gone, Result { spot: under.spot("a"), shade }].list()
  cache = Cache.restore(Saved { scene: covered(), spots, shades: [none], others }, covered(), spots)
  expect cache.known == [shade] and cache.others == [gone]
}

test "it's dropped after any edit to its spot" {
  spots = table_of(each(SmallSpot { ..under, x: 3 }, SmallSpot { ..under, slope: 1 }))
  expect second_cache(covered(), spots).known == [none]
}

test "it's dropped after any change to the suns or the buildings" {
  scene = each(
    Scene { ..covered(), buildings: [] },
    Scene { ..covered(), buildings: [SmallBuilding { ..roof, x: 2 }.building("roof")] },
    Scene { ..covered(), suns: [SmallSun { ..overhead, x: -1 }.sun("noon")] },
    Scene { ..covered(), suns: [SmallSun { ..overhead, hours: 1 }.sun("noon")] },
  )
  expect second_cache(scene, table_of(under)).known == [none]
}

data DiskFull {}

test "after a save fails, no more is saved, and the failure is passed on" {
  spots = SpotTable.of(List.filled_by(3 * batch_size, at => under.spot("s{at}")))
  failing = each(1..=3)
  var cache = Cache.restore(none, covered(), spots), saves = 0
  expect cache.learn(spots.ids(), _ => {
    saves += 1
    if saves == failing { fail DiskFull {} }
  }) fails DiskFull {}

  expect saves == failing
}
