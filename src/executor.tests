import ./samples { SmallBuilding, SmallPlant, SmallQuery, SmallSite, SmallSpot, SmallSun }
import ./site { Site }

const orders: List<List<Filter>> = [
  [:soil, :slope, :shade],
  [:soil, :shade, :slope],
  [:slope, :soil, :shade],
  [:slope, :shade, :soil],
  [:shade, :soil, :slope],
  [:shade, :slope, :soil],
]

fn empty_cache(site: Site) -> Cache { Cache.restore(none, Scene.of(site), site.spots) }

fn plants_for(found: Match, site: Site, index: PlantIndex) -> List<Text> {
  candidates = index.by_soil[site.spots.soil_number(found.spot)]
  var names = List<Text>()
  for at, plant in candidates.plants {
    mask = candidates.suited(at / join.run_size, site.spots.slope(found.spot), found.hours)
    if ((mask >> (at % join.run_size)) & 1) == 1 { names.push(index.plants[plant].name) }
  }

  names
}

test "every order gives the plain model's matches" (small: SmallSite, asked: SmallQuery) {
  (site, query) = (small.site(), asked.query())
  expected = samples.plain_search(site, query)
  for filters in orders {
    for join_at in 0..=3 {
      order = Order { before_join: filters[..join_at], after_join: filters[join_at..] }
      var cache = empty_cache(site)
      index = PlantIndex.of(site.plants, site.spots.soils)
      outcome = execute(order, query, index, edit cache, _ => {})
      found = outcome.matches.map(it => (site.spots.spot(it.spot).name, it.hours))
      expect found == expected.chunks_by(row => row.0).map(rows => (rows[0].0, rows[0].2))
      expect outcome.matches.flat_map(it => plants_for(it, site, index)) == expected.map(it => it.1)
    }
  }
}

test "a plant that takes any shade matches at just the spots that are outdoors" (
  buildings: List<SmallBuilding>,
  sun: SmallSun,
) {
  site = SmallSite {
    spots: List.filled_by(64, at => SmallSpot {
      x: at % 4,
      y: at / 4 % 4,
      z: at / 16,
      soil: :loam,
      slope: 0,
    }),
    buildings,
    suns: [sun],
    plants: [SmallPlant { soils: [:loam], max_slope: 0, min_shade: 0, range: 3 }],
  }.site()

  var cache = empty_cache(site)
  index = PlantIndex.of(site.plants, site.spots.soils)
  outcome = execute(Order { before_join: [], after_join: [] }, Query {}, index, edit cache, _ => {})
  expect outcome.matches.map(it => site.spots.spot(it.spot))
    == site.spots.all().filter(it => not samples.is_indoors(it, site.buildings))
}

// 600 spots, of which every other one has the only soil that the one plant takes.
fn half_planted() -> Site {
  SmallSite {
    spots: List.filled_by(600, at => SmallSpot {
      x: 0,
      y: 0,
      z: 0,
      soil: if at % 2 == 0 { :loam } else { :clay },
      slope: 0,
    }),
    buildings: [],
    suns: [],
    plants: [SmallPlant { soils: [:loam], max_slope: 0, min_shade: 0, range: 0 }],
  }.site()
}

test "a spot that's rejected before its shade is needed isn't traced, and the rest are all saved" {
  (order, batch_sizes) = each(
    (Order { before_join: [:shade], after_join: [] }, copy [256, 256, 88][..]),
    (Order { before_join: [], after_join: [:shade] }, copy [256, 44][..]),
  )
  site = half_planted()
  var cache = empty_cache(site), saved = List<Int>()
  outcome = execute(
    order,
    Query { max_shade: 1 },
    PlantIndex.of(site.plants, site.spots.soils),
    edit cache,
    batch => saved.push(batch.size),
  )

  expect outcome.matches.size == 300 and outcome.passed.join == 300
  expect saved == batch_sizes and cache.traced == saved.sum()
}
