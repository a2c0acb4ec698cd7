import ./samples { SmallBuilding, SmallPlant, SmallSite, SmallSpot, SmallSun, SoilKind }
import ./shade { Scene }
import ./site { Site }

// In billionths. Each step only sees the spots that those before it have passed.
fn expected_cost(steps: [Estimate]) -> i128 {
  var total: i128 = 0, share: i128 = 1_000_000_000
  for step in steps {
    total += share * step.cost
    share = share * (1000 - step.rejects) / 1000
  }

  total
}

fn least_cost(done: [Estimate], left: [Estimate]) -> i128 {
  costs =
    List.filled_by(left.size, at => least_cost(done + [left[at]], left[..at] + left[at + 1..]))
  costs.min() else expected_cost(done)
}

test "no other order has a lower expected cost" (
  soil: Estimate,
  slope: Estimate,
  shade: Estimate,
  join: Estimate,
) {
  filters = [
    Ranked { filter: :soil, estimate: soil },
    Ranked { filter: :slope, estimate: slope },
    Ranked { filter: :shade, estimate: shade },
  ]
  chosen = arrange(filters, join, 0)
  steps =
    chosen.before_join.map(it => it.estimate) + [join] + chosen.after_join.map(it => it.estimate)
  expect expected_cost(steps) == least_cost([], [soil, slope, shade, join])
}

// 900 spots. A third have each soil, a quarter have each slope, and half are under the last of the
// buildings, so that every trace takes a box test for each. The plants are all on these soils.
fn garden(plant_soils: [SoilKind], buildings: Size = 100, plants: Size = 30) -> Site {
  aloft = SmallBuilding { x: 0, y: 3, z: 3, height: 0 }
  SmallSite {
    spots: List.filled_by(900, at => SmallSpot {
      x: if at < 450 { 0 } else { 3 },
      y: 0,
      z: 0,
      soil: SoilKind.all[at % 3],
      slope: at % 4,
    }),
    buildings: List.filled(buildings - 1, aloft) + [SmallBuilding { ..aloft, y: 0 }],
    suns: [SmallSun { x: 0, y: 0, is_high: true, hours: 3 }],
    plants: List.filled(plants, SmallPlant {
      soils: plant_soils,
      max_slope: 3,
      min_shade: 0,
      range: 3,
    }),
  }.site()
}

// Plans a search after the first `known` spots have been traced.
fn plan_for(site: Site, query: Query, known: Size = 0) -> Plan {
  var cache = Cache.restore(none, Scene.of(site), site.spots)
  cache.learn(site.spots.ids()[..known], _ => {})
  plan(query, PlantIndex.of(site.plants, site.spots.soils), edit cache, _ => {})
}

test "the estimates are close to the true costs and rates" {
  chosen = plan_for(garden([:loam]), Query { soils: ["loam", "clay"], max_slope: 0, min_shade: 1 })
  expect chosen.sample_size == 30
  expect chosen.order() == Order { before_join: [:slope], after_join: [:soil, :shade] }

  estimates = (chosen.before_join + chosen.after_join).map(it => it.estimate) + [chosen.join]
  expect estimates[..3].map(it => it.cost) == [1, 2, 101]
  expect chosen.join.cost == 1
  for at, rejects in [750, 333, 500, 667] { expect (estimates[at].rejects - rejects).abs() < 170 }
}

test "the join costs 1, however many plants there are" {
  site = garden([:loam], buildings: 1, plants: each(1, 30, 200))
  chosen = plan_for(site, Query { min_shade: 1 })
  expect chosen.join.cost == 1 and chosen.order().after_join == [:shade]
}

test "shade goes before a join that rejects nothing, unless a trace is costly" {
  query = Query { min_shade: 1 }
  expect plan_for(garden(SoilKind.all, buildings: 4), query).order().before_join == [:shade]
  expect plan_for(garden(SoilKind.all), query).order().after_join == [:shade]
}

test "shade goes after a selective join, until its results are saved" {
  site = garden([:loam, :clay])  // The join rejects a third of the spots, and shade half.
  expect plan_for(site, Query { min_shade: 1 }).order().after_join == [:shade]
  expect plan_for(site, Query { min_shade: 1 }, known: 900).order().before_join == [:shade]
}

fn cost_of_shade(site: Site, known: Size) -> List<Size> {
  chosen = plan_for(site, Query { min_shade: 1 }, known)
  (chosen.before_join + chosen.after_join).map(it => it.estimate.cost)
}

test "shade costs a whole trace until every spot has a result" {
  (known, cost) = each((0, 101), (450, 101), (899, 101), (900, 1))
  expect cost_of_shade(garden([:loam]), known) == [cost]
}

test "the sample's own results count toward that" {
  site = garden([:loam])
  (spots, cost) = each((0, 1), (1, 1), (2, 1), (3, 101))
  few = Site { ..site, spots: SpotTable.of(site.spots.all()[..spots]) }
  expect cost_of_shade(few, known: 0) == [cost]
}

test "steps that tie run in the order soil, slope, shade, join" {
  query = Query { soils: ["loam"], max_slope: 1, min_shade: 1 }
  expect plan_for(Site {}, query).order()
    == Order { before_join: [:soil, :slope, :shade], after_join: [] }
}

test "a sample that's already traced doesn't make shade seem cheap" {
  site = garden([:loam])
  var cache = Cache.restore(none, Scene.of(site), site.spots)
  for _ in 0..2 {
    chosen = plan(
      Query { min_shade: 1 },
      PlantIndex.of(site.plants, site.spots.soils),
      edit cache,
      _ => {},
    )
    expect chosen.after_join.map(it => it.estimate.cost) == [101]
  }
}

test "a cheap filter that passes the whole sample still goes before shade" {
  order = plan_for(garden(SoilKind.all), Query { max_slope: 3, min_shade: 1 }).order()
  expect order == Order { before_join: [:slope], after_join: [:shade] }
}

test "with no condition on shade, planning traces nothing" {
  site = garden([:loam])
  var cache = Cache.restore(none, Scene.of(site), site.spots)
  _ = plan(
    Query { max_slope: 1 },
    PlantIndex.of(site.plants, site.spots.soils),
    edit cache,
    _ => {},
  )
  expect cache.traced == 0
}

test "a site with no spots has a plan" {
  expect plan_for(Site {}, Query { min_shade: 1 }).sample_size == 0
}
