// Runs a search's steps in the order that it's given. Each sees the spots that the last one passed.
import ./cache { Batch, Cache }
import ./join { PlantIndex }
import ./query { Filter, Query }
import ./shade { Scene, true_shade }
import ./site { Hours, Plant, Spot }
import ./spots { SpotId, SpotTable }

pub data Order { before_join: List<Filter>, after_join: List<Filter> }

// A spot that some plant suits. The index finds which, as they're printed.
pub data Match { spot: SpotId, hours: Hours }

// How many spots got past each step.
pub data Passed { filters: Map<Filter, Int> = Map(), join: Int = 0 }

pub data Outcome { matches: List<Match>, passed: Passed }

// These spec functions say what a search means, with no order, index or cache.
pub spec fn meets(filter: Filter, query: Query, spot: Spot, scene: Scene) -> Bool {
  match filter {
    :soil => query.soils.is_empty() or query.soils.has(spot.soil)
    :slope => (if query.min_slope is some(low) { low <= spot.slope })
      and (if query.max_slope is some(high) { spot.slope <= high })
    :shade => (if query.min_shade is some(low) { low.units <= true_shade(spot.position(), scene) })
      and (if query.max_shade is some(high) { true_shade(spot.position(), scene) <= high.units })
  }
}

pub spec fn suits(plant: Plant, spot: Spot, scene: Scene) -> Bool {
  plant.soils.names.has(spot.soil)
    and spot.slope <= plant.max_slope
    and plant.min_shade.units <= true_shade(spot.position(), scene) <= plant.max_shade.units
}

pub spec fn qualifies(spot: Spot, query: Query, plants: [Plant], scene: Scene) -> Bool {
  meets(:soil, query, spot, scene)
    and meets(:slope, query, spot, scene)
    and meets(:shade, query, spot, scene)
    and plants.any(plant => suits(plant, spot, scene))
}

pub spec fn is_right(found: Match, spots: SpotTable, scene: Scene) -> Bool {
  found.hours.units == true_shade(spots.position(found.spot), scene)
}

pub spec fn Order.covers(self, query: Query) -> Bool {
  every filter: Filter {
    if query.has(filter) { @before_join.has(filter) or @after_join.has(filter) }
  }
}

// Passes new results to `save` as it goes, and the last of them before it returns.
pub fn execute<E>(
  order: Order,
  query: Query,
  index: PlantIndex,
  edit cache: Cache,
  save: nonblocking fn(Batch) fails E,
) -> Outcome {
  require index.soils == cache.spots.soils
  proved require order.covers(query)

  // The order isn't mentioned, so reordering the tests never changes the answer.
  tested claim if succeeds and (old cache).is_true() {
    result.matches.map(it => cache.spots.spot(it.spot))
        == cache.spots.all().filter(spot => qualifies(spot, query, index.plants, old cache.scene))
      and every it in result.matches { is_right(it, cache.spots, old cache.scene) }
  }

  claim if succeeds { cache.unsaved.is_empty() }
  tested claim if (old cache).is_true() { cache.is_true() }

  var left = cache.spots.ids(), passed = Passed {}
  for filter in order.before_join {
    keep_passing(filter, query, edit left, edit cache, save)
    passed.filters[filter] = left.size
  }

  keep_joining(index, edit left, cache.spots)
  passed.join = left.size

  // These depend only on the spot, so they run once for all of its plants.
  for filter in order.after_join {
    keep_passing(filter, query, edit left, edit cache, save)
    passed.filters[filter] = left.size
  }

  cache.learn(left, save)
  if not cache.unsaved.is_empty() { save(cache.take_unsaved()) }

  Outcome { matches: suited(left, index, cache), passed }
}

simd fn suited(ids: [SpotId], index: PlantIndex, cache: Cache) -> List<Match> {
  var matches = List<Match>()
  matches.reserve_exact(ids.size)
  for spot in ids {
    hours = cache.shade_of(spot).hours
    if index.by_soil[cache.spots.soil_number(spot)].any_suits(cache.spots.slope(spot), hours) {
      matches.push(Match { spot, hours })
    }
  }

  matches
}

// Drops the spots whose soil and slope no plant takes.
pub fn keep_joining(index: PlantIndex, edit ids: List<SpotId>, spots: SpotTable) {
  keep(edit ids, at => index.by_soil[spots.soil_number(at)].any_takes(spots.slope(at)))
}

// Drops the spots that the filter rejects. Only a filter on shade traces them.
pub fn keep_passing<E>(
  filter: Filter,
  query: Query,
  edit ids: List<SpotId>,
  edit cache: Cache,
  save: nonblocking fn(Batch) fails E,
) {
  claim cache.scene == old cache.scene and cache.spots == old cache.spots
  tested claim if (old cache).is_true() {
    cache.is_true()
      and if succeeds {
        ids == (old ids).filter(at => meets(filter, query, cache.spots.spot(at), cache.scene))
      }
  }

  match filter {
    :soil => {
      is_allowed = cache.spots.soils.map(soil => query.allows_soil(soil))
      keep(edit ids, at => is_allowed[cache.spots.soil_number(at)])
    }
    :slope => keep(edit ids, at => query.allows_slope(cache.spots.slope(at)))
    :shade => {
      cache.learn(ids, save)
      keep(edit ids, at => query.allows_shade(cache.shade_of(at).hours))
    }
  }
}

// Like `retain`, but with no branch to mispredict.
inline fn keep(edit ids: List<SpotId>, passes: fn(SpotId) -> Bool) {
  var kept: Size = 0
  for place in 0..ids.size {
    at = ids[place]
    ids[kept] = at
    kept += Int(passes(at))
  }

  ids.truncate(kept)
}
