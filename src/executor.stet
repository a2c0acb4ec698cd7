// Runs a search's steps in the order that it's given. Each sees the spots that the last one passed.
import ./cache { Batch, Cache, points_traced }
import ./indoors { is_inside }
import ./join { PlantIndex }
import ./query { Filter, Query }
import ./shade { Scene, true_shade }
import ./site { Hours, Plant, Spot }
import ./spots { SpotId, SpotTable }

pub data Order { before_join: List<Filter>, after_join: List<Filter> }

// A spot that some plant suits. The index finds which, as they're printed.
pub data Match { spot: SpotId, hours: Hours }

// How many spots got past each step, whether or not they're inside a building.
pub data Passed { filters: Map<Filter, Int> = Map(), join: Int = 0, plants_shade: Int = 0 }

pub data Outcome {
  matches: List<Match>,
  left_out: List<Match>,  // They'd be matches too, if they weren't inside a building.
  passed: Passed,
}

// These spec functions say what a search means, with no order, index or cache.
pub spec fn meets(filter: Filter, query: Query, spot: Spot, scene: Scene) -> Bool {
  match filter {
    :soil => query.soils.is_empty() or query.soils.has(spot.soil)
    :slope => (if query.min_slope is some(low) { low <= spot.slope })
      and (if query.max_slope is some(high) { spot.slope <= high })
    :shade => (if query.min_shade is some(low) { low.units <= true_shade(spot.position(), scene) })
      and (if query.max_shade is some(high) { true_shade(spot.position(), scene) <= high.units })
  }
}

pub spec fn suits(plant: Plant, spot: Spot, scene: Scene) -> Bool {
  plant.soils.names.has(spot.soil)
    and spot.slope <= plant.max_slope
    and plant.min_shade.units <= true_shade(spot.position(), scene) <= plant.max_shade.units
}

// It would qualify if it were outdoors.
pub spec fn passes_every_test(spot: Spot, query: Query, plants: [Plant], scene: Scene) -> Bool {
  meets(:soil, query, spot, scene)
    and meets(:slope, query, spot, scene)
    and meets(:shade, query, spot, scene)
    and plants.any(plant => suits(plant, spot, scene))
}

pub spec fn qualifies(spot: Spot, query: Query, plants: [Plant], scene: Scene) -> Bool {
  passes_every_test(spot, query, plants, scene) and not is_inside(spot, scene.buildings)
}

// They're the spots that qualify, once each and in the table's order, with their true shade.
pub spec fn are_right(
  matches: [Match],
  spots: SpotTable,
  query: Query,
  plants: [Plant],
  scene: Scene,
) -> Bool {
  ids = matches.map(it => it.spot)
  is_rising(ids)
    and (every at: SpotId {
      ids.has(at) == (at < spots.size and qualifies(spots.entry(at), query, plants, scene))
    })
    and every it in matches {
      it.hours.units == true_shade(spots.entry(it.spot).position(), scene)
    }
}

// They're the spots that only a building around them keeps from qualifying, once each.
pub spec fn are_left_out(
  left_out: [Match],
  spots: SpotTable,
  query: Query,
  plants: [Plant],
  scene: Scene,
) -> Bool {
  ids = left_out.map(it => it.spot)
  is_rising(ids) and every at: SpotId {
    ids.has(at)
      == (at < spots.size
        and passes_every_test(spots.entry(at), query, plants, scene)
        and is_inside(spots.entry(at), scene.buildings))
  }
}

pub spec fn is_rising(ids: [SpotId]) -> Bool {
  every later in 0..ids.size {
    every earlier in 0..later { ids[earlier] < ids[later] }
  }
}

// They're those of `before` that pass, still in order.
pub spec fn are_kept(ids: [SpotId], before: [SpotId], passes: fn(SpotId) -> Bool) -> Bool {
  (if is_rising(before) { is_rising(ids) })
    and every at: SpotId { ids.has(at) == (before.has(at) and passes(at)) }
}

pub spec fn Order.covers(self, query: Query) -> Bool {
  every filter: Filter {
    if query.has(filter) { @before_join.has(filter) or @after_join.has(filter) }
  }
}

// Passes new results to `save` as it goes, and the last of them before it returns.
pub fn execute<E>(
  order: Order,
  query: Query,
  index: PlantIndex,
  edit cache: Cache,
  save: nonblocking fn(Batch) fails E,
) -> Outcome {
  require index.soils == cache.spots.soils
  proved require order.covers(query)

  proved require cache.is_ready()

  // The order isn't mentioned, so reordering the tests never changes the answer.
  claim if succeeds and (old cache).is_true() {
    are_right(result.matches, cache.spots, query, index.plants, cache.scene)
  }

  claim if succeeds and (old cache).is_true() {
    are_left_out(result.left_out, cache.spots, query, index.plants, cache.scene)
  }

  // The steps run in just this order, with the join in its place.
  claim before keep_passing(filter, _, _, _, _) {
    (order.before_join + order.after_join).get(keep_passing.calls.size) == filter
  }

  claim before keep_joining(_, _, _) { keep_passing.calls.size == order.before_join.size }
  claim if succeeds {
    keep_passing.calls.size == order.before_join.size + order.after_join.size
      and keep_joining.calls.size == 1
  }

  claim cache.follows(old cache)
  claim if succeeds { cache.unsaved.is_empty() and cache.is_ready() }
  claim if succeeds { cache.traced == old cache.traced + points_traced() }

  var left = cache.spots.ids(), passed = Passed {}
  prove is_rising(left) and every at: SpotId { left.has(at) == (at < cache.spots.size) }
  keep_passing_all(order.before_join, query, edit left, edit cache, edit passed, save)
  keep_joining(index, edit left, cache.spots)
  passed.join = left.size

  // These depend only on the spot, so they run once for all of its plants.
  keep_passing_all(order.after_join, query, edit left, edit cache, edit passed, save)

  cache.learn(left, save)
  cache.save_unsaved(save)

  proof steps_add_up(order, query, index.plants, cache.scene)
  inside = take_inside(edit left, cache)
  (matches, left_out) = (suited(left, index, cache), suited(inside, index, cache))
  passed.plants_shade = matches.size + left_out.size
  Outcome { matches, left_out, passed }
}

// Removes the spots that are inside a building, and returns them.
fn take_inside(edit ids: List<SpotId>, cache: Cache) -> List<SpotId> {
  claim if cache.is_true() {
    are_kept(result, old ids, at => is_inside(cache.spots.entry(at), cache.scene.buildings))
      and are_kept(ids, old ids, at => not is_inside(cache.spots.entry(at), cache.scene.buildings))
  }

  // Only those that get no sun at all can be, and they're usually few.
  proof indoors.inside_is_dark(cache.scene)
  all_day = cache.scene.suns.sum(sun => sun.hours.units)
  var found = copy ids
  keep(edit found, at => cache.shade_of(at).hours.units == all_day)
  prove if cache.is_true() {
    every at in ids {
      if is_inside(cache.spots.entry(at), cache.scene.buildings) { found.has(at) }
    }
  }

  is_flagged = indoors.flags(found, cache.spots, cache.scene.buildings)
  keep(edit found, at => is_flagged[at])
  keep(edit ids, at => not is_flagged[at])
  found
}

spec fn meets_all(filters: [Filter], query: Query, spot: Spot, scene: Scene) -> Bool {
  filters.all(it => meets(it, query, spot, scene))
}

pub spec fn joins(spot: Spot, plants: [Plant]) -> Bool {
  plants.any(it => it.soils.names.has(spot.soil) and spot.slope <= it.max_slope)
}

// Any order that has every filter keeps just the spots that pass every test.
proof fn steps_add_up(order: Order, query: Query, plants: [Plant], scene: Scene) {
  require order.covers(query)
  claim every spot: Spot {
    passes_every_test(spot, query, plants, scene)
      == (meets_all(order.before_join, query, spot, scene)
        and joins(spot, plants)
        and meets_all(order.after_join, query, spot, scene)
        and plants.any(it => suits(it, spot, scene)))
  }
}

simd fn suited(ids: [SpotId], index: PlantIndex, cache: Cache) -> List<Match> {
  proved require index.soils == cache.spots.soils
  claim if cache.is_true() {
    are_suited(result, ids, index.plants, cache.spots, cache.scene)
  }

  var matches = List<Match>()
  matches.reserve_exact(ids.size)
  for done, spot in ids {
    invariant if cache.is_true() {
      are_suited(matches, ids[..done], index.plants, cache.spots, cache.scene)
    }

    hours = cache.shade_of(spot).hours
    if any_suits(index, cache.spots, spot, hours) { matches.push(Match { spot, hours }) }
  }

  matches
}

spec fn are_suited(
  matches: [Match],
  ids: [SpotId],
  plants: [Plant],
  spots: SpotTable,
  scene: Scene,
) -> Bool {
  are_kept(
    matches.map(it => it.spot),
    ids,
    at => plants.any(it => suits(it, spots.entry(at), scene)),
  )
    and every it in matches {
      it.hours.units == true_shade(spots.entry(it.spot).position(), scene)
    }
}

inline fn any_suits(index: PlantIndex, spots: SpotTable, at: SpotId, hours: Hours) -> Bool {
  proved require index.soils == spots.soils
  spec spot = spots.entry(at)
  claim result == index.plants.any(
    it => it.soils.names.has(spot.soil) and join.allows(it, spot.slope, hours.units)
  )

  index.by_soil[spots.soil_number(at)].any_suits(spots.slope(at), hours)
}

// Drops the spots whose soil and slope no plant takes.
pub fn keep_joining(index: PlantIndex, edit ids: List<SpotId>, spots: SpotTable) {
  proved require index.soils == spots.soils
  claim are_kept(ids, old ids, at => joins(spots.entry(at), index.plants))

  keep(edit ids, at => any_takes(index, spots, at))
}

inline fn any_takes(index: PlantIndex, spots: SpotTable, at: SpotId) -> Bool {
  claim if index.soils == spots.soils { result == joins(spots.entry(at), index.plants) }

  index.by_soil[spots.soil_number(at)].any_takes(spots.slope(at))
}

fn keep_passing_all<E>(
  filters: [Filter],
  query: Query,
  edit ids: List<SpotId>,
  edit cache: Cache,
  edit passed: Passed,
  save: nonblocking fn(Batch) fails E,
) {
  proved require cache.is_ready()
  claim if succeeds { keep_passing.calls.size == filters.size }
  claim cache.follows(old cache)
  claim if succeeds {
    cache.is_ready() and cache.traced == old cache.traced + points_traced()
  }

  claim if succeeds and cache.is_true() {
    are_kept(ids, old ids, at => meets_all(filters, query, cache.spots.entry(at), cache.scene))
  }

  for done, filter in filters {
    invariant keep_passing.calls.size == done
    invariant cache.follows(old cache) and cache.is_ready()
    invariant cache.traced == old cache.traced + points_traced()
    invariant if cache.is_true() {
      are_kept(
        ids,
        old ids,
        at => meets_all(filters[..done], query, cache.spots.entry(at), cache.scene),
      )
    }

    keep_passing(filter, query, edit ids, edit cache, save)
    passed.filters[filter] = ids.size
  }
}

// Drops the spots that the filter rejects.
pub fn keep_passing<E>(
  filter: Filter,
  query: Query,
  edit ids: List<SpotId>,
  edit cache: Cache,
  save: nonblocking fn(Batch) fails E,
) {
  proved require cache.is_ready()
  claim cache.follows(old cache)
  claim if succeeds {
    cache.is_ready() and cache.traced == old cache.traced + points_traced()
  }

  claim if succeeds and cache.is_true() {
    are_kept(ids, old ids, at => meets(filter, query, cache.spots.entry(at), cache.scene))
  }

  // Only a filter on shade needs their shade.
  claim if filter is not :shade { identical(cache, old cache) }

  match filter {
    :soil => {
      is_allowed = cache.spots.soils.map(soil => query.allows_soil(soil))
      keep(edit ids, at => is_allowed[cache.spots.soil_number(at)])
    }
    :slope => keep(edit ids, at => query.allows_slope(cache.spots.slope(at)))
    :shade => {
      cache.learn(ids, save)
      keep(edit ids, at => query.allows_shade(cache.shade_of(at).hours))
    }
  }
}

// Like `retain`, but with no branch to mispredict.
inline fn keep(edit ids: List<SpotId>, passes: fn(SpotId) -> Bool) {
  claim if is_rising(old ids) { is_rising(ids) }
  claim every at in ids { (old ids).has(at) }
  claim every at in old ids { ids.has(at) == passes(at) }

  var kept: Size = 0
  for place in 0..ids.size {
    invariant kept <= place and ids.size == old ids.size and ids[place..] == (old ids)[place..]
    invariant if is_rising(old ids) { is_rising(ids[..kept]) }
    invariant every it in ids[..kept] { (old ids)[..place].has(it) and passes(it) }
    invariant every it in (old ids)[..place] { ids[..kept].has(it) == passes(it) }

    at = ids[place]
    ids[kept] = at
    kept += Int(passes(at))
  }

  ids.truncate(kept)
}
