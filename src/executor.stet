// Runs a search's tests on each spot, in the order that it's given.
import ./cache { Batch, Cache }
import ./join { PlantIndex }
import ./query { Filter, Query }
import ./shade { Scene, true_shade }
import ./site { Hours, Plant, Spot }

// A search that's killed loses at most about this many results.
const batch_size = 256

pub data Order { before_join: List<Filter>, after_join: List<Filter> }

pub data Match { spot: Spot, hours: Hours, plants: List<Text> }

// How many spots got past each step.
pub data Passed { filters: Map<Filter, Int> = Map(), join: Int = 0 }

pub data Outcome { matches: List<Match>, passed: Passed }

// These spec functions say what a search means, with no order, index or cache.
pub spec fn meets(filter: Filter, query: Query, spot: Spot, scene: Scene) -> Bool {
  match filter {
    :soil => query.soils.is_empty() or query.soils.has(spot.soil)
    :slope => (if query.min_slope is some(low) { low <= spot.slope })
      and (if query.max_slope is some(high) { spot.slope <= high })
    :shade => (if query.min_shade is some(low) { low.units <= true_shade(spot.position(), scene) })
      and (if query.max_shade is some(high) { true_shade(spot.position(), scene) <= high.units })
  }
}

pub spec fn suits(plant: Plant, spot: Spot, scene: Scene) -> Bool {
  plant.soils.names.has(spot.soil)
    and spot.slope <= plant.max_slope
    and plant.min_shade.units <= true_shade(spot.position(), scene) <= plant.max_shade.units
}

pub spec fn qualifies(spot: Spot, query: Query, plants: [Plant], scene: Scene) -> Bool {
  meets(:soil, query, spot, scene)
    and meets(:slope, query, spot, scene)
    and meets(:shade, query, spot, scene)
    and plants.any(plant => suits(plant, spot, scene))
}

pub spec fn is_right(found: Match, plants: [Plant], scene: Scene) -> Bool {
  found.hours.units == true_shade(found.spot.position(), scene)
    and found.plants
      == plants.filter(plant => suits(plant, found.spot, scene)).map(plant => plant.name)
}

pub spec fn Order.covers(self, query: Query) -> Bool {
  every filter: Filter {
    if query.has(filter) { @before_join.has(filter) or @after_join.has(filter) }
  }
}

// Passes new results to `save` as it goes, and the last of them before it returns.
pub fn execute<E>(
  order: Order,
  query: Query,
  spots: [Spot],
  index: PlantIndex,
  edit cache: Cache,
  save: fn(Batch) fails E,
) -> Outcome {
  proved require order.covers(query)

  // The order isn't mentioned, so reordering the tests never changes the answer.
  claim if succeeds and (old cache).is_true() {
    result.matches.map(it => it.spot)
        == spots.filter(spot => qualifies(spot, query, index.plants, old cache.scene))
      and every it in result.matches { is_right(it, index.plants, old cache.scene) }
  }

  claim if succeeds { cache.unsaved.is_empty() }
  claim if (old cache).is_true() { cache.is_true() }

  var matches = List<Match>(), passed = Passed {}
  for at, spot in spots {
    invariant if (old cache).is_true() {
      cache.is_true()
        and matches.map(it => it.spot)
          == spots[..at].filter(spot => qualifies(spot, query, index.plants, old cache.scene))
        and every it in matches { is_right(it, index.plants, old cache.scene) }
    }

    if match_spot(order, query, spot, index, edit cache, edit passed) is some(found) {
      matches.push(found)
    }

    if cache.unsaved.size >= batch_size { save(cache.take_unsaved()) }
  }

  if not cache.unsaved.is_empty() { save(cache.take_unsaved()) }
  Outcome { matches, passed }
}

fn match_spot(
  order: Order,
  query: Query,
  spot: Spot,
  index: PlantIndex,
  edit cache: Cache,
  edit passed: Passed,
) -> Match? {
  proved require order.covers(query)
  claim cache.scene == old cache.scene
  claim if (old cache).is_true() {
    cache.is_true()
      and (result is not none) == qualifies(spot, query, index.plants, cache.scene)
      and if result is some(found) {
        found.spot == spot and is_right(found, index.plants, cache.scene)
      }
  }

  if not passes_all(order.before_join, query, spot, edit cache, edit passed) { return none }

  partners = index.join(spot)
  if partners.is_empty() { return none }
  passed.join += 1

  // These depend only on the spot, so they run once for all of its plants.
  if not passes_all(order.after_join, query, spot, edit cache, edit passed) { return none }

  hours = cache.shade_of(spot).hours
  proof join.filter_twice(
    index.plants,
    it => it.soils.names.has(spot.soil) and spot.slope <= it.max_slope,
    it => it.min_shade <= hours <= it.max_shade,
  )
  proof if (old cache).is_true() {
    filter_same(
      index.plants,
      it => (it.soils.names.has(spot.soil) and spot.slope <= it.max_slope)
        and it.min_shade <= hours <= it.max_shade,
      plant => suits(plant, spot, cache.scene),
    )
  }

  plants = partners.filter(it => it.min_shade <= hours <= it.max_shade).map(it => it.name)
  if plants.is_empty() { none } else { Match { spot, hours, plants } }
}

fn passes_all(
  filters: [Filter],
  query: Query,
  spot: Spot,
  edit cache: Cache,
  edit passed: Passed,
) -> Bool {
  claim cache.scene == old cache.scene
  claim if (old cache).is_true() {
    cache.is_true() and result == filters.all(filter => meets(filter, query, spot, cache.scene))
  }

  for filter in filters {
    if not passes(filter, query, spot, edit cache) { return false }
    passed.filters.increment(filter)
  }

  true
}

pub fn passes(filter: Filter, query: Query, spot: Spot, edit cache: Cache) -> Bool {
  claim cache.scene == old cache.scene
  claim if (old cache).is_true() {
    cache.is_true() and result == meets(filter, query, spot, cache.scene)
  }

  match filter {
    :soil => query.allows_soil(spot.soil)
    :slope => query.allows_slope(spot.slope)
    :shade => query.allows_shade(cache.shade_of(spot).hours)
  }
}
