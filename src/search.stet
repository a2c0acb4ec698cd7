// One whole search: checks what's asked, plans it and runs it.
import ./cache { Batch, Cache, points_traced }
import ./executor { Outcome }
import ./join { PlantIndex }
import ./planner { Plan }
import ./query { Query }
import ./shade { scene_of }
import ./site { Plant, Site }

pub type Refusal = no_suns | no_plants | unknown_plant(name: Text) | unknown_soil(soil: Text)

pub Refusal is Shown {
  fn text(self) -> LogLine {
    match self {
      :no_suns => "there are no sun directions, so shade can't be worked out"
      :no_plants => "there are no plants, so nothing can match"
      :unknown_plant(name) => "no plant is named {name}"
      :unknown_soil(soil) => "no spot has the soil {soil}"
    }
  }
}

// These searches would otherwise give an answer that looks real: no shade anywhere, or no match.
pub fn check(site: Site, query: Query) {
  // Having no buildings or no spots is never a reason.
  claim if site.suns.is_empty() {
    fails Refusal(:no_suns)
  } else if site.plants.is_empty() {
    fails Refusal(:no_plants)
  } else if not are_plants_known(site, query) {
    fails Refusal(:unknown_plant(_))
  } else if not are_soils_known(site, query) {
    fails Refusal(:unknown_soil(_))
  } else {
    succeeds
  }

  if site.suns.is_empty() { fail Refusal.no_suns }
  if site.plants.is_empty() { fail Refusal.no_plants }
  for name in query.plants {
    if not site.plants.any(plant => plant.name == name) { fail Refusal.unknown_plant(name) }
  }

  if site.spots.size == 0 { return }
  for soil in query.soils {
    if not site.spots.soils.any(it => it == soil) { fail Refusal.unknown_soil(soil) }
  }
}

spec fn are_plants_known(site: Site, query: Query) -> Bool {
  every name in query.plants {
    any it in site.plants { it.name == name }
  }
}

spec fn are_soils_known(site: Site, query: Query) -> Bool {
  site.spots.size == 0 or every soil in query.soils { site.spots.soils.any(it => it == soil) }
}

pub data Answer {
  plan: Plan,
  index: PlantIndex,
  outcome: Outcome,
  spots: Size,
  traced: Size,
  traced_for_sample: Size,
  reused: Size,
  not_needed: Size,
  box_tests: Size,
}

spec fn wanted_plants(site: Site, query: Query) -> [Plant] {
  site.plants.filter(plant => query.plants.is_empty() or query.plants.has(plant.name))
}

// It has just the spots that qualify, and apart from them those that would if they were outdoors.
// Its index has just the plants that were asked for.
pub spec fn Answer.is_right(self, site: Site, query: Query) -> Bool {
  @index.plants == wanted_plants(site, query)
    and executor.are_right(@outcome.matches, site.spots, query, @index.plants, scene_of(site))
    and executor.are_left_out(@outcome.left_out, site.spots, query, @index.plants, scene_of(site))
}

pub fn run<E>(
  site: Site,
  query: Query,
  edit cache: Cache,
  save: nonblocking fn(Batch) fails E,
) -> Answer {
  proved require cache.scene == scene_of(site)
  proved require cache.spots == site.spots, every it in cache.uses { it is :not_needed }

  // Whatever the plan, and whatever was saved, the matches are exactly the right ones.
  claim if succeeds and (old cache).is_true() { result.is_right(site, query) }

  claim if succeeds { result.index.soils == site.spots.soils }

  // The plan that's reported is the one that runs.
  claim if succeeds {
    last planner.plan returned chosen and identical(chosen, result.plan)
  }

  claim before executor.execute(order, _, _, _, _) {
    last planner.plan returned chosen and chosen.has_order(order)
  }

  claim cache.follows(old cache)

  // What's reported as avoided never went to the tracer, and each spot is counted once.
  claim if succeeds {
    result.spots == site.spots.size
      and result.traced == points_traced()
      and result.reused + result.not_needed == site.spots.size - points_traced()
      and result.traced == cache.uses.count(it => it is :traced)
      and result.reused == cache.uses.count(it => it is :reused)
      and result.not_needed == cache.uses.count(it => it is :not_needed)
  }

  index =
    PlantIndex.of(site.plants.filter(plant => query.allows_plant(plant.name)), site.spots.soils)
  plan = planner.plan(query, index, edit cache, save)
  traced_for_sample = cache.traced
  outcome = executor.execute(plan.order(), query, index, edit cache, save)

  Answer {
    plan,
    index,
    outcome,
    spots: site.spots.size,
    traced: cache.traced,
    traced_for_sample,
    reused: cache.reused,
    not_needed: cache.not_needed(),
    box_tests: cache.box_tests,
  }
}
