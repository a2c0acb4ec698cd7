// The difference between two searches of the same spots and plants, under different buildings.
import ./cache { are_true_shades }
import ./executor { Match, are_right, meets, suits }
import ./indoors { is_inside }
import ./join { PlantIndex, allows }
import ./query { Query }
import ./shade { Scene, Shade, true_shade }
import ./site { Hours, Plant, Slope }
import ./spots { SpotTable }

// What one side's search found out about each spot.
pub data Findings { is_match: List<Bool>, shades: [Shade?] }

// The hours of shade that it has for the spot at this place.
pub spec fn Findings.hours(self, at: Int) -> Hours {
  if 0 <= at < @shades.size and @shades[at] is some(shade) { shade.hours } else { 0 }
}

// That side's search has a row for this plant and the spot at this place.
pub spec fn Findings.lists(self, spots: SpotTable, at: Int, plant: Plant) -> Bool {
  0 <= at < @is_match.size
    and @is_match[at]
    and plant.soils.names.has(spots.entry(at).soil)
    and allows(plant, spots.entry(at).slope, @hours(at).units)
}

pub spec fn Findings.are_of(self, matches: [Match], shades: [Shade?]) -> Bool {
  @shades == shades
    and @is_match.size == shades.size
    and every at, it in @is_match { it == matches.any(found => found.spot == at) }
}

pub fn Findings.of(matches: [Match], shades: [Shade?]) -> Findings {
  claim result.are_of(matches, shades)

  var is_match = List.filled(shades.size, false)
  for it in matches { is_match[it.spot] = true }

  Findings { is_match, shades }
}

// If its search was right, a side lists just the outdoor pairs that meet the conditions under its
// scene, and has each spot's true shade. `standings` checks that there's a shade wherever one is
// needed.
pub proof fn lists_just_the_matches(
  side: Findings,
  matches: [Match],
  shades: [Shade?],
  spots: SpotTable,
  query: Query,
  plants: [Plant],
  scene: Scene,
  at: Size,
  plant: Plant,
) {
  require are_right(matches, spots, query, plants, scene), are_true_shades(shades, spots, scene)
  require plants.has(plant), at < spots.size, at < shades.size, at <= u32.max_value()
  require side.are_of(matches, shades)

  spec spot = spots.entry(at)
  claim if shades[at] is not none { side.hours(at).units == true_shade(spot.position(), scene) }
  claim if shades[at] is not none or not side.is_match[at] {
    side.lists(spots, at, plant)
      == (meets(:soil, query, spot, scene)
        and meets(:slope, query, spot, scene)
        and meets(:shade, query, spot, scene)
        and suits(plant, spot, scene)
        and not is_inside(spot, scene.buildings))
  }
}

// How a spot stands on one side.
pub data Standing { is_match: Bool, slope: Slope, hours: Hours }

pub spec fn Standing.is_in(self, side: Findings, spots: SpotTable, at: Int) -> Bool {
  side.is_match.get(at) == @is_match
    and @slope == spots.entry(at).slope
    and @hours == side.hours(at)
}

// Whether that side lists the spot with this plant, which takes its soil.
pub inline fn Standing.lists(self, plant: Plant) -> Bool {
  claim result == (@is_match and allows(plant, @slope, @hours.units))

  @is_match
    & (@slope <= plant.max_slope)
    & (plant.min_shade <= @hours)
    & (@hours <= plant.max_shade)
}

pub data Comparison {
  spots: read SpotTable,
  index: read PlantIndex,
  before: Findings,
  after: Findings,
}

// Returns none if the spot is a match on neither side.
pub fn Comparison.standings(self, at: Size) -> (Standing, Standing)? {
  claim at < @before.is_match.size and at < @after.is_match.size
  claim match result {
    none => not @before.is_match[at] and not @after.is_match[at]
    some((before, after)) => before.is_in(@before, @spots, at) and after.is_in(@after, @spots, at)
  }

  claim if result is not none {
    @before.shades[at] is not none and @after.shades[at] is not none
  }

  (was_match, is_match) = (@before.is_match[at], @after.is_match[at])
  if not was_match and not is_match { return none }

  // Only shade differs between the sides, so no other test can have rejected it on either.
  (some(before), some(after)) =
    (@before.shades[at], @after.shades[at]) else panic("both sides needed its shade")

  slope = @spots.slope(at)
  (
    Standing { is_match: was_match, slope, hours: before.hours },
    Standing { is_match, slope, hours: after.hours },
  )
}

// Counts of pairs of a spot and a plant.
pub data Tally { before: Size = 0, after: Size = 0, lost: Size = 0, gained: Size = 0 }

// It counts this plant's pairs with the first so many spots.
pub spec fn Tally.is_for(self, compared: Comparison, plant: Plant, count: Int) -> Bool {
  (places, spots) = (range_list(0, count), compared.spots)
  (before, after) = (compared.before, compared.after)
  @before == places.count(at => before.lists(spots, at, plant))
    and @after == places.count(at => after.lists(spots, at, plant))
    and @lost
      == places.count(at => before.lists(spots, at, plant) and not after.lists(spots, at, plant))
    and @gained
      == places.count(at => after.lists(spots, at, plant) and not before.lists(spots, at, plant))
}

spec fn Tally.follows(self, earlier: Tally, was_listed: Bool, is_listed: Bool) -> Bool {
  @before == earlier.before + Int(was_listed)
    and @after == earlier.after + Int(is_listed)
    and @lost == earlier.lost + Int(was_listed and not is_listed)
    and @gained == earlier.gained + Int(is_listed and not was_listed)
}

// Returns one for each of the index's plants.
pub fn Comparison.tallies(self) -> List<Tally> {
  proved require @index.soils == @spots.soils
  claim result.size == @index.plants.size
  claim every place, it in result { it.is_for(self, @index.plants[place], @spots.size) }

  var tallies = List.filled(@index.plants.size, Tally {})
  for at in 0..@spots.size {
    invariant tallies.size == @index.plants.size
    invariant every place, it in tallies { it.is_for(self, @index.plants[place], at) }

    @count_pairs(at, edit tallies)
  }

  tallies
}

fn Comparison.count_pairs(self, at: Size, edit tallies: [Tally]) {
  proved require @index.soils == @spots.soils and tallies.size == @index.plants.size
  claim every place, plant in @index.plants {
    tallies[place].follows(
      (old tallies)[place],
      @before.lists(@spots, at, plant),
      @after.lists(@spots, at, plant),
    )
  }

  (before, after) = @standings(at) else return
  places = @index.by_soil[@spots.soil_number(at)].plants
  for done, place in places {
    invariant every it, plant in @index.plants {
      if places[..done].any(other => other == it) {
        tallies[it].follows((old tallies)[it], before.lists(plant), after.lists(plant))
      } else {
        tallies[it] == (old tallies)[it]
      }
    }

    plant = @index.plants[place]
    tallies[place].count(before.lists(plant), after.lists(plant))
  }
}

inline fn Tally.count(edit self, was_listed: Bool, is_listed: Bool) {
  @before += Int(was_listed)
  @after += Int(is_listed)
  @lost += Int(was_listed & (not is_listed))
  @gained += Int(is_listed & (not was_listed))
}

pub fn total(tallies: [Tally]) -> Tally {
  Tally {
    before: tallies.sum(it => it.before),
    after: tallies.sum(it => it.after),
    lost: tallies.sum(it => it.lost),
    gained: tallies.sum(it => it.gained),
  }
}
