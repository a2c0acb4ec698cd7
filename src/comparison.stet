// The difference between two searches of the same spots and plants, under different buildings.
import ./executor { Match }
import ./join { PlantIndex }
import ./shade { Shade }
import ./site { Hours, Plant, Slope }
import ./spots { SpotTable }

// What one side's search found out about each spot.
pub data Findings { is_match: List<Bool>, shades: [Shade?] }

pub fn Findings.of(matches: [Match], shades: [Shade?]) -> Findings {
  var is_match = List.filled(shades.size, false)
  for it in matches { is_match[it.spot] = true }

  Findings { is_match, shades }
}

// How a spot stands on one side.
pub data Standing { is_match: Bool, slope: Slope, hours: Hours }

// Whether that side lists the spot with this plant, which takes its soil.
pub inline fn Standing.lists(self, plant: Plant) -> Bool {
  @is_match
    & (@slope <= plant.max_slope)
    & (plant.min_shade <= @hours)
    & (@hours <= plant.max_shade)
}

pub data Comparison {
  spots: read SpotTable,
  index: read PlantIndex,
  before: Findings,
  after: Findings,
}

// Returns none if the spot is a match on neither side.
pub fn Comparison.standings(self, at: Size) -> (Standing, Standing)? {
  (was_match, is_match) = (@before.is_match[at], @after.is_match[at])
  if not was_match and not is_match { return none }

  // Only shade differs between the sides, so no other test can have rejected it on either.
  (some(before), some(after)) =
    (@before.shades[at], @after.shades[at]) else panic("both sides needed its shade")

  slope = @spots.slope(at)
  (
    Standing { is_match: was_match, slope, hours: before.hours },
    Standing { is_match, slope, hours: after.hours },
  )
}

// Counts of pairs of a spot and a plant.
pub data Tally { before: Size = 0, after: Size = 0, lost: Size = 0, gained: Size = 0 }

// Returns one for each of the index's plants.
pub fn Comparison.tallies(self) -> List<Tally> {
  var tallies = List.filled(@index.plants.size, Tally {})
  for at in 0..@spots.size {
    (before, after) = @standings(at) else continue
    for place in @index.by_soil[@spots.soil_number(at)].plants {
      plant = @index.plants[place]
      tallies[place].count(before.lists(plant), after.lists(plant))
    }
  }

  tallies
}

inline fn Tally.count(edit self, was_listed: Bool, is_listed: Bool) {
  @before += Int(was_listed)
  @after += Int(is_listed)
  @lost += Int(was_listed & (not is_listed))
  @gained += Int(is_listed & (not was_listed))
}

pub fn total(tallies: [Tally]) -> Tally {
  Tally {
    before: tallies.sum(it => it.before),
    after: tallies.sum(it => it.after),
    lost: tallies.sum(it => it.lost),
    gained: tallies.sum(it => it.gained),
  }
}
