// Joins a spot to the plants that take its soil and its slope, by a list of plants for each soil.
import masks
import ./site { Hours, Plant, Slope, Soil }

const lanes = 16

// As many plants as a mask has bits for.
pub const run_size = 64

pub type PlantIndex {
  pub readonly plants: List<Plant>,
  pub readonly soils: List<Soil>,
  pub readonly by_soil: List<Candidates>,  // For each of those.
}
  claim identical(@by_soil, all_candidates(@plants, @soils))

// The plants that take one soil.
pub type Candidates {
  pub readonly plants: List<Size>,  // Their places in the index, in order.
  steepest: Int,
  limits: List<Limits>,
}

// Those of 16 plants, in thousandths. The spare lanes have a slope that no spot meets.
data Limits { max_slope: [Int; lanes], min_shade: [Int; lanes], max_shade: [Int; lanes] }

const no_slope = -1

pub fn PlantIndex.of(take plants: List<Plant>, soils: [Soil]) -> PlantIndex {
  claim result.plants == old plants and result.soils == soils
  tested claim result.by_soil.map(it => it.plants.map(at => result.plants[at]))
    == soils.map(soil => result.plants.filter(it => it.soils.names.has(soil)))

  by_soil = all_candidates(plants, soils)
  PlantIndex { plants, soils, by_soil }
}

fn all_candidates(plants: [Plant], soils: [Soil]) -> List<Candidates> {
  var takers = Map<Text, List<Size>>()
  for at, plant in plants {
    for soil in plant.soils.names {
      edit found = takers.get_or_insert(soil, [])
      if found.last() != at { found.push(at) }
    }
  }

  soils.map(soil => Candidates.of(takers.get(soil) else [], plants))
}

fn Candidates.of(places: [Size], plants: [Plant]) -> Candidates {
  unused = Limits { max_slope: [no_slope; lanes], min_shade: [0; lanes], max_shade: [0; lanes] }
  var limits = List.filled(places.size.ceil_div(lanes), unused), steepest = no_slope
  for at, place in places {
    edit row = limits[at / lanes]
    row.max_slope[at % lanes] = plants[place].max_slope.units
    row.min_shade[at % lanes] = plants[place].min_shade.units
    row.max_shade[at % lanes] = plants[place].max_shade.units
    steepest = max(steepest, plants[place].max_slope.units)
  }

  Candidates { plants: places, steepest, limits }
}

// One lookup, and a comparison for each plant that it finds.
pub fn Candidates.cost(self) -> Int { 1 + @plants.size }

pub inline fn Candidates.any_takes(self, slope: Slope) -> Bool { slope.units <= @steepest }

pub inline fn Candidates.any_suits(self, slope: Slope, hours: Hours) -> Bool {
  for row in @limits {
    if row.suited(slope, hours) != 0 { return true }
  }

  false
}

// Has a bit for each of `plants.chunk_up_to(run, run_size)`, which is set if it suits such a spot.
pub inline fn Candidates.suited(self, run: Size, slope: Slope, hours: Hours) -> u64 {
  var found: u64 = 0
  for row in reverse @limits.chunk_up_to(run, run_size / lanes) {
    found = (found << lanes) | u64(row.suited(slope, hours))
  }

  found
}

inline fn Limits.suited(self, slope: Slope, hours: Hours) -> u16 {
  masks.bitmask_x16(
    lane => (slope.units <= @max_slope[lane])
      & (@min_shade[lane] <= hours.units)
      & (hours.units <= @max_shade[lane])
  )
}
