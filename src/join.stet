// Joins a spot to the plants that take its soil and its slope, by a list of plants for each soil.
import masks
import ./site { Hours, Plant, Slope, Soil }

const lanes = 16

// As many plants as a mask has bits for.
pub const run_size = 64

pub type PlantIndex {
  pub readonly plants: List<Plant>,
  pub readonly soils: List<Soil>,
  pub readonly by_soil: List<Candidates>,  // For each of those.
}
  // Each soil's candidates are just the plants that take it, once each and in order.
  claim @by_soil.size == @soils.size
  claim every at, it in @by_soil { it.are_for(@soils[at], @plants) }
  claim every at, it in @by_soil { are_places_of(it.plants, @soils[at], @plants) }

// The plants that take one soil.
pub type Candidates {
  pub readonly plants: List<Size>,  // Their places in the index, in order.
  pub readonly members: ProofOnly<List<Plant>>,
  steepest: Int,
  limits: List<Limits>,
}
  claim @members.size == @plants.size
  claim is_steepest(@steepest, @members) and are_limits_of(@limits, @members)

pub spec fn Candidates.are_for(self, soil: Soil, plants: [Plant]) -> Bool {
  identical(@members, plants.filter(it => it.soils.names.has(soil)))
    and every at, place in @plants {
      place < plants.size and identical(plants[place], @members[at])
    }
}

// They're the places of the plants that take this soil, once each.
pub spec fn are_places_of(places: [Size], soil: Soil, plants: [Plant]) -> Bool {
  opaque
  places.all_distinct(it => it)
    and every at, plant in plants { places.any(it => it == at) == plant.soils.names.has(soil) }
}

// Its limits allow a spot with this slope, and this many thousandths of an hour of shade.
pub spec fn allows(plant: Plant, slope: Slope, shade: Int) -> Bool {
  slope <= plant.max_slope and plant.min_shade.units <= shade <= plant.max_shade.units
}

// Those of 16 plants, in thousandths. The spare lanes have a slope that no spot meets.
data Limits { max_slope: [Int; lanes], min_shade: [Int; lanes], max_shade: [Int; lanes] }

const no_slope = -1

spec fn is_steepest(slope: Int, plants: [Plant]) -> Bool {
  (every it in plants { it.max_slope.units <= slope })
    and (slope == no_slope or any it in plants { it.max_slope.units == slope })
}

spec fn are_limits_of(rows: [Limits], plants: [Plant]) -> Bool {
  opaque
  (rows.size - 1) * lanes < plants.size <= rows.size * lanes
    and every at in 0..rows.size * lanes { rows[at / lanes].has(at % lanes, plants.get(at)) }
}

spec fn Limits.has(self, lane: Int, plant: Plant?) -> Bool {
  0 <= lane < lanes
    and if plant is some(it) {
      @max_slope[lane] == it.max_slope.units
        and @min_shade[lane] == it.min_shade.units
        and @max_shade[lane] == it.max_shade.units
    } else {
      @max_slope[lane] == no_slope
    }
}

pub fn PlantIndex.of(take plants: List<Plant>, soils: [Soil]) -> PlantIndex {
  claim result.plants == old plants and result.soils == soils

  takers = takers_by_soil(plants)
  var by_soil = List<Candidates>()
  for done, soil in soils {
    invariant by_soil.size == done and every at, it in by_soil { it.are_for(soils[at], plants) }

    proof takers_are_the_plants(plants, soil, plants.size)
    by_soil.push(Candidates.of(takers.get(soil) else [], plants))
  }

  PlantIndex { plants, soils, by_soil }
}

// The places of those that take this soil, among the first so many plants.
spec fn takers_of(soil: Soil, plants: [Plant], count: Int) -> [Int] {
  claim every it in result { 0 <= it < count }
  claim result.all_distinct(it => it)
  claim if count <= plants.size {
    every at in 0..count { result.has(at) == plants[at].soils.names.has(soil) }
  }

  if not 0 < count <= plants.size { return [] }
  takers_of(soil, plants, count - 1)
    + if plants[count - 1].soils.names.has(soil) { [count - 1] } else { [] }
}

proof fn takers_are_the_plants(plants: [Plant], soil: Soil, count: Int) {
  require 0 <= count <= plants.size
  claim identical(
    takers_of(soil, plants, count).map(at => plants[at]),
    plants[..count].filter(it => it.soils.names.has(soil)),
  )

  if count > 0 { takers_are_the_plants(plants, soil, count - 1) }
}

fn takers_by_soil(plants: [Plant]) -> Map<Soil, List<Size>> {
  claim every soil: Soil {
    (result.get(soil) else []) == takers_of(soil, plants, plants.size)
  }

  var takers = Map<Soil, List<Size>>()
  for at, plant in plants {
    invariant every soil: Soil { (takers.get(soil) else []) == takers_of(soil, plants, at) }

    for done, name in plant.soils.names {
      invariant every soil: Soil {
        (takers.get(soil) else [])
          == takers_of(soil, plants, at)
            + if plant.soils.names[..done].has(soil) { [at] } else { [] }
      }

      edit found = takers.get_or_insert(name, [])
      if found.last() != at { found.push(at) }
    }
  }

  takers
}

fn Candidates.of(places: [Size], plants: [Plant]) -> Candidates {
  proved require every it in places { it < plants.size }
  claim result.plants == places and identical(result.members, places.map(it => plants[it]))

  spec members = places.map(it => plants[it])
  unused = Limits { max_slope: [no_slope; lanes], min_shade: [0; lanes], max_shade: [0; lanes] }
  var limits = List.filled(places.size.ceil_div(lanes), unused), steepest = no_slope
  for at, place in places {
    invariant every it in 0..limits.size * lanes {
      limits[it / lanes].has(it % lanes, members[..at].get(it))
    }

    edit row = limits[at / lanes]
    row.max_slope[at % lanes] = plants[place].max_slope.units
    row.min_shade[at % lanes] = plants[place].min_shade.units
    row.max_shade[at % lanes] = plants[place].max_shade.units
    steepest = max(steepest, plants[place].max_slope.units)
  }

  Candidates { plants: places, members: proof_only(members), steepest, limits }
}

pub inline fn Candidates.any_takes(self, slope: Slope) -> Bool {
  claim result == @members.any(it => slope <= it.max_slope)

  slope.units <= @steepest
}

pub inline fn Candidates.any_suits(self, slope: Slope, hours: Hours) -> Bool {
  claim result == @members.any(it => allows(it, slope, hours.units))

  for row in 0..@limits.size {
    if @suited_in_row(row, slope, hours) != 0 { return true }
  }

  false
}

// There's a candidate at this place, and it suits such a spot.
pub spec fn Candidates.is_suited(self, at: Int, slope: Slope, hours: Hours) -> Bool {
  0 <= at < @members.size and allows(@members[at], slope, hours.units)
}

// Has a bit for each of `plants.chunk_up_to(run, run_size)`, which is set if it suits such a spot.
pub inline fn Candidates.suited(self, run: Size, slope: Slope, hours: Hours) -> u64 {
  claim every bit in 0..run_size {
    has_bit(result, bit) == @is_suited(run * run_size + bit, slope, hours)
  }

  first = run * (run_size / lanes)
  var found: u64 = 0
  for row in reverse first..min(first + run_size / lanes, @limits.size) {
    invariant every bit in 0..run_size {
      has_bit(found, bit)
        == (row * lanes + bit < (run + 1) * run_size
          and @is_suited(row * lanes + bit, slope, hours))
    }

    bits = @suited_in_row(row, slope, hours)
    found = (found << lanes) | u64(bits)
  }

  found
}

inline fn Candidates.suited_in_row(self, row: Size, slope: Slope, hours: Hours) -> u16 {
  require row < @limits.size
  claim every lane in 0..lanes {
    has_bit(result, lane) == @is_suited(row * lanes + lane, slope, hours)
  }

  claim (result != 0) == any at in row * lanes..(row + 1) * lanes { @is_suited(at, slope, hours) }

  limits = @limits[row]

  masks.bitmask_x16(
    lane => (slope.units <= limits.max_slope[lane])
      & (limits.min_shade[lane] <= hours.units)
      & (hours.units <= limits.max_shade[lane])
  )
}
