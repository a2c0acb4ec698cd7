// Joins a spot to the plants that take its soil and its slope, by a hash table on the soil.
import ./site { Plant, Soil, Spot }

pub type PlantIndex { pub readonly plants: List<Plant>, by_soil: Map<Soil, List<Plant>> }
  claim every soil, found in @by_soil { found == @plants.filter(it => it.soils.names.has(soil)) }
  claim every plant in @plants {
    every soil in plant.soils.names { @by_soil.has(soil) }
  }

pub fn PlantIndex.of(take plants: List<Plant>) -> PlantIndex {
  claim result.plants == old plants

  var by_soil = Map<Soil, List<Plant>>()
  for plant in plants {
    for soil in plant.soils.names {
      if not by_soil.has(soil) {
        by_soil[soil] = plants.filter(it => it.soils.names.has(soil))
      }
    }
  }

  PlantIndex { plants, by_soil }
}

pub fn PlantIndex.join(self, spot: Spot) -> List<Plant> {
  claim result == @plants.filter(it => it.soils.names.has(spot.soil) and spot.slope <= it.max_slope)

  proof filter_twice(@plants, it => it.soils.names.has(spot.soil), it => spot.slope <= it.max_slope)
  candidates = @by_soil.get(spot.soil) else return []
  candidates.filter(it => spot.slope <= it.max_slope)
}

// One lookup, and a comparison for each plant that it finds.
pub fn PlantIndex.cost(self, spot: Spot) -> Int { 1 + (@by_soil.get(spot.soil)?.size else 0) }

pub proof fn filter_twice(plants: [Plant], f: fn(Plant) -> Bool, g: fn(Plant) -> Bool) {
  claim identical(plants.filter(f).filter(g), plants.filter(it => f(it) and g(it)))
}
