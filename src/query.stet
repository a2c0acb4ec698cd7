// What a search asks for. All limits are inclusive.
import ./site { Hours, Plant, Slope, Spot }

pub data Query {
  soils: List<Text> = [],  // Any soil will do if this is empty.
  min_slope: Slope? = none,
  max_slope: Slope? = none,
  min_shade: Hours? = none,
  max_shade: Hours? = none,
  plants: List<Text> = [],        // So will any plant.
  sun_prefixes: List<Text> = [],  // And every sun direction counts.
}

// The conditions that depend only on the spot, and so can run in any order.
pub type Filter = soil | slope | shade

pub fn Query.has(self, filter: Filter) -> Bool {
  match filter {
    :soil => not @soils.is_empty()
    :slope => @min_slope is not none or @max_slope is not none
    :shade => @min_shade is not none or @max_shade is not none
  }
}

pub fn Query.allows_soil(self, soil: Str) -> Bool { @soils.is_empty() or @soils.has(soil) }

pub fn Query.allows_slope(self, slope: Slope) -> Bool {
  (@min_slope else slope) <= slope <= (@max_slope else slope)
}

pub fn Query.allows_shade(self, hours: Hours) -> Bool {
  (@min_shade else hours) <= hours <= (@max_shade else hours)
}

pub fn Query.allows_plant(self, name: Str) -> Bool { @plants.is_empty() or @plants.has(name) }
