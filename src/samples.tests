// Small sites for generated tests. They draw on few values, so that shadows fall on spots, rays
// graze walls, buildings cover spots, and limits tie.
import ./geometry { Component, Meters }
import ./query { Query }
import ./shade
import ./site { Building, Hours, Name, Plant, Site, Slope, Soils, Spot, Sun }
import ./spots { SpotTable }

pub type Small = Int where 0 <= it <= 3
pub type Step = Int where -1 <= it <= 1
pub type SoilKind = clay | loam | sand

pub data SmallSpot { x: Small, y: Small, z: Small, soil: SoilKind, slope: Small }

// Spots are at whole meters, so only a wide one can have any inside it.
pub data SmallBuilding { x: Small, y: Small, z: Small, height: Small, is_wide: Bool = false }

pub data SmallSun { x: Step, y: Step, is_high: Bool, hours: Small }
pub data SmallPlant { soils: List<SoilKind>, max_slope: Small, min_shade: Small, range: Small }

pub data SmallSite {
  spots: List<SmallSpot>,
  buildings: List<SmallBuilding>,
  suns: List<SmallSun>,
  plants: List<SmallPlant>,
}

pub fn SmallSite.site(self) -> Site {
  Site {
    spots: SpotTable.of(List.filled_by(@spots.size, at => @spots[at].spot("s{at}"))),
    buildings: List.filled_by(@buildings.size, at => @buildings[at].building("b{at}")),
    suns: List.filled_by(@suns.size, at => @suns[at].sun("t{at}")),
    plants: List.filled_by(@plants.size, at => @plants[at].plant("p{at}")),
  }
}

pub fn SmallSpot.spot(self, name: Str) -> Spot {
  Spot { name, x: Meters(@x), y: Meters(@y), z: Meters(@z), soil: @soil.name, slope: Slope(@slope) }
}

pub fn SmallBuilding.width(self) -> Int {
  if @is_wide { 2 } else { 1 }
}

pub fn SmallBuilding.building(self, name: Str) -> Building {
  Building {
    name,
    min_x: Meters(@x),
    min_y: Meters(@y),
    min_z: Meters(@z),
    max_x: Meters(@x + @width()),
    max_y: Meters(@y + 2),
    max_z: Meters(@z + @height + 1),
  }
}

pub fn SmallSun.sun(self, name: Str) -> Sun {
  Sun {
    name,
    x: Component.units(@x * 500_000),
    y: Component.units(@y * 500_000),
    z: if @is_high { 1 } else { 0.5 },
    hours: Hours(@hours),
  }
}

pub fn SmallPlant.plant(self, name: Str) -> Plant {
  Plant {
    name,
    soils: Soils {
      names: if @soils.is_empty() { ["loam"] } else { @soils.map(soil => soil.name) },
    },
    max_slope: Slope(@max_slope),
    min_shade: Hours(@min_shade),
    max_shade: Hours(@min_shade + 2 * @range),
  }
}

pub data SmallQuery {
  soils: List<SoilKind>,
  min_slope: Small?,
  max_slope: Small?,
  min_shade: Small?,
  max_shade: Small?,
}

pub fn SmallQuery.query(self) -> Query {
  Query {
    soils: @soils.map(soil => soil.name),
    min_slope: @min_slope.map(n => Slope(n)),
    max_slope: @max_slope.map(n => Slope(n)),
    min_shade: @min_shade.map(n => Hours(n)),
    max_shade: @max_shade.map(n => Hours(2 * n)),
  }
}

// The site as it would be if it had only the sun directions that the query chooses.
pub fn with_chosen_suns(site: Site, query: Query) -> Site {
  if query.sun_prefixes.is_empty() { return site }

  suns = site.suns.filter(sun => query.sun_prefixes.any(it => sun.name.first_bytes(it.size) == it))
  Site { ..site, suns }
}

pub fn is_indoors(spot: Spot, buildings: [Building]) -> Bool {
  for it in buildings {
    if spot.x <= it.min_x or spot.x >= it.max_x { continue }
    if spot.y <= it.min_y or spot.y >= it.max_y { continue }
    if spot.z >= it.min_z and spot.z < it.max_z { return true }
  }

  false
}

// A slow model of a search, which traces every spot and tries every plant. It returns each match's
// spot, plant and hours of shade.
pub fn plain_search(site: Site, query: Query) -> List<(Name, Text, Hours)> {
  scene = shade.Scene.of(with_chosen_suns(site, query))
  var found = List<(Name, Text, Hours)>()
  for spot in site.spots.all() {
    hours = shade.trace_spot(spot.position(), scene).hours
    if is_indoors(spot, site.buildings) { continue }
    if not query.soils.is_empty() and not query.soils.has(spot.soil) { continue }
    if query.min_slope is some(limit) and spot.slope < limit { continue }
    if query.max_slope is some(limit) and spot.slope > limit { continue }
    if query.min_shade is some(limit) and hours < limit { continue }
    if query.max_shade is some(limit) and hours > limit { continue }

    for plant in site.plants {
      if not plant.soils.names.has(spot.soil) or spot.slope > plant.max_slope { continue }
      if hours < plant.min_shade or hours > plant.max_shade { continue }
      found.push((spot.name, plant.name, hours))
    }
  }

  found
}
