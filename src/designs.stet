// Designs are kept beside the site. Each holds only how its buildings differ from the site's.
import bytes { Bytes }
import csv { Csv }
import ./geometry { Coordinate }
import ./site { Building, Name, Site }

pub type Alteration =
  | build(Building)  // Adds it, or has it stand in for the site's building of that name.
  | take_away(name: Name)

pub Alteration is Bytes

fn Alteration.building_name(self) -> Name {
  match self {
    :build(building) => building.name
    :take_away(name) => name
  }
}

// Its alterations are sorted by their buildings' names.
pub data Design { name: Name, alterations: List<Alteration> }

pub Design is Bytes

// An alteration as it's put and listed.
pub data DesignRow {
  name: Name,
  building: Name,
  min_x: Coordinate? = none,
  min_y: Coordinate? = none,
  min_z: Coordinate? = none,
  max_x: Coordinate? = none,
  max_y: Coordinate? = none,
  max_z: Coordinate? = none,
}
  where [min_y, min_z, max_x, max_y, max_z].all(it => (it is none) == (min_x is none)),
    "give all six numbers, or leave them all empty",
    is_below(min_x, max_x) and is_below(min_y, max_y) and is_below(min_z, max_z),
    "each min has to be below its max"

pub DesignRow is Csv

fn is_below(low: Coordinate?, high: Coordinate?) -> Bool {
  if low is some(a) and high is some(b) { a < b } else { true }
}

pub fn DesignRow.alteration(self) -> Alteration {
  (some(min_x), some(min_y), some(min_z), some(max_x), some(max_y), some(max_z)) =
    (@min_x, @min_y, @min_z, @max_x, @max_y, @max_z) else return :take_away(@building)
  :build(Building { name: @building, min_x, min_y, min_z, max_x, max_y, max_z })
}

pub fn Design.rows(self) -> List<DesignRow> {
  @alterations.map(it => match it {
    :build(Building { name, min_x, min_y, min_z, max_x, max_y, max_z }) => DesignRow {
      name: @name,
      building: name,
      min_x,
      min_y,
      min_z,
      max_x,
      max_y,
      max_z,
    }
    :take_away(building) => DesignRow { name: @name, building }
  })
}

pub type Refusal = unknown(name: Text) | nothing_to_take_away(design: Text, building: Text)

pub Refusal is Shown {
  fn text(self) -> LogLine {
    match self {
      :unknown(name) => "no design is named {name}"
      :nothing_to_take_away(design, building) =>
        "design {design} takes away {building}, which the site doesn't have"
    }
  }
}

// Returns the buildings as they'd stand with this design, or with none.
pub fn buildings_with(site: Site, name: Text?) -> List<Building> {
  claim match name {
    none => succeeds and result == site.buildings
    some(wanted) => if site.designs.first_where(it => it.name == wanted) is some(design) {
      succeeds == design.fits(site.buildings)
        and if succeeds { design.leaves(result, site.buildings) }
    } else {
      fails Refusal(:unknown(_))
    }
  }

  wanted = name else return site.buildings
  design = site.designs.first_where(it => it.name == wanted) else fail Refusal.unknown(wanted)
  design.built_on(site.buildings)
}

// Every building that it takes away is there.
pub spec fn Design.fits(self, buildings: [Building]) -> Bool {
  every it in @alterations {
    if it is :take_away(name) { buildings.any(building => building.name == name) }
  }
}

// They're the buildings that it builds, and those of the site's that it doesn't name.
pub spec fn Design.leaves(self, standing: [Building], buildings: [Building]) -> Bool {
  every it: Building {
    standing.has(it)
      == (@alterations.has(:build(it))
        or (buildings.has(it) and not @alterations.any(other => other.is_about(it.name))))
  }
}

spec fn Alteration.is_about(self, name: Name) -> Bool {
  (self is :build(building) and building.name == name) or self == :take_away(name)
}

// They're sorted as the table would be, since a plan's costs and saved results depend on the order.
fn Design.built_on(self, buildings: [Building]) -> List<Building> {
  claim succeeds == @fits(buildings) and if succeeds { @leaves(result, buildings) }

  names = Set.of(buildings.map(it => it.name))
  for it in @alterations {
    if it is :take_away(name) and not names.has(name) {
      fail Refusal.nothing_to_take_away(@name, name)
    }
  }

  altered = Set.of(@alterations.map(it => it.building_name()))
  kept = buildings.filter(it => not altered.has(it.name))
  built = @alterations.filter_map(it => if it is :build(building) { building } else { none })
  (kept + built).sorted_by(it => it.name)
}
