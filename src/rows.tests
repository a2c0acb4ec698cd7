import csv
import sim
import ./cache { Cache }
import ./executor { Order }
import ./query { Query }
import ./samples
import ./shade { Scene }
import ./site { Building, Hours, Plant, Site, Slope, Soils, Spot, Sun }

// Writes the model's matches a cell at a time.
fn plain_rows(site: Site) -> Text {
  spots = Map.of(site.spots.all(), spot => (spot.name, spot))
  var out = csv.Writer.for_programs(',', line_ending: :lf)
  out.write_row(["spot", "plant", "soil", "slope", "shade_hours"])
  for (name, plant, hours) in samples.plain_search(site, Query {}) {
    slope = spots[name].slope.text().without_trailing_zeros()
    out.write_row([name, plant, spots[name].soil, slope, hours.text().without_trailing_zeros()])
  }

  out.take_text()
}

// Returns how many pieces the output came in.
fn expect_plain_rows(site: Site) -> Size {
  var cache = Cache.restore(none, Scene.of(site), site.spots)
  index = PlantIndex.of(site.plants, site.spots.soils)
  order = Order { before_join: [], after_join: [] }
  outcome = executor.execute(order, Query {}, index, edit cache, _ => {})

  var pieces = List<List<u8>>()
  rows = print(outcome.matches, site.spots, index, piece => pieces.push(piece))
  expect pieces.flatten().into_text() == plain_rows(site)
  expect rows == samples.plain_search(site, Query {}).size
  pieces.size
}

// Every spot has the same shade.
fn covered_site(spots: [Spot], take plants: List<Plant>, hours: Hours) -> Site {
  roof = Building { name: "b", min_x: -1, min_y: -1, min_z: 1, max_x: 1, max_y: 1, max_z: 2 }
  sun = Sun { name: "t", x: 0, y: 0, z: 1, hours }
  Site { spots: SpotTable.of(spots), buildings: [roof], suns: [sun], plants }
}

fn any_start() -> Text {
  sim.one_of(["a", " ", ",", "\"", "\n", "\r", "#", "=", "\u{feff}", "é"])
    + "x".repeat(sim.one_of([0, 0, 12, 28, 29, 30, 31, 70]))
}

fn any_number() -> Int { sim.one_of([0, 1, 10, 100, 101, 1000, 20_050, 8_784_000]) }

test "odd names and numbers are printed as a CSV writer prints them" (plants: u8) {
  soils = [any_start(), any_start()]
  spots = List.filled_by(Sim.below(4), at => Spot {
    name: "{any_start()}{at}",
    x: 0,
    y: 0,
    z: 0,
    soil: sim.one_of(soils),
    slope: Slope.units(sim.one_of([any_number(), Int.max_value()])),
  })

  _ = expect_plain_rows(
    covered_site(
      spots,
      List.filled_by(plants % 140, _ => Plant {
        name: any_start(),
        soils: Soils { names: [sim.one_of(soils), sim.one_of(soils)] },
        max_slope: Slope.units(sim.one_of([any_number(), Int.max_value()])),
        min_shade: Hours.units(sim.one_of([0, any_number()])),
        max_shade: 8784,
      }),
      Hours.units(any_number()),
    )
  )
}

test "a long answer comes in pieces" {
  spots =
    List.filled_by(120, at => Spot { name: "s{at}", x: 0, y: 0, z: 0, soil: "loam", slope: 1 })
  plants = List.filled_by(70, at => Plant {
    name: "p".repeat(1 + at),
    soils: Soils { names: ["loam"] },
    max_slope: 1,
    min_shade: 0,
    max_shade: 2,
  })

  expect expect_plain_rows(covered_site(spots, plants, 2)) == 3
}

test "every entry of the tables of digits is right" {
  for n in 0..2000 {
    var out = List.filled(move_size, u8(0))
    units = n * 1000 + n * 7 % 1000
    end = put_number(edit out, 0, units)
    expect out[..end].utf8() == ",{Slope.units(units).text().without_trailing_zeros()}"
  }
}
