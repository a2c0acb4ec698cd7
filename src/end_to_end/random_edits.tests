// Whole runs with random edits, which are compared with slow models that save nothing.
import server/scenarios { power_loss, run_command }
import ../main { with_machine }
import ../query { Query }
import ../samples { Small, SmallBuilding, SmallPlant, SmallSite, SmallSpot, SmallSun, SoilKind }
import ../shade
import ../site { Hours, Site, Slope, Spot }
import ../tables { Table }
import ./commands { changes_heading, columns, last_line, put_rows, succeed, summary_heading }

// Each row is chosen by its position, so that edits often meet.
type Edit =
  | spot(Small, SmallSpot)
  | building(Small, SmallBuilding)
  | sun(Small, SmallSun)
  | plant(Small, SmallPlant)
  | demolish
  | cut_power

fn put_at<T: Copy>(edit rows: List<T>, at: Small, take row: T) {
  if at < rows.size { rows[at] = row } else { rows.push(row) }
}

fn apply(edit small: SmallSite, change: Edit) {
  match change {
    :spot(at, row) => put_at(edit small.spots, at, row)
    :building(at, row) => put_at(edit small.buildings, at, row)
    :sun(at, row) => put_at(edit small.suns, at, row)
    :plant(at, row) => put_at(edit small.plants, at, row)
    :demolish => _ = small.buildings.pop()
    :cut_power => power_loss()
  }
}

fn put_site(folder: Str, site: Site) {
  for table in Table.all {
    succeed("{folder} put {table} - --replace", tables.as_csv(site, table))
  }
}

fn expect_plain_matches(printed: Str, site: Site, query: Query) {
  rows = printed.lines()[1..].map(line => line.split(',').list())
  expect rows.map(row => "{row[0]} {row[1]} {row[4]}") == samples.plain_search(site, query)
    .map(((spot, plant, hours)) => "{spot} {plant} {hours.to_int(:down)}")
}

type Rounds = List<(Edit, Small)> where it.size <= 12

test "after any edits, a search matches a model that saves nothing" (rounds: Rounds)
    with scenarios {
  var small = SmallSite {
    spots: List.filled_by(4, x => SmallSpot { x, y: 1, z: 0, soil: :loam, slope: 0 }),
    buildings: [SmallBuilding { x: 1, y: 0, z: 1, height: 1 }],
    suns: [SmallSun { x: 1, y: 0, is_high: false, hours: 2 }],
    plants: [SmallPlant { soils: [:clay, :loam, :sand], max_slope: 3, min_shade: 0, range: 3 }],
  }

  with_machine(() => {
    for (change, min_shade) in rounds {
      apply(edit small, change)
      site = small.site()
      put_site("db", site)

      printed = run_command("db search --min-shade {min_shade}")
      expect printed.exit_code == 0
      expect_plain_matches(printed.stdout, site, Query { min_shade: Hours(min_shade) })
    }
  })
}

// Each of a design's rows is for the site's building at its place, or for a new one past the last.
type Draft = keep | take_away | build(SmallBuilding)
type Drafts = [Draft; 4]

// Puts the design, and returns the site that making its changes would leave.
fn put_draft(name: Str, drafts: Drafts, site: Site) -> Site {
  var rows = "{name},b,9,9,0,10,10,1\n", made = copy site
  tables.apply(edit made, :buildings, :put("{columns(:buildings)}b,9,9,0,10,10,1\n"))
  for at, draft in drafts {
    if draft is :take_away and at < site.buildings.size {
      rows.add("{name},b{at},,,,,,\n")
      tables.apply(edit made, :buildings, :remove(["b{at}"]))
    } else if draft is :build(it) {
      text = tables.as_csv(Site { buildings: [it.building("b{at}")] }, :buildings)
      rows.add("{name},{text.lines()[1]}\n")
      tables.apply(edit made, :buildings, :put(text))
    }
  }

  put_rows(:designs, rows)
  made
}

fn whole_hours(spot: Spot, site: Site) -> Int {
  shade.trace_spot(spot.position(), shade.Scene.of(site)).hours.to_int(:down)
}

// A slow model of a comparison, which looks for each pair in two plain searches. It returns the
// rows, the summary's rows and the totals.
fn plain_comparison(before: Site, after: Site, query: Query) -> (Text, Text, Text) {
  [was, now] = [before, after].map(it => samples.plain_search(it, query).map(row => (row.0, row.1)))
    else panic("there are two")
  (lost, gained) = (was.filter(it => not now.has(it)), now.filter(it => not was.has(it)))

  var rows = "", summary = ""
  for spot in before.spots.all() {
    place = "{spot.x.to_int(:down)},{spot.y.to_int(:down)}"
    end = "{place},{whole_hours(spot, before)},{whole_hours(spot, after)}\n"
    for plant in before.plants {
      if lost.has((spot.name, plant.name)) { rows.add("{spot.name},{plant.name},lost,{end}") }
      if gained.has((spot.name, plant.name)) { rows.add("{spot.name},{plant.name},gained,{end}") }
    }
  }

  for plant in before.plants {
    counts = [was, now, lost, gained].map(pairs => "{pairs.count(it => it.1 == plant.name)}")
    summary.add("{plant.name},{counts.join(",")}\n")
  }

  (rows, summary, "Lost: {lost.size}, gained: {gained.size}")
}

fn options_for(query: Query) -> Text {
  var options = query.soils.map(it => " --soil {it}").join("")
  if query.min_slope is some(it) { options.add(" --min-slope {it}") }
  if query.max_slope is some(it) { options.add(" --max-slope {it}") }
  if query.min_shade is some(it) { options.add(" --min-shade {it}") }
  if query.max_shade is some(it) { options.add(" --max-shade {it}") }
  for it in query.sun_prefixes { options.add(" --sun '{it}'") }
  options
}

data Trial { change: Edit, first: Drafts?, second: Drafts, limits: Limits }
type Trials = List<Trial> where it.size <= 4

data Limits { is_loam_only: Bool, max_slope: Small?, min_shade: Small?, more_shade: Small? }

fn Limits.query(self) -> Query {
  Query {
    soils: if @is_loam_only { ["loam"] } else { [] },
    max_slope: @max_slope.map(n => Slope(n)),
    min_shade: @min_shade.map(n => Hours(n)),
    max_shade: @more_shade.map(n => Hours((@min_shade else 0) + n)),
  }
}

fn small_garden() -> SmallSite {
  SmallSite {
    spots: List.filled_by(9, at => SmallSpot {
      x: at % 4,
      y: at / 3,
      z: 0,
      soil: if at % 4 == 3 { :clay } else { :loam },
      slope: at % 3,
    }),
    buildings: [
      SmallBuilding { x: 1, y: 0, z: 1, height: 1 },
      SmallBuilding { x: 2, y: 1, z: 1, height: 0 },
    ],
    suns: List.filled_by(3, at => SmallSun { x: at - 1, y: 0, is_high: true, hours: at + 1 }),
    plants: List.filled_by(3, at => SmallPlant {
      soils: SoilKind.all[at / 2..],
      max_slope: at + 1,
      min_shade: at,
      range: 1,
    }),
  }
}

test "after any edits, a comparison is the difference between really making the changes" (
  trials: Trials,
) with scenarios {
  var small = small_garden()
  with_machine(() => {
    for trial in trials {
      apply(edit small, trial.change)
      site = small.site()
      put_site("db", site)

      (query, after) = (trial.limits.query(), put_draft("two", trial.second, site))
      (before, sides) = match trial.first {
        some(drafts) => (put_draft("one", drafts, site), "one two")
        none => (copy site, "two")
      }

      options = options_for(query)
      own = run_command("db search{options}").stdout
      (rows, summary, totals) = plain_comparison(before, after, query)
      listed = run_command("db compare {sides}{options}")
      expect listed.stdout == "{changes_heading}{rows}" and last_line(listed.stderr) == totals

      summed = run_command("db compare {sides}{options} --summary")
      expect summed.stdout == "{summary_heading}{summary}" and last_line(summed.stderr) == totals
      expect summed.stderr.count("\nShade traced: 0 ") == 2

      // None of that, nor removing a design, has cost the site a match or a result.
      succeed("db remove designs two")
      again = run_command("db search{options}")
      expect again.stdout == own and again.stderr.contains("\nShade traced: 0 ")
    }
  })
}

// In the table's order. Some start with others, and some differ only in case.
const sun_names: List<Text> = ["A", "a", "a*", "ab", "ba", "é"]

type SunNumber = Int where 0 <= it <= 5
type Prefixes = List<(SunNumber, Small)> where 1 <= it.size <= 3

// Each prefix is so many characters of a direction's name.
data SeasonTrial { change: Edit, prefixes: Prefixes, design: Drafts, limits: Limits }
type SeasonTrials = List<SeasonTrial> where it.size <= 3

fn SeasonTrial.query(self) -> Query {
  sun_prefixes = @prefixes.map(
    ((sun, size)) => sun_names[sun].char_list().first_items(size).map(it => "{it}").join("")
  )
  Query { ..@limits.query(), sun_prefixes }
}

test "after any edits, --sun prints what a store with only those directions does" (
  trials: SeasonTrials,
) with scenarios {
  var small = small_garden()
  small.suns += small.suns.map(it => SmallSun { ..it, y: 1, is_high: false })
  with_machine(() => {
    for trial in trials {
      apply(edit small, trial.change)
      suns_by_name = List.filled_by(sun_names.size, at => small.suns[at].sun(sun_names[at]))
      (site, query) = (Site { ..small.site(), suns: suns_by_name }, trial.query())
      put_site("db", site)
      put_site("twin", samples.with_chosen_suns(site, query))

      _ = put_draft("plan", trial.design, site)
      design = run_command("db list designs").stdout
      succeed("twin put designs -", design)

      (options, limits) = (options_for(query), options_for(trial.limits.query()))
      whole = run_command("db search{limits}").stdout
      for command in ["search", "search --design plan", "compare plan", "compare plan --summary"] {
        result = run_command("db {command}{options}")
        expect result.exit_code == 0
        expect result.stdout == run_command("twin {command}{limits}").stdout
      }

      again = run_command("db search{options}")
      expect again.stderr.contains("\nShade traced: 0 ")
      expect_plain_matches(again.stdout, site, query)

      // None of that has cost the whole table a match or a result.
      after = run_command("db search{limits}")
      expect after.stdout == whole and after.stderr.contains("\nShade traced: 0 ")
    }
  })
}
