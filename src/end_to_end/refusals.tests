// Commands that are refused, the order of the refusals, and that they leave the disk as it was.
// Those for a store that can't be used are in damage.tests.
import io
import server/scenarios { run_command, write_file }
import ../samples { SoilKind }
import ./commands { avoided, no_buildings, put_rows, refused, succeed, whole_disk }
import ./gardens { house_spots, seasonal_garden, with_garden, with_house }

test "each refusal has its message and exit code" with scenarios {
  with_house(() => {
    expect run_command("db remove spots pond") == refused(1, "spots: no row is named pond")
    expect run_command("db put suns -", input: [255]) == refused(1, "the rows aren't UTF-8")
    expect run_command("db put suns x") == refused(2, "\"x\": no such file or folder")
    expect run_command("db list trees").exit_code == 2
    expect run_command(each("other list spots", "other remove spots a"))
      == refused(3, "other: there's no store here yet: `put` makes one")
  })
}

test "a refused put doesn't make the store's folder" with scenarios {
  with_house(() => {
    expect run_command("new/garden put spots suns.csv").exit_code == 1
    expect not io.exists("new")
  })
}

test "a command that's refused leaves the whole disk as it was" with scenarios {
  folder = each("db", "new", "new/garden")
  command = each(
    "put spots bad.csv",
    "put buildings bad.csv",
    "put suns bad.csv --replace",
    "put plants bad.csv --replace",
    "put designs bad.csv --replace",
    "remove designs wing pond",
    "put spots twice.csv",
    "put spots missing.csv",
    "remove spots bank pond",
    "search --plant oak",
  )
  with_house(() => {
    write_file("bad.csv", "name\na\n")
    write_file("twice.csv", "{house_spots}west,0,0,0,loam,0\n")
    before = whole_disk()
    expect run_command("{folder} {command}").exit_code != 0
    expect whole_disk() == before
  })
}

test "a search that makes no sense is refused" with scenarios {
  with_house(() => {
    expect run_command("db search --plant oak") == refused(1, "no plant is named oak")
    for options in [
      "--min-shade 3 --max-shade 2",
      "--min-slope 3 --max-slope 2",
      "--max-slope -1",
    ] {
      expect run_command("db search {options}").exit_code == 2
    }

    succeed("db remove suns morning noon")
    expect run_command("db search")
      == refused(1, "there are no sun directions, so shade can't be worked out")
  })
}

test "a search with no plants is refused, and leaves the disk as it was" with scenarios {
  command = each("db search", "db search --min-shade 1", "db search --plant fern")
  with_house(() => {
    // A search that went on would make the results file, or write it again for the moved spot.
    if each(false, true) { _ = avoided() }
    succeed("db put spots moved.csv")
    succeed("db remove plants fern thyme")
    before = whole_disk()
    expect run_command(command) == refused(1, "there are no plants, so nothing can match")
    expect whole_disk() == before

    succeed("db remove suns morning noon")
    expect run_command(command)
      == refused(1, "there are no sun directions, so shade can't be worked out")
  })
}

test "the first soil that no spot has is refused, even if the others match" with scenarios {
  (arguments, message) = each(
    ("compare wing --soil Loam", "no spot has the soil Loam"),
    ("search --soil clay --soil sand --soil peat", "no spot has the soil sand"),
    ("search --soil 'clay;loam'", "no spot has the soil \"clay;loam\""),
    ("search --soil ''", "no spot has the soil \"\""),
    ("search --soil peat --plant oak", "no plant is named oak"),
    ("search --design pond --sun z --soil peat", "no spot has the soil peat"),
    ("compare wing --sun z --soil loam --soil Peat --soil clay", "no spot has the soil Peat"),
  )
  with_house(() => {
    // A search that went on would delete this design's results.
    _ = avoided("--design gone")
    succeed("db remove designs gone")
    before = whole_disk()
    expect run_command("db {arguments}") == refused(1, message)
    expect whole_disk() == before
  })
}

test "a soil is refused just if there are spots, and none that's left has it" (
  removed: [Bool; 4],
  asked: List<SoilKind>,
) with scenarios {
  with_house(() => {
    var soils = List<Text>()
    for at, line in house_spots.lines()[1..] {
      cells = line.split(',').list()
      if removed[at] { succeed("db remove spots {cells[0]}") } else { soils.push(cells[4]) }
    }

    result = run_command("db search{asked.map(it => " --soil {it}").join("")}")
    if not soils.is_empty() and asked.first_where(it => not soils.has(it.name)) is some(slip) {
      expect result == refused(1, "no spot has the soil {slip}")
    } else {
      expect result.exit_code == 0
    }
  })
}

test "the first prefix that no direction starts with is refused" with scenarios {
  (arguments, prefix) = each(
    ("search --design nope --sun jun --sun Dec --sun apr", "Dec"),
    ("compare nope low --sun '' --sun apr --sun Dec", "apr"),
    ("compare low --sun dec-12:000", "dec-12:000"),
    ("search --sun un", "un"),
    ("search --sun jun,dec", "\"jun,dec\""),
    ("search --sun 'jun*'", "\"jun*\""),
    ("search --sun 'jun '", "\"jun \""),
  )
  with_garden(seasonal_garden, () => {
    // A search that went on would delete this design's results.
    expect run_command("db search --design tall").exit_code == 0
    succeed("db remove designs tall")
    before = whole_disk()
    expect run_command("db {arguments}") == refused(1, "no sun direction starts with {prefix}")
    expect whole_disk() == before

    // A plant's name is written the same way.
    expect run_command("db search --plant {prefix}") == refused(1, "no plant is named {prefix}")
  })
}

test "a prefix is refused after a search's other refusals" with scenarios {
  command = "db {each("search", "compare wing")} --sun apr"
  with_house(() => {
    expect run_command("{command} --plant oak") == refused(1, "no plant is named oak")
    succeed("db remove plants fern thyme")
    expect run_command(command) == refused(1, "there are no plants, so nothing can match")
    succeed("db remove suns morning noon")
    expect run_command(command)
      == refused(1, "there are no sun directions, so shade can't be worked out")
  })
}

test "a design that can't be used is refused, after a search's own refusals" with scenarios {
  with_house(() => {
    put_rows(:designs, "clear,tower,,,,,,\nclear,shed,,,,,,\nclear,house,,,,,,\n")
    before = whole_disk()
    expect run_command("db search --design pond") == refused(1, "no design is named pond")
    expect run_command("db search --design clear")
      == refused(1, "design clear takes away shed, which the site doesn't have")
    expect run_command("db search --design pond --plant oak") == refused(1, "no plant is named oak")
    expect whole_disk() == before

    // The design follows the site.
    put_rows(:buildings, "house,0,0,0,10,10,10\nshed,0,0,0,1,1,1\ntower,0,0,0,1,1,9\n")
    expect run_command("db search --design clear").stderr.starts_with(no_buildings)
  })
}

test "a comparison is refused before either side is searched" with scenarios {
  no_shed = "design clear takes away shed, which the site doesn't have"
  (arguments, message) = each(
    ("pond", "no design is named pond"),
    ("clear", no_shed),
    ("wing pond", "no design is named pond"),
    ("wing clear", no_shed),
    ("pond clear", "no design is named pond"),
    ("clear pond", no_shed),
    ("pond clear --plant oak", "no plant is named oak"),
  )
  with_house(() => {
    put_rows(:designs, "clear,shed,,,,,,\n")
    _ = avoided("--design gone")
    succeed("db remove designs gone")
    before = whole_disk()
    expect run_command("db compare {arguments}") == refused(1, message)
    expect whole_disk() == before
  })
}
