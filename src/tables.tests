import ./untidy { Blank, Untidiness, tidy_file, untidy_file }

const header = "name,x,y,z,soil,slope\n"

fn site_with(table: Table, text: Str) -> Site {
  var site = Site {}
  apply(edit site, table, :put(text))
  site
}

fn refusal(table: Table, text: Str) -> Text {
  _ = site_with(table, text) catch e { return "{e}" }
  "accepted"
}

fn soils(site: Site) -> Text {
  site.spots.all().map(spot => "{spot.name}:{spot.soil}").join(" ")
}

test "rows are added, replaced and removed by name, and kept sorted" {
  var site = site_with(:spots, "{header}c,0,0,0,clay,1\na, 0, 0, 0, loam, 1\n")
  expect soils(site) == "a:loam c:clay"

  apply(edit site, :spots, :put("{header}b,0,0,0,sand,1\nc,0,0,0,peat,1\n"))
  expect soils(site) == "a:loam b:sand c:peat"

  apply(edit site, :spots, :remove(["a", "a"]))
  expect soils(site) == "b:sand c:peat"

  apply(edit site, :spots, :replace("{header}d,0,0,0,silt,1\n"))
  expect soils(site) == "d:silt"
}

fn rows_named(numbers: [u8], soil: Str) -> Text {
  header + numbers.map(it => "s{it % 20},{it},0,0,{soil},1\n").join("")
}

test "spots are put as the rows of any table are" (first: List<u8>, second: List<u8>) {
  stored = SpotTable.of(
    rows_after(List<Spot>(), :put(rows_named(Set.of(first.map(it => it % 20)).keys(), "clay")))
  )
  change: Change = if each(true, false) {
    :put(rows_named(second, "loam"))
  } else {
    :replace(rows_named(second, "loam"))
  }

  plain = rows_after(stored.all(), change) catch e {
    expect spots_after(stored, change) fails BadRow.repeated(_)
    return
  }

  expect spots_after(stored, change) == SpotTable.of(plain)
}

test "removing a missing row removes none" {
  var site = site_with(:spots, "{header}a,0,0,0,loam,1\n")
  expect apply(edit site, :spots, :remove(["a", "b"])) fails BadRow.missing("b")
  expect soils(site) == "a:loam"
}

test "a plant's soils share one cell" {
  site = site_with(:plants, "name,soils,max_slope,min_shade,max_shade\nfern,clay; loam,30,4,12\n")
  expect site.plants[0].soils.names == ["clay", "loam"]
  expect as_csv(site, :plants)
    == "name,soils,max_slope,min_shade,max_shade\nfern,clay;loam,30.000,4.000,12.000\n"
}

test "an untidy file stores just what the tidy one does" (changes: List<Untidiness>) {
  table = each(Table.all)
  tidy = tidy_file(table)
  expect site_with(table, untidy_file(tidy, changes)) == site_with(table, tidy)
}

test "a mistake below an untidy file is still refused, with its own line number" (
  changes: List<Untidiness>,
) {
  table = each(Table.all)
  (row, reason) = each(
    ("a\"b", "an unquoted cell contains a quote"),
    ("a \"b\"", "an unquoted cell contains a quote"),
    ("\"a\" b", "there's text after a cell's closing quote"),
    (" ,a", "a row has a different number of cells than the header"),
  )
  file = untidy_file(tidy_file(table), changes)
  (message, _) = refusal(table, "{file}{row}\n").cut_text(" (")
  expect message == "{reason}, on line {file.count("\n") + 1}"
}

test "so is a repeated column that the table uses" (changes: List<Untidiness>, column: u8) {
  table = each(Table.all)
  names = tidy_file(table).lines()[0]
  repeated = names.split(',').list()[Int(column) % (names.count(",") + 1)]
  expect refusal(table, untidy_file("{names},{repeated}", changes))
    .starts_with("two columns have the same name, on line ")
}

test "blanks in the middle of a name or a soil are kept" {
  text = "a{each(Blank.all).text}b"
  spot = site_with(:spots, "{header}\"{text}\",0,0,0,\"{text}\",1\n").spots.spot(0)
  plants = site_with(:plants, "name,soils,max_slope,min_shade,max_shade\nc,\"{text}\",1,1,1\n")
  expect spot.name == text and spot.soil == text and plants.plants[0].soils.names == [text]
}

test "a row that was stored with a line break keeps it, until the row is put again" {
  var site = Site {
    spots: SpotTable.of([Spot { name: "bog\n", x: 0, y: 0, z: 0, soil: "peat\n", slope: 1 }]),
  }

  apply(edit site, :spots, :put("{header}lawn,0,0,0,loam,1\n"))
  expect soils(site) == "bog\n:peat\n lawn:loam"

  row = each("\"bog\n\",0,0,0,\"peat\n\",1", "bog,0,0,0,peat,1")
  apply(edit site, :spots, :put("{header}{row}\n"))
  expect soils(site) == "bog:peat lawn:loam"
}

test "a file's first mistake is reported, with the file's own line number" {
  rows = "{header}\"\na\n\",0,0,0,\"wet\nclay\",1\n\n"
  expect refusal(:spots, "{rows}b,0,0,0,loam,-1\nc\"\n") == "slope: can't be negative, on line 7"
  expect refusal(:spots, "{rows}c\"\nb,0,0,0,loam,-1\n")
    .starts_with("an unquoted cell contains a quote, on line 7")
}

test "a bad spot is refused, with the reason" {
  (rows, reason) = each(
    ("a,0,0,0,loam,1\na,1,1,1,clay,1", "two rows are named a"),
    (",0,0,0,loam,1", "name: can't be blank, on line 2"),
    ("a,0,0,0,loam,-1", "slope: can't be negative, on line 2"),
    ("a,0,0,0,loam;clay,1", "soil: has to be one soil's name, on line 2"),
    ("a,0,0,0.0001,loam,1", "z: must be a number with at most 3 decimal places, on line 2"),
    ("a,0,0,2000000000,loam,1", "z: has to be within a billion meters of 0, on line 2"),
  )
  expect refusal(:spots, "{header}{rows}\n") == reason
}

test "so is a bad row of another table, or an empty file" {
  expect refusal(:spots, "") == "name: there's no column with this name, on line 1"
  expect refusal(:suns, "name,x,y,z,hours\na,1,0,0,1\n").starts_with("z has to be above 0")
  expect refusal(:buildings, "name,min_x,min_y,min_z,max_x,max_y,max_z\na,0,0,0,1,0,1\n")
    == "each min has to be below its max, on line 2"
  expect refusal(:plants, "name,soils,max_slope,min_shade,max_shade\nfern,clay;,30,4,12\n")
    == "soils: has to be soils with ; between them, on line 2"
}

const design_header = "name,building,min_x,min_y,min_z,max_x,max_y,max_z\n"

fn design_keys(site: Site) -> Text {
  site.designs.flat_map(it => it.rows()).map(row => "{row.name}:{row.building}").join(" ")
}

test "designs are added, replaced and removed whole, and kept sorted" {
  var site = site_with(:designs, "{design_header}b,y,,,,,,\na,y,,,,,,\nb,x,0,0,0,1,1,1\n")
  expect design_keys(site) == "a:y b:x b:y"

  apply(edit site, :designs, :put("{design_header}c,x,,,,,,\nb,z,,,,,,\nc,y,,,,,,\n"))
  expect design_keys(site) == "a:y b:z c:x c:y"

  expect apply(edit site, :designs, :remove(["a", "x"])) fails BadRow.missing("x")
  apply(edit site, :designs, :remove(["c"]))
  expect design_keys(site) == "a:y b:z"

  apply(edit site, :designs, :replace("{design_header}b,x,,,,,,\n"))
  expect design_keys(site) == "b:x"
}

test "the designs that are listed can be put again" {
  site = site_with(:designs, "{design_header}\"a,b\",x, , ,,,,\t\na,\"y,z\",-1,-2,-3,1.5,2,3\n")
  listed = as_csv(site, :designs)
  expect listed
    == "{design_header}a,\"y,z\",-1.000,-2.000,-3.000,1.500,2.000,3.000\n\"a,b\",x,,,,,,\n"
  expect site_with(:designs, listed) == site
}

test "a design's numbers follow a building's rules" {
  numbers = each(
    "0,0,0,0,1,1",
    "0,2,0,1,1,1",
    "0,0,1,1,1,1",
    "0,0,0,1,1,0.0001",
    "0,0,0,2000000000,1,1",
    "a,0,0,1,1,1",
  )
  expected = refusal(:buildings, "name,min_x,min_y,min_z,max_x,max_y,max_z\nx,{numbers}\n")
  expect expected != "accepted" and refusal(:designs, "{design_header}a,x,{numbers}\n") == expected
}

test "a design's row has all six numbers or none" {
  given = each(1..63)
  numbers = List.filled_by(6, at => if (given >> at) % 2 == 1 { "{at}" } else { "" }).join(",")
  expect refusal(:designs, "{design_header}a,x,{numbers}\n")
    == "give all six numbers, or leave them all empty, on line 2"
}

test "a design's row needs both names and every column, and can't be repeated" {
  expect refusal(:designs, "{design_header},x,,,,,,\n") == "name: can't be blank, on line 2"
  expect refusal(:designs, "{design_header}a,,,,,,,\n") == "building: can't be blank, on line 2"
  expect refusal(:designs, "name,building\na,x\n")
    == "min_x: there's no column with this name, on line 1"
  expect refusal(:designs, "{design_header}a,x\n") != "accepted"
  expect refusal(:designs, "{design_header}a,x,,,,,,\nb,x,,,,,,\na,x,0,0,0,1,1,1\n")
    == "two rows are named a, with building x"
}
