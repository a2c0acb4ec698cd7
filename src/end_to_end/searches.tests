// What a search prints and reports.
import server/scenarios { run_command, write_file }
import ../main { with_machine }
import ./commands {
  columns, heading, last_line, left_out, no_buildings, own_words, put_rows, refused, succeed,
}
import ./gardens { covered_garden, seasonal_garden, wall, with_garden, with_house }

test "a search prints its matches, its plan and what it avoided" with scenarios {
  with_house(() => {
    result = run_command("db search --max-slope 20 --min-shade 2.5")
    expect result.exit_code == 0
    expect result.stdout
      == "{heading}north,fern,clay,5,4\nwest,fern,loam,10,2.5\nwest,thyme,loam,10,2.5\n"

    // The sample is bank and west.
    expect result.stderr == """
      Plan, from a sample of 2 spots:
      step            cost  passes  cost/rejection  spots in  spots out
      slope              1   50.0%             2.0         4          3
      join to plants     1   50.0%             2.0         3          3
      shade              3   75.0%            12.0         3          2
      plants' shade                                        2          2

      Matches: 3, at 2 of 4 spots
      Shade traced: 4 (2 for the sample), which a plain scan would do in 8 box tests
      Shade avoided: 0 (0 reused, 0 not needed)

      """
  })
}

const bank_spots = """
  s1,0,10,0,loam,2
  s2,0,0,0,loam,2
  s3,3,4,0,loam,12
  s4,0,4.001,0,loam,2
  s5,5,12,0,loam,20
  s6,0,14,0,loam,2
  s7,0,16,0,loam,2
  s8,0,18,0,loam,30
  s9,1,1,0,loam,50

  """

// Returns the report.
fn search_garden(rows: Str) -> Text {
  result = run_command("db search --min-shade 6")
  expect result.exit_code == 0 and result.stdout == "{heading}{rows}"
  result.stderr
}

test "a garden is searched as its tables are put, one at a time" with scenarios {
  with_machine(() => {
    put_rows(:spots, bank_spots)
    put_rows(:suns, "a,0.5,-1,1,2\nb,0.2,-1,1,2\nc,-0.2,-1,1,2\nd,-0.5,-1,1,2\n")
    expect run_command("db search --min-shade 6")
      == refused(1, "there are no plants, so nothing can match")

    put_rows(:plants, "fern,loam,30,6,12\nhosta,loam,10,5,10\n")
    expect search_garden("").starts_with(no_buildings)

    put_rows(:buildings, wall)
    rows = "s2,fern,loam,2,8\ns2,hosta,loam,2,8\ns3,fern,loam,12,8\n"
    expect search_garden(rows).contains(
      "\nShade traced: 8 (3 for the sample), which a plain scan would do in 32 box tests\n"
    )
    expect last_line(search_garden(rows)) == "Shade avoided: 9 (8 reused, 1 not needed)"
  })
}

test "each option narrows the search" with scenarios {
  (options, rows) = each(
    ("--soil clay", "north,fern,clay,5,4\n"),
    (
      "--soil clay --soil loam --min-shade 1 --plant fern",
      "north,fern,clay,5,4\nwest,fern,loam,10,2.5\n",
    ),
    ("--min-slope 10 --plant fern", "west,fern,loam,10,2.5\n"),
    ("--max-shade 2.499", "lawn,thyme,loam,0,0\n"),
    ("--plant thyme", "lawn,thyme,loam,0,0\nwest,thyme,loam,10,2.5\n"),
    ("--soil clay --min-slope 6", ""),
  )
  with_house(() => {
    expect run_command("db search {options}").stdout == "{heading}{rows}"
  })
}

test "a search with no buildings runs, and says so before its plan" with scenarios {
  with_house(() => {
    succeed("db remove buildings house")

    // The second search has its results saved.
    for _ in 0..2 {
      result = run_command("db search")
      expect result.exit_code == 0
      expect result.stdout == "{heading}lawn,thyme,loam,0,0\nwest,thyme,loam,10,0\n"
      expect result.stderr.starts_with("{no_buildings}Plan, ")
    }

    write_file("db/results.db", "{own_words}, damaged")
    report = run_command("db search").stderr
    expect report.starts_with("Some saved results") and report.contains("\n{no_buildings}Plan, ")
  })
}

test "having no spots brings no refusal or notice of its own" with scenarios {
  with_house(() => {
    succeed("db remove spots bank lawn north west")
    is_open_field = each(false, true)
    if is_open_field { succeed("db remove buildings house") }

    result = run_command("db search --min-shade 1")
    notice = if is_open_field { no_buildings } else { "" }
    expect result.exit_code == 0 and result.stdout == heading
    expect result.stderr.starts_with("{notice}Plan, from a sample of 0 spots:\n")
  })
}

test "a search with a design prints what it would if the changes were made" with scenarios {
  (design, change, rows) = each(
    ("bungalow", "put buildings -", "house,0,0,0,10,10,3\n"),
    ("wing", "put buildings -", "wing,0,-30,0,10,-25,10\n"),
    ("gone", "remove buildings house", ""),
  )
  options = each("", " --min-shade 1 --plant fern")
  with_house(() => {
    designed = run_command("db search --design nothing --design {design}{options}")
    expect designed.exit_code == 0
    succeed("db {change}", "{columns(:buildings)}{rows}")
    expect run_command("db search{options}") == designed
  })
}

test "a search counts each direction that starts with a prefix, once" with scenarios {
  with_garden(seasonal_garden, () => {
    result = run_command("db search --sun jun --sun jun-1")
    expect result.exit_code == 0
    expect result.stdout == """
      {heading}s1,fern,loam,2,11.5
      s2,hosta,loam,4,3
      s3,thyme,loam,2,0
      s4,thyme,sand,5,0
      s5,thyme,loam,12,0

      """
  })
}

test "the report counts the spots that only a building kept from matching" with scenarios {
  with_garden(covered_garden, () => {
    ferns = run_command("db search --design shed --plant fern")
    expect ferns.stdout == "{heading}arbor,fern,loam,2,7.5\nedge,fern,loam,2,7.5\n"
    expect ferns.stderr == """
      Plan, from a sample of 3 spots:
      step            cost  passes  cost/rejection  spots in  spots out
      join to plants     1   80.0%             5.0         6          5
      plants' shade                                        5          4

      {left_out}: 2
      Matches: 2, at 2 of 6 spots
      Shade traced: 5 (0 for the sample), which a plain scan would do in 44 box tests
      Shade avoided: 1 (0 reused, 1 not needed)

      """

    // It's too dark in there for thyme anyway.
    thyme = run_command("db search --design shed --plant thyme")
    expect thyme.stdout == "{heading}roof,thyme,loam,2,0\n" and not thyme.stderr.contains(left_out)
  })
}
