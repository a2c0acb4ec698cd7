// What a comparison prints and reports.
import server/scenarios { power_loss, run_command, write_file }
import ../tables { Table }
import ./commands {
  changes_heading, heading, last_line, left_out, no_buildings, own_words, put_rows, reused, succeed,
  summary_heading,
}
import ./gardens { covered_garden, redesigned_garden, seasonal_garden, with_garden, with_house }

test "a comparison lists what a design loses and gains, and saves both sides' results"
    with scenarios {
  with_garden(redesigned_garden, () => {
    compared = run_command("db compare shed")
    expect compared.exit_code == 0 and last_line(compared.stderr) == "Lost: 2, gained: 5"
    expect compared.stdout == """
      {changes_heading}s2,fern,lost,3,4,7.5,0
      s2,thyme,gained,3,4,7.5,0
      s3,fern,gained,0,10,0,7.5
      s3,hosta,gained,0,10,0,7.5
      s3,thyme,lost,0,10,0,7.5
      s4,hosta,gained,1.5,11,0,3.5
      s7,thyme,gained,-10,3,7.5,0

      """

    power_loss()
    searched = run_command("db search --design shed")
    expect searched.exit_code == 0 and last_line(searched.stderr) == reused(6)
    expect searched.stdout == """
      {heading}s1,fern,loam,2,7.5
      s1,hosta,loam,2,7.5
      s2,thyme,loam,12,0
      s3,fern,loam,2,7.5
      s3,hosta,loam,2,7.5
      s4,hosta,loam,2,3.5
      s4,thyme,loam,2,3.5
      s5,thyme,sand,5,0
      s7,thyme,sand,5,0

      """

    expect last_line(run_command("db search").stderr) == reused(6)
  })
}

test "a comparison gains nothing inside a building, and still prints both shades" with scenarios {
  with_garden(covered_garden, () => {
    compared = run_command("db compare shed")
    expect compared.exit_code == 0 and compared.stdout == """
      {changes_heading}arbor,fern,gained,-10,7,0,7.5
      arbor,thyme,lost,-10,7,0,7.5
      bed,thyme,lost,0,7,0,7.5
      bog,moss,gained,0,9,0,7.5
      edge,fern,gained,0,8,0,7.5
      edge,thyme,lost,0,8,0,7.5

      """

    expect compared.stderr.lines().filter(it => it.starts_with(left_out))
      == ["{left_out}: 1", "{left_out}: 2"]
  })
}

test "a comparison counts the chosen directions on both sides" with scenarios {
  with_garden(seasonal_garden, () => {
    result = run_command("db compare low tall --sun dec --sun mid --max-slope 10")
    expect result.exit_code == 0 and last_line(result.stderr) == "Lost: 1, gained: 2"
    expect result.stdout == """
      {changes_heading}s3,fern,gained,-2.5,3,6,7.5
      s4,hosta,gained,0,10,0,6
      s4,thyme,lost,0,10,0,6

      """
  })
}

test "a spot that fails a limit on one side loses even the plants that would suit it"
    with scenarios {
  with_house(() => {
    expect run_command("db compare bungalow --min-shade 1 --plant thyme").stdout
      == "{changes_heading}west,thyme,lost,-5,5,2.5,0\n"
    expect run_command("db compare bungalow --plant thyme").stdout == changes_heading
  })
}

test "a comparison's cells are written as a search's are" with scenarios {
  with_house(() => {
    put_rows(:spots, "\"a \"\"b\"\"\",-0.05,0.125,0,peat,0\n")
    put_rows(:plants, "\"moss, grey\",peat,0,1,9\n", "--replace")
    expect run_command("db compare gone").stdout
      == "{changes_heading}\"a \"\"b\"\"\",\"moss, grey\",lost,-0.05,0.125,2.5,0\n"
    expect run_command("db compare gone --summary").stdout
      == "{summary_heading}\"moss, grey\",1,0,1,0\n"
  })
}

test "a summary has a row for each plant that's asked for, in name order" with scenarios {
  with_garden(redesigned_garden, () => {
    summed = run_command("db compare shed open --summary --max-slope 10")
    expect summed.exit_code == 0 and summed.stderr.contains("\nAfter:\n{no_buildings}")
    expect summed.stdout
      == "{summary_heading}fern,2,0,2,0\nhosta,3,0,3,0\nrush,0,0,0,0\nthyme,3,5,0,2\n"

    named = run_command("db compare --summary shed --plant thyme --plant rush --plant thyme")
    expect named.stdout == "{summary_heading}rush,0,0,0,0\nthyme,3,4,1,2\n"
    expect last_line(named.stderr) == "Lost: 1, gained: 2"
  })
}

test "a summary's counts are plain digits, and the totals have commas" with scenarios {
  with_house(() => {
    put_rows(:spots, List.filled_by(1204, at => "s{at},-5,5,0,clay,0\n").join(""), "--replace")
    summed = run_command("db compare gone --summary")
    expect summed.stdout == "{summary_heading}fern,1204,0,1204,0\nthyme,0,0,0,0\n"
    expect last_line(summed.stderr) == "Lost: 1,204, gained: 0"
  })
}

test "each side of a comparison has the notices and report of a search" with scenarios {
  (sides, first, second, totals) = each(
    ("gone", "", " --design gone", "Lost: 3, gained: 0"),
    ("gone wing", " --design gone", " --design wing", "Lost: 0, gained: 4"),
    ("wing wing", " --design wing", " --design wing", "Lost: 0, gained: 0"),
  )
  with_house(() => {
    for table in Table.all { succeed("twin put {table} {table}.csv") }
    for folder in ["db", "twin"] { write_file("{folder}/results.db", "{own_words}, damaged") }
    before = run_command("twin search --min-shade 1{first}").stderr
    after = run_command("twin search --min-shade 1{second}").stderr
    expect run_command("db compare {sides} --min-shade 1").stderr
      == "Before:\n{before}After:\n{after}{totals}\n"
  })
}
