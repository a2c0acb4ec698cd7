// Putting, removing and listing rows.
import server/scenarios { CommandResult, run_command }
import ../main { with_machine }
import ../tables { Table }
import ./commands { heading, put_rows, refused, succeed, whole_disk }
import ./gardens { covered_garden, wall, with_garden, with_house }

test "tables are kept from one run to the next" with scenarios {
  with_house(() => {
    succeed("db put spots moved.csv")
    succeed("db remove spots bank lawn")
    listed = run_command("db list spots").stdout
    expect listed == """
      name,x,y,z,soil,slope
      north,5.000,15.000,0.000,clay,5.000
      west,-50.000,5.000,0.000,loam,10.000

      """

    succeed("db put spots spots.csv")
    succeed("db put spots - --replace", listed)
    expect run_command("db list spots").stdout == listed
  })
}

test "names with a dash or a comma can be removed, listed and searched" with scenarios {
  with_machine(() => {
    put_rows(:spots, """
      s2,3,4,0,loam,12
      -old,1,1,0,loam,8
      "bed, north",-1.5,2.25,0,sandy loam,5
      s1,0,0,0,loam,4.999
      s3,0,4.001,0,loam,5
      """)
    expect run_command("db remove spots s1 pond") == refused(1, "spots: no row is named pond")
    succeed("db remove spots -- -old")
    expect run_command("db list spots") == CommandResult {
      stdout: """
        name,x,y,z,soil,slope
        "bed, north",-1.500,2.250,0.000,sandy loam,5.000
        s1,0.000,0.000,0.000,loam,4.999
        s2,3.000,4.000,0.000,loam,12.000
        s3,0.000,4.001,0.000,loam,5.000

        """,
    }

    put_rows(:suns, "-am,0.5,-1,1,2.5\nnoon,0,-1,0.25,4\n")
    put_rows(:buildings, wall)
    put_rows(:plants, """
      fern,loam;sandy loam,12,2.5,12
      hosta,loam;sandy loam,30,0,10
      thyme,loam,40,0,2
      """)
    result =
      run_command("db search --sun=-am --min-slope 5 --max-shade 2.5 --plant thyme --plant fern")
    expect result.exit_code == 0 and result.stderr.contains("\nMatches: 3, at 3 of 4 spots\n")
    expect result.stdout == """
      {heading}"bed, north",fern,sandy loam,5,2.5
      s2,fern,loam,12,2.5
      s3,thyme,loam,5,0

      """
  })
}

test "a line break at the end of a soil doesn't cost a match" with scenarios {
  with_house(() => {
    put_rows(:spots, "bog,5,15,0,\"peat\n\",1\n")
    put_rows(:plants, "moss,\"peat\n\",30,0,12\n")
    expect run_command("db search --plant moss").stdout == "{heading}bog,moss,peat,1,4\n"
  })
}

// The covered garden's tables, written untidily.
const untidy_tables: List<(Table, Str)> = [
  (
    :spots,
    ",,,,,\nname,x,y,z,soil,slope\n \narbor,-10,7,0,loam,2\n\"bed\" ,0,7,0, \"loam\",2\n, , , , ,\nbog,0,9,0,\"peat\n\",1\n,,\nedge,0,8,0,loam,2\nroof,0,7,3,loam,2\nvault,0,-1.5,0,loam,2\n",
  ),
  (:suns, "\t\nname,x,y,z,hours\na,0.5,-1,1,2\nb,0.2,-1,1,2\nc,-0.2,-1,1,2\nd,-0.5,-1,1,1.5\n"),
  (
    :buildings,
    "note,name,min_x,min_y,min_z,max_x,max_y,max_z,note\nbrick,wall,-20,-2,0,20,-1,5, \"old, listed\"\n",
  ),
  (
    :plants,
    "name,soils,max_slope,min_shade,max_shade\nfern,loam,30,6,12\n\"moss\r\n\",\"peat\n\",30,4,12\nthyme,loam,40,0,3.5\n",
  ),
]

test "a file isn't refused for its blank rows, padding or unused columns" with scenarios {
  (table, input) = each(untidy_tables)
  with_garden(covered_garden, () => {
    before = whole_disk()
    succeed("db put {table} - --replace", input)
    expect whole_disk() == before
  })
}
