// The sites that the tests search. Most use the one around a house.
import ../main { with_machine }
import ../tables { Table }
import ./commands { columns, put_rows, succeed }

// A house 10 m tall. From it, the morning sun casts a shadow to the west, and the noon sun one to
// the north.
const house_buildings = "name,min_x,min_y,min_z,max_x,max_y,max_z\nhouse,0,0,0,10,10,10\n"
const house_suns = "name,x,y,z,hours\nmorning,1,0,1,2.5\nnoon,0,-1,1,4\n"
const house_plants = """
  name,soils,max_slope,min_shade,max_shade
  fern,clay;loam,30,2,12
  thyme,loam;sand,20,0,2.5

  """

pub const house_spots = """
  name,x,y,z,soil,slope
  bank,5,12,0,loam,45
  lawn,5,-20,0,loam,0
  north,5,15,0,clay,5
  west,-5,5,0,loam,10

  """

// A bungalow's shadows don't reach north or west. The wing shades the lawn at noon.
const house_designs = """
  name,building,min_x,min_y,min_z,max_x,max_y,max_z
  bungalow,house,0,0,0,10,10,3
  gone,house,,,,,,
  wing,wing,0,-30,0,10,-25,10

  """

pub const house_files: List<(Str, [u8])> = [
  ("buildings.csv", house_buildings),
  ("suns.csv", house_suns),
  ("plants.csv", house_plants),
  ("spots.csv", house_spots),
  ("designs.csv", house_designs),
  ("raised.csv", "{columns(:designs)}gone,house,0,0,8,10,10,10\nwing,house,0,0,0,10,10,1\n"),
  ("moved.csv", "name,x,y,z,soil,slope\nwest,-50,5,0,loam,10\n"),
]

// Runs a test's commands on a machine that has those tables in the store `db`.
pub fn with_house(scene: fn()) {
  with_machine(files: house_files, () => {
    for table in Table.all { succeed("db put {table} {table}.csv") }
    scene()
  })
}

// It's 5 m tall, and runs from west to east just south of the origin.
pub const wall = "wall,-20,-2,0,20,-1,5\n"

// The other tables' rows, for a site whose only building is that wall.
pub data Garden { spots: Text, suns: Text, plants: Text, designs: Text }

pub fn with_garden(garden: Garden, scene: fn()) {
  with_machine(() => {
    put_rows(:spots, garden.spots)
    put_rows(:suns, garden.suns)
    put_rows(:buildings, wall)
    put_rows(:plants, garden.plants)
    put_rows(:designs, garden.designs)
    scene()
  })
}

const southern_suns = "a,0.5,-1,1,2\nb,0.2,-1,1,2\nc,-0.2,-1,1,2\nd,-0.5,-1,1,1.5\n"

// One design lowers the wall and adds a shed, which moves the shade. The other takes the wall away.
pub const redesigned_garden = Garden {
  spots: """
    s1,0,0,0,loam,2
    s2,3,4,0,loam,12
    s3,0,10,0,loam,2
    s4,1.5,11,0,loam,2
    s5,-10,12,0,sand,5
    s6,0,9,0,loam,50
    s7,-10,3,0,sand,5
    """,
  suns: southern_suns,
  plants: """
    fern,loam,30,6,12
    hosta,loam,10,3.5,10
    rush,clay,5,0,12
    thyme,loam;sand,40,0,3.5
    """,
  designs: "shed,wall,-20,-2,0,20,-1,2\nopen,wall,,,,,,\nshed,shed,-2,6,0,1,8,3\n",
}

// The design's shed covers bed, has edge on its wall and roof on its roof, and its canopy is over
// arbor. The site's own wall covers vault.
pub const covered_garden = Garden {
  spots: """
    arbor,-10,7,0,loam,2
    bed,0,7,0,loam,2
    bog,0,9,0,peat,1
    edge,0,8,0,loam,2
    roof,0,7,3,loam,2
    vault,0,-1.5,0,loam,2
    """,
  suns: southern_suns,
  plants: """
    fern,loam,30,6,12
    moss,peat,30,4,12
    thyme,loam,40,0,3.5
    """,
  designs: "shed,canopy,-14,2,2.5,-6,9,2.7\nshed,shed,-2,6,0,2,8,3\n",
}

// Its suns are named by the month. The last two only look as if `--sun jun` would choose them.
pub const seasonal_garden = Garden {
  spots: """
    s1,0,0,0,loam,2
    s2,3,1,0,loam,4
    s3,-2.5,3,0,loam,2
    s4,0,10,0,sand,5
    s5,0,30,0,loam,12
    """,
  suns: """
    jun-09:30,0.5,-0.25,1,4
    jun-12:00,0,-0.5,1,3
    jun-14:30,-0.5,-0.25,1,4.5
    dec-12:00,0,-1,0.25,6
    mid-jun,0,-1,1,1.5
    June,0,-1,0.5,0.25
    """,
  plants: """
    fern,loam,30,7,12
    hosta,loam;sand,10,3,7.5
    thyme,loam;sand,40,0,2
    """,
  designs: "low,wall,-20,-2,0,20,-1,2.5\ntall,wall,-20,-2,0,20,-1,9\n",
}
