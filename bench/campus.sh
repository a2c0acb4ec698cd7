#!/bin/sh
# Writes the tables of a campus about 750 m square, in survey coordinates, to the working folder.
# Usage: campus.sh [SPOTS]
set -eu

awk -v spots="${1:-20000}" '
# Its own generator, so that every awk gives the same campus.
function uniform(low, high) {
  seed = seed * 16807 % 2147483647
  return low + (high - low) * seed / 2147483647
}

function ground(x, y) { return 408 + (x - east) * 0.008 + (y - north) * 0.004 }

function is_indoors(x, y,    b) {
  for (b = 0; b < 600; b++)
    if (x >= west_wall[b] && x <= east_wall[b] && y >= south_wall[b] && y <= north_wall[b]) return 1
  return 0
}

BEGIN {
  seed = 2027; east = 465200; north = 5247300; radians = atan2(0, -1) / 180
  split("chalk clay loam peat sand silt", soils)

  out = "buildings.csv"
  print "name,min_x,min_y,min_z,max_x,max_y,max_z" > out
  for (b = 0; b < 600; b++) {
    x = west_wall[b] = east + uniform(0, 730); east_wall[b] = x + uniform(6, 22)
    y = south_wall[b] = north + uniform(0, 730); north_wall[b] = y + uniform(6, 22)
    z = ground(x, y); tall = uniform(0, 1)
    printf "building-%d,%.3f,%.3f,%.3f,%.3f,%.3f,%.3f\n",
      b, x, y, z - 1, east_wall[b], north_wall[b], z + 3 + 42 * tall * tall > out
  }

  out = "annex.csv"
  print "name,min_x,min_y,min_z,max_x,max_y,max_z" > out
  printf "annex,%d,%d,411,%d,%d,436\n", east + 370, north + 370, east + 388, north + 384 > out

  out = "spots.csv"
  print "name,x,y,z,soil,slope" > out
  for (s = 0; s < spots; s++) {
    do { x = east + uniform(0, 750); y = north + uniform(0, 750) } while (is_indoors(x, y))
    steep = uniform(0, 1)
    printf "spot-%d,%.3f,%.3f,%.3f,%s,%.1f\n",
      s, x, y, ground(x, y), soils[int(uniform(1, 7))], 35 * steep * steep > out
  }

  # Every daylight hour of one day a week from April to September, at 47 degrees north.
  out = "suns.csv"
  print "name,x,y,z,hours" > out
  latitude = 47 * radians
  for (day = 91; day <= 273; day += 7) {
    tilt = 23.44 * radians * sin((day - 81) * 360 / 365 * radians)
    for (hour = 0; hour < 24; hour++) {
      angle = (hour + 0.5 - 12) * 15 * radians
      z = sin(latitude) * sin(tilt) + cos(latitude) * cos(tilt) * cos(angle)
      y = cos(latitude) * sin(tilt) - sin(latitude) * cos(tilt) * cos(angle)
      if (z > 0.000001)
        printf "day%03d-%02d:30,%.6f,%.6f,%.6f,1\n", day, hour, -cos(tilt) * sin(angle), y, z > out
    }
  }

  out = "plants.csv"
  print "name,soils,max_slope,min_shade,max_shade" > out
  for (p = 0; p < 200; p++) {
    first = int(uniform(0, 6)); names = soils[first + 1]
    for (more = int(uniform(0, 4)); more > 0; more--) names = names ";" soils[(first + more) % 6 + 1]
    least = int(uniform(0, 300))
    printf "plant-%d,%s,%d,%d,%d\n", p, names, uniform(5, 40), least, least + uniform(60, 180) > out
  }
}'
