fn point(x: Int, y: Int, z: Int) -> Point { Point { x: Meters(x), y: Meters(y), z: Meters(z) } }

// 10 m on each side, with its south-west corner at the origin.
const cube = Block { low: point(0, 0, 0), high: point(10, 10, 10) }
const south = Direction { x: 0, y: -1, z: 1 }
const north = Direction { x: 0, y: 1, z: 1 }
const overhead = Direction { x: 0, y: 0, z: 1 }

test "a sun at 45 degrees casts a shadow as long as the box is tall" {
  expect ray_meets(point(5, 15, 0), south, cube)
  expect ray_meets(point(5, 20, 0), south, cube)
  expect not ray_meets(Point { x: 5, y: 20.001, z: 0 }, south, cube)
}

test "a box that's behind or beside the ray casts no shadow on it" {
  expect not ray_meets(point(5, 15, 0), north, cube)
  expect not ray_meets(point(11, 15, 0), south, cube)
  expect not ray_meets(point(5, 15, 0), overhead, cube)
}

test "a roof and the sunny foot of a wall are lit, and the other side isn't" {
  expect not ray_meets(point(5, 5, 10), each(south, north, overhead), cube)
  expect not ray_meets(point(5, 0, 0), south, cube)
  expect ray_meets(point(5, 10, 0), south, cube)
}

test "inside a box, or under one, is shaded" {
  expect ray_meets(point(5, 5, 5), each(south, north, overhead), cube)
  expect ray_meets(point(5, 5, -3), overhead, cube)
}

test "a ray along a wall is blocked" { expect ray_meets(point(10, 15, 0), south, cube) }

test "the farthest corners don't overflow" {
  far = 1_000_000_000
  block = Block { low: point(far - 1, far - 1, far - 1), high: point(far, far, far) }
  expect ray_meets(point(-far, -far, -far), Direction { x: 1, y: 1, z: 1 }, block)
  expect not ray_meets(point(-far, -far, -far), Direction { x: 1, y: 0.999999, z: 1 }, block)
}
