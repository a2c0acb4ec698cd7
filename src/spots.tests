test "spots read back from the table and from its bytes" (spots: List<Spot>) {
  table = SpotTable.of(spots)
  expect table.all() == spots
  expect SpotTable.from_bytes(table.bytes) == table
}

const extremes: List<Spot> = [
  Spot { name: "é", x: -max_coordinate, y: 0, z: 7, soil: "loam", slope: 0 },
  Spot { name: "b", x: max_coordinate, y: 0.255, z: 7, soil: "clay", slope: 1 },
  Spot { name: "cü", x: 0, y: 0.256, z: 7, soil: "loam", slope: Slope.units(Int.max_value()) },
]

test "a column is as wide as its numbers' range" {
  table = SpotTable.of(extremes)
  expect table.all() == extremes
  expect table.columns.map(it => it.range.width) == [1, 6, 2, 0, 1, 8]
}

test "bytes that are cut or changed anywhere are refused, or else hold valid spots" {
  whole = SpotTable.of(extremes).bytes
  for at in 0..whole.size {
    expect SpotTable.from_bytes(whole[..at]) is none
    for flip in [u8(1), 2, 64, 128, 255] {
      var changed = copy whole
      changed[at] ^= flip
      if SpotTable.from_bytes(changed) is some(table) { expect table.all().size == table.size }
    }
  }
}
