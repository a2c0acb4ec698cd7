// The layout of site.db. Its first frame is the table of spots, and its second has the other
// tables.
import bytes { Bytes }
import ./designs { Design }
import ./frames
import ./site { Building, Plant, Site, Spot, Sun }
import ./spots { SpotTable }

const label = "shadeplan site 2\n"

data OtherTables {
  buildings: List<Building>,
  suns: List<Sun>,
  plants: List<Plant>,
  designs: List<Design> = [],
}

OtherTables is Bytes { is_saved = true }

pub fn write<E>(site: Site, add: fn([u8]) fails E) {
  others = bytes.encode(OtherTables {
    buildings: site.buildings,
    suns: site.suns,
    plants: site.plants,
    designs: site.designs,
  })

  _ = frames.write_file(label, [site.spots.bytes, others], add)
}

// Returns none if the file is damaged.
pub fn read(take file: List<u8>) -> Site? {
  if file.starts_with(label_1) { return read_version_1(file) }

  contents = frames.read(label, file)
  [packed, encoded] = contents.payloads else return none
  if not contents.is_whole { return none }

  OtherTables { buildings, suns, plants, designs } = try bytes.try_decode<OtherTables>(encoded)
  size = packed.size
  spots = try SpotTable.from_bytes(frames.into_first_payload(label, file, size))
  Site { spots, buildings, suns, plants, designs }
}

// Version 1 had one frame, with a record for each spot. The next change replaces such a file.
const label_1 = "shadeplan site 1\n"

data SiteV1 {
  spots: List<Spot> = [],
  buildings: List<Building> = [],
  suns: List<Sun> = [],
  plants: List<Plant> = [],
}

SiteV1 is Bytes { is_saved = true }

fn read_version_1(file: [u8]) -> Site? {
  contents = frames.read(label_1, file)
  [payload] = contents.payloads else return none
  if not contents.is_whole { return none }

  SiteV1 { spots, buildings, suns, plants } = try bytes.try_decode<SiteV1>(payload)
  Site { spots: SpotTable.of(spots), buildings, suns, plants }
}
