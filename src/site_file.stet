// The layout of site.db. Its first frame is the table of spots, and its second has the buildings,
// suns and plants, and the designs' names. If there are any designs, a third frame has them.
import bytes { Bytes }
import io
import ./designs { Design }
import ./frames
import ./site { Building, Name, Plant, Site, Spot, Sun }
import ./spots { SpotTable }

const label = "shadeplan site 2\n"

data OtherTables {
  buildings: List<Building>,
  suns: List<Sun>,
  plants: List<Plant>,
  design_names: List<Name> = [],
}

data Designs { all: List<Design> }

OtherTables is Bytes { is_saved = true }
Designs is Bytes { is_saved = true }

pub fn write<E>(site: Site, add: fn([u8]) fails E) {
  others = bytes.encode(OtherTables {
    buildings: site.buildings,
    suns: site.suns,
    plants: site.plants,
    design_names: site.designs.map(it => it.name),
  })

  packed = bytes.encode(Designs { all: site.designs })
  payloads = [site.spots.bytes[..], others[..], packed[..]]
  _ = frames.write_file(label, payloads[..if site.designs.is_empty() { 2 } else { 3 }], add)
}

pub data Loaded {
  site: Site,
  design_names: List<Name> = [],  // All of them, even if the site's designs were left out.
}

// Returns none if the file is damaged. Designs that are left out are still checked for damage, but
// take no memory and little time, however many there are.
pub fn read(file: io.File, with_designs: Bool) -> Loaded? {
  end = frames.end_of(2, label, file) else file.size()
  start = try file.read_exact(0, end)
  if start.starts_with(label_1) {
    return if end == file.size() { Loaded { site: try read_version_1(start) } } else { none }
  }

  contents = frames.read(label, start)
  [packed, encoded] = contents.payloads else return none
  OtherTables { buildings, suns, plants, design_names } = try bytes.try_decode<OtherTables>(encoded)

  var all = List<Design>()
  if design_names.is_empty() {
    if not contents.is_whole or end != file.size() { return none }
  } else {
    var payload = List<u8>()
    if not contents.writer.read_last(file, end, piece => if with_designs {
      payload.extend(piece)
    }) {
      return none
    }

    if with_designs { all = (try bytes.try_decode<Designs>(payload)).all }
  }

  size = packed.size
  spots = try SpotTable.from_bytes(frames.into_first_payload(label, start, size))
  Loaded { site: Site { spots, buildings, suns, plants, designs: all }, design_names }
}

// Version 1 had one frame, with a record for each spot. The next change replaces such a file.
const label_1 = "shadeplan site 1\n"

data SiteV1 {
  spots: List<Spot> = [],
  buildings: List<Building> = [],
  suns: List<Sun> = [],
  plants: List<Plant> = [],
}

SiteV1 is Bytes { is_saved = true }

fn read_version_1(file: [u8]) -> Site? {
  contents = frames.read(label_1, file)
  [payload] = contents.payloads else return none
  if not contents.is_whole { return none }

  SiteV1 { spots, buildings, suns, plants } = try bytes.try_decode<SiteV1>(payload)
  Site { spots: SpotTable.of(spots), buildings, suns, plants }
}
