import ./samples { SmallBuilding, SmallSite, SmallSpot }

test "just the spots that are inside are flagged, however many tiles they fill" (
  buildings: List<SmallBuilding>,
  count: u8,
) {
  site = SmallSite {
    spots: List.filled_by(256, at => SmallSpot {
      x: at % 4,
      y: at / 4 % 4,
      z: at / 16 % 4,
      soil: :loam,
      slope: 0,
    }),
    buildings,
    suns: [],
    plants: [],
  }.site()

  expect flags(site.spots.ids()[..count], site.spots, site.buildings) == List.filled_by(
    256,
    at => at < count and samples.is_indoors(site.spots.spot(at), site.buildings),
  )
}
