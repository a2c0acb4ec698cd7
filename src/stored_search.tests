// Searches that are repeated, and searches of several batches on a disk that fails part of the way
// through.
import io
import system { Disk, FakeDisk, Fs }
import ./samples { SmallBuilding, SmallPlant, SmallQuery, SmallSite, SmallSpot, SmallSun, SoilKind }

with Fs, Disk, FileInfo, FileControl = FakeDisk.new()

// A search saves three batches of 256 results, and then the last 32.
const spot_count = 800
const batch_ends = [0, 256, 512, 768, spot_count]

fn garden() -> Site {
  SmallSite {
    spots: List.filled_by(spot_count, at => SmallSpot {
      x: at % 4,
      y: at % 3,
      z: 0,
      soil: :loam,
      slope: 0,
    }),
    buildings: [SmallBuilding { x: 0, y: 0, z: 1, height: 0 }],
    suns: [SmallSun { x: 0, y: 0, is_high: true, hours: 3 }],
    plants: [SmallPlant { soils: [:loam], max_slope: 0, min_shade: 0, range: 3 }],
  }.site()
}

fn search_site(query: Query) -> Searched { run("db", query, [none]) }

// Makes a store whose results file is ready to be added to, and has no results yet.
fn make_store() {
  store.change_site("db", may_create: true, (edit site) => site = garden())
  _ = search_site(Query { min_slope: 1 })
}

fn search_rightly() -> Side {
  Searched { spots, sides } = search_site(Query {})
  expect sides[0].answer.outcome.matches.map(it => (spots.spot(it.spot).name, it.hours))
    == samples.plain_search(garden(), Query {}).map(it => (it.0, it.2))
  sides[0]
}

fn expect_all_saved() {
  Disk.restart(0)
  found = search_rightly()
  expect found.answer.reused == spot_count and not found.found_damage
}

// How many changes to the disk a search makes as it opens the log. Each batch then takes two more:
// a write, and a sync.
fn changes_to_open() -> Int {
  before = Disk.changes_tried
  _ = search_site(Query { min_slope: 1 })
  Disk.changes_tried - before
}

test "a search syncs once for each batch" {
  make_store()
  before = changes_to_open() + Disk.changes_tried
  _ = search_rightly()
  expect Disk.changes_tried - before == 8
}

test "a save that fails ends the search, and leaves just the batches before it" {
  make_store()
  change = each(0..8)
  Disk.failing_changes = [changes_to_open() + change]
  expect search_site(Query {}) fails io.Error { .. }

  if each(true, false) { Disk.restart(0) }
  found = search_rightly()
  expect found.answer.reused == batch_ends[change / 2] and not found.found_damage
  expect_all_saved()
}

test "a power cut loses no batch that was synced, and half of none" {
  make_store()
  change = each(0..8)
  (Disk.power_loss_after, Disk.garbles_torn_writes) = (changes_to_open() + change, true)
  expect search_site(Query {}) fails io.Error { .. }

  Disk.restart(each(0..4))
  expect batch_ends[change / 2..=(change + 1) / 2].has(search_rightly().answer.reused)
  expect_all_saved()
}

// Adds enough spots that the sample leaves most of them out. Each search finds the results of those
// before it.
fn expect_repeats_to_trace_nothing(small: SmallSite, searches: [SmallQuery]) {
  filling = List.filled_by(48, at => SmallSpot {
    x: at % 4,
    y: at / 12,
    z: 0,
    soil: SoilKind.all[at % 3],
    slope: at / 3 % 4,
  })

  stored = SmallSite { ..small, spots: small.spots + filling }.site()
  store.change_site("db", may_create: true, (edit site) => site = stored)
  for asked in searches {
    first = search_site(asked.query()).sides[0].answer
    second = search_site(asked.query()).sides[0].answer
    expect second.traced == 0 and second.outcome.matches == first.outcome.matches
  }
}

type Searches = List<SmallQuery> where it.size <= 4

test "a search that's repeated traces nothing" (
  small: SmallSite,
  sun: SmallSun,
  plant: SmallPlant,
  searches: Searches,
) {
  expect_repeats_to_trace_nothing(
    SmallSite { ..small, suns: small.suns + [sun], plants: small.plants + [plant] },
    searches,
  )
}

test "nor does one whose first run left just the rejected spots with no result" {
  small = SmallSite {
    spots: [],
    buildings: [SmallBuilding { x: 0, y: 0, z: 0, height: 0 }],
    suns: List.filled(3, SmallSun { x: 0, y: 0, is_high: false, hours: 0 }),
    plants: [SmallPlant { soils: [:loam], max_slope: 3, min_shade: 0, range: 0 }],
  }

  expect_repeats_to_trace_nothing(small, [
    SmallQuery { soils: [], min_slope: 1, max_slope: none, min_shade: 1, max_shade: none },
  ])
}
