// Searches a store's tables, with the shade that earlier searches saved there.
import ./cache { Cache, are_true_shades, is_true_batch }
import ./designs
import ./query { Query }
import ./results_file { ResultsFile }
import ./results_log
import ./search { Answer }
import ./seasons
import ./shade { Scene, Shade, scene_of }
import ./site { Site }
import ./site_file { Loaded }
import ./spots { SpotTable }
import ./store { Unusable, load, lock }

// One search, of the site as it is or as a design would leave it.
pub data Side { answer: Answer, shades: List<Shade?>, found_damage: Bool, has_buildings: Bool }

// Its matches are just the right ones for these tables, and any shade that it has is true.
pub spec fn Side.is_right(self, site: Site, query: Query) -> Bool {
  @answer.is_right(site, query) and are_true_shades(@shades, site.spots, scene_of(site))
}

// The tables of a store that has only the sun directions that the query chooses.
spec fn in_season(site: Site, query: Query) -> Site {
  Site { ..site, suns: seasons.chosen(site.suns, query.sun_prefixes) }
}

// The stored tables passed a search's checks, and then the prefixes did. These are what's left.
spec fn is_checked(site: Site, query: Query) -> Bool {
  last load returned loaded
    and search.check(loaded.site, query) returned _
    and seasons.choose returned _
    and site == in_season(loaded.site, query)
}

// This side doesn't use results.db, or else that was found not to be another program's.
spec fn may_use_results(design: Text?) -> Bool {
  last seasons.choose returned season
    and if ResultsFile.results_db.is_for(design, season) {
      results_file.has_foreign_results_db returned false
    }
}

// It's what `search_side` found, given this design's buildings and its results. So it's right if
// the saved results were true.
spec fn is_search_of(side: Side, site: Site, design: Text?, query: Query) -> Bool {
  any designs.buildings_with(tables, name) returned buildings {
    tables == site and name == design and any search_side(_, file, searched, asked) returned found {
      last seasons.choose returned season
        and file.is_for(design, season)
        and searched == Site { ..site, buildings }
        and asked == query
        and identical(found, side)
        and if every results_log.read returned it { it.is_true() } {
          side.is_right(searched, query)
        }
    }
  }
}

pub data Searched { spots: SpotTable, side: Side }

// Everything that was traced is durable once this returns.
pub fn search_site(folder: Path, query: Query, design: Text? = none) -> Searched {
  claim before load(_, _) { lock returned _ }

  // A search that's refused never gets as far as any results file, and its own refusals come first.
  claim before seasons.choose(_, _) { search.check returned _ }
  claim before designs.buildings_with(site, _) { is_checked(site, query) }
  claim before results_file.has_foreign_results_db(_) {
    last load returned loaded
      and designs.buildings_with(in_season(loaded.site, query), design) returned _
  }

  claim before results_file.sweep(_, kept) {
    last load returned loaded
      and kept == loaded.design_names
      and designs.buildings_with(in_season(loaded.site, query), design) returned _
      and may_use_results(design)
  }

  claim before results_log.read(_) { results_file.sweep returned _ }

  // It searches the tables that were read, with the design's buildings and the chosen suns, and
  // uses the results of that design and season.
  claim before search_side(_, file, searched, _) {
    last load returned loaded
      and last designs.buildings_with(in_season(loaded.site, query), design) returned buildings
      and searched == Site { ..in_season(loaded.site, query), buildings }
      and last seasons.choose returned season
      and file.is_for(design, season)
  }

  // If the saved results were true, the answer is right for the tables that were read, with the
  // design's buildings and only the chosen suns.
  claim if succeeds {
    last load returned loaded
      and last designs.buildings_with(in_season(loaded.site, query), design) returned buildings
      and last search_side returned side
      and last results_log.read returned found
      and identical(result.side, side)
      and result.spots == loaded.site.spots
      and result.side.has_buildings == (buildings.size > 0)
      and result.side.answer.index.soils == loaded.site.spots.soils
      and if found.is_true() {
        result.side.is_right(Site { ..in_season(loaded.site, query), buildings }, query)
      }
  }

  _lock = lock(folder)
  var Loaded { site, design_names } = load(folder, with_designs: design is not none)
  search.check(site, query)
  season = seasons.choose(edit site.suns, query.sun_prefixes)
  site.buildings = designs.buildings_with(site, design)
  file = ResultsFile.of(design, season)
  check_results_file(folder, file)
  results_file.sweep(folder, design_names)
  side = search_side(folder, file, site, query)
  Searched { spots: site.spots, side }
}

pub data Compared { spots: SpotTable, before: Side, after: Side }

// Makes two searches under one lock. With no first design, that side is the site as it is.
pub fn compare_sides(folder: Path, query: Query, first: Text?, second: Text) -> Compared {
  // Both sides have the same tables.
  claim before load(_, _) { lock returned _ }
  claim load.calls.size <= 1

  // Both designs are checked, after the search and before any results file is touched.
  claim before seasons.choose(_, _) { search.check returned _ }
  claim before designs.buildings_with(site, _) { is_checked(site, query) }
  claim before results_file.has_foreign_results_db(_) {
    last load returned loaded
      and designs.buildings_with(in_season(loaded.site, query), first) returned _
      and designs.buildings_with(in_season(loaded.site, query), second) returned _
  }

  claim before results_file.sweep(_, kept) {
    last load returned loaded
      and kept == loaded.design_names
      and designs.buildings_with(in_season(loaded.site, query), first) returned _
      and designs.buildings_with(in_season(loaded.site, query), second) returned _
      and may_use_results(first)
  }

  claim before results_log.read(_) { results_file.sweep returned _ }
  claim before search_side(_, file, _, _) {
    last seasons.choose returned season
      and (file.is_for(first, season) or file.is_for(second, season))
  }

  claim if succeeds {
    last load returned loaded
      and result.spots == loaded.site.spots
      and result.before.answer.index.soils == loaded.site.spots.soils
      and is_search_of(result.before, in_season(loaded.site, query), first, query)
      and is_search_of(result.after, in_season(loaded.site, query), second, query)
  }

  _lock = lock(folder)
  var Loaded { site, design_names } = load(folder, with_designs: true)
  search.check(site, query)
  season = seasons.choose(edit site.suns, query.sun_prefixes)
  first_buildings = designs.buildings_with(site, first)
  second_buildings = designs.buildings_with(site, second)
  first_file = ResultsFile.of(first, season)
  check_results_file(folder, first_file)
  results_file.sweep(folder, design_names)

  site.buildings = first_buildings
  before = search_side(folder, first_file, site, query)
  site.buildings = second_buildings
  after = search_side(folder, ResultsFile.of(second, season), site, query)
  Compared { spots: site.spots, before, after }
}

fn check_results_file(folder: Path, file: ResultsFile) {
  if file is :results_db and results_file.has_foreign_results_db(folder) {
    fail Unusable.foreign_results
  }
}

// `site` has the design's buildings and the season's suns already. The caller holds the lock.
fn search_side(folder: Path, file: ResultsFile, site: Site, query: Query) -> Side {
  // The only file that it reads or writes is this side's own.
  claim before results_log.read(path) { is_path_of(path, file) }
  claim before results_log.rewrite(path, _, _) { is_path_of(path, file) }
  claim before results_log.open(path, _) { is_path_of(path, file) }
  claim never uses files except [
    results_log.read,
    results_log.rewrite,
    results_log.open,
    results_log.Log.add,
  ]

  // Results are only added to a file that's for this site's spots and scene: one that was found to
  // be, or one that has just been written for them.
  claim before results_log.open(_, writer) {
    (last results_log.read returned found and found.is_for(site) and found.writer == writer)
      or (last results_log.rewrite(_, kept, _) returned made
        and made == writer
        and kept.spots == site.spots
        and kept.scene == scene_of(site))
  }

  // And each of them is true of those. A proof can't follow `log.add` into a parallel call, so this
  // is claimed of the two functions that pass it a batch.
  claim before cache.trace_while_saving(_, _, _, earlier, _, _) {
    if earlier is some(batch) { is_true_batch(batch, site.spots, scene_of(site)) }
  }

  claim before Cache.save_unsaved(kept, _) {
    is_true_batch(kept.unsaved, site.spots, scene_of(site))
  }

  // The results that were read are all offered for reuse, and the plan and counts aren't altered.
  claim before Cache.restore(saved, _, _) {
    last results_log.read returned found and saved == found.saved
  }

  claim if succeeds {
    last search.run returned answer and identical(answer, result.answer)
  }

  // If the saved results were true, the answer is right for these tables.
  claim if succeeds {
    last results_log.read returned found
      and result.has_buildings == (site.buildings.size > 0)
      and result.answer.index.soils == site.spots.soils
      and if found.is_true() { result.is_right(site, query) }
  }

  (path, scene) = (file.path(folder), Scene.of(site))
  found = results_log.read(path)
  (writer, found_damage) = (found.writer_for(scene, site.spots), found.is_damaged)
  var cache = Cache.restore(take found.saved, scene, site.spots)
  var log = results_log.open(path, writer else results_log.rewrite(path, cache, found_damage))
  answer = search.run(site, query, edit cache, batch => log.add(batch))
  Side {
    answer,
    shades: cache.into_shades(),
    found_damage,
    has_buildings: not site.buildings.is_empty(),
  }
}

spec fn is_path_of(path: Path, file: ResultsFile) -> Bool {
  last ResultsFile.path(file, _) returned own and identical(path, own)
}
