// Searches a store's tables, with the shade that earlier searches saved there. A plain search has
// one side, and a comparison two.
import ./cache { Cache, are_true_shades, is_true_batch }
import ./designs
import ./query { Query }
import ./results_file { ResultsFile }
import ./results_log
import ./search { Answer }
import ./seasons { Season }
import ./shade { Scene, Shade, scene_of }
import ./site { Building, Site }
import ./site_file { Loaded }
import ./spots { SpotTable }
import ./store { Unusable, load, lock }

// One search, of the site as it is or as a design would leave it.
pub data Side { answer: Answer, shades: List<Shade?>, found_damage: Bool, has_buildings: Bool }

// Its matches are just the right ones for these tables, and any shade that it has is true.
pub spec fn Side.is_right(self, site: Site, query: Query) -> Bool {
  @answer.is_right(site, query) and are_true_shades(@shades, site.spots, scene_of(site))
}

// The tables of a store that has only the sun directions that the query chooses.
spec fn in_season(site: Site, query: Query) -> Site {
  Site { ..site, suns: seasons.chosen(site.suns, query.sun_prefixes) }
}

// The stored tables passed a search's checks, and then the prefixes did. These are what's left.
spec fn is_checked(site: Site, query: Query) -> Bool {
  last load returned loaded
    and search.check(loaded.site, query) returned _
    and seasons.choose returned _
    and site == in_season(loaded.site, query)
}

// None of these designs was refused.
spec fn are_usable(asked: [Text?], query: Query) -> Bool {
  last load returned loaded and every design in asked {
    designs.buildings_with(in_season(loaded.site, query), design) returned _
  }
}

// No side uses results.db, or else that was found not to be another program's.
spec fn may_use_results(asked: [Text?]) -> Bool {
  last seasons.choose returned season and every design in asked {
    if ResultsFile.results_db.is_for(design, season) {
      results_file.has_foreign_results_db returned false
    }
  }
}

// They're the tables that were read, with this design's buildings and only the chosen suns, and
// it's the file for that design and season.
spec fn is_set_up_for(design: Text?, query: Query, searched: Site, file: ResultsFile) -> Bool {
  last load returned loaded
    and last seasons.choose returned season
    and file.is_for(design, season)
    and any designs.buildings_with(tables, name) returned buildings {
      tables == in_season(loaded.site, query)
        and name == design
        and searched == Site { ..tables, buildings }
    }
}

// It's what `search_side` found for this design. So it's right if the saved results were true.
spec fn is_search_of(side: Side, design: Text?, query: Query) -> Bool {
  any search_side(_, file, searched, used) returned found {
    is_set_up_for(design, query, searched, file)
      and used == query
      and identical(found, side)
      and side.has_buildings == (searched.buildings.size > 0)
      and if every results_log.read returned it { it.is_true() } { side.is_right(searched, query) }
  }
}

pub data Searched { spots: SpotTable, sides: List<Side> }

// All that differs from one side to another.
data Layout { buildings: List<Building>, file: ResultsFile }

spec fn are_layouts_of(layouts: [Layout], asked: [Text?], site: Site, season: Season?) -> Bool {
  layouts.size == asked.size and every at, layout in layouts {
    layout.file.is_for(asked[at], season)
      and any designs.buildings_with(tables, name) returned buildings {
        tables == site and name == asked[at] and buildings == layout.buildings
      }
  }
}

// Searches a side for each of the designs that are asked for, in order, where none stands for the
// site as it is. Everything that was traced is durable once this returns.
pub fn run(folder: Path, query: Query, asked: [Text?]) -> Searched {
  // Every side has the same tables, which are read under the lock.
  claim before load(_, _) { lock returned _ }
  claim load.calls.size <= 1

  // The search's own refusals come first, then each design's, and then that of results.db. One
  // that's refused never reads or deletes any results.
  claim before seasons.choose(_, _) { search.check returned _ }
  claim before designs.buildings_with(site, _) { is_checked(site, query) }
  claim before results_file.has_foreign_results_db(_) { are_usable(asked, query) }
  claim before results_file.sweep(_, kept) {
    last load returned loaded
      and kept == loaded.design_names
      and are_usable(asked, query)
      and may_use_results(asked)
  }

  claim before results_log.read(_) { results_file.sweep returned _ }

  claim before search_side(_, file, searched, _) {
    any design in asked { is_set_up_for(design, query, searched, file) }
  }

  claim if succeeds {
    last load returned loaded
      and result.spots == loaded.site.spots
      and result.sides.size == asked.size
      and results_log.read.calls.size == asked.size
      and every at, side in result.sides {
        side.answer.index.soils == loaded.site.spots.soils and is_search_of(side, asked[at], query)
      }
  }

  _lock = lock(folder)
  var Loaded { site, design_names } = load(folder, with_designs: asked.any(it => it is not none))
  search.check(site, query)
  season = seasons.choose(edit site.suns, query.sun_prefixes)
  var layouts = List<Layout>()
  for done, design in asked {
    invariant are_layouts_of(layouts, asked[..done], site, season)

    buildings = designs.buildings_with(site, design)
    layouts.push(Layout { buildings, file: ResultsFile.of(design, season) })
  }

  if layouts.any(it => it.file is :results_db) and results_file.has_foreign_results_db(folder) {
    fail Unusable.foreign_results
  }

  results_file.sweep(folder, design_names)

  var sides = List<Side>()
  spec checked = site
  for done, layout in take layouts {
    invariant site == Site { ..checked, buildings: site.buildings }
    invariant sides.size == done and results_log.read.calls.size == done
    invariant every at, side in sides {
      side.answer.index.soils == checked.spots.soils and is_search_of(side, asked[at], query)
    }

    site.buildings = layout.buildings
    sides.push(search_side(folder, layout.file, site, query))
  }

  Searched { spots: site.spots, sides }
}

// `site` has the design's buildings and the season's suns already. The caller holds the lock.
fn search_side(folder: Path, file: ResultsFile, site: Site, query: Query) -> Side {
  // The only file that it reads or writes is this side's own.
  claim before results_log.read(path) { is_path_of(path, file) }
  claim before results_log.rewrite(path, _, _) { is_path_of(path, file) }
  claim before results_log.open(path, _) { is_path_of(path, file) }
  claim never uses files except [
    results_log.read,
    results_log.rewrite,
    results_log.open,
    results_log.Log.add,
  ]

  // Results are only added to a file that's for this site's spots and scene: one that was found to
  // be, or one that has just been written for them.
  claim before results_log.open(_, writer) {
    (last results_log.read returned found and found.is_for(site) and found.writer == writer)
      or (last results_log.rewrite(_, kept, _) returned made
        and made == writer
        and kept.spots == site.spots
        and kept.scene == scene_of(site))
  }

  // And each of them is true of those. A proof can't follow `log.add` into a parallel call, so this
  // is claimed of the two functions that pass it a batch.
  claim before cache.trace_while_saving(_, _, _, earlier, _, _) {
    if earlier is some(batch) { is_true_batch(batch, site.spots, scene_of(site)) }
  }

  claim before Cache.save_unsaved(kept, _) {
    is_true_batch(kept.unsaved, site.spots, scene_of(site))
  }

  // The results that were read are all offered for reuse, and the plan and counts aren't altered.
  claim before Cache.restore(saved, _, _) {
    last results_log.read returned found and saved == found.saved
  }

  claim if succeeds {
    last search.run returned answer and identical(answer, result.answer)
  }

  // If the saved results were true, the answer is right for these tables.
  claim if succeeds {
    last results_log.read returned found
      and result.has_buildings == (site.buildings.size > 0)
      and result.answer.index.soils == site.spots.soils
      and if found.is_true() { result.is_right(site, query) }
  }

  (path, scene) = (file.path(folder), Scene.of(site))
  found = results_log.read(path)
  (writer, found_damage) = (found.writer_for(scene, site.spots), found.is_damaged)
  var cache = Cache.restore(take found.saved, scene, site.spots)
  var log = results_log.open(path, writer else results_log.rewrite(path, cache, found_damage))
  answer = search.run(site, query, edit cache, batch => log.add(batch))
  Side {
    answer,
    shades: cache.into_shades(),
    found_damage,
    has_buildings: not site.buildings.is_empty(),
  }
}

spec fn is_path_of(path: Path, file: ResultsFile) -> Bool {
  last ResultsFile.path(file, _) returned own and identical(path, own)
}
