// Remembers each spot's shade, for as long as its inputs stay the same.
import bytes { Bytes }
import ./shade { Scene, Shade, true_shade }
import ./site { Spot }
import ./spots { SpotId, SpotRow, SpotTable }
import ./tracer { Tracer }

// Results are saved once there are this many.
const batch_size = 256

// It has the whole spot, so that any edit to the spot makes it another's result.
pub data Result { spot: Spot, shade: Shade }

pub data Batch { results: List<Result> }

pub Batch is Bytes { is_saved = true }

// What earlier searches saved, and the scene that they traced against.
pub data Saved { scene: Scene, results: List<Result> }

// A cache serves one search, and its scene and its spots never change.
pub type Cache {
  pub readonly scene: Scene,
  pub readonly spots: read SpotTable,
  pub readonly known: List<Shade?>,  // For each spot.
  pub readonly unsaved: List<Result> = [],
  asked: List<Bool>,                 // Whether each spot's shade has been needed.
  pub readonly reused: Size = 0,     // How many of those had a saved result,
  pub readonly traced: Size = 0,     // and how many didn't.
  pub readonly box_tests: Size = 0,  // What it cost to trace them.
}
  claim @known.size == @spots.size and @asked.size == @spots.size

pub spec fn are_true(results: [Result], scene: Scene) -> Bool {
  every it in results {
    it.shade.hours.units == true_shade(it.spot.position(), scene)
  }
}

// This can't be a claim on the type, since only tracing them again could show that the results in a
// file are true.
pub spec fn Cache.is_true(self) -> Bool {
  are_true(@unsaved, @scene) and every at in 0..@known.size {
    if @known[at] is some(shade) { shade.hours.units == true_shade(@spots.position(at), @scene) }
  }
}

// Keeps the saved results that still apply to these spots in this scene.
pub fn Cache.restore(saved: Saved?, take scene: Scene, spots: SpotTable) -> Cache {
  from spots
  claim result.scene == old scene and result.spots == spots and result.unsaved.is_empty()

  // A result is kept only if its spot and its scene are unchanged, and then it always is.
  tested claim every at in 0..spots.size {
    if result.known[at] is some(shade) {
      saved is some(earlier)
        and earlier.scene == result.scene
        and earlier.results.has(Result { spot: spots.spot(at), shade })
    }
  }

  tested claim if saved is some(earlier) and earlier.scene == result.scene {
    every at in 0..spots.size {
      if earlier.results.any(it => it.spot == spots.spot(at)) { result.known[at] is not none }
    }
  }

  // However the site has changed, what was true when it was saved can't give a stale answer.
  tested claim if saved is none
      or (saved is some(earlier) and are_true(earlier.results, earlier.scene)) {
    result.is_true()
  }

  var known = List<Shade?>.filled(spots.size, none)
  if saved is some(earlier) and earlier.scene == scene {
    var shades = Map<SpotRow, Shade>()
    for it in earlier.results { shades[SpotRow.of(it.spot)] = it.shade }
    for at, edit it in known {
      if shades.get(spots.row(at)) is some(shade) { it = shade }
    }
  }

  Cache { scene, spots, known, asked: List.filled(spots.size, false) }
}

// Makes these spots' shade known. It passes new results to `save` whenever it has a batch of them.
// If that fails, the cache mustn't be used again.
pub fn Cache.learn<E>(edit self, wanted: [SpotId], save: fn(Batch) fails E) {
  claim @scene == old @scene and @spots == old @spots
  tested claim if (old self).is_true() { @is_true() }

  // A spot is traced only if it isn't known, each trace is counted, and nothing is forgotten.
  tested claim if succeeds {
    every at in wanted { @known[at] is not none or (old @asked)[at] }
  }

  tested claim every at in 0..@known.size {
    if (old @known)[at] is not none or not wanted.has(SpotId(at)) { @known[at] == (old @known)[at] }
  }

  tested claim @traced - old @traced
    == @known.count(it => it is not none) - (old @known).count(it => it is not none)

  var unknown = List<SpotId>()
  for at in wanted {
    if replace(edit @asked[at], true) { continue }
    if @known[at] is none { unknown.push(at) } else { @reused += 1 }
  }

  if unknown.is_empty() { return }

  tracer.sort_into_tiles(edit unknown, at => @spots.position(at))
  scene = copy @scene
  prepared = Tracer.of(scene)
  for tile in unknown.chunks(tracer.tile_size) {
    for place, shade in prepared.trace(tile.map(at => @spots.position(at))) {
      @known[tile[place]] = shade
      @unsaved.push(Result { spot: @spots.spot(tile[place]), shade })
      @traced += 1
      @box_tests += shade.box_tests
    }

    if @unsaved.size >= batch_size { save(@take_unsaved()) }
  }
}

pub inline fn Cache.shade_of(self, at: SpotId) -> Shade {
  @known[at] else panic("`learn` comes first")
}

// Returns the results that have been traced since the last call.
pub fn Cache.take_unsaved(edit self) -> Batch {
  claim @scene == old @scene and result.results == old @unsaved and @unsaved.is_empty()
  claim identical(@known, old @known) and @traced == old @traced
  claim if (old self).is_true() { @is_true() and are_true(result.results, @scene) }

  Batch { results: replace(edit @unsaved, []) }
}
