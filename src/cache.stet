// Remembers each spot's shade, for as long as its inputs stay the same.
import bytes { Bytes }
import ./shade { Scene, Shade, true_shade }
import ./site { Spot }

// It has the whole spot, so that any edit to the spot makes it another's result.
pub data Result { spot: Spot, shade: Shade }

pub data Batch { results: List<Result> }

pub Batch is Bytes { is_saved = true }

// What earlier searches saved, and the scene that they traced against.
pub data Saved { scene: Scene, results: List<Result> }

// A cache serves one search, and its scene never changes.
pub type Cache {
  pub readonly scene: Scene,
  pub readonly known: Map<Spot, Shade>,
  pub readonly unsaved: List<Result> = [],
  pub readonly asked: Set<Spot> = Set(),  // The spots whose shade has been needed.
  pub readonly traced: Size = 0,          // How many of those weren't known.
  pub readonly box_tests: Size = 0,       // What it cost to trace them.
}

pub spec fn are_true(results: [Result], scene: Scene) -> Bool {
  every it in results {
    it.shade.hours.units == true_shade(it.spot.position(), scene)
  }
}

// This can't be a claim on the type, since only tracing them again could show that the results in a
// file are true.
pub spec fn Cache.is_true(self) -> Bool {
  are_true(@unsaved, @scene)
    and every spot, shade in @known { shade.hours.units == true_shade(spot.position(), @scene) }
}

// Keeps the saved results that still apply to these spots in this scene.
pub fn Cache.restore(saved: Saved?, take scene: Scene, spots: [Spot]) -> Cache {
  claim result.scene == old scene and result.unsaved.is_empty()

  // A result is kept only if its spot and its scene are unchanged, and then it always is.
  claim every spot, shade in result.known {
    saved is some(earlier)
      and earlier.scene == result.scene
      and spots.has(spot)
      and earlier.results.has(Result { spot, shade })
  }

  claim if saved is some(earlier) and earlier.scene == result.scene {
    every it in earlier.results {
      if spots.has(it.spot) { result.known.has(it.spot) }
    }
  }

  // However the site has changed, what was true when it was saved can't give a stale answer.
  claim if saved is none or (saved is some(earlier) and are_true(earlier.results, earlier.scene)) {
    result.is_true()
  }

  var known = Map<Spot, Shade>()
  if saved is some(earlier) and earlier.scene == scene {
    current = Set.of(spots)
    for it in earlier.results {
      if current.has(it.spot) { known[it.spot] = it.shade }
    }
  }

  Cache { scene, known }
}

pub fn Cache.shade_of(edit self, spot: Spot) -> Shade {
  claim @scene == old @scene
  claim if (old self).is_true() {
    @is_true() and result.hours.units == true_shade(spot.position(), @scene)
  }

  // A spot is traced only if it isn't known, each trace is counted, and nothing is forgotten.
  claim shade.trace_spot.calls.size == if (old @known).has(spot) { 0 } else { 1 }
  claim @traced == old @traced + shade.trace_spot.calls.size
  claim @known.has(spot) and every other, _ in old @known { @known.has(other) }

  @asked.add(spot)
  if @known.get(spot) is some(found) { return found }

  fresh = shade.trace_spot(spot.position(), @scene)
  @known[spot] = fresh
  @unsaved.push(Result { spot, shade: fresh })
  @traced += 1
  @box_tests += fresh.box_tests
  fresh
}

// How many of the spots that were needed had a saved result.
pub fn Cache.reused(self) -> Int { @asked.size - @traced }

// Returns the results that have been traced since the last call.
pub fn Cache.take_unsaved(edit self) -> Batch {
  claim @scene == old @scene and result.results == old @unsaved and @unsaved.is_empty()
  claim identical(@known, old @known) and @traced == old @traced
  claim if (old self).is_true() { @is_true() and are_true(result.results, @scene) }

  Batch { results: replace(edit @unsaved, []) }
}
