// Remembers each spot's shade, for as long as its inputs stay the same.
import ./shade { Scene, Shade, true_shade }
import ./site { Spot }
import ./spots { SpotId, SpotRow, SpotTable }
import ./tracer { Tracer }

// Results are saved once there are this many.
const batch_size = 256

// It has the whole spot, so that any edit to the spot makes it another's result.
pub data Result { spot: Spot, shade: Shade }

// Spots of the cache's table, with their shade.
pub type Batch = List<(SpotId, Shade)>

// What earlier searches saved, and the scene that they traced against.
pub data Saved {
  scene: Scene,
  spots: SpotTable,
  shades: List<Shade?>,  // For each of those spots.
  others: List<Result>,  // For spots that weren't in that table.
} where shades.size == spots.size

fn Saved.results(self) -> List<Result> {
  var results = copy @others
  for at, it in @shades {
    if it is some(shade) { results.push(Result { spot: @spots.spot(at), shade }) }
  }

  results
}

// A cache serves one search, and its scene and its spots never change.
pub type Cache {
  pub readonly scene: Scene,
  pub readonly spots: read SpotTable,
  pub readonly known: List<Shade?>,   // For each spot.
  pub readonly others: List<Result>,  // What was saved for spots that have since changed.
  pub readonly unsaved: Batch = [],
  asked: List<Bool>,                 // Whether each spot's shade has been needed.
  pub readonly reused: Size = 0,     // How many of those had a saved result,
  pub readonly traced: Size = 0,     // and how many didn't.
  pub readonly box_tests: Size = 0,  // What it cost to trace them.
}
  claim @known.size == @spots.size and @asked.size == @spots.size

pub spec fn are_true(results: [Result], scene: Scene) -> Bool {
  every it in results {
    it.shade.hours.units == true_shade(it.spot.position(), scene)
  }
}

pub spec fn Cache.is_true_batch(self, batch: Batch) -> Bool {
  every it in batch {
    it.1.hours.units == true_shade(@spots.position(it.0), @scene)
  }
}

// This can't be a claim on the type, since only tracing them again could show that the results in a
// file are true.
pub spec fn Cache.is_true(self) -> Bool {
  are_true(@others, @scene) and @is_true_batch(@unsaved) and every at in 0..@known.size {
    if @known[at] is some(shade) { shade.hours.units == true_shade(@spots.position(at), @scene) }
  }
}

// Keeps the saved results that still apply to these spots in this scene.
pub fn Cache.restore(take saved: Saved?, take scene: Scene, spots: SpotTable) -> Cache {
  from spots
  claim result.scene == old scene and result.spots == spots and result.unsaved.is_empty()

  // After any change to the suns or the buildings, nothing is kept.
  claim if not (old saved is some(earlier) and earlier.scene == result.scene) {
    result.others.is_empty() and every it in result.known { it is none }
  }

  // A result is kept only if its spot and its scene are unchanged, and then it always is.
  // (A file's `others` are never for a spot in its own table.)
  tested claim every at in 0..spots.size {
    if result.known[at] is some(shade) {
      old saved is some(earlier)
        and earlier.scene == result.scene
        and earlier.results().has(Result { spot: spots.spot(at), shade })
    }
  }

  tested claim if old saved is some(earlier) and earlier.scene == result.scene {
    every it in earlier.results() {
      if spots.all().has(it.spot) and not (earlier.others.has(it) and earlier.spots == spots) {
        any at in 0..spots.size { spots.spot(at) == it.spot and result.known[at] is not none }
      }
    }
  }

  // However the site has changed, what was true when it was saved can't give a stale answer.
  tested claim if old saved is none
      or (old saved is some(earlier) and are_true(earlier.results(), earlier.scene)) {
    result.is_true()
  }

  (known, others) = match take saved {
    some(earlier) if earlier.scene == scene => carry_over(earlier, spots)
    else => (List<Shade?>.filled(spots.size, none), List<Result>())
  }

  Cache { scene, spots, known, others, asked: List.filled(spots.size, false) }
}

// Returns the saved shade of each of these spots, and the results that are for none of them.
fn carry_over(take saved: Saved, spots: SpotTable) -> (List<Shade?>, List<Result>) {
  if saved.spots == spots { return (saved.shades, saved.others) }

  var places = Map<SpotRow, Size>()
  for at in 0..spots.size { places[spots.row(at)] = at }

  var known = List<Shade?>.filled(spots.size, none), others = List<Result>()
  for it in take saved.results() {
    if places.get(SpotRow.of(it.spot)) is some(at) { known[at] = it.shade } else { others.push(it) }
  }

  (known, others)
}

// Makes these spots' shade known. It passes new results to `save` whenever it has a batch of them.
// If that fails, the cache mustn't be used again.
pub fn Cache.learn<E>(edit self, wanted: [SpotId], save: nonblocking fn(Batch) fails E) {
  claim @scene == old @scene and @spots == old @spots
  tested claim if (old self).is_true() { @is_true() }

  // A spot is traced only if it isn't known, each trace is counted, and nothing is forgotten.
  tested claim if succeeds {
    every at in wanted { @known[at] is not none or (old @asked)[at] }
  }

  tested claim every at in 0..@known.size {
    if (old @known)[at] is not none or not wanted.any(it => it == at) {
      @known[at] == (old @known)[at]
    }
  }

  tested claim @traced - old @traced
    == @known.count(it => it is not none) - (old @known).count(it => it is not none)

  var unknown = List<SpotId>()
  for at in wanted {
    if replace(edit @asked[at], true) { continue }
    if @known[at] is none { unknown.push(at) } else { @reused += 1 }
  }

  if unknown.is_empty() { return }

  tracer.sort_into_tiles(edit unknown, at => @spots.position(at))
  prepared = Tracer.of(@scene)
  (batches, table) = (batches_of(unknown, @unsaved.size), @spots)

  // The other cores trace the next batch while this one waits for the disk.
  var in_flight = List.filled(2, List<Shade>())
  _ = in_flight.pipeline(
    batches.size,
    (number, edit shades) => {
      shades = prepared.trace_on_all_cores(batches[number].map(at => table.position(at)))
      true
    },
    (number, edit shades) => {
      for place, at in batches[number] {
        @known[at] = shades[place]
        @unsaved.push((at, shades[place]))
        @traced += 1
        @box_tests += shades[place].box_tests
      }

      if @unsaved.size >= batch_size { save(@unsaved.take()) }
    },
  )
}

// The first batch makes up for the results that are already waiting to be saved.
fn batches_of(ids: [SpotId], waiting: Size) -> List<[SpotId]> {
  from ids

  first = ids.first_items((batch_size - waiting % batch_size).round_up(tracer.tile_size))
  var batches = [first].list()
  for batch in ids[first.size..].chunks(batch_size) { batches.push(batch) }
  batches
}

pub inline fn Cache.shade_of(self, at: SpotId) -> Shade {
  @known[at] else panic("`learn` comes first")
}

// Returns the results that have been traced since the last call.
pub fn Cache.take_unsaved(edit self) -> Batch {
  claim @scene == old @scene and result == old @unsaved and @unsaved.is_empty()
  claim identical(@known, old @known) and @traced == old @traced
  claim if (old self).is_true() { @is_true() and @is_true_batch(result) }

  @unsaved.take()
}
