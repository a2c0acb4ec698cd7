// Remembers each spot's shade, for as long as its inputs stay the same.
import parallel
import ./shade { Scene, Shade, true_shade }
import ./site { Spot }
import ./spots { SpotId, SpotRow, SpotTable }
import ./tracer { Meter, Tracer }

// Results are saved once there are this many.
const batch_size = 256

// It has the whole spot, so that any edit to the spot makes it another's result.
pub data Result { spot: Spot, shade: Shade }

// Spots of the cache's table, with their shade.
pub type Batch = List<(SpotId, Shade)>

// What earlier searches saved, and the scene that they traced against.
pub data Saved {
  scene: Scene,
  spots: SpotTable,
  shades: List<Shade?>,  // For each of those spots.
  others: List<Result>,  // For spots that weren't in that table.
} where shades.size == spots.size

// It has this result, in its table or among the others.
pub spec fn Saved.has(self, it: Result) -> Bool {
  @others.has(it)
    or any at in 0..@shades.size { @spots.entry(at) == it.spot and @shades[at] == it.shade }
}

pub spec fn is_shade_of(shade: Shade, spot: Spot, scene: Scene) -> Bool {
  shade.hours.units == true_shade(spot.position(), scene)
}

pub spec fn are_true(results: [Result], scene: Scene) -> Bool {
  every it in results { is_shade_of(it.shade, it.spot, scene) }
}

pub spec fn are_true_shades(shades: [Shade?], spots: SpotTable, scene: Scene) -> Bool {
  every at, it in shades {
    if it is some(shade) { is_shade_of(shade, spots.entry(at), scene) }
  }
}

pub spec fn is_true_batch(batch: Batch, spots: SpotTable, scene: Scene) -> Bool {
  every it in batch {
    it.0 < spots.size and is_shade_of(it.1, spots.entry(it.0), scene)
  }
}

// Only tracing them again could show that this is so of what's read from a file.
pub spec fn Saved.is_true(self) -> Bool {
  are_true(@others, @scene) and are_true_shades(@shades, @spots, @scene)
}

fn Saved.results(self) -> List<Result> {
  claim every it: Result { result.has(it) == @has(it) }

  var results = copy @others
  for at, it in @shades {
    if it is some(shade) { results.push(Result { spot: @spots.spot(at), shade }) }
  }

  results
}

// What a search has done about a spot's shade. It's only `queued` while `learn` runs.
pub type Use = not_needed | reused | queued | traced

// A cache serves one search, and its scene and its spots never change.
pub type Cache {
  pub readonly scene: Frozen<Scene>,
  pub readonly spots: read SpotTable,
  pub readonly known: List<Shade?>,  // For each spot.
  pub readonly restored: ProofOnly<List<Shade?>>,  // What was known when the search began.
  pub readonly others: List<Result>,  // What was saved for spots that have since changed.
  pub readonly unsaved: Batch = [],
  pub readonly uses: List<Use>,  // For each spot.
  pub readonly reused: Size = 0,
  pub readonly traced: Size = 0,
  pub readonly box_tests: Size = 0,  // What it cost to trace them.
}
  claim @known.size == @spots.size and @uses.size == @spots.size and @restored.size == @spots.size
  claim are_accounted_for(@uses, @known, @restored, @spots, @scene)
  claim @reused == @uses.count(it => it is :reused) and @traced == @uses.count(it => it is :traced)

  // Whatever is saved next is true of these spots in this scene.
  claim is_true_batch(@unsaved, @spots, @scene)

// A spot is traced only if it had no saved result, and is reused only if it had one.
pub spec fn are_accounted_for(
  uses: [Use],
  known: [Shade?],
  restored: [Shade?],
  spots: SpotTable,
  scene: Scene,
) -> Bool {
  known.size == uses.size and restored.size == uses.size and every at, it in uses {
    match it {
      :not_needed => known[at] == restored[at]
      :reused => restored[at] is not none and known[at] == restored[at]
      :queued => restored[at] is none and known[at] is none
      :traced => restored[at] is none
        and known[at] is some(shade)
        and is_shade_of(shade, spots.entry(at), scene)
    }
  }
}

// What it was given is true. What it traces always is.
pub spec fn Cache.is_true(self) -> Bool {
  are_true(@others, @scene) and are_true_shades(@restored, @spots, @scene)
}

// This stops being so if a save fails.
pub spec fn Cache.is_ready(self) -> Bool {
  every it in @uses { it is not :queued }
}

pub spec fn Cache.has_learned(self, at: Int) -> Bool {
  0 <= at < @uses.size and @uses[at] is :reused | :traced
}

// It serves the same search, and has forgotten nothing.
pub spec fn Cache.follows(self, earlier: Cache) -> Bool {
  @scene == earlier.scene
    and @spots == earlier.spots
    and @restored == earlier.restored
    and @others == earlier.others
    and every at in 0..@uses.size {
      if earlier.has_learned(at) { @has_learned(at) }
    }
}

// Keeps the saved results that still apply to these spots in this scene.
pub fn Cache.restore(take saved: Saved?, take scene: Scene, spots: SpotTable) -> Cache {
  from spots
  claim result.scene == old scene and result.spots == spots and result.unsaved.is_empty()
  claim result.restored == result.known and every it in result.uses { it is :not_needed }

  // After any change to the suns or the buildings, nothing is kept.
  claim if not (old saved is some(earlier) and earlier.scene == result.scene) {
    result.others.is_empty() and every it in result.known { it is none }
  }

  // A result is kept only if its spot and its scene are unchanged, and then it always is.
  claim if old saved is some(earlier) and earlier.scene == result.scene {
    keeps_just_what_applies(result.known, earlier, spots)
  }

  // However the site has changed, what was true when it was saved can't give a stale answer.
  claim if old saved is none or (old saved is some(earlier) and earlier.is_true()) {
    result.is_true()
  }

  (known, others) = match take saved {
    some(earlier) if earlier.scene == scene => carry_over(earlier, spots)
    else => (List<Shade?>.filled(spots.size, none), List<Result>())
  }

  uses = List.filled(spots.size, Use.not_needed)
  Cache { scene: Frozen.of(scene), spots, restored: proof_only(known), known, others, uses }
}

pub spec fn keeps_just_what_applies(known: [Shade?], saved: Saved, spots: SpotTable) -> Bool {
  known.size == spots.size
    and (every at, it in known {
      if it is some(shade) { saved.has(Result { spot: spots.entry(at), shade }) }
    })
    and every it: Result {
      if saved.has(it) and any at in 0..spots.size { spots.entry(at) == it.spot } {
        any at in 0..spots.size { spots.entry(at) == it.spot and known[at] is not none }
      }
    }
}

// Returns the saved shade of each of these spots, and the results that none of them took.
fn carry_over(take saved: Saved, spots: SpotTable) -> (List<Shade?>, List<Result>) {
  claim keeps_just_what_applies(result.0, old saved, spots)
  claim every it in result.1 { (old saved).has(it) }

  var (known, loose) = if saved.spots == spots {
    (saved.shades, saved.others)
  } else {
    (List<Shade?>.filled(spots.size, none), saved.results())
  }

  others = match_up(loose, spots, edit known)
  (known, others)
}

// Gives each spot that has no shade yet any of these results that's for it, and returns the rest.
fn match_up(results: [Result], spots: SpotTable, edit known: [Shade?]) -> List<Result> {
  require known.size == spots.size
  claim every it in result { results.has(it) }
  claim every at in 0..spots.size {
    is_matched(known[at], (old known)[at], spots.entry(at), results)
  }

  if results.is_empty() { return [] }

  var places = Map<SpotRow, Size>()
  for done, it in results {
    invariant every row, place in places { place < done and row.is_of(results[place].spot) }
    invariant every earlier in results[..done] { places.has(SpotRow.of(earlier.spot)) }

    places[SpotRow.of(it.spot)] = done
  }

  var is_taken = List.filled(results.size, false)
  for at in 0..spots.size {
    invariant every done in 0..at {
      is_matched(known[done], (old known)[done], spots.entry(done), results)
    }

    if known[at] is none and places.get(spots.row(at)) is some(place) {
      known[at] = results[place].shade
      is_taken[place] = true
    }
  }

  var rest = List<Result>()
  for place, it in results {
    if not is_taken[place] { rest.push(it) }
  }

  rest
}

spec fn is_matched(now: Shade?, before: Shade?, spot: Spot, results: [Result]) -> Bool {
  if before is not none { return now == before }
  if now is some(shade) {
    results.has(Result { spot, shade })
  } else {
    results.all(it => it.spot != spot)
  }
}

// Makes these spots' shade known. It passes new results to `save` whenever it has a batch of them.
pub fn Cache.learn<E>(edit self, wanted: [SpotId], save: nonblocking fn(Batch) fails E) {
  proved require @is_ready()
  claim @follows(old self)

  // Just the wanted spots are looked up or traced.
  claim if succeeds {
    @is_ready() and every at in 0..@spots.size {
      @has_learned(at) == ((old self).has_learned(at) or wanted.any(it => it == at))
    }
  }

  claim if succeeds {
    every at in wanted { @has_learned(at) }
  }

  // Every point that goes to the tracer is counted. Each spot counts once, so none goes twice.
  claim if succeeds { @traced == old @traced + points_traced() }

  var unknown = @enqueue(wanted)
  if unknown.is_empty() { return }

  spec unsorted = unknown
  tracer.sort_into_tiles(edit unknown, at => @spots.position(at))
  proof queue_is_reordered(unknown, unsorted, @uses)
  (batches, scene) = (batches_of(unknown, @unsaved.size), copy @scene)
  prepared = Tracer.of(scene)
  var meter = Meter.new()
  spec queued = self

  for number, ids in batches {
    invariant @follows(queued) and @traced == queued.traced + points_traced()
    invariant is_queue(batches[number..].flat_map(it => it), @uses)
    invariant every at in 0..@uses.size {
      (@uses[at] is :not_needed) == (queued.uses[at] is :not_needed)
    }

    spec later = batches[number + 1..].flat_map(it => it)
    prove batches[number..].flat_map(it => it) == ids + later
    full = if @unsaved.size >= batch_size { @take_unsaved() } else { none }
    shades = trace_while_saving(prepared, @spots, ids, full, edit meter, save)
    @record(ids, shades, proof_only(later))
  }

  proof unfold is_queue([], @uses)
  if @unsaved.size >= batch_size { @save_unsaved(save) }
}

// The other cores trace while this one waits for the disk.
pub fn trace_while_saving<E>(
  prepared: Tracer,
  spots: SpotTable,
  ids: [SpotId],
  earlier: Batch?,
  edit meter: Meter,
  save: nonblocking fn(Batch) fails E,
) -> List<Shade> {
  claim if succeeds { result.size == ids.size }
  claim if succeeds {
    every place, at in ids { is_shade_of(result[place], spots.entry(at), prepared.scene) }
  }

  // A proof can't follow calls out of the closures below, so `points_traced` counts this function's
  // results instead. The meter shows that just so many points went to the tracer.
  claim if succeeds { meter.points == old meter.points + result.size }
  claim never uses Meter.new

  (_, shades) = parallel.both_complete(
    () => if earlier is some(batch) { save(batch) },
    () => prepared.trace_on_all_cores(ids.map(at => spots.position(at)), edit meter),
  )

  shades
}

// How many points have been given to the tracer.
pub spec fn points_traced() -> Int {
  trace_while_saving.calls.sum(call => call.result?.size else 0)
}

// It has each queued spot, once.
spec fn is_queue(ids: [SpotId], uses: [Use]) -> Bool {
  opaque
  ids.all_distinct(it => it)
    and (every it in ids { it < uses.size and uses[it] is :queued })
    and every at, it in uses {
      if it is :queued { ids.any(id => id == at) }
    }
}

proof fn queue_is_reordered(ids: [SpotId], before: [SpotId], uses: [Use]) {
  require is_queue(before, uses), is_permutation(ids, before)
  claim is_queue(ids, uses)
}

// Marks these spots as needed, and returns those that have to be traced.
fn Cache.enqueue(edit self, wanted: [SpotId]) -> List<SpotId> {
  proved require @is_ready()
  claim @follows(old self) and @traced == old @traced and is_queue(result, @uses)
  claim every at in wanted { at < @spots.size }
  claim every at in 0..@spots.size {
    (@uses[at] is not :not_needed) == ((old self).has_learned(at) or wanted.any(it => it == at))
  }

  var unknown = List<SpotId>()
  for done, at in wanted {
    invariant @follows(old self) and @traced == old @traced and is_queue(unknown, @uses)
    invariant every it in wanted[..done] { it < @spots.size }
    invariant every spot in 0..@spots.size {
      (@uses[spot] is not :not_needed)
        == ((old self).has_learned(spot) or wanted[..done].any(it => it == spot))
    }

    if @uses[at] is not :not_needed { continue }
    if @known[at] is none {
      @uses[at] = :queued
      unknown.push(at)
    } else {
      @uses[at] = :reused
      @reused += 1
    }
  }

  unknown
}

// Takes the shades of the spots at the front of the queue.
fn Cache.record(edit self, ids: [SpotId], shades: [Shade], later: ProofOnly<List<SpotId>>) {
  proved require is_queue(ids + later, @uses), shades.size == ids.size
  proved require every place, at in ids { is_shade_of(shades[place], @spots.entry(at), @scene) }
  claim @follows(old self) and is_queue(later, @uses) and @traced == old @traced + shades.size
  claim every at in 0..@uses.size {
    (@uses[at] is :not_needed) == ((old @uses)[at] is :not_needed)
  }

  for place, at in ids {
    invariant @follows(old self)
      and is_queue(ids[place..] + later, @uses)
      and @traced == old @traced + place

    @known[at] = shades[place]
    @uses[at] = :traced
    @unsaved.push((at, shades[place]))
    @traced += 1
    @box_tests += shades[place].box_tests
  }
}

// The first batch makes up for the results that are already waiting to be saved.
fn batches_of(ids: [SpotId], waiting: Size) -> List<[SpotId]> {
  from ids
  claim result.flat_map(it => it) == ids

  first = ids.first_items((batch_size - waiting % batch_size).round_up(tracer.tile_size))
  var batches = [first].list()
  batches.append(ids[first.size..].chunks(batch_size).list())
  batches
}

pub inline fn Cache.shade_of(self, at: SpotId) -> Shade {
  // So the shade of a spot that's reported as not needed is never read.
  require @uses[at] is :reused | :traced
  claim if @is_true() { is_shade_of(result, @spots.entry(at), @scene) }

  @known[at] else panic("`learn` comes first")
}

// Returns each spot's shade, if it was saved or has been traced.
pub fn Cache.into_shades(take self) -> List<Shade?> {
  claim result.size == (old self).spots.size
  claim if (old self).is_true() { are_true_shades(result, (old self).spots, (old self).scene) }

  take @known
}

pub fn Cache.not_needed(self) -> Size {
  proved require @is_ready()
  claim result == @uses.count(it => it is :not_needed)
  claim result + @reused + @traced == @spots.size

  @spots.size - @reused - @traced
}

// This and `trace_while_saving` are the only callers of `save`.
pub fn Cache.save_unsaved<E>(edit self, save: nonblocking fn(Batch) fails E) {
  claim identical(self, Cache { ..old self, unsaved: [] })

  if not @unsaved.is_empty() { save(@take_unsaved()) }
}

// Returns the results that have been traced since the last call.
fn Cache.take_unsaved(edit self) -> Batch {
  claim result == old @unsaved and identical(self, Cache { ..old self, unsaved: [] })
  claim is_true_batch(result, @spots, @scene)

  @unsaved.take()
}
