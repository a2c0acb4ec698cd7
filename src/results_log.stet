// Reads and writes a file of results. Its first two frames are a table of spots and a scene. Each
// later one is a batch of results that were traced for those spots against that scene.
//
// Changes to the tables never touch this file. Each search compares it with the tables instead, so
// no crash can come between a change and the dropping of the results that it spoiled.
part results_log_v1

import bytes { Bytes }
import io
import system { Disk }
import ./cache { Batch, Cache, Result, Saved, are_true, are_true_shades, is_true_batch }
import ./frames
import ./results_file { first_words }
import ./shade { Scene, Shade }
import ./site { Hours, Site }
import ./spots { SpotId, SpotTable }

// If tracing is ever to give other answers, change this and stop reading version 1, so that older
// results are dropped.
const label = "{first_words} 2\n"

data Preface { scene: Scene, others: List<Result> }

data Columns { spots: List<SpotId>, hours: List<Hours>, box_tests: List<Size> }
  where hours.size == spots.size and box_tests.size == spots.size

Preface is Bytes { is_saved = true }
Columns is Bytes { is_saved = true }

// They're the payloads of a file for these spots and this scene, and every result in it is true.
spec fn are_filed_truly(payloads: [[u8]], spots: SpotTable, scene: Scene) -> Bool {
  payloads.size >= 2
    and payloads[0] == spots.bytes
    and (any it: Preface {
      bytes.spells(payloads[1], it) and it.scene == scene and are_true(it.others, scene)
    })
    and every it in payloads[2..] { is_true_payload(it, spots, scene) }
}

spec fn is_true_payload(payload: [u8], spots: SpotTable, scene: Scene) -> Bool {
  any it: Columns { bytes.spells(payload, it) and it.are_true(spots, scene) }
}

spec fn Columns.are_true(self, spots: SpotTable, scene: Scene) -> Bool {
  every at, spot in @spots {
    @hours[at].units == shade.true_shade(spots.entry(spot).position(), scene)
  }
}

// What could be read of the file. Anything after a damaged frame is lost, and will be traced again.
pub data Found {
  saved: Saved?,
  is_damaged: Bool,
  writer: frames.Writer?,  // None unless more frames can follow the file as it is.
}

pub spec fn Found.is_true(self) -> Bool {
  if @saved is some(saved) { saved.is_true() }
}

pub spec fn Found.is_for(self, site: Site) -> Bool {
  @saved is some(saved) and saved.spots == site.spots and saved.scene == shade.scene_of(site)
}

const unreadable = Found { saved: none, is_damaged: true, writer: none }

pub fn read(path: Path) -> Found {
  file = io.read(path) catch io.Error { reason: :missing, .. } {
    return Found { saved: none, is_damaged: false, writer: none }
  }

  (if file.starts_with(label_1) { decode_version_1(file) } else { decode(file) }) else unreadable
}

fn decode(take file: List<u8>) -> Found? {
  // Results are read back under the spots and the scene that they were filed under.
  claim every table: SpotTable, scene: Scene {
    if result is some(found)
        and are_filed_truly(frames.read(label, old file).payloads, table, scene) {
      found.saved is some(saved)
        and saved.spots == table
        and saved.scene == scene
        and saved.is_true()
    }
  }

  contents = frames.read(label, file)
  [packed, preface, ..] = contents.payloads else return none
  Preface { scene, others } = try bytes.try_decode<Preface>(preface)
  shades = try decode_batches(contents.payloads[2..], try spots.size_of(packed))

  (size, is_whole, writer) = (packed.size, contents.is_whole, copy contents.writer)
  table = try SpotTable.from_bytes(frames.into_first_payload(label, file, size))
  Found {
    saved: Saved { scene, spots: table, shades, others },
    is_damaged: not is_whole,
    writer: if is_whole { writer } else { none },
  }
}

// Returns a shade or none for each of so many spots.
fn decode_batches(payloads: [[u8]], size: Size) -> List<Shade?>? {
  claim every table: SpotTable, scene: Scene {
    if result is some(shades) and payloads.all(it => is_true_payload(it, table, scene)) {
      are_true_shades(shades, table, scene)
    }
  }

  var shades = List<Shade?>.filled(size, none)
  for payload in payloads { try decode_batch(payload, edit shades) }

  shades
}

fn decode_batch(payload: [u8], edit shades: [Shade?]) -> ()? {
  claim every table: SpotTable, scene: Scene {
    if is_true_payload(payload, table, scene) and are_true_shades(old shades, table, scene) {
      are_true_shades(shades, table, scene)
    }
  }

  batch = try bytes.try_decode<Columns>(payload)
  for at, spot in batch.spots {
    if spot >= shades.size { return none }
    shades[spot] = Shade { hours: batch.hours[at], box_tests: batch.box_tests[at] }
  }

  some(())
}

// Returns none if the file has to be written again: because it's missing or damaged, or it's for
// another scene or another table of spots.
pub fn Found.writer_for(self, scene: Scene, spots: SpotTable) -> frames.Writer? {
  claim if result is not none {
    @saved is some(saved) and saved.scene == scene and saved.spots == spots
  }

  saved = try @saved
  if saved.scene == scene and saved.spots == spots { @writer } else { none }
}

// Writes the file again with what the cache has. Results for spots that have since changed are
// kept, in case they change back, unless they're most of the results or the file was damaged.
pub fn rewrite(path: Path, cache: Cache, was_damaged: Bool) -> frames.Writer {
  claim before frames.write_file(_, payloads, _) {
    if cache.is_true() { are_filed_truly(payloads, cache.spots, cache.scene) }
  }

  known = known_results(cache)
  others = if was_damaged or cache.others.size > known.size { [] } else { cache.others[..] }
  (preface, batch) = (bytes.encode(Preface { scene: cache.scene, others }), encode(known))
  var writer: frames.Writer? = none
  io.save_with(path, add => {
    writer = frames.write_file(label, [cache.spots.bytes, preface, batch], add)
  })

  writer else panic("the file was written")
}

fn known_results(cache: Cache) -> Batch {
  claim if cache.is_true() { is_true_batch(result, cache.spots, cache.scene) }

  var known = Batch()
  for at, it in cache.known {
    if it is some(shade) { known.push((SpotId(at), shade)) }
  }

  known
}

fn encode(batch: Batch) -> List<u8> {
  claim every table: SpotTable, scene: Scene {
    if is_true_batch(batch, table, scene) { is_true_payload(result, table, scene) }
  }

  bytes.encode(Columns {
    spots: batch.map(((spot, _)) => spot),
    hours: batch.map(((_, shade)) => shade.hours),
    box_tests: batch.map(((_, shade)) => shade.box_tests),
  })
}

pub unique type Log { file: io.File, size: Size, writer: frames.Writer }

// Opens the file to add to. The caller has to hold the store's lock from before `read`.
pub fn open(path: Path, take writer: frames.Writer) -> Log {
  file = io.open_to_write(path)
  size = file.size()
  Log { file, size, writer }
}

// The batch is durable once this returns. After a failure, the log mustn't be used again.
pub fn Log.add(edit self, batch: Batch) {
  claim before frames.Writer.frame(_, payload) {
    every table: SpotTable, scene: Scene {
      if is_true_batch(batch, table, scene) { is_true_payload(payload, table, scene) }
    }
  }

  frame = @writer.frame(encode(batch))
  @write_durably(frame) catch e {
    // Bytes that the disk has lost would still read back, and the next search would add after them.
    // If they can't be cut off either, their checksum gives them away.
    _ = Disk.truncate_and_reopen(@file.handle, @size)
    fail e
  }

  @size += frame.size
}

// `File.sync` waits, which isn't allowed in a parallel call. This blocks instead.
fn Log.write_durably(self, frame: [u8]) {
  @file.write_at(@size, frame)
  if Disk.sync(@file.handle, whole: false) is :failed(reason) { fail @file.error(reason) }
}
