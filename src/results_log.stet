// The store's file results.db. Its first two frames are a table of spots and a scene. Each later
// one is a batch of results that were traced for those spots against that scene.
//
// Changes to the tables never touch this file. Each search compares it with the tables instead, so
// no crash can come between a change and the dropping of the results that it spoiled.
import bytes { Bytes }
import io
import system { Disk }
import ./cache { Batch, Cache, Result, Saved }
import ./frames
import ./shade { Scene, Shade }
import ./site { Hours }
import ./spots { SpotId, SpotTable }

// If tracing is ever to give other answers, change this and stop reading version 1, so that older
// results are dropped.
const label = "shadeplan results 2\n"

data Preface { scene: Scene, others: List<Result> }

data Columns { spots: List<SpotId>, hours: List<Hours>, box_tests: List<Size> }
  where hours.size == spots.size and box_tests.size == spots.size

Preface is Bytes { is_saved = true }
Columns is Bytes { is_saved = true }

// What could be read of the file. Anything after a damaged frame is lost, and will be traced again.
pub data Found {
  saved: Saved?,
  is_damaged: Bool,
  writer: frames.Writer?,  // None unless more frames can follow the file as it is.
}

const unreadable = Found { saved: none, is_damaged: true, writer: none }

pub fn read(folder: Path) -> Found {
  file = io.read("{folder}/results.db") catch io.Error { reason: :missing, .. } {
    return Found { saved: none, is_damaged: false, writer: none }
  }

  (if file.starts_with(label_1) { decode_version_1(file) } else { decode(file) }) else unreadable
}

fn decode(take file: List<u8>) -> Found? {
  contents = frames.read(label, file)
  [packed, preface, ..] = contents.payloads else return none
  Preface { scene, others } = try bytes.try_decode<Preface>(preface)

  var shades = List<Shade?>.filled(try spots.size_of(packed), none)
  for payload in contents.payloads[2..] {
    batch = try bytes.try_decode<Columns>(payload)
    for at, spot in batch.spots {
      if spot >= shades.size { return none }
      shades[spot] = Shade { hours: batch.hours[at], box_tests: batch.box_tests[at] }
    }
  }

  (size, is_whole, writer) = (packed.size, contents.is_whole, copy contents.writer)
  table = try SpotTable.from_bytes(frames.into_first_payload(label, file, size))
  Found {
    saved: Saved { scene, spots: table, shades, others },
    is_damaged: not is_whole,
    writer: if is_whole { writer } else { none },
  }
}

// Version 1 had a scene, and then batches that had each result's whole spot.
const label_1 = "shadeplan results 1\n"

data BatchV1 { results: List<Result> }

BatchV1 is Bytes { is_saved = true }

fn decode_version_1(file: [u8]) -> Found? {
  contents = frames.read(label_1, file)
  scene = try bytes.try_decode<Scene>(try contents.payloads.first())
  var others = List<Result>()
  for payload in contents.payloads[1..] {
    others.append((try bytes.try_decode<BatchV1>(payload)).results)
  }

  saved = Saved { scene, spots: SpotTable.of([]), shades: [], others }
  Found { saved, is_damaged: not contents.is_whole, writer: none }
}

// Returns none if the file has to be written again: because it's missing or damaged, or it's for
// another scene or another table of spots.
pub fn Found.writer_for(self, scene: Scene, spots: SpotTable) -> frames.Writer? {
  claim if result is not none {
    @saved is some(saved) and saved.scene == scene and saved.spots == spots
  }

  saved = try @saved
  if saved.scene == scene and saved.spots == spots { @writer } else { none }
}

// Writes the file again with what the cache has. Results for spots that have since changed are
// kept, in case they change back, unless they're most of the results or the file was damaged.
pub fn rewrite(folder: Path, cache: Cache, was_damaged: Bool) -> frames.Writer {
  var known = Batch()
  for at, it in cache.known {
    if it is some(shade) { known.push((SpotId(at), shade)) }
  }

  others = if was_damaged or cache.others.size > known.size { [] } else { cache.others[..] }
  (preface, batch) = (bytes.encode(Preface { scene: cache.scene, others }), encode(known))
  var writer: frames.Writer? = none
  io.save_with("{folder}/results.db", add => {
    writer = frames.write_file(label, [cache.spots.bytes, preface, batch], add)
  })

  writer else panic("the file was written")
}

fn encode(batch: Batch) -> List<u8> {
  bytes.encode(Columns {
    spots: batch.map(((spot, _)) => spot),
    hours: batch.map(((_, shade)) => shade.hours),
    box_tests: batch.map(((_, shade)) => shade.box_tests),
  })
}

pub unique type Log { file: io.File, size: Size, writer: frames.Writer }

// Opens the file to add to. The caller has to hold the store's lock from before `read`.
pub fn open(folder: Path, take writer: frames.Writer) -> Log {
  file = io.open_to_write("{folder}/results.db")
  size = file.size()
  Log { file, size, writer }
}

// The batch is durable once this returns. After a failure, the log mustn't be used again.
pub fn Log.add(edit self, batch: Batch) {
  frame = @writer.frame(encode(batch))
  @write_durably(frame) catch e {
    // Bytes that the disk has lost would still read back, and the next search would add after them.
    // If they can't be cut off either, their checksum gives them away.
    _ = Disk.truncate_and_reopen(@file.handle, @size)
    fail e
  }

  @size += frame.size
}

// `File.sync` waits, which a pipeline's stage isn't allowed to do. This blocks instead.
fn Log.write_durably(self, frame: [u8]) {
  @file.write_at(@size, frame)
  if Disk.sync(@file.handle, whole: false) is :failed(reason) { fail @file.error(reason) }
}
