// The store's file results.db. Its first frame is a scene, and each later one is a batch of results
// that were traced against that scene.
//
// Changes to the tables never touch this file. Each search compares it with the tables instead, so
// no crash can come between a change and the dropping of the results that it spoiled.
import bytes
import io
import ./cache { Batch, Cache, Result, Saved }
import ./frames
import ./shade { Scene }

// Change this whenever tracing would give other answers, so that older results are dropped.
const label = "shadeplan results 1\n"

// What could be read of the file. Anything after a damaged frame is lost, and will be traced again.
pub type Found {
  pub readonly saved: Saved?,
  pub readonly is_damaged: Bool,
  writer: frames.Writer?,  // None unless more frames can follow the file as it is.
}

pub fn read(folder: Path) -> Found {
  file = io.read("{folder}/results.db") catch io.Error { reason: :missing, .. } {
    return Found { saved: none, is_damaged: false, writer: none }
  }

  contents = frames.read(label, file)
  saved = decode(contents.payloads)
  is_whole = contents.is_whole and saved is not none
  Found { saved, is_damaged: not is_whole, writer: if is_whole { contents.writer } else { none } }
}

fn decode(payloads: [[u8]]) -> Saved? {
  scene = try bytes.try_decode<Scene>(try payloads.first())
  var results = List<Result>()
  for payload in payloads[1..] {
    results.append((try bytes.try_decode<Batch>(payload)).results)
  }

  Saved { scene, results }
}

pub unique type Log { file: io.Appender, writer: frames.Writer }

// Opens the file for `cache` to add to. The caller has to hold the store's lock from before `read`.
pub fn open(folder: Path, found: Found, cache: Cache) -> Log {
  writer = found.writer_for(cache) else rewrite(folder, cache)
  Log { file: io.open_appender("{folder}/results.db"), writer }
}

// Returns none if the file has to be written again: because it's missing or damaged, it's for
// another scene, or most of its results are for spots that have since changed.
fn Found.writer_for(self, cache: Cache) -> frames.Writer? {
  claim if result is not none { @saved is some(saved) and saved.scene == cache.scene }

  saved = try @saved
  if saved.scene != cache.scene
      or saved.results.size > 2 * cache.known.count(it => it is not none) {
    return none
  }

  @writer
}

fn rewrite(folder: Path, cache: Cache) -> frames.Writer {
  var results = List<Result>()
  for at, known in cache.known {
    if known is some(shade) { results.push(Result { spot: cache.spots.spot(at), shade }) }
  }

  (scene, batch) = (bytes.encode(cache.scene), bytes.encode(Batch { results }))
  var writer: frames.Writer? = none
  io.save_with("{folder}/results.db", add => {
    writer = frames.write_file(label, [scene, batch], add)
  })

  writer else panic("the file was written")
}

// The batch is durable once this returns. After a failure, the log mustn't be used again.
pub fn Log.add(edit self, batch: Batch) {
  @file.add(@writer.frame(bytes.encode(batch)))
  @file.sync()
}
