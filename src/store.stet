// A store is a folder. Its file site.db has all four tables, and is replaced whole by each change.
// Its file results.db has the saved shade. Whoever writes either holds a lock on the folder.
import bytes
import io
import ./cache { Cache }
import ./frames
import ./query { Query }
import ./results_log
import ./search { Answer }
import ./shade { Scene }
import ./site { Site }

const site_label = "shadeplan site 1\n"

pub table Unusable | message: LogLine {
  missing          | "there's no store here yet: `put` makes one"
  damaged          | "site.db is damaged, or wasn't written by this version"
}

// Needs no lock, since the file is never changed in place.
pub fn load_site(folder: Path) -> Site {
  file = io.read("{folder}/site.db") catch io.Error { reason: :missing, .. } {
    fail Unusable.missing
  }

  contents = frames.read(site_label, file)
  [payload] = contents.payloads else fail Unusable.damaged
  if not contents.is_whole { fail Unusable.damaged }
  bytes.try_decode<Site>(payload) else fail Unusable.damaged
}

// Makes the whole change durable, or none of it. Other changes wait their turn.
pub fn change_site<E>(folder: Path, may_create: Bool, change: fn(edit Site) fails E) {
  if may_create { io.make_folders(folder) }
  _lock = lock(folder)
  var site = load_site(folder) catch Unusable(reason) {
    if not (reason is :missing and may_create) { fail reason }
    Site {}
  }

  change(edit site)
  (file, _) = frames.begin(site_label, bytes.encode(site))
  io.save("{folder}/site.db", file)
}

pub data Searched { answer: Answer, found_damage: Bool }

// Everything that was traced is durable once this returns.
pub fn search_site(folder: Path, query: Query) -> Searched {
  _lock = lock(folder)
  site = load_site(folder)
  search.check(site, query)

  found = results_log.read(folder)
  var cache = Cache.restore(found.saved, Scene.of(site), site.spots)
  var log = results_log.open(folder, found, cache)
  answer = search.run(site, query, edit cache, batch => log.add(batch))
  Searched { answer, found_damage: found.is_damaged }
}

fn lock(folder: Path) -> io.Lock {
  io.lock("{folder}/") catch io.Error { reason: :missing, .. } { fail Unusable.missing }
}
