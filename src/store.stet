// A store is a folder. Its file site.db has all four tables, and is replaced whole by each change.
import bytes
import io
import ./frames
import ./site { Site }

const site_label = "shadeplan site 1\n"

pub table Unusable | message: LogLine {
  missing          | "there's no store here yet: `put` makes one"
  damaged          | "site.db is damaged, or wasn't written by this version"
}

// Needs no lock, since the file is never changed in place.
pub fn load_site(folder: Path) -> Site {
  file = io.read("{folder}/site.db") catch io.Error { reason: :missing, .. } {
    fail Unusable.missing
  }

  contents = frames.read(site_label, file)
  [payload] = contents.payloads else fail Unusable.damaged
  if not contents.is_whole { fail Unusable.damaged }
  bytes.try_decode<Site>(payload) else fail Unusable.damaged
}

// Makes the whole change durable, or none of it. Other changes wait their turn.
pub fn change_site<E>(folder: Path, may_create: Bool, change: fn(edit Site) fails E) {
  if may_create { io.make_folders(folder) }
  _lock = lock(folder)
  var site = load_site(folder) catch Unusable(reason) {
    if not (reason is :missing and may_create) { fail reason }
    Site {}
  }

  change(edit site)
  (file, _) = frames.begin(site_label, bytes.encode(site))
  io.save("{folder}/site.db", file)
}

fn lock(folder: Path) -> io.Lock {
  io.lock("{folder}/") catch io.Error { reason: :missing, .. } { fail Unusable.missing }
}
