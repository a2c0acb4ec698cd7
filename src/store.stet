// A store is a folder. Its file site.db has all five tables, and is replaced whole by each change.
// The other files have the shade that searches have saved. Whoever writes any of them holds a lock
// on the folder.
import io
import ./site { Site }
import ./site_file { Loaded }

pub table Unusable | message: LogLine {
  missing          | "there's no store here yet: `put` makes one"
  damaged          | "site.db is damaged, or wasn't written by this version"
  foreign_results  | "results.db isn't a file of saved shade: move it or delete it"
}

pub fn load_site(folder: Path) -> Site { load(folder, with_designs: true).site }

// Needs no lock, since the file is never changed in place.
pub fn load(folder: Path, with_designs: Bool) -> Loaded {
  file = io.open("{folder}/site.db") catch io.Error { reason: :missing, .. } {
    fail Unusable.missing
  }

  site_file.read(file, with_designs) else fail Unusable.damaged
}

// Makes the whole change durable, or none of it. Other changes wait their turn.
pub fn change_site<E>(folder: Path, may_create: Bool, change: fn(edit Site) fails E) {
  // The tables are read under the lock, and saved at most once. Damaged ones are never written
  // over.
  claim before load_site(_) { lock returned _ }
  claim io.save_with.calls.size <= 1
  claim before io.save_with(_, _, _) { load_site returned _ or load_site failed Unusable(:missing) }

  // What's saved is the change's result, and the change was made to any tables that were read.
  claim before site_file.write(saved, _) {
    last site_after(from) returned made
      and saved == made
      and every load_site returned stored { from == stored }
  }

  claim if succeeds { io.save_with returned _ }

  // A new store's tables are made first, so that a refused change leaves no folder behind.
  first = if may_create and not io.exists(folder) { site_after(Site {}, change) } else { none }
  if may_create { io.make_folders(folder) }

  // Another command may have made the store by now.
  _lock = lock(folder)
  stored: Site? = load_site(folder) catch Unusable(reason) {
    if not (reason is :missing and may_create) { fail reason }
    none
  }

  site = match take stored {
    some(tables) => site_after(tables, change)
    none => first else site_after(Site {}, change)
  }

  io.save_with("{folder}/site.db", add => site_file.write(site, add))
}

fn site_after<E>(take site: Site, change: fn(edit Site) fails E) -> Site {
  change(edit site)
  site
}

pub fn lock(folder: Path) -> io.Lock {
  io.lock("{folder}/") catch io.Error { reason: :missing, .. } { fail Unusable.missing }
}
