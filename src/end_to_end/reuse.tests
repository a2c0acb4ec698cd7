// Which edits saved results survive, and when their files are deleted.
import server/scenarios { power_loss, read_file_bytes, run_command, write_file }
import ./commands {
  avoided, columns, put_rows, refused, results_file, reused, store_files, succeed, whole_disk,
}
import ./gardens { with_house }

test "results last until their spot, the suns or the buildings change" with scenarios {
  (command, kept) = each(
    ("db put spots spots.csv", 3),
    ("db put buildings buildings.csv --replace", 3),
    ("db put suns suns.csv", 3),
    ("db remove plants thyme", 3),
    ("db put designs designs.csv --replace", 3),
    ("db remove designs wing", 3),
    ("db put spots moved.csv", 2),
    ("db remove suns morning", 0),
    ("db remove buildings house", 0),
  )
  with_house(() => {
    expect avoided() == reused(0)
    expect avoided() == reused(3)
    succeed(command)
    expect avoided() == reused(kept)
    expect avoided() == reused(3)
  })
}

test "a spot that's moved and searched for still has its result when it's moved back"
    with scenarios {
  with_house(() => {
    expect avoided() == reused(0)
    succeed("db put spots moved.csv")
    expect avoided() == reused(2)
    succeed("db put spots spots.csv")
    expect avoided() == reused(3)
  })
}

test "the results file doesn't grow with spots that keep moving" with scenarios {
  with_house(() => {
    _ = avoided()
    first_size = read_file_bytes("db/results.db")?.size else panic("it was saved")
    for x in 20..50 {
      put_rows(:spots, "west,{x},5,0,loam,10\n")
      expect avoided() == reused(2)
    }

    expect read_file_bytes("db/results.db") is some(file) and file.size < 3 * first_size
  })
}

test "the site and each design keep their own results" with scenarios {
  names = ["a/b", "..", "Wing", "wing", "results.db", "w".repeat(300)]
  with_house(() => {
    expect avoided() == reused(0)
    for at, name in names {
      put_rows(:designs, "{name},shed,0,0,0,1,1,{at + 1}\n")
      expect avoided("--design {name}") == reused(0)
    }

    power_loss()
    for name in names { expect avoided("--design {name}") == reused(3) }
    expect avoided() == reused(3)
  })
}

test "a design's results last until its buildings would stand otherwise" with scenarios {
  (command, rows, kept_by_bungalow, kept_by_wing) = each(
    ("put buildings -", "{columns(:buildings)}house,0,0,0,9,9,9\n", 3, 0),
    ("put buildings -", "{columns(:buildings)}wing,0,0,0,9,9,9\n", 0, 3),
    ("remove buildings house", "", 3, 0),
    ("put designs designs.csv --replace", "", 3, 3),
    ("put designs -", "{columns(:designs)}wing,wing,0,0,0,9,9,9\n", 3, 0),
    ("remove designs gone", "", 3, 3),
    ("put spots moved.csv", "", 2, 2),
    ("remove suns noon", "", 0, 0),
  )
  with_house(() => {
    for name in ["bungalow", "wing"] { expect avoided("--design {name}") == reused(0) }
    succeed("db {command}", rows)
    expect avoided("--design bungalow") == reused(kept_by_bungalow)
    expect avoided("--design wing") == reused(kept_by_wing)
  })
}

test "each season keeps its own results, and costs no other any" with scenarios {
  searches = ["", "--sun m", "--sun n"].flat_map(it => [copy it, "{it} --design wing"].list())
  with_house(() => {
    for options in searches { expect avoided(options) == reused(0) }
    expect run_command("db compare bungalow --sun n").exit_code == 0
    power_loss()
    for options in searches { expect avoided(options) == reused(3) }
  })
}

test "prefixes that choose the same directions share their results" with scenarios {
  (first, second) =
    each(("--sun m", "--sun morning --sun mo --sun mo"), ("", "--sun ''"), ("--sun n --sun m", ""))
  with_house(() => {
    expect avoided(first) == reused(0)
    expect avoided(second) == reused(3)
  })
}

test "a season's results last until their spot, its own suns or the buildings change"
    with scenarios {
  (command, sun, kept) = each(
    ("put suns -", "noon,0,-1,1,5", 3),
    ("put suns -", "evening,-1,0,1,2", 3),
    ("put suns -", "morning,1,0,1,3", 0),
    ("put suns -", "midday,0,-1,1,1", 0),
    ("put spots moved.csv", "", 2),
    ("remove buildings house", "", 0),
  )
  with_house(() => {
    expect avoided("--sun m") == reused(0)
    succeed("db {command}", "{columns(:suns)}{sun}\n")
    expect avoided("--sun m") == reused(kept)
    expect avoided("--sun m") == reused(3)
  })
}

test "a removed design's results are deleted by the next search, and no other file is"
    with scenarios {
  removal = each("db remove designs wing gone", "db put designs - --replace")
  next = each("db search", "db search --design bungalow", "db compare bungalow")
  with_house(() => {
    _ = (avoided(), avoided("--design bungalow"))
    for name in ["design-1.db", "design-{"x".repeat(64)}.db", "notes"] {
      write_file("db/{name}", "")
    }

    before = store_files()
    wing = results_file("--design wing")
    _ = results_file("--design gone")

    // A search that was killed leaves the first of these. The second is the user's.
    write_file("db/.{wing}.424a73a43a47f9c1.saving~", "")
    write_file("db/{wing}.bak", "")
    succeed(removal, "{columns(:designs)}bungalow,house,0,0,0,10,10,3\n")

    removed = whole_disk()
    expect run_command("db search --design wing") == refused(1, "no design is named wing")
    expect whole_disk() == removed

    expect run_command(next).stderr.contains(reused(3))
    power_loss()
    expect store_files() == (before + ["{wing}.bak"]).sorted()
    expect avoided() == reused(3) and avoided("--design bungalow") == reused(3)
  })
}

test "a removed design's seasons are deleted by the next search, and no others are" with scenarios {
  next = each("db search", "db search --sun m", "db compare bungalow --sun m")
  kept = ["", "--sun m", "--sun m --design bungalow"]
  with_house(() => {
    for options in kept { expect avoided(options) == reused(0) }
    before = store_files()
    wing = results_file("--sun m --design wing")
    _ = results_file("--sun n --design wing")

    // A search that was killed leaves the first of these. The others are the user's.
    write_file("db/.{wing}.424a73a43a47f9c1.saving~", "")
    own: List<Text> = ["{wing}.bak", wing.replace(".db", "-old.db")]
    for name in own { write_file("db/{name}", "") }

    succeed("db remove designs wing")
    expect run_command(next).exit_code == 0
    power_loss()
    expect store_files() == (before + own).sorted()
    for options in kept { expect avoided(options) == reused(3) }
  })
}

test "a design that's put back before the next search still has its results" with scenarios {
  with_house(() => {
    expect avoided("--design wing") == reused(0)
    succeed("db remove designs wing")
    succeed("db put designs designs.csv")
    expect avoided("--design wing") == reused(3)
  })
}
