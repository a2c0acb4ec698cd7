// Commands that overlap, and that are cut short by kills, power cuts and failing disks.
import io
import server/scenarios {
  check_all_or_nothing, check_concurrent, power_loss, set_disk_fault, start_command,
}
import ./commands { avoided, last_line, results_file, reused, succeed }
import ./gardens { with_house }

const listings: List<Text> = ["db list spots", "db list buildings", "db list designs", "db search"]

table Concurrent | arguments: Str {
  put            | "db put spots moved.csv"
  remove         | "db remove buildings house"
  list           | "db list spots"
  search         | "db search --min-shade 1"
  put_design     | "db put designs raised.csv --replace"
  compare        | "db compare gone wing"
}

test "two commands at once act as if one ran after the other" with scenarios {
  (first, second) = (each(Concurrent.all), each(Concurrent.all))
  with_house(() => check_concurrent(first.arguments, second.arguments, reads: listings))
}

test "so do a season's search and another command" with scenarios {
  other =
    each("db search", "db search --sun m", "db compare wing --sun n", "db remove suns morning")
  with_house(() => check_concurrent("db search --sun m", other, reads: [
    "db search",
    "db search --sun m",
  ]))
}

test "so do two changes that would each make the store" with scenarios {
  with_house(() => check_concurrent("new put spots spots.csv", "new put suns suns.csv", reads: [
    "new list spots",
    "new list suns",
  ]))
}

// `check_concurrent` doesn't compare the reports, and only they show who traced.
test "of two searches at once, one traces and the other reuses" with scenarios {
  with_house(() => {
    set_disk_fault(:slow(1s))
    searches = [start_command("db search"), start_command("db search")]
    for search in searches { expect search.wait_for_exit(10m) == 0 }
    expect searches.map(it => last_line(it.stderr())).sorted() == [reused(0), reused(3)]
  })
}

test "whatever fails, a change is made whole or not at all" with scenarios {
  command = each(
    "db put spots moved.csv --replace",
    "db remove spots bank lawn",
    "db remove designs gone wing",
    "db put designs raised.csv --replace",
  )
  with_house(() => check_all_or_nothing(command, reads: listings))
}

test "so is the change that makes a store" with scenarios {
  with_house(() => check_all_or_nothing("new put spots spots.csv", reads: ["new list spots"]))
}

test "whatever fails during a search, later ones give the right answer" with scenarios {
  set_time_limit(120s)

  // The search under test makes the results file, adds to it, or replaces it.
  earlier = each("", "db put spots moved.csv", "db remove buildings house")
  with_house(() => {
    if earlier != "" {
      _ = avoided()
      succeed(earlier)
    }

    // Whether that file has the new results yet doesn't show in the matches.
    check_all_or_nothing("db search --min-shade 1", reads: listings, ignored_files: [
      "db/results.db",
    ])
  })
}

test "whatever fails during a comparison, later ones give the right answer" with scenarios {
  set_time_limit(120s)

  // It deletes one design's results, and makes another's file.
  with_house(() => {
    _ = avoided()
    (gone, wing) = (results_file("--design gone"), results_file("--design wing"))
    io.remove("db/{wing}")
    succeed("db remove designs gone")
    check_all_or_nothing(
      "db compare wing",
      reads: ["db list designs", "db compare wing --summary"],
      ignored_files: ["db/{gone}", "db/{wing}"],
    )
  })
}

test "whatever fails during a season's search, later ones give the right answer" with scenarios {
  set_time_limit(120s)
  with_house(() => {
    _ = avoided()
    file = results_file("--sun m")
    io.remove("db/{file}")

    // The read is for the same season. If it were the same command, its report would be compared
    // too, and that rightly differs after a torn batch.
    check_all_or_nothing(
      "db search --sun m",
      reads: ["db search", "db search --sun morning"],
      ignored_files: ["db/{file}"],
    )
  })
}

test "the results of a finished search survive a power cut" with scenarios {
  with_house(() => {
    expect avoided() == reused(0)
    power_loss()
    expect avoided() == reused(3)
  })
}
