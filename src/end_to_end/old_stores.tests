// Stores that earlier versions wrote have to go on opening, with their saved shade.
import server/scenarios { run_command }
import ../main { with_machine }
import ../tables { Table }
import ./commands { avoided, columns, reused, succeed }
import ./gardens { house_files }

// Version 1 of the program wrote these, for the house and a search with no conditions.
const site_1: [u8] = embed "../../test/version_1/site.db"
const results_1: [u8] = embed "../../test/version_1/results.db"
const version_1: List<(Str, [u8])> = [("db/site.db", site_1), ("db/results.db", results_1)]

// Version 2 had no designs. It wrote these for the same tables and search.
const site_2: [u8] = embed "../../test/version_2/site.db"
const results_2: [u8] = embed "../../test/version_2/results.db"
const version_2: List<(Str, [u8])> = [("db/site.db", site_2), ("db/results.db", results_2)]

test "a store from version 1 keeps its tables and its results" with scenarios {
  with_machine(files: house_files + version_1, () => {
    for table in Table.all {
      if table is not :designs { succeed("new put {table} {table}.csv") }
      expect run_command("db list {table}") == run_command("new list {table}")
    }

    if each(true, false) { succeed("db put plants plants.csv") }
    for _ in 0..2 { expect avoided() == reused(3) }
    expect run_command("db search").stdout == run_command("new search").stdout
  })
}

test "a store from before designs opens with none, and keeps its results" with scenarios {
  with_machine(files: house_files + each(version_1, version_2), () => {
    expect run_command("db list designs").stdout == columns(:designs)
    if each(true, false) { succeed("db put designs designs.csv") }
    expect avoided() == reused(3)
  })
}
