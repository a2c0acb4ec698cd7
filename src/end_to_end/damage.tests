// Stores whose files are damaged, are another program's, or can't be written.
import file_details
import io
import server/scenarios { read_file_bytes, run_command, write_file }
import ./commands {
  avoided, last_line, own_words, refused, results_file, reused, succeed, whole_disk,
}
import ./gardens { with_house }

const survey = "SQLite format 3, with a survey in it\n"
const not_ours = "db: results.db isn't a file of saved shade: move it or delete it"

fn is_anothers(file: [u8]) -> Bool {
  not file.starts_with(own_words) and not own_words.bytes.starts_with(file)
}

// Changes a byte of the file, or cuts it short there, and returns what it then has.
fn damage(path: Path, at: u16, new_byte: u8?) -> List<u8> {
  whole = io.read(path)
  var file = copy whole
  index = Int(at) % file.size
  if new_byte is some(byte) { file[index] = byte } else { file.truncate(index) }
  if file == whole { file.push(0) }
  io.save(path, file)
  file
}

test "damaged tables are refused, and never written over" (at: u16, new_byte: u8?) with scenarios {
  with_house(() => {
    file = damage("db/site.db", at, new_byte)
    for command in ["db list spots", "db put spots moved.csv", "db search", "db compare wing"] {
      expect run_command(command)
        == refused(3, "db: site.db is damaged, or wasn't written by this version")
    }

    expect read_file_bytes("db/site.db") == file
  })
}

test "damaged results are traced again, if their first words are intact" (at: u16, new_byte: u8?)
    with scenarios {
  with_house(() => {
    expected = run_command("db search").stdout
    file = damage("db/results.db", at, new_byte)

    result = run_command("db search")
    if is_anothers(file) {
      expect result == refused(3, not_ours) and read_file_bytes("db/results.db") == file
      return
    }

    expect result.exit_code == 0 and result.stdout == expected
    expect new_byte is none or result.stderr.starts_with("Some saved results were damaged")
    expect avoided() == reused(3)
  })
}

test "a design's damaged results are traced again, and cost no others" (at: u16, new_byte: u8?)
    with scenarios {
  with_house(() => {
    path: Path = "db/{results_file("--design wing")}"
    expected = run_command("db compare wing").stdout
    _ = damage(path, at, new_byte)

    result = run_command("db compare wing")
    expect result.exit_code == 0 and result.stdout == expected
    expect result.stderr.starts_with("Before:\nPlan, ")
    expect result.stderr.contains("{reused(3)}\nAfter:\n")
    expect new_byte is none or result.stderr.contains("\nAfter:\nSome saved results were damaged")
    expect avoided("--design wing") == reused(3)
  })
}

test "a season's damaged results are traced again, and cost no others" (at: u16, new_byte: u8?)
    with scenarios {
  with_house(() => {
    _ = avoided()
    path: Path = "db/{results_file("--sun m")}"
    expected = run_command("db search --sun m").stdout
    _ = damage(path, at, new_byte)

    result = run_command("db search --sun m")
    expect result.exit_code == 0 and result.stdout == expected
    expect new_byte is none or result.stderr.starts_with("Some saved results were damaged")
    expect avoided("--sun m") == reused(3) and avoided() == reused(3)
  })
}

test "a search leaves another program's results.db alone, and says to move it" with scenarios {
  with_house(() => {
    write_file("db/results.db", survey)
    expect run_command("db search") == refused(3, not_ours)
    expect read_file_bytes("db/results.db") == survey.bytes

    io.rename("db/results.db", "survey.db")
    expect avoided() == reused(0)
  })
}

table AnyCommand  | arguments: Str              | uses_results_db: Bool {
  search          | "db search"                 | true
  search_all_suns | "db search --sun m --sun n" | true
  compare         | "db compare wing"           | true
  search_design   | "db search --design wing"   | false
  search_season   | "db search --sun m"         | false
  compare_designs | "db compare wing bungalow"  | false
  compare_season  | "db compare wing --sun m"   | false
  put             | "db put spots moved.csv"    | false
  remove          | "db remove spots lawn"      | false
  list            | "db list spots"             | false
}

type Letters = Int where 0 <= it <= own_words.size

test "no command changes a results.db that isn't the store's, and only those that need it stop" (
  command: AnyCommand,
  letters: Letters,
  rest: List<u8>,
) with scenarios {
  file = concat([own_words[..letters], rest])
  with_house(() => {
    // A search that went on would delete this design's results.
    _ = avoided("--design gone")
    succeed("db remove designs gone")
    write_file("db/results.db", file)

    before = whole_disk()
    result = run_command(command.arguments)
    if is_anothers(file) { expect read_file_bytes("db/results.db") == file }
    if is_anothers(file) and command.uses_results_db {
      expect result == refused(3, not_ours) and whole_disk() == before
    } else {
      expect result.exit_code == 0
    }
  })
}

test "a results.db that's empty, or whose first words are cut short, is the store's own"
    with scenarios {
  with_house(() => {
    write_file("db/results.db", own_words[..each(0..=own_words.size)])
    expect run_command("db search").stderr.starts_with("Some saved results were damaged")
    expect avoided() == reused(3)
  })
}

test "another program's results.db is refused last" with scenarios {
  (arguments, message) = each(
    ("search --plant oak", "no plant is named oak"),
    ("search --soil peat", "no spot has the soil peat"),
    ("search --sun m --sun n --sun apr", "no sun direction starts with apr"),
    ("compare pond", "no design is named pond"),
  )
  with_house(() => {
    write_file("db/results.db", survey)
    expect run_command("db {arguments}") == refused(1, message)
  })
}

test "a store that can't be written can't be searched, but a copy of its folder can"
    with scenarios {
  with_house(() => {
    expected = run_command("db search").stdout
    for name in ["site.db", "results.db"] { file_details.chmod("db/{name}", 0o444) }
    file_details.chmod("db", 0o555)
    result = run_command("db search")
    expect result.exit_code == 3 and result.stdout == ""

    io.make_folders("spare")
    for name in ["site.db", "results.db"] { io.save("spare/{name}", io.read("db/{name}")) }
    copied = run_command("spare search")
    expect copied.stdout == expected and last_line(copied.stderr) == reused(3)
  })
}
