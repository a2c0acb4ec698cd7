// Runs the real main on a simulated machine. The tests here are of the command line itself, and
// those in end_to_end/ of what the commands do.
import server/scenarios { run_command, start_command }
import ./end_to_end/gardens { with_house }

// The machine's disk starts with just these files.
pub fn with_machine(files: [(Str, [u8])] = [], scene: fn()) {
  scenarios.run(main, autostart: false, files: files, scene)
}

test "a comparison takes one or two designs, and no --design" with scenarios {
  arguments =
    each("", " wing gone wing", " wing --design gone", " wing --min-shade 2 --max-shade 1")
  with_house(() => {
    result = run_command("db compare{arguments}")
    expect result.exit_code == 2 and result.stdout == ""
  })
}

test "the help shows --sun" with scenarios {
  with_machine(() => {
    expect run_command("db {each("search", "compare")} --help").stdout.contains("--sun PREFIX")
  })
}

test "a reader that goes away ends the tool with 141" with scenarios {
  with_house(() => {
    process = start_command("db list spots")
    process.close_output()
    expect process.wait_for_exit(1m) == 141
  })
}
