// shadeplan STORE COMMAND
import cli
import io
import system
import ./cache
import ./comparison { Comparison, Findings }
import ./designs
import ./differences
import ./query { Query }
import ./report
import ./rows
import ./search
import ./seasons
import ./shade
import ./site { Hours, Slope }
import ./store
import ./stored_search { Searched, Side }
import ./tables { Table }
import ./tracer

// Every trace goes through the cache, which counts it.
claim never uses tracer.Tracer.trace except [tracer.Tracer.trace_on_all_cores]
claim never uses tracer.Tracer.trace_on_all_cores except [cache.trace_while_saving]
claim never uses cache.trace_while_saving except [search.run]
claim never uses shade.trace_spot

// Files are only written by the two functions that hold the store's lock.
claim never uses files except [files.read, store.change_site, stored_search.run]

// Finds planting spots by soil, slope and hours of shade.
// STORE is a folder, and TABLE is spots, buildings, suns, plants or designs.
data Options { store: cli.File, command: Command }

type Command =
  | put(table: Table, file: cli.FileOrDash, Put)  // add or update rows from a CSV file
  | remove(table: Table, names: Names)            // remove rows, or whole designs, by name
  | list(table: Table)                            // print a table as CSV
  | search(Search, Built)                         // print the spots that qualify, with their plants
  // print the matches that a design gains or loses, against the site or another design
  | compare(design: Text, second: Text?, Search, Compare)

data Put {
  replace: Bool,  // remove the rows that the file doesn't have
}

data Search {
  soil: List<Text>,   // allow this soil
  min_slope: Slope?,  // only spots at least this steep
  max_slope: Slope?,  // only spots at most this steep
  min_shade: Hours?,  // only spots with at least this much shade
  max_shade: Hours?,  // only spots with at most this much shade
  plant: List<Text>,  // join only to this plant
  sun: List<Text>,    // count only the sun directions whose names start with this
}
  where is_range(min_slope, max_slope), "--min-slope is above --max-slope",
    is_range(min_shade, max_shade), "--min-shade is above --max-shade"

fn is_range<T: Ordered>(low: T?, high: T?) -> Bool {
  if low is some(a) and high is some(b) { a <= b } else { true }
}

fn Search.query(self) -> Query {
  Query {
    soils: @soil,
    min_slope: @min_slope,
    max_slope: @max_slope,
    min_shade: @min_shade,
    max_shade: @max_shade,
    plants: @plant,
    sun_prefixes: @sun,
  }
}

data Built {
  design: Text?,  // search as if this design were built
}

data Compare {
  summary: Bool,  // print each plant's counts of spots instead
}

type Names = List<Text> where it.size > 0

Options is cli.Cli { store as "STORE", command as "COMMAND" }

Search is cli.Cli {
  soil as "--soil SOIL"
  min_slope as "--min-slope PERCENT"
  max_slope as "--max-slope PERCENT"
  min_shade as "--min-shade HOURS"
  max_shade as "--max-shade HOURS"
  plant as "--plant NAME"
  sun as "--sun PREFIX"
}

Built is cli.Cli { design as "--design NAME" }

// Each case holds the message for the user.
type Failure = bad_data(Text) | input_unreadable(Text) | output_lost(Text)

fn put(folder: Path, table: Table, file: Path?, options: Put) {
  input = io.reader_or_stdin(file).read_all() catch e { fail Failure.input_unreadable("{e}") }
  text = input.into_text() else fail Failure.bad_data("the rows aren't UTF-8")
  change(folder, table, if options.replace { :replace(text) } else { :put(text) })
}

fn change(folder: Path, table: Table, change: tables.Change) {
  store.change_site(folder, may_create: change is not :remove(_), (edit site) => {
    tables.apply(edit site, table, change) catch e { fail Failure.bad_data("{table}: {e}") }
  })
}

fn find(folder: Path, query: Query, design: Text?) {
  // What's printed and reported is what the search found.
  claim before rows.print(matches, table, index, _) {
    last stored_search.run(_, query, [design]) returned found
      and found.sides is [only]
      and matches == only.answer.outcome.matches
      and table == found.spots
      and identical(index, only.answer.index)
  }

  claim before report.account(reported, _) {
    last stored_search.run returned found
      and found.sides is [only]
      and identical(reported, only.answer)
  }

  Searched { spots, sides } = stored_search.run(folder, query, [design])
  side = sides[0]
  var pairs: Size = 0
  print(add => {
    pairs = rows.print(side.answer.outcome.matches, spots, side.answer.index, add)
  })

  print_report(side, pairs)
}

fn compare(folder: Path, query: Query, first: Text?, second: Text, options: Compare) {
  // What's listed and counted is what the two searches found.
  claim before differences.print(compared, _) { is_what_was_found(compared, query, first, second) }
  claim before Comparison.tallies(compared) { is_what_was_found(compared, query, first, second) }

  Searched { spots, sides } = stored_search.run(folder, query, [first, second])
  (before, after) = (sides[0], sides[1])
  compared = Comparison {
    spots,
    index: before.answer.index,
    before: Findings.of(before.answer.outcome.matches, before.shades),
    after: Findings.of(after.answer.outcome.matches, after.shades),
  }

  tallies = compared.tallies()
  if options.summary {
    print(add => add(differences.summary(compared.index.plants, tallies)))
  } else {
    print(add => differences.print(compared, add))
  }

  total = comparison.total(tallies)
  io.print_error("Before:")
  print_report(before, total.before)
  io.print_error("After:")
  print_report(after, total.after)
  io.print_error("Lost: {total.lost.with_commas()}, gained: {total.gained.with_commas()}")
}

spec fn is_what_was_found(it: Comparison, query: Query, first: Text?, second: Text) -> Bool {
  last stored_search.run(_, query, [first, second]) returned found
    and found.sides is [before, after]
    and it.spots == found.spots
    and identical(it.index, before.answer.index)
    and it.before.are_of(before.answer.outcome.matches, before.shades)
    and it.after.are_of(after.answer.outcome.matches, after.shades)
}

fn print_report(side: Side, pairs: Size) {
  if side.found_damage {
    io.print_error("Some saved results were damaged or half written, and have been dropped.")
  }

  if not side.has_buildings {
    io.print_error("There are no buildings, so no spot has any shade.")
  }

  io.print_error(report.account(side.answer, pairs))
}

fn print(fill: fn(fn([u8]) fails io.Error) fails io.Error) {
  io.with_stdout(fill) catch e { fail Failure.output_lost("the output is incomplete: {e}") }
}

fn run(folder: Path, command: Command) {
  match command {
    :put(table, file, options) => put(folder, table, file.path(), options)
    :remove(table, names) => change(folder, table, :remove(names))
    :list(table) => {
      text = tables.as_csv(store.load_site(folder), table)
      print(add => add(text))
    }
    :search(options, built) => find(folder, options.query(), built.design)
    :compare(design, none, asked, options) => compare(folder, asked.query(), none, design, options)
    :compare(first, some(second), asked, options) =>
      compare(folder, asked.query(), first, second, options)
  }
}

fn report_error(exit_code: u8, message: Str) -> u8 {
  io.report(exit_code, "shadeplan: {system.unquoted_line(message)}")
}

fn main() -> u8 {
  options = cli.read<Options>("shadeplan") catch e { return cli.report(e) }
  run(options.store.path(), options.command) catch e {
    return match e {
      Failure(:bad_data(message)) => report_error(1, message)
      Failure(:input_unreadable(message)) => report_error(2, message)
      Failure(:output_lost(message)) => report_error(3, message)
      search.Refusal(reason) => report_error(1, "{reason}")
      seasons.Refusal(reason) => report_error(1, "{reason}")
      designs.Refusal(reason) => report_error(1, "{reason}")
      store.Unusable(reason) => report_error(3, "{options.store.text()}: {reason.message}")
      io.Error(reason) => report_error(3, "{reason}")
    }
  }

  0
}
