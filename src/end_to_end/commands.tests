// Helpers that run commands on the store `db`, and what they print.
import io
import server/scenarios { CommandResult, read_file_bytes, run_command }
import ../tables { Table }

pub table columns(table: Table) -> Str {
  :spots     => "name,x,y,z,soil,slope\n"
  :buildings => "name,min_x,min_y,min_z,max_x,max_y,max_z\n"
  :suns      => "name,x,y,z,hours\n"
  :plants    => "name,soils,max_slope,min_shade,max_shade\n"
  :designs   => "name,building,min_x,min_y,min_z,max_x,max_y,max_z\n"
}

pub const heading = "spot,plant,soil,slope,shade_hours\n"
pub const changes_heading = "spot,plant,change,x,y,shade_before,shade_after\n"
pub const summary_heading = "plant,before,after,lost,gained\n"

pub const no_buildings = "There are no buildings, so no spot has any shade.\n"
pub const left_out = "Inside a building, so left out"

// Every results file starts with these.
pub const own_words = "shadeplan results"

pub fn succeed(command: Str, input: Str = "") {
  expect run_command(command, input: input) == CommandResult {}
}

// The rows have no header.
pub fn put_rows(table: Table, rows: Str, options: Str = "") {
  succeed("db put {table} - {options}", "{columns(table)}{rows}")
}

pub fn refused(exit_code: u8, message: Str) -> CommandResult {
  CommandResult { exit_code, stderr: "shadeplan: {message}\n" }
}

// Runs a search, and returns its report's last line.
pub fn avoided(options: Str = "") -> Text { last_line(run_command("db search {options}").stderr) }

// That line, if the search needed the shade of all but one spot. At the house, that one is bank.
pub fn reused(count: Int) -> Text { "Shade avoided: {count + 1} ({count} reused, 1 not needed)" }

pub fn last_line(text: Str) -> Text { text.lines().last() else panic("there's a report") }

// Runs a search that has no results yet, and returns the name of the file that it makes for them.
pub fn results_file(options: Str) -> Text {
  before = store_files()
  expect avoided(options) == reused(0)
  store_files().first_where(it => not before.has(it)) else panic("it has one")
}

pub fn store_files() -> List<Text> { io.list_names("db") }

// Every file and folder on the machine, with each file's bytes.
pub fn whole_disk() -> List<(Text, List<u8>?)> {
  io.walk(".", _ => true).map(it => (it.name, read_file_bytes(it.name)))
}
