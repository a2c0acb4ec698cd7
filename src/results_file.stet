// Which of a store's files have saved results, and whose. results_log.stet has what's in them.
import codec
import file_trees
import io
import sha256
import ./seasons { Season }
import ./site { Name }

pub type ResultsFile =
  | results_db      // The site's, for all the sun directions.
  | season(Season)  // The site's, for just some.
  | design(name: Text, season: Season?)

pub spec fn ResultsFile.is_for(self, design: Text?, season: Season?) -> Bool {
  match self {
    :results_db => design is none and season is none
    :season(own) => design is none and season == own
    :design(name, own) => design == name and season == own
  }
}

// The file that has this design's results, or with none the site's own.
pub fn ResultsFile.of(design: Text?, season: Season?) -> ResultsFile {
  claim result.is_for(design, season)

  if design is some(name) { return :design(name, season) }
  if season is some(it) { :season(it) } else { :results_db }
}

pub fn ResultsFile.path(self, folder: Path) -> Path {
  name: Text = match self {
    :results_db => "results"
    :season(season) => "results{suffix_of(season)}"
    :design(design, none) => stem_of(design)
    :design(design, some(season)) => stem_of(design) + suffix_of(season)
  }

  "{folder}/{name}.db"
}

fn stem_of(design: Str) -> Text { "design-{digest_of(design)}" }

// The sizes show where each name ends, since a name may have any character.
fn suffix_of(season: Season) -> Text {
  "-suns-{digest_of(season.names.map(it => "{it.size}:{it}").join(""))}"
}

// A name may be of any length, have slashes, or differ from another only in case.
fn digest_of(name: Str) -> Text { codec.hex(sha256.sha256(name)) }

const digest_size = digest_of("").size
const hex_digits = ascii_set("0123456789abcdef")

fn is_digest(text: Str) -> Bool {
  text.size == digest_size and text.bytes.all(it => hex_digits.has(it))
}

// Returns the design's stem, if this is one of a design's files or an unfinished save of one.
fn design_stem_in(entry: Str) -> Str? {
  name = if file_trees.is_unfinished(entry) {
    (saved, some(_)) = entry.trim_prefix(".").cut_text(".db") else return none
    saved
  } else {
    try entry.strip_suffix(".db")
  }

  (stem, season) = name.cut_text("-suns-")
  if season is some(digest) and not is_digest(digest) { return none }
  if is_digest(try stem.strip_prefix("design-")) { stem } else { none }
}

// Deletes the results of every design but these. The caller has to hold the store's lock.
pub fn sweep(folder: Path, designs: [Name]) {
  kept = Set.of(designs.map(it => stem_of(it)))
  unwanted =
    io.list_names(folder).filter(it => design_stem_in(it) is some(stem) and not kept.has(stem))
  for name in unwanted { io.remove("{folder}/{name}", durable: false) }
  if not unwanted.is_empty() { io.sync(folder) }
}

// Every version's label starts with these.
pub const first_words = "shadeplan results"

// Whether results.db is some other program's. A damaged one of ours may be empty, or cut short. The
// other files have a hash in their names, so they can only be ours.
pub fn has_foreign_results_db(folder: Path) -> Bool {
  file = io.open(ResultsFile.results_db.path(folder)) catch io.Error { reason: :missing, .. } {
    return false
  }

  var start = List<u8>()
  file.read_with(max_bytes: first_words.size, piece => start.extend(piece))
  not first_words.bytes.starts_with(start)
}
