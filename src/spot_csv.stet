// Reads spots from CSV of the usual shape: the columns in order, and no quotes, padding or blank
// lines. Any other file, valid or not, is left to tidy_csv.stet, which also finds the errors.
import ./geometry { Coordinate, Meters, Point }
import ./site { Slope }
import ./spots { SpotRow }

const heading = "name,x,y,z,soil,slope"

// With its three places, a number of this many digits fits in an Int.
const max_digits = 15

type Scanner { text: Str, at: Size }

pub fn parse(text: Str) -> List<SpotRow>? {
  if not text.starts_with(heading) { return none }

  var scanner = Scanner { text, at: heading.size }, rows = List<SpotRow>()
  rows.reserve_exact(text.bytes.count(byte => byte == ',') / 5)
  while scanner.passes_line_end() {
    if scanner.at == text.size { return rows }

    name = try scanner.word()
    (x, y, z) = (try scanner.coordinate(), try scanner.coordinate(), try scanner.coordinate())
    soil = try scanner.word()
    slope = Slope.units(try scanner.thousandths())
    rows.push(SpotRow { name, position: Point { x, y, z }, soil, slope })
  }

  none
}

inline fn Scanner.passes(edit self, byte: u8) -> Bool {
  is_next = @text.get(@at) == byte
  @at += Int(is_next)
  is_next
}

inline fn Scanner.passes_line_end(edit self) -> Bool {
  if @at == @text.size { return true }
  _ = @passes('\r')
  @passes('\n')
}

const ends_word = ascii_set(",;\"\r\n\t")

// Reads a name or a soil, and the comma after it.
inline fn Scanner.word(edit self) -> Str? {
  from self

  start = @at
  @at += @text.bytes[start..].find_in_or_end(ends_word)
  word = @text[start..@at]
  if word.is_empty() or word.trim().size < word.size { return none }
  if @passes(',') { word } else { none }
}

inline fn Scanner.coordinate(edit self) -> Coordinate? {
  is_negative = @passes('-')
  size = Meters.units(try @thousandths())
  if @passes(',') {
    Coordinate.of(if is_negative { -size } else { size })
  } else {
    none
  }
}

inline fn Scanner.thousandths(edit self) -> Int? {
  (whole, _) = try @digits(max_digits)
  if not @passes('.') { return whole * 1000 }

  (fraction, places) = try @digits(3)
  whole * 1000 + fraction * [100, 10, 1][places - 1]
}

// Returns their value, and how many there were.
inline fn Scanner.digits(edit self, most: Size) -> (Int, Size)? {
  var value = 0, count: Size = 0
  for byte in @text.bytes[@at..].first_items(most) {
    if not byte.is_digit() { break }
    (value, count) = (value * 10 + (byte - '0'), count + 1)
  }

  @at += count
  if count == 0 { none } else { (value, count) }
}
