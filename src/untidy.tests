// Each table's rows, and ways of writing them that mustn't change what's stored.
import ./tables { Table }

pub table tidy_file(table: Table) -> Str {
  :spots     => "name,x,y,z,soil,slope\na b,1,2,3,loam,4\nc,-1,0.5,0,wet clay,0\n"
  :buildings => "name,min_x,min_y,min_z,max_x,max_y,max_z\na b,0,1,2,3,4,5\nc,-1,0,0,1,1,1\n"
  :suns      => "name,x,y,z,hours\na b,0,-1,1,2\nc,0.5,0,1,1.5\n"
  :plants    => "name,soils,max_slope,min_shade,max_shade\na b,loam,9,1,2\nc,wet clay;sand,3,0,4\n"
  :designs   => "name,building,min_x,min_y,min_z,max_x,max_y,max_z\na b,c,0,1,2,3,4,5\nd,e,,,,,,\n"
}

pub table Blank   | text: Str {
  space           | " "
  tab             | "\t"
  line_feed       | "\n"
  carriage_return | "\r"
  form_feed       | "\u{c}"
}

// It's taken modulo the size of the file.
pub data Place { row: u8, column: u8 }

// Only these may be outside a cell's quotes.
pub table Gap | text: Str {
  space       | " "
  tab         | "\t"
}

pub table Unused | heading: Str {
  note           | "note"
  capital        | "Name"
  nameless       | ""
}

pub data BlankCell { blanks: List<Blank>, is_quoted: Bool }

pub type Untidiness =
  | quote(Place)
  | pad_start(Place, Blank)
  | pad_end(Place, Blank)
  | pad_soils(Blank)  // On both sides of each `;`.
  | gap_before(Place, Gap)
  | gap_after(Place, Gap)
  | blank_row(above: u8, List<BlankCell>)
  | unused_column(at: u8, Unused)

data Cell { text: Text, is_quoted: Bool = false, before: Text = "", after: Text = "" }

fn Cell.written(self) -> Text {
  quote = if @is_quoted or @text.has('\n') or @text.has('\r') { "\"" } else { "" }
  "{@before}{quote}{@text}{quote}{@after}"
}

fn line_of(row: [Cell]) -> Text { row.map(it => it.written()).join(",") + "\n" }

type Sheet {
  rows: List<List<Cell>>,
  blank_lines: List<Text>,  // Those above each row, and below the last.
}

fn Sheet.cell(self, place: Place) -> edit Cell {
  row = Int(place.row) % @rows.size
  @rows[row][Int(place.column) % @rows[row].size]
}

fn Sheet.apply(edit self, change: Untidiness) {
  match change {
    :quote(place) => @cell(place).is_quoted = true
    :pad_start(place, blank) => @cell(place).text.insert(0, blank.text)
    :pad_end(place, blank) => @cell(place).text.add(blank.text)
    :pad_soils(blank) => for edit row in @rows {
      for edit it in row { it.text = it.text.replace(";", "{blank.text};{blank.text}") }
    }
    :gap_before(place, gap) => @cell(place).before.add(gap.text)
    :gap_after(place, gap) => @cell(place).after.add(gap.text)
    :blank_row(above, cells) => {
      row = cells.map(it => Cell {
        text: it.blanks.map(blank => blank.text).join(""),
        is_quoted: it.is_quoted,
      })

      @blank_lines[Int(above) % @blank_lines.size].add(line_of(row))
    }
    :unused_column(at, unused) => for number, edit row in @rows {
      text = if number == 0 { unused.heading } else { "brick" }
      row.insert(Int(at) % (row.size + 1), Cell { text })
    }
  }
}

pub fn untidy_file(tidy: Str, changes: [Untidiness]) -> Text {
  rows = tidy.lines().map(line => line.split(',').map(text => Cell { text }))
  var sheet = Sheet { blank_lines: List.filled(rows.size + 1, ""), rows }
  for it in changes { sheet.apply(it) }

  var file = copy sheet.blank_lines[0]
  for at, row in sheet.rows { file.add(line_of(row) + sheet.blank_lines[at + 1]) }
  file
}
