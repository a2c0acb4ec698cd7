// Each table's rows, and ways of writing them that mustn't change what's stored.
import ./tables { Table }

pub table tidy_file(table: Table) -> Str {
  :spots     => "name,x,y,z,soil,slope\na b,1,2,3,loam,4\nc,-1,0.5,0,wet clay,0\n"
  :buildings => "name,min_x,min_y,min_z,max_x,max_y,max_z\na b,0,1,2,3,4,5\nc,-1,0,0,1,1,1\n"
  :suns      => "name,x,y,z,hours\na b,0,-1,1,2\nc,0.5,0,1,1.5\n"
  :plants    => "name,soils,max_slope,min_shade,max_shade\na b,loam,9,1,2\nc,wet clay;sand,3,0,4\n"
  :designs   => "name,building,min_x,min_y,min_z,max_x,max_y,max_z\na b,c,0,1,2,3,4,5\nd,e,,,,,,\n"
}

pub table Blank   | text: Str {
  space           | " "
  tab             | "\t"
  line_feed       | "\n"
  carriage_return | "\r"
  form_feed       | "\u{c}"
}

// It's taken modulo the size of the file.
pub data Place { row: u8, column: u8 }

pub type Untidiness =
  | quote(Place)
  | pad_start(Place, Blank)
  | pad_end(Place, Blank)
  | pad_soils(Blank)  // On both sides of each `;`.

data Cell { text: Text, is_quoted: Bool = false }

fn Cell.written(self) -> Text {
  if @is_quoted or @text.has('\n') or @text.has('\r') { "\"{@text}\"" } else { @text }
}

type Sheet { rows: List<List<Cell>> }

fn Sheet.cell(self, place: Place) -> edit Cell {
  row = Int(place.row) % @rows.size
  @rows[row][Int(place.column) % @rows[row].size]
}

fn Sheet.apply(edit self, change: Untidiness) {
  match change {
    :quote(place) => @cell(place).is_quoted = true
    :pad_start(place, blank) => @cell(place).text.insert(0, blank.text)
    :pad_end(place, blank) => @cell(place).text.add(blank.text)
    :pad_soils(blank) => for edit row in @rows {
      for edit it in row { it.text = it.text.replace(";", "{blank.text};{blank.text}") }
    }
  }
}

pub fn untidy_file(tidy: Str, changes: [Untidiness]) -> Text {
  var sheet = Sheet { rows: tidy.lines().map(line => line.split(',').map(text => Cell { text })) }
  for it in changes { sheet.apply(it) }

  sheet.rows.map(row => row.map(it => it.written()).join(",") + "\n").join("")
}
