// Reads the table in a reply by its headings, for the scenes in src/ and the scripts in test/.

// A cell is one word, so `paragraph` has just the first word of an excerpt.
pub data Table { headings: List<Text>, rows: List<List<Text>> }

// The first line has the headings.
fn Table.of_lines(lines: [Str]) -> Table {
  words = lines.map(line => line.words().map(word => copy word))
  Table { headings: words[0], rows: words[1..] }
}

pub fn Table.of_reply(reply: Str) -> Table {
  if not reply.starts_with("OK ") { panic("there's no table in {reply}") }
  Table.of_lines(reply.lines()[1..])
}

// Rows are numbered from 1.
pub fn Table.cell(self, number: Int, heading: Str) -> Text {
  @rows[number - 1][@headings.find(heading) else panic("there's no column named {heading}")]
}

pub fn Table.column(self, heading: Str) -> List<Text> {
  List.filled_by(@rows.size, i => @cell(i + 1, heading))
}

// Returns a table with just these columns.
pub fn Table.only(self, headings: [Text]) -> Table {
  Table {
    headings,
    rows: List.filled_by(@rows.size, i => headings.map(heading => @cell(i + 1, heading))),
  }
}

// Returns whether some columns are as in `expected`, which has a line of headings and then all of
// the rows.
pub fn Table.has_columns(self, expected: Str) -> Bool {
  part = Table.of_lines(expected.lines())
  @only(part.headings) == part
}

// Returns whether a row has these cells, which are written as in "readers 20, slow 5%".
pub fn Table.row_has(self, number: Int, cells: Str) -> Bool {
  cells.split_text(", ").all(cell => {
    (heading, value) = cell.cut(' ')
    value == @cell(number, heading)[..]
  })
}
