// What the input files have in common: they are CSV with a header, and a mistake names its line.
import csv
import unicode

pub data Mistake { line: Int, message: Text }

// `number` is what a spreadsheet shows beside the row. It's less than `line` after a line break in
// quotes.
pub data Row { line: Int, number: Size, cells: List<Text> }

// Column names are in lower case. No name or cell has spaces around it.
pub data Sheet { columns: List<Text>, rows: List<Row> }

pub fn parse(text: Str) -> Sheet {
  read_rows(text) catch csv.ParseError { line, kind } {
    fail Mistake { line, message: "{kind.message()}" }
  }
}

fn strict(text: Str) -> Text {
  csv.repair(text, ',', csv.Leniency { trim_around_quotes: true })
}

fn read_rows(text: Str) -> Sheet {
  repaired = strict(text)
  var reader = csv.named_reader(repaired, ','), rows = List<Row>()
  reader.rename_columns(name => unicode.trim(name).lower_ascii())
  while reader.next() {
    row = Row {
      line: reader.line,
      number: reader.row_number,
      cells: reader.row.map(cell => copy unicode.trim(cell)),
    }

    // A line break in a name could pass for another line of the report.
    if row.cells.any(cell => cell.chars.any(c => c.is_unsafe_to_print())) {
      fail row.mistake("a cell holds a control character")
    }

    rows.push(row)
  }

  Sheet { columns: reader.names, rows }
}

// Reads one line by itself. Returns none if it's blank, or isn't CSV.
pub fn cells_of(line: Str) -> List<Text>? {
  rows = csv.rows(strict(line), ',') catch _ { return none }
  (try rows.first()).map(cell => copy unicode.trim(cell))
}

// Returns where the first row's line break is. Blank lines may come before it, and quotes may hold
// other line breaks.
pub fn end_of_first_row(bytes: [u8]) -> Size? {
  start = bytes.size - (bytes.strip_prefix("\u{feff}") else bytes).size
  var is_quoted = false
  for at in bytes.skip(start, line_breaks)..bytes.size {
    if bytes[at] == '"' { is_quoted = not is_quoted }
    if bytes[at] == '\n' and not is_quoted { return at }
  }

  none
}

const line_breaks = ascii_set("\r\n")

// Returns the position of a column that the file must have.
pub fn Sheet.column(self, name: Str) -> Size {
  @columns.find_where(column => column == name)
    else fail Mistake { line: 1, message: "the column {name} is missing" }
}

pub fn Row.mistake(self, message: Str) -> Mistake { Mistake { line: @line, message } }

// Changes some rows of a text that `parse` accepts, and leaves the rest as it was written.
pub fn with_changes(text: Str, changes: [csv.Change]) -> Text {
  csv.with_changes(strict(text), csv.Writer.for_programs(','), changes) catch _ {
    panic("the text has been parsed, and the changes are to its own rows")
  }
}
