// Reads the planner's CSV files, and says where a mistake in one is.
import csv
import ./clock { Minutes }

pub data Mistake { file: Text, line: Int?, message: Text }

pub Mistake is Shown {
  fn text(self) -> Text {
    if @line is some(line) { "{@file}, line {line}: {@message}" } else { "{@file}: {@message}" }
  }
}

pub type Row { file: Text, line: Int, cells: Map<Text, Text> }

// Returns the rows below the header, which has to have all of `columns`. An `optional` column is
// blank if it's missing, and other columns are ignored.
pub fn rows(file: Str, text: Str, columns: [Str], optional: [Str] = []) -> List<Row> {
  read_rows(file, text, columns, optional) catch csv.ParseError(e) {
    fail Mistake { file, line: e.line, message: "{e.kind.message()}" }
  }
}

fn read_rows(file: Str, text: Str, columns: [Str], optional: [Str]) -> List<Row> {
  var reader = csv.named_reader(text, ',')
  reader.rename_columns(name => name.trim().lower_ascii())
  if columns.first_where(column => not reader.names.has(column)) is some(missing) {
    fail Mistake { file, line: none, message: "the header has no column called {missing}" }
  }

  wanted = columns + optional
  var found = List<Row>()
  while reader.next() {
    // Spreadsheets export an empty row as a line of commas.
    if reader.row.all(cell => cell.is_blank()) { continue }
    var row = Row { file, line: reader.line, cells: Map() }
    for column in wanted {
      cell = (reader.get(column) else "").trim()
      if cell.chars.any(c => c.is_unsafe_to_print()) {
        fail row.mistake("{column} has a control character in it")
      }

      row.cells[column] = cell
    }

    found.push(row)
  }

  found
}

pub fn Row.mistake(self, message: Str) -> Mistake { Mistake { file: @file, line: @line, message } }

fn Row.cell(self, column: Str) -> Str {
  @cells.get(column) else panic("only the columns that were passed to `rows` are read")
}

pub fn Row.is_blank(self, column: Str) -> Bool { @cell(column).is_empty() }

pub fn Row.name(self, column: Str) -> Text {
  if @is_blank(column) { fail @mistake("{column} is blank") }
  @cell(column)
}

// Reads a list such as "ramp crew + loader". A blank cell is an empty list. It's refused if it
// could be naming one of the `known` names that has a + of its own.
pub fn Row.names(self, column: Str, known: [Text]) -> List<Text> {
  if @is_blank(column) { return [] }
  names = split_list(@cell(column))
  if names.has("") { fail @mistake("{column} needs a name on each side of a +") }
  for name in known.filter(each => each.has('+')) {
    if "+{names.join("+")}+".contains("+{split_list(name).join("+")}+") {
      fail @mistake("{column} can't name {name}, since + joins a list (rename it)")
    }
  }

  names
}

fn split_list(text: Str) -> List<Text> { text.split('+').map(name => copy name.trim()) }

pub fn Row.time(self, column: Str) -> Minutes {
  clock.parse(@cell(column)) else fail @mistake("{column} must be a time, such as 06:30")
}

pub fn Row.minutes(self, column: Str) -> Minutes {
  if @cell(column).parse_digits(10) is some(number) and Minutes.of(number) is some(minutes) {
    return minutes
  }

  fail @mistake("{column} must be a whole number, under 100 hours")
}
