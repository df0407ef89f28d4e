// Reads a CSV file as a spreadsheet saves it, with commas or, on a French computer, semicolons.
import csv
import unicode

const stray_quotes = "a quote that opens here takes in other rows. Remove any stray quotes"
const joined_cells = "a quoted cell begins and ends with a separator. Remove any stray quotes"

// Something in a file that the teacher has to correct.
pub data Mistake { line: Int, message: Text }

pub type Row {
  pub readonly line: Int,
  pub readonly cells: List<Text>,
  enclosed: List<Text>,  // What would be cells too, but for quotes that span several lines.
}

pub data Column { name: Text, position: Size }

pub type Spreadsheet { pub readonly header: Row, pub readonly rows: List<Row> }

// A file's records, with their cells trimmed, apart from those that have nothing in them.
spec fn filled_records(records: [List<Text>]) -> [[Str]] {
  records
    .map(record => record.map(cell => unicode.trim(cell)))
    .filter(cells => cells.any(cell => cell != ""))
}

// Cells are trimmed, and rows with nothing in them are left out.
pub fn Spreadsheet.parse(text: Str) -> Spreadsheet {
  claim if succeeds and csv.rows(text, csv.guess_separator(text)) returns records {
    ([result.header] + result.rows).map(row => row.cells) == filled_records(records)
  }

  claim if succeeds {
    every row in result.rows {
      every position, cell in row.cells {
        cell == "" or (result.header.cells.get(position) else "") != ""
      }
    }
  }

  var rows = filled_rows(text) catch csv.ParseError(e) {
    fail Mistake { line: e.line, message: "{e.kind.message()}" }
  }

  if rows.is_empty() { fail Mistake { line: 1, message: "the file is empty" } }
  header = rows.remove(0)
  for row in rows {
    // This usually means that the row's cells have slipped sideways.
    for position, cell in row.cells {
      if not cell.is_empty() and header.cell_at(position).is_empty() {
        fail row.mistake("\"{cell}\" is in a column with no heading")
      }
    }
  }

  Spreadsheet { header, rows }
}

fn filled_rows(text: Str) -> List<Row> {
  claim if succeeds and csv.rows(text, csv.guess_separator(text)) returns records {
    result.map(row => row.cells) == filled_records(records)
  }

  separator = csv.guess_separator(text)
  var reader = csv.reader(text, separator), rows = List<Row>()
  spec table = csv.table_of(reader.remaining(), separator)
  spec var done = 0
  while reader.next() {
    invariant reader.separator_byte() == separator and not reader.is_exact()
    invariant 0 <= done <= table.size
      and csv.table_of(reader.remaining(), separator) == table[done..]
    invariant if csv.rows(text, separator) returns records {
      records.size == table.size and rows.map(row => row.cells) == filled_records(records[..done])
    }

    prove if csv.rows(text, separator) returns records {
      done < records.size and reader.row == records[done]
    }

    spec done += 1
    refuse_dittos(reader.row, reader.line, separator, rows.is_empty())
    cells = reader.row.map(cell => copy unicode.trim(cell))
    if cells.any(cell => not cell.is_empty()) {
      enclosed = reader.row.flat_map(cell => cells_within(cell, separator))
      rows.push(Row { line: reader.line, cells, enclosed })
    }
  }

  rows
}

// Two ditto marks are read as quotes around all that's between them, from one separator to another.
// If they take in the whole header, the separator can't have been guessed from it.
fn refuse_dittos(cells: [Text], line: Int, guessed: csv.Separator, is_header: Bool) {
  separators: List<csv.Separator> = if is_header and cells.size == 1 {
    [',', ';', '\t', '|']
  } else {
    [guessed]
  }

  for cell in cells {
    if separators.any(separator => has_at_both_ends(cell, separator)) {
      fail Mistake { line, message: if cell.has('\n') { stray_quotes } else { joined_cells } }
    }
  }
}

// A tab isn't trimmed if it's the separator.
fn has_at_both_ends(cell: Str, separator: csv.Separator) -> Bool {
  if not cell.has(separator) { return false }
  trimmed = unicode.trim_where(cell, letter => letter.is_space() and letter != Char(separator))
  trimmed.bytes.first() == separator and trimmed.bytes.last() == separator
}

fn cells_within(cell: Str, separator: csv.Separator) -> List<Text> {
  if not cell.has('\n') { return [] }
  cell.lines().flat_map(line => line.split(separator).map(piece => copy unicode.trim(piece)))
}

// Two stray quotes, such as ditto marks, make one cell of all that's between them. Every row has
// one of these names in it, which tells such a cell from a note of several lines.
pub fn Spreadsheet.refuse_joined_rows(self, names: [Text]) {
  keys = Set.of(names.map(name => unicode.name_key(name)))

  // What's left of a row that was joined to the header turns into headings with nothing under them.
  if not @header.enclosed.is_empty() and has_name(@header.enclosed + @unused_headings(), keys) {
    fail @header.mistake(stray_quotes)
  }

  for row in @rows {
    if has_name(row.enclosed, keys) { fail row.mistake(stray_quotes) }
  }
}

// If a joined row's name comes after the closing quote, it can land in a column that isn't `used`.
pub fn Spreadsheet.refuse_shifted_names(self, names: [Text], used: [Column]) {
  keys = Set.of(names.map(name => unicode.name_key(name)))
  for row in [@header] + @rows {
    if row.enclosed.is_empty() { continue }
    for position, cell in row.cells {
      is_used = used.any(column => column.position == position)
      if not is_used and keys.has(unicode.name_key(cell)) { fail row.mistake(stray_quotes) }
    }
  }
}

fn has_name(cells: [Text], keys: Set<Text>) -> Bool {
  cells.any(cell => keys.has(unicode.name_key(cell)))
}

fn Spreadsheet.unused_headings(self) -> List<Text> {
  var unused = List<Text>()
  for position, heading in @header.cells {
    if @rows.all(row => row.cell_at(position).is_empty()) { unused.push(heading) }
  }

  unused
}

// The position of the column that has a heading. There's none if two have it.
pub spec fn Spreadsheet.position_of(self, name: [u8]) -> Int? {
  opaque
  first = try @header.cells.find_where(heading => heading.equals_no_case_ascii(name))
  if any later in first + 1..@header.cells.size {
    @header.cells[later].equals_no_case_ascii(name)
  } {
    return none
  }

  first
}

pub spec fn Spreadsheet.cell_under(self, row: Row, name: [u8]) -> Str {
  position = @position_of(name) else return ""
  row.cells.get(position) else ""
}

// Finds a column by its heading, in any case. `name` is in lower case.
pub fn Spreadsheet.column(self, name: Str) -> Column {
  claim if succeeds { @position_of(name) == result.position } else { @position_of(name) is none }

  position = @header.cells.find_where(heading => heading.equals_no_case_ascii(name))
    else fail @header.mistake("no column is headed \"{name}\"")
  if @header.cells[position + 1..].any(heading => heading.equals_no_case_ascii(name)) {
    fail @header.mistake("two columns are headed \"{name}\"")
  }

  Column { name, position }
}

// A spreadsheet may leave off the empty cells at the end of a row.
fn Row.cell_at(self, position: Size) -> Str { @cells.get(position) else "" }

pub fn Row.cell(self, column: Column) -> Str { @cell_at(column.position) }

pub fn Row.has_cell(self, column: Column) -> Bool { column.position < @cells.size }

pub fn Row.required(self, column: Column) -> Str {
  cell = @cell_at(column.position)
  if cell.is_empty() { fail @mistake("the \"{column.name}\" cell is empty") }
  cell
}

pub fn Row.mistake(self, message: Str) -> Mistake { Mistake { line: @line, message } }
