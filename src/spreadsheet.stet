// Reads a CSV file as a spreadsheet saves it, with commas or, on a French computer, semicolons.
import csv
import unicode
import ./stray_quotes

// Something in a file that the teacher has to correct.
pub data Mistake { line: Int, message: Text }

pub type Row {
  pub readonly line: Int,
  pub readonly cells: List<Text>,
  pub readonly enclosed: List<Text>,  // The pieces of any quoted cells that span several lines.
}

pub data Column { name: Text, position: Size }

pub type Spreadsheet { pub readonly header: Row, pub readonly rows: List<Row> }

// A file's records, with their cells trimmed, apart from those that have nothing in them.
spec fn filled_records(records: [List<Text>]) -> [[Str]] {
  records
    .map(record => record.map(cell => unicode.trim(cell)))
    .filter(cells => cells.any(cell => cell != ""))
}

// Cells are trimmed, and rows with nothing in them are left out. Each row should have one of
// `row_names` in it, by which a row that stray quotes have swallowed is noticed.
pub fn Spreadsheet.parse(text: Str, row_names: [Text]) -> Spreadsheet {
  claim if succeeds and csv.rows(text, csv.guess_separator(text)) returns records {
    ([result.header] + result.rows).map(row => row.cells) == filled_records(records)
  }

  claim if succeeds {
    every row in result.rows {
      every position, cell in row.cells {
        cell == "" or (result.header.cells.get(position) else "") != ""
      }
    }
  }

  var rows = filled_rows(text) catch csv.ParseError(e) {
    fail Mistake { line: e.line, message: "{e.kind.message()}" }
  }

  if rows.is_empty() { fail Mistake { line: 1, message: "the file is empty" } }
  header = rows.remove(0)
  for row in rows {
    // This usually means that the row's cells have slipped sideways.
    for position, cell in row.cells {
      if not cell.is_empty() and header.cell_at(position).is_empty() {
        fail row.mistake("\"{cell}\" is in a column with no heading")
      }
    }
  }

  file = Spreadsheet { header, rows }
  stray_quotes.refuse_joined_rows(file, row_names)
  file
}

fn filled_rows(text: Str) -> List<Row> {
  claim if succeeds and csv.rows(text, csv.guess_separator(text)) returns records {
    result.map(row => row.cells) == filled_records(records)
  }

  separator = csv.guess_separator(text)
  var reader = csv.reader(text, separator), rows = List<Row>()
  spec table = csv.table_of(reader.remaining(), separator)
  spec var done = 0
  while reader.next() {
    invariant reader.separator_byte() == separator and not reader.is_exact()
    invariant 0 <= done <= table.size
      and csv.table_of(reader.remaining(), separator) == table[done..]
    invariant if csv.rows(text, separator) returns records {
      records.size == table.size and rows.map(row => row.cells) == filled_records(records[..done])
    }

    prove if csv.rows(text, separator) returns records {
      done < records.size and reader.row == records[done]
    }

    spec done += 1
    stray_quotes.refuse_dittos(reader.row, reader.line, separator, rows.is_empty())
    cells = reader.row.map(cell => copy unicode.trim(cell))
    if cells.any(cell => not cell.is_empty()) {
      enclosed = reader.row.flat_map(cell => stray_quotes.cells_within(cell, separator))
      rows.push(Row { line: reader.line, cells, enclosed })
    }
  }

  rows
}

// Returns the headings that have nothing under them.
pub fn Spreadsheet.unused_headings(self) -> List<Text> {
  var unused = List<Text>()
  for position, heading in @header.cells {
    if @rows.all(row => row.cell_at(position).is_empty()) { unused.push(heading) }
  }

  unused
}

// The position of the column that has a heading. There's none if two have it.
pub spec fn Spreadsheet.position_of(self, name: [u8]) -> Int? {
  opaque
  first = try @header.cells.find_where(heading => heading.equals_no_case_ascii(name))
  if any later in first + 1..@header.cells.size {
    @header.cells[later].equals_no_case_ascii(name)
  } {
    return none
  }

  first
}

pub spec fn Spreadsheet.cell_under(self, row: Row, name: [u8]) -> Str {
  position = @position_of(name) else return ""
  row.cells.get(position) else ""
}

// Finds a column by its heading, in any case. `name` is in lower case.
pub fn Spreadsheet.column(self, name: Str) -> Column {
  claim if succeeds { @position_of(name) == result.position } else { @position_of(name) is none }

  position = @header.cells.find_where(heading => heading.equals_no_case_ascii(name))
    else fail @header.mistake("no column is headed \"{name}\"")
  if @header.cells[position + 1..].any(heading => heading.equals_no_case_ascii(name)) {
    fail @header.mistake("two columns are headed \"{name}\"")
  }

  Column { name, position }
}

// A spreadsheet may leave off the empty cells at the end of a row.
fn Row.cell_at(self, position: Size) -> Str { @cells.get(position) else "" }

pub fn Row.cell(self, column: Column) -> Str { @cell_at(column.position) }

pub fn Row.has_cell(self, column: Column) -> Bool { column.position < @cells.size }

pub fn Row.required(self, column: Column) -> Str {
  cell = @cell_at(column.position)
  if cell.is_empty() { fail @mistake("the \"{column.name}\" cell is empty") }
  cell
}

pub fn Row.mistake(self, message: Str) -> Mistake { Mistake { line: @line, message } }
