// Notices stray quotes, such as ditto marks. CSV makes one cell of all that's between two of them,
// which silently shifts a row's cells or swallows another row. Each check catches one slip:
//
//   Check                 The slip                                          Files
//   refuse_dittos         Each quote is a whole cell, between two others    All
//   refuse_joined_rows    The quotes take in the cell that names a row      All
//   refuse_shifted_names  That cell comes after them, in an ignored column  The rescoring file
//
// A row is named by its version, or in the rescoring file by its question. Spreadsheet.parse runs
// the first two checks. README.md's limits say what they miss.
import csv
import unicode
import ./spreadsheet { Column, Mistake, Spreadsheet }

// The message says what was joined, whichever check noticed.
pub table Joined | message: Str {
  cells          | "a quoted cell begins and ends with a separator. Remove any stray quotes"
  rows           | "a quote that opens here takes in other rows. Remove any stray quotes"
}

// Two ditto marks are read as quotes around all that's between them, from one separator to another.
// If they take in the whole header, the separator can't have been guessed from it.
pub fn refuse_dittos(cells: [Text], line: Int, guessed: csv.Separator, is_header: Bool) {
  separators: List<csv.Separator> = if is_header and cells.size == 1 {
    [',', ';', '\t', '|']
  } else {
    [guessed]
  }

  for cell in cells {
    if separators.any(separator => has_at_both_ends(cell, separator)) {
      joined: Joined = if cell.has('\n') { :rows } else { :cells }
      fail Mistake { line, message: joined.message }
    }
  }
}

// A tab isn't trimmed if it's the separator.
fn has_at_both_ends(cell: Str, separator: csv.Separator) -> Bool {
  if not cell.has(separator) { return false }
  trimmed = unicode.trim_where(cell, letter => letter.is_space() and letter != Char(separator))
  trimmed.bytes.first() == separator and trimmed.bytes.last() == separator
}

// Returns what would be cells too, but for quotes that span several lines.
pub fn cells_within(cell: Str, separator: csv.Separator) -> List<Text> {
  if not cell.has('\n') { return [] }
  cell.lines().flat_map(line => line.split(separator).map(piece => copy unicode.trim(piece)))
}

// Every row has one of these names in it, which tells a swallowed row from a note of several lines.
pub fn refuse_joined_rows(file: Spreadsheet, row_names: [Text]) {
  keys = Set.of(row_names.map(name => unicode.name_key(name)))

  // What's left of a row that was joined to the header turns into headings with nothing under them.
  header = file.header
  if not header.enclosed.is_empty() and has_name(header.enclosed + file.unused_headings(), keys) {
    fail header.mistake(Joined.rows.message)
  }

  for row in file.rows {
    if has_name(row.enclosed, keys) { fail row.mistake(Joined.rows.message) }
  }
}

// If a joined row's name comes after the closing quote, it can land in a column that isn't `used`.
pub fn refuse_shifted_names(file: Spreadsheet, row_names: [Text], used: [Column]) {
  keys = Set.of(row_names.map(name => unicode.name_key(name)))
  for row in [file.header] + file.rows {
    if row.enclosed.is_empty() { continue }
    for position, cell in row.cells {
      is_used = used.any(column => column.position == position)
      if not is_used and keys.has(unicode.name_key(cell)) { fail row.mistake(Joined.rows.message) }
    }
  }
}

fn has_name(cells: [Text], keys: Set<Text>) -> Bool {
  cells.any(cell => keys.has(unicode.name_key(cell)))
}
