// Reads answer sheets: a row for each, with the answers in columns headed 1, 2, 3 and so on.
import unicode
import ./exam { Mark, Question, Sheet, Version, is_same_name }
import ./keys_file { find_version, have_distinct_names }
import ./spreadsheet { Column, Row, Spreadsheet }

// Whether a row's "version" cell has this name, in any case.
spec fn is_for(row: Row, file: Spreadsheet, name: Str) -> Bool {
  is_same_name(file.cell_under(row, "version"), name)
}

// Whether a sheet has a row's taker, and the answers that the row gives: no more and no fewer.
// Each comes from a cell that's really there.
spec fn is_read_from(sheet: Sheet, row: Row, file: Spreadsheet, asked: [Question]) -> Bool {
  opaque
  sheet.taker == file.cell_under(row, "taker")
    and sheet.taker != ""
    and sheet.marks.size == asked.size <= answer_count(file)
    and every slot in 0..answer_count(file) {
      cell = file.cell_under(row, signed_decimal(slot + 1))
      file.position_of(signed_decimal(slot + 1)) is some(position)
        and if slot < asked.size {
          position < row.cells.size and spells(cell, sheet.marks[slot], asked[slot])
        } else {
          cell is "" | "-"
        }
    }
}

// Whether a version has gained one sheet for each of the rows that are for it, in their order, and
// is otherwise as it was.
spec fn has_gained(version: Version, before: Version, rows: [Row], file: Spreadsheet) -> Bool {
  own_rows = rows.filter(row => is_for(row, file, before.name))
  version.name == before.name
    and version.asked == before.asked
    and version.scored == before.scored
    and version.sheets.size == before.sheets.size + own_rows.size
    and version.sheets[..before.sheets.size] == before.sheets
    and every index, row in own_rows {
      is_read_from(version.sheets[before.sheets.size + index], row, file, before.asked)
    }
}

spec data Source { file: Spreadsheet, row: Row }

spec fn sources_in(file: Spreadsheet, name: Str) -> [Source] {
  file.rows.filter(row => is_for(row, file, name)).map(row => Source { file, row })
}

// Whether a version has one sheet for each row that's for it, file after file, and no others.
spec fn has_rows_of(version: Version, files: [Spreadsheet]) -> Bool {
  sources = files.flat_map(file => sources_in(file, version.name))
  version.sheets.size == sources.size and every index, source in sources {
    is_read_from(version.sheets[index], source.row, source.file, version.asked)
  }
}

// Whether each row of these files is one sheet of one version, and the versions have no others.
pub spec fn are_read_from(versions: [Version], files: [Spreadsheet]) -> Bool {
  opaque
  have_distinct_names(versions)
    and (every version in versions { has_rows_of(version, files) })
    and versions.sum(version => version.sheets.size) == files.sum(file => file.rows.size)
}

// Adds each of a file's sheets to its version.
pub fn add_sheets(edit versions: List<Version>, text: Str) {
  proved require have_distinct_names(versions)
  claim if succeeds {
    last Spreadsheet.parse returned file and every earlier: List<Spreadsheet> {
      if are_read_from(old versions, earlier) { are_read_from(versions, earlier + [file]) }
    }
  }

  file = Spreadsheet.parse(text, versions.map(version => version.name))
  add_rows(edit versions, file)
  prove every earlier: List<Spreadsheet> {
    if are_read_from(old versions, earlier) { are_read_from(versions, earlier + [file]) }
  } by {
    prove every index, version in versions { has_rows_of(version, earlier + [file]) } by {
      one_more_file(version, (old versions)[index], earlier, file)
    }
  }
}

fn add_rows(edit versions: List<Version>, file: Spreadsheet) {
  proved require have_distinct_names(versions)
  claim versions.size == old versions.size
  claim if succeeds {
    every index, version in versions { has_gained(version, (old versions)[index], file.rows, file) }
  }

  // No row is dropped or counted twice.
  claim if succeeds {
    every row in file.rows {
      any version in old versions { is_for(row, file, version.name) }
    }
  }

  claim if succeeds {
    versions.sum(version => version.sheets.size)
      == (old versions).sum(version => version.sheets.size) + file.rows.size
  }

  taker_column = file.column("taker")
  version_column = file.column("version")
  answer_columns = find_answer_columns(file)

  var takers = versions.map(version => taker_keys(version))
  for done, row in file.rows {
    invariant versions.size == old versions.size == takers.size
    invariant every index, version in versions {
      has_gained(version, (old versions)[index], file.rows[..done], file)
    }

    invariant every earlier in file.rows[..done] {
      any version in old versions { is_for(earlier, file, version.name) }
    }

    invariant versions.sum(version => version.sheets.size)
      == (old versions).sum(version => version.sheets.size) + done
    invariant every index, version in versions {
      every sheet in version.sheets { takers[index].has(unicode.name_key(sheet.taker)) }
    }

    taker = row.required(taker_column)
    index = find_version(versions, row, version_column)
    edit version = versions[index]
    if not takers[index].add(unicode.name_key(taker)) {
      fail row.mistake("{taker} already has a sheet for version {version.name}")
    }

    version.add_sheet(taker, parse_marks(row, answer_columns, version))
  }
}

fn taker_keys(version: Version) -> Set<Text> {
  claim every sheet in version.sheets { result.has(unicode.name_key(sheet.taker)) }

  Set.of(version.sheets.map(sheet => unicode.name_key(sheet.taker)))
}

// The number of headings that are numbers.
spec fn answer_count(file: Spreadsheet) -> Int {
  file.header.cells.count(heading => heading.to_int() is not none)
}

spec fn are_answer_columns(columns: [Column], file: Spreadsheet) -> Bool {
  every slot, column in columns {
    file.position_of(signed_decimal(slot + 1)) == column.position
  }
}

fn find_answer_columns(file: Spreadsheet) -> List<Column> {
  claim if succeeds {
    result.size == answer_count(file) and are_answer_columns(result, file)
  }

  count = file.header.cells.count(heading => heading.to_int() is not none)
  var columns = List<Column>()
  for number in 1..=count { columns.push(file.column("{number}")) }
  columns
}

fn parse_marks(row: Row, columns: [Column], version: Version) -> List<Mark> {
  claim if succeeds {
    result.size == version.asked.size <= columns.size and every slot, column in columns {
      if slot < result.size {
        row.cells.get(column.position) is some(cell)
          and spells(cell, result[slot], version.asked[slot])
      } else {
        row.cell(column) is "" | "-"
      }
    }
  }

  length = version.asked.size
  has_length = "version {version.name} has {length.with_noun("question")}"
  if columns.size < length {
    fail row.mistake("{has_length}, but no column is headed \"{columns.size + 1}\"")
  }

  if columns[..length].first_where(column => not row.has_cell(column)) is some(missing) {
    fail row.mistake(
      "the row has too few cells: {has_length}, but column {missing.name} is missing"
    )
  }

  if columns[length..].first_where(column => not is_blank(row.cell(column))) is some(extra) {
    fail row.mistake("{has_length}, but there's an answer in column {extra.name}")
  }

  var marks = List<Mark>()
  for slot, question in version.asked {
    cell = row.cell(columns[slot])
    mark = parse_mark(cell, question) else fail row.mistake(
      "\"{cell}\" in column {slot + 1} isn't an option of question {question.name}"
    )

    marks.push(mark)
  }

  marks
}

fn is_blank(cell: Str) -> Bool { cell is "" | "-" }

// Whether a cell says just this, as README.md describes.
spec fn spells(cell: Str, mark: Mark, question: Question) -> Bool {
  match mark {
    :blank => cell is "" | "-"
    :spoiled => cell == "*"
    :picked(option) => question.options.has(option) and cell.upper_ascii().char_list() == [option]
  }
}

fn parse_mark(cell: Str, question: Question) -> Mark? {
  claim if result is some(mark) { spells(cell, mark, question) }
  claim every mark: Mark {
    if spells(cell, mark, question) { result is not none }
  }

  if is_blank(cell) { return :blank }
  if cell == "*" { return :spoiled }
  [option] = cell.upper_ascii().char_list() else return none
  if question.options.has(option) { :picked(option) } else { none }
}

proof fn one_more_file(
  version: Version,
  before: Version,
  earlier: [Spreadsheet],
  file: Spreadsheet,
) {
  require has_rows_of(before, earlier) and has_gained(version, before, file.rows, file)
  claim has_rows_of(version, earlier + [file])
}
