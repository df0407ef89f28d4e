// Reads answer sheets: a row for each, with the answers in columns headed 1, 2, 3 and so on.
import unicode
import ./exam { Mark, Question, Version }
import ./keys_file { find_version }
import ./spreadsheet { Column, Row, Spreadsheet }

// Adds each of a file's sheets to its version.
pub fn add_sheets(edit versions: List<Version>, text: Str) {
  file = Spreadsheet.parse(text)
  taker_column = file.column("taker")
  version_column = file.column("version")
  answer_columns = find_answer_columns(file)

  var takers = versions.map(version => taker_keys(version))
  for row in file.rows {
    taker = row.required(taker_column)
    index = find_version(versions, row, version_column)
    edit version = versions[index]
    if not takers[index].add(unicode.name_key(taker)) {
      fail row.mistake("{taker} already has a sheet for version {version.name}")
    }

    version.add_sheet(taker, parse_marks(row, answer_columns, version))
  }
}

fn taker_keys(version: Version) -> Set<Text> {
  Set.of(version.sheets.map(sheet => unicode.name_key(sheet.taker)))
}

fn find_answer_columns(file: Spreadsheet) -> List<Column> {
  count = file.header.cells.count(heading => heading.to_int() is not none)
  var columns = List<Column>()
  for number in 1..=count { columns.push(file.column("{number}")) }
  columns
}

fn parse_marks(row: Row, columns: [Column], version: Version) -> List<Mark> {
  length = version.questions.size
  has_length = "version {version.name} has {length.with_noun("question")}"
  if columns.size < length {
    fail row.mistake("{has_length}, but no column is headed \"{columns.size + 1}\"")
  }

  if columns[length..].first_where(column => not is_blank(row.cell(column))) is some(extra) {
    fail row.mistake("{has_length}, but there's an answer in column {extra.name}")
  }

  var marks = List<Mark>()
  for at, question in version.questions {
    cell = row.cell(columns[at])
    mark = parse_mark(cell, question) else fail row.mistake(
      "\"{cell}\" in column {at + 1} isn't an option of question {question.name}"
    )

    marks.push(mark)
  }

  marks
}

fn is_blank(cell: Str) -> Bool { cell is "" | "-" }

fn parse_mark(cell: Str, question: Question) -> Mark? {
  if is_blank(cell) { return :blank }
  if cell == "*" { return :spoiled }
  [option] = cell.upper_ascii().char_list() else return none
  if question.options.has(option) { :picked(option) } else { none }
}
