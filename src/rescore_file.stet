// Reads the teacher's rulings, which have a row for each question that's to be rescored or dropped.
import unicode
import ./exam { Question, Ruling, Rulings, Version }
import ./spreadsheet { Row, Spreadsheet }
import ./stray_quotes

pub fn parse(text: Str, versions: [Version]) -> Rulings {
  asked = versions.flat_map(version => version.asked)
  names = asked.map(question => question.name)
  file = Spreadsheet.parse(text, names)
  question_column = file.column("question")
  accept_column = file.column("accept")

  // Only this file gets this check. In the others it would refuse good notes, since a version's
  // name can be as short as "A", and the owner prefers to accept the gap there.
  stray_quotes.refuse_shifted_names(file, names, [question_column, accept_column])
  if file.rows.is_empty() {
    fail file.header.mistake("there are no questions to rescore")
  }

  by_name = Map.of(asked, question => (unicode.name_key(question.name), question))
  var rulings = Rulings()
  for row in file.rows {
    name = row.required(question_column)
    question =
      by_name.get(unicode.name_key(name)) else fail row.mistake("no version asks question {name}")
    if rulings.has(question.name) { fail row.mistake("question {name} is listed twice") }
    rulings[question.name] = parse_ruling(row, row.required(accept_column), question)
    if versions.first_where(version => is_all_dropped(version, rulings)) is some(emptied) {
      fail row.mistake("dropping {name} leaves version {emptied.name} with no questions")
    }
  }

  rulings
}

fn parse_ruling(row: Row, cell: Str, question: Question) -> Ruling {
  if cell.equals_no_case_ascii("drop") { return :drop }
  key = cell.upper_ascii().char_list().sorted()
  if key.first_where(option => not question.options.has(option)) is some(unknown) {
    fail row.mistake(
      "\"{unknown}\" isn't an option of question {question.name}. "
        + "Write the options to accept together, as in AC, or the word drop"
    )
  }

  if Set.of(key).size < key.size { fail row.mistake("an option is repeated in \"{cell}\"") }
  :accept(key)
}

fn is_all_dropped(version: Version, rulings: Rulings) -> Bool {
  version.asked.all(question => rulings.get(question.name) == Ruling.drop)
}
