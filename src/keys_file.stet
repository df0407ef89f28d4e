// Reads the keys, which have a row for each question of each version, in the order it's asked.
import unicode
import ./exam { Question, Questions, Version, is_same_name }
import ./spreadsheet { Column, Row, Spreadsheet }
import ./stray_quotes

data Draft { name: Text, questions: List<Question> = [] }
data FirstUse { question: Question, line: Int }

// Whether a name, in any case, can only mean one of these versions.
pub spec fn have_distinct_names(versions: [Version]) -> Bool {
  every later in 0..versions.size {
    every earlier in 0..later {
      not is_same_name(versions[earlier].name, versions[later].name)
    }
  }
}

// Returns the versions in the order that they first appear, with no sheets yet.
pub fn parse(text: Str) -> List<Version> {
  claim if succeeds {
    have_distinct_names(result) and every version in result { version.sheets.is_empty() }
  }

  // This file is what gives the versions' names, so its joined rows can only be looked for last.
  file = Spreadsheet.parse(text, [])
  version_column = file.column("version")
  question_column = file.column("question")
  options_column = file.column("options")
  answer_column = file.column("answer")
  if file.rows.is_empty() { fail file.header.mistake("there are no questions") }

  var drafts = Map<Text, Draft>(), first_uses = Map<Text, FirstUse>()
  for row in file.rows {
    invariant every key, draft in drafts { key == unicode.name_key(draft.name) }

    version = row.required(version_column)
    name = row.required(question_column)
    options = parse_options(row, row.required(options_column))
    answer = parse_answer(row, row.required(answer_column), options)
    question = as_first_asked(edit first_uses, row, Question { name, options, key: [answer] })

    edit draft = drafts.get_or_insert(unicode.name_key(version), Draft { name: version })
    if draft.questions.any(asked => asked.name == question.name) {
      fail row.mistake("version {version} asks question {name} twice")
    }

    draft.questions.push(question)
  }

  versions = drafts.values().map(draft => Version.new(draft.name, Questions(draft.questions)))
  stray_quotes.refuse_joined_rows(file, versions.map(version => version.name))
  versions
}

fn parse_options(row: Row, cell: Str) -> List<Char> {
  options = cell.upper_ascii().char_list().sorted()
  are_valid = options.all(option => option is 'A'..='Z' | '0'..='9')
  if not are_valid or options.size < 2 or Set.of(options).size < options.size {
    fail row.mistake(
      "the options should be different letters or digits, as in ABCD, not \"{cell}\""
    )
  }

  options
}

fn parse_answer(row: Row, cell: Str, options: [Char]) -> Char {
  if cell.upper_ascii().char_list() is [answer] and options.has(answer) { return answer }
  fail row.mistake("the answer \"{cell}\" isn't one of the options")
}

// Returns a shared question with its name as it was first spelled. Comparing the keys catches
// versions that each number their own questions from 1, which would otherwise seem to share all.
fn as_first_asked(edit first_uses: Map<Text, FirstUse>, row: Row, question: Question) -> Question {
  first =
    first_uses.get_or_insert(unicode.name_key(question.name), FirstUse { question, line: row.line })
  if first.question.options != question.options or first.question.key != question.key {
    fail row.mistake(
      "question {question.name} has other options or another answer on line {first.line}. "
        + "If it isn't the very same question, give it another name"
    )
  }

  first.question
}

// Returns the position of the version that a row of another file names.
pub fn find_version(versions: [Version], row: Row, column: Column) -> Size {
  claim if succeeds {
    result < versions.size and is_same_name(versions[result].name, row.cell(column))
  }

  name = row.required(column)
  key = unicode.name_key(name)
  versions.find_where(version => unicode.name_key(version.name) == key)
    else fail row.mistake("there's no key for version {name}")
}
