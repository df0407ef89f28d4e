import ./exam { key_text }
import ./spreadsheet { Mistake }

const header = "version,question,options,answer\n"

test "each version keeps its questions in order, however its rows are mixed or spelled" {
  versions = parse(header + "A,Été,abcd,b\nB,q2,VF,V\na,q2,VF,v\nB,été,ABCD,B\n")
  summer = Question { name: "Été", options: ['A', 'B', 'C', 'D'], key: ['B'] }
  true_or_false = Question { name: "q2", options: ['F', 'V'], key: ['V'] }
  expect versions
    == [Version.new("A", [summer, true_or_false]), Version.new("B", [true_or_false, summer])]
}

test "bad options are refused" {
  options = each("A", "ABA", "A-D", "AÉ")
  message = "the options should be different letters or digits, as in ABCD, not \"{options}\""
  expect parse(header + "A,q1,{options},A\n") fails Mistake { line: 2, message }
}

test "a key that can't be right is refused" {
  (rows, line, message) = each(
    ("", 1, "there are no questions"),
    ("A,q1,ABC,D\n", 2, `the answer "D" isn't one of the options`),
    ("A,q1,ABC,AB\n", 2, `the answer "AB" isn't one of the options`),
    ("A,q1,ABC,A\nA,Q1,ABC,A\n", 3, "version A asks question Q1 twice"),
  )
  expect parse(header + rows) fails Mistake { line, message }
}

test "two different questions can't pass for a shared one" {
  other = each("B,1,ABC,B\n", "B,1,ABCD,A\n")
  message = "question 1 has other options or another answer on line 2. "
    + "If it isn't the very same question, give it another name"
  expect parse(header + "A,1,ABC,A\n" + other) fails Mistake { line: 3, message }
}

data Asked { version: Small, question: Small, is_upper_case: Bool }
type Small = Int where 0 <= it < 9

// Question n has the digits as its options, and n as its answer.
fn Asked.line(self) -> Text {
  line = "v{@version},q{@question},0123456789,{@question}\n"
  if @is_upper_case { line.upper_ascii() } else { line }
}

test "each row of good keys is the next question of its version" (drawn: List<Asked>) {
  var rows = List<Asked>(), seen = Set<(Int, Int)>()
  for row in drawn {
    if seen.add((row.version, row.question)) { rows.push(row) }
  }

  if rows.is_empty() { return }
  versions = parse(header + rows.map(row => row.line()).join(""))
  expect versions.sum(version => version.scored.size) == rows.size
  for version in versions {
    own_rows = rows.filter(row => "v{row.version}" == version.name.lower_ascii())
    expect version.scored.map(question => "{question.name.lower_ascii()} {key_text(question.key)}")
      == own_rows.map(row => "q{row.question} {row.question}")
  }
}
