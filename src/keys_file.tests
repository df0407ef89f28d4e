import ./spreadsheet { Mistake }

const header = "version,question,options,answer\n"

test "each version keeps its questions in order, however its rows are mixed or spelled" {
  versions = parse(header + "A,Été,abcd,b\nB,q2,VF,V\na,q2,VF,v\nB,été,ABCD,B\n")
  summer = Question { name: "Été", options: ['A', 'B', 'C', 'D'], answer: 'B' }
  true_or_false = Question { name: "q2", options: ['F', 'V'], answer: 'V' }
  expect versions
    == [Version.new("A", [summer, true_or_false]), Version.new("B", [true_or_false, summer])]
}

test "bad options are refused" {
  options = each("A", "ABA", "A-D", "AÉ")
  message = "the options should be different letters or digits, as in ABCD, not \"{options}\""
  expect parse(header + "A,q1,{options},A\n") fails Mistake { line: 2, message }
}

test "a key that can't be right is refused" {
  (rows, line, message) = each(
    ("", 1, "there are no questions"),
    ("A,q1,ABC,D\n", 2, `the answer "D" isn't one of the options`),
    ("A,q1,ABC,AB\n", 2, `the answer "AB" isn't one of the options`),
    ("A,q1,ABC,A\nA,Q1,ABC,A\n", 3, "version A asks question Q1 twice"),
  )
  expect parse(header + rows) fails Mistake { line, message }
}

test "two different questions can't pass for a shared one" {
  other = each("B,1,ABC,B\n", "B,1,ABCD,A\n")
  message = "question 1 has other options or another answer on line 2. "
    + "If it isn't the very same question, give it another name"
  expect parse(header + "A,1,ABC,A\n" + other) fails Mistake { line: 3, message }
}
