import ./samples { Cells, generated_version, version_of }

test "questions are ranked, with ties sharing a rank and unknown figures last" {
  questions = rank_questions(version_of("a b c d e", ["AAAB-", "AAAB-", "AABB-", "ABBA-"]))
  expect questions.map(question => question.difficulty_rank) == [4, 3, 2, 1, none]
  expect questions.map(question => question.usefulness_rank) == [none, 1, none, 2, none]
  expect in_order(questions, :difficulty).map(question => question.position) == [3, 2, 1, 0, 4]
  expect in_order(questions, :usefulness).map(question => question.position) == [1, 3, 0, 2, 4]

  twins = rank_questions(version_of("a b c", ["AAA", "BBA", "BBB"]))
  expect twins.map(question => question.difficulty_rank) == [1, 1, 3]
  expect twins.map(question => question.usefulness_rank) == [1, 1, 3]
}

test "a question that has nothing to do with the others gets no credit for its own point" {
  questions = rank_questions(version_of("a b", ["AA", "AB", "BA", "BB"]))
  expect questions[0].measures.separation == 0
}

test "not reaching a question counts against its success, as skipping it does" {
  measures = rank_questions(version_of("a b c", ["AAA", "A-A", "A--", "---"]))[1].measures
  expect measures.tally == Tally { correct: 1, wrong: 0, skipped: 1, unreached: 2 }
  expect measures.share_correct == 0.25
}

test "by difficulty, the lowest share of takers comes first, and what nobody reached comes last" (
  sheets: List<Cells>,
) {
  questions = in_order(rank_questions(generated_version(sheets)), :difficulty)
  keys = questions.map(
    question => (
      sheets.all(cells => cells[question.position..].all(cell => cell == :blank)),
      sheets.count(cells => cells[question.position] == :right).mul_div(100, sheets.size, :half_up)
        else 0,
    )
  )
  expect keys.is_sorted()
}

fn verdict_at(separation: Hundredths?) -> Verdict {
  Measures { tally: Tally.of([]), share_correct: none, separation }.verdict()
}

test "the edges of each verdict" {
  expect verdict_at(0.30) == :good
  expect verdict_at(0.29) == :fair and verdict_at(0.20) == :fair
  expect verdict_at(0.19) == :weak and verdict_at(0) == :weak
  expect verdict_at(-0.01) == :backwards
  expect verdict_at(none) == :unknown
}

// The textbook formula, from the gap between the mean scores of those who were and weren't right.
fn model_separation(sheets: [Cells], at: Int) -> F64? {
  var right = List<F64>(), others = List<F64>()
  for cells in sheets {
    if cells[at..].all(cell => cell == :blank) { continue }
    var rest = 0.0
    for other, cell in cells {
      if other != at and cell == :right { rest += 1.0 }
    }

    if cells[at] == :right { right.push(rest) } else { others.push(rest) }
  }

  all = right + others
  if right.is_empty() or others.is_empty() or all.all(score => score == all[0]) { return none }
  deviation = average(all.map(score => (score - average(all)).powi(2))).sqrt()
  share = F64(right.size) / F64(all.size)
  (average(right) - average(others)) / deviation * (share * (1.0 - share)).sqrt()
}

fn average(values: [F64]) -> F64 { values.sum() / F64(values.size) }

test "separation matches the textbook formula" (sheets: List<Cells>) {
  for at, question in rank_questions(generated_version(sheets)) {
    if model_separation(sheets, at) is some(expected) {
      expect (F64(try question.measures.separation) - expected).abs() < 0.005001
    } else {
      expect question.measures.separation is none
    }
  }
}
