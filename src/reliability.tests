import ./samples { Cells, as_float, generated_version, version_of }

test "a case worked by hand" {
  // The scores' variance is 1.25 and the questions' add up to 0.625, so KR-20 is 3/2 * (1 - 1/2).
  measured = try Reliability.of(version_of("a b c", ["AAA", "AAB", "ABB", "BBB"]))
  expect measured.kr20 == 0.75 and as_float(measured.error_variance).sqrt().to_fixed(3) == "0.559"
}

test "questions that always agree leave no error" {
  measured = try Reliability.of(version_of("a b c", ["AAA", "BBB", "BBB"]))
  expect measured.kr20 == 1 and measured.error_variance.numerator == 0
}

test "there's no figure without two questions and a spread of scores" {
  expect Reliability.of(version_of("a", ["A", "B"])) is none
  expect Reliability.of(version_of("a b", ["AB", "BA"])) is none
  expect Reliability.of(version_of("a b", [])) is none
}

test "the figures match the textbook formulas" (sheets: List<Cells>) {
  scores = sheets.map(cells => F64(cells.count(cell => cell == :right)))
  measured = Reliability.of(generated_version(sheets)) else {
    expect scores.all(score => score == scores[0])
    return
  }

  takers = F64(sheets.size)
  variance = scores.sum(score => (score - scores.sum() / takers).powi(2)) / takers
  shares = List.filled_by(5, at => F64(sheets.count(cells => cells[at] == :right)) / takers)
  kr20 = 5.0 / 4.0 * (1.0 - shares.sum(share => share * (1.0 - share)) / variance)
  expect (F64(measured.kr20) - kr20).abs() < 0.005001
  expect (as_float(measured.error_variance) - variance * (1.0 - kr20)).abs() < 1e-9
}
