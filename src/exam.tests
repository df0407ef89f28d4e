import ./samples { Cells, Choice, dropping, generated_rulings, generated_version, version_of }

fn outcomes(sheet: Str) -> List<Outcome> { version_of("a b c d", [sheet]).sheets[0].outcomes }

test "a blank is skipped before the last mark, and unreached after it" {
  expect outcomes("A-B-") == [:correct, :skipped, :wrong, :unreached]
  expect outcomes("---A") == [:skipped, :skipped, :skipped, :correct]
  expect outcomes("----") == [:unreached, :unreached, :unreached, :unreached]
}

test "a spoiled mark is wrong, and shows that the taker got that far" {
  expect outcomes("A-*-") == [:correct, :skipped, :wrong, :unreached]
}

test "the score that a question sees leaves that question out" {
  version = version_of("a b c d", ["AAAB", "BAAB", "A---"])
  expect version.scores() == [3, 2, 1]
  expect version.responses(0).map(response => response.rest_score) == [2, 2, 0]
}

test "each option in a key earns the point, and a spoiled mark still doesn't" {
  expect version_of("a b c d", ["ABC*"], key: "AC").sheets[0].outcomes
    == [:correct, :wrong, :correct, :wrong]
}

test "a mark on a dropped question earns nothing, but shows that the taker got that far" {
  version = version_of("a b c d", ["AA-A", "-A--"]).rescored(dropping("b d"))
  expect version.scored.map(question => question.name) == ["a", "c"]
  expect version.sheets.map(sheet => sheet.outcomes)
    == [[:correct, :skipped], [:skipped, :unreached]]
  expect version.scores() == [1, 0]
}

test "rescoring changes only which marks are right" (sheets: List<Cells>, choices: [Choice; 5]) {
  before = generated_version(sheets)
  after = before.rescored(generated_rulings(choices))
  for taker, cells in sheets {
    var expected = List<Outcome>()
    for slot, cell in cells {
      if choices[slot] == :dropped { continue }
      if cell == :blank {
        expected.push(before.sheets[taker].outcomes[slot])
      } else {
        expected.push(
          if choices[slot].right_letters.contains(cell.letter) { :correct } else { :wrong }
        )
      }
    }

    expect after.sheets[taker].outcomes == expected
  }
}
