import ./samples { version_of }

fn outcomes(sheet: Str) -> List<Outcome> { version_of("a b c d", [sheet]).sheets[0].outcomes }

test "a blank is skipped before the last mark, and unreached after it" {
  expect outcomes("A-B-") == [:correct, :skipped, :wrong, :unreached]
  expect outcomes("---A") == [:skipped, :skipped, :skipped, :correct]
  expect outcomes("----") == [:unreached, :unreached, :unreached, :unreached]
}

test "a spoiled mark is wrong, and shows that the taker got that far" {
  expect outcomes("A-*-") == [:correct, :skipped, :wrong, :unreached]
}

test "the score that a question sees leaves that question out" {
  version = version_of("a b c d", ["AAAB", "BAAB", "A---"])
  expect version.scores() == [3, 2, 1]
  expect version.responses(0).map(response => response.rest_score) == [2, 2, 0]
}

test "each option in a key earns the point, and a spoiled mark still doesn't" {
  expect version_of("a b c d", ["ABC*"], key: "AC").sheets[0].outcomes
    == [:correct, :wrong, :correct, :wrong]
}
