fn three_levels() -> Levels { Levels { names: ["low", "middle", "high"], cuts: [10, 14] } }

test "a score counts as the nearest whole one, even beyond the ends of the scale" {
  scores: List<Points> = [-1.2, 9.4, 9.5, 13, 14, 99]
  expect scores.map(score => three_levels().level_of(score)) == [0, 0, 1, 1, 2, 2]
}

test "the close calls lie evenly on both sides of a cut" {
  scores: List<Points> = [7, 8, 11, 11.1]
  expect scores.map(score => three_levels().call(score, 1.5, none))
    == [:clear, :too_close(0, 1), :too_close(0, 1), :clear]
}

test "a wide margin puts several levels in play" {
  expect three_levels().call(12, 3, none) == :too_close(0, 2)
}

test "with no standard error, nothing is called clear" {
  expect three_levels().call(0, none, none) == :unknown(:no_standard_error)
}

test "a perfect score is only clear in the highest level, and a 0 only in the lowest" {
  scores: List<Points> = [5, 12, 20]
  beyond = Call.unknown(:beyond_paper)
  expect scores.map(score => three_levels().call(score, 1, :perfect)) == [beyond, beyond, :clear]
  expect scores.map(score => three_levels().call(score, 1, :zero)) == [:clear, beyond, beyond]
}
