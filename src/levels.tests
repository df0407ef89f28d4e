fn three_levels() -> Levels { Levels { names: ["low", "middle", "high"], cuts: [10, 14] } }

test "a score counts as the nearest whole one, even beyond the ends of the scale" {
  scores: List<Points> = [-1.2, 9.4, 9.5, 13, 14, 99]
  expect scores.map(score => three_levels().level_of(score)) == [0, 0, 1, 1, 2, 2]
}

test "the close calls lie evenly on both sides of a cut" {
  scores: List<Points> = [7, 8, 11, 11.1]
  expect scores.map(score => three_levels().call(score, 1.5))
    == [:clear, :too_close(0, 1), :too_close(0, 1), :clear]
}

test "a wide margin puts several levels in play" {
  expect three_levels().call(12, 3) == :too_close(0, 2)
}

test "with no standard error, nothing is called clear" {
  expect three_levels().call(0, none) == :unknown
}
