import ./samples { dropping, twin, version_of }

// Each version has one taker who got everything right, and one who got nothing right. The first
// so many have cut scores.
fn bases(question_names: [Str], with_cuts: Int = 0) -> List<Int> {
  versions = question_names.map(names => {
    length = names.words().count()
    version_of(names, ["A".repeat(length), "B".repeat(length)])
  })

  has_cuts = List.filled_by(versions.size, index => index < with_cuts)
  assign(versions, has_cuts, Policy { min_shared: 2, min_takers: 2 })
    .map(conversion => Int(conversion.base))
}

test "versions that all share enough are on one scale" {
  expect bases(["s t a", "s t b", "t c s"]) == [0, 0, 0]
  expect bases([]).is_empty()
}

test "two families of versions get a scale each" {
  expect bases(["s t a", "u v b", "s t c", "u v s"]) == [0, 1, 0, 1]
}

test "a third version can't bridge two that share too little" {
  expect bases(["s t", "s t u v", "u v"]) == [0, 0, 2]
  expect bases(["s t u v", "s t", "u v"]) == [0, 0, 2]
}

test "a version with cut scores joins a scale last, and only if it's alone" {
  expect bases(["s t u v", "s t", "u v"], with_cuts: 2) == [0, 1, 0]
  expect bases(["s t", "s t u v", "u v"], with_cuts: 2) == [0, 1, 1]
  expect bases(["s t a", "s t b", "s t c"], with_cuts: 2) == [0, 0, 0]
}

test "a third version can't bridge two whose shared questions are lopsided" {
  // The last two share only s and t, which are easy.
  versions = [
    version_of("s t a b c d", ["AAAAAA", "AABBBB", "ABBBBB"]),
    version_of("s t a b", ["AAAA", "AABB", "ABBB"]),
    version_of("s t c d", ["AAAA", "AABB", "ABBB"]),
  ]
  policy = Policy { min_shared: 2, min_takers: 2 }
  expect linking.compare(versions[2], versions[0], policy) is :linked(_)
  expect assign(versions, [false; 3], policy).map(conversion => conversion.base) == [0, 0, 2]
}

test "a score is stretched to its base's full length, and exact halves round up" {
  (asked, dropped) = (each(4..=60), each(1..=3))
  names = List.filled_by(asked, at => "q{at}")
  base = version_of(names.join(" "), []).rescored(dropping(names[..dropped].join(" ")))
  scored = asked - dropped
  for score in 0..=scored {
    expect Conversion.own_scale(0).scaled(score, base, [base]).units
      == (20 * score * asked + scored) / (2 * scored)
  }
}

test "an exact half rounds up after a link too" {
  versions = [
    twin("A", [0, 1, each(2..=4)], dropped: 3),
    twin("B", [each(0..=2), 3, 4, 4], dropped: 3),
  ]
  conversion = assign(versions, [true, false], Policy { min_shared: 4, min_takers: 3 })[1]
  expect conversion.base == 0
  expect [1, 3, 5, 7, 9, 11].map(score => conversion.scaled(score, versions[1], versions))
    == [1.3, 3.8, 6.3, 8.8, 11.3, 13.8]
}
