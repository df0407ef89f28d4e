import ./samples { version_of }

// Each version has one taker who got everything right, and one who got nothing right.
fn bases(question_names: [Str]) -> List<Int> {
  versions = question_names.map(names => {
    length = names.words().count()
    version_of(names, ["A".repeat(length), "B".repeat(length)])
  })

  assign(versions, Policy { min_shared: 2, min_takers: 2 }).map(conversion => Int(conversion.base))
}

test "versions that all share enough are on one scale" {
  expect bases(["s t a", "s t b", "t c s"]) == [0, 0, 0]
  expect bases([]).is_empty()
}

test "two families of versions get a scale each" {
  expect bases(["s t a", "u v b", "s t c", "u v s"]) == [0, 1, 0, 1]
}

test "a third version can't bridge two that share too little" {
  expect bases(["s t", "s t u v", "u v"]) == [0, 0, 2]
  expect bases(["s t u v", "s t", "u v"]) == [0, 0, 2]
}

test "a third version can't bridge two whose shared questions are lopsided" {
  // The last two share only s and t, which are easy.
  versions = [
    version_of("s t a b c d", ["AAAAAA", "AABBBB", "ABBBBB"]),
    version_of("s t a b", ["AAAA", "AABB", "ABBB"]),
    version_of("s t c d", ["AAAA", "AABB", "ABBB"]),
  ]
  policy = Policy { min_shared: 2, min_takers: 2 }
  expect linking.compare(versions[2], versions[0], policy) is :linked(_)
  expect assign(versions, policy).map(conversion => conversion.base) == [0, 0, 2]
}
