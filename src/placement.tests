import ./linking { Policy }
import ./samples { version_of }

// A point on the short version is worth two on the long one. The third shares nothing.
fn placed(index: Size, cuts: [(Str, Points)], margin: StandardErrors = 1) -> Placements? {
  versions = [
    version_of("s t u a b c", ["AAAAAA", "BBBBBB"], "long"),
    version_of("s t u", ["AAA", "AAB", "ABB", "BBB"], "short"),
    version_of("x y z", ["AAB", "ABA"], "apart"),
  ]
  var levels_by_version = Map<Text, Levels>()
  for (name, cut) in cuts {
    levels_by_version[name] = Levels { names: ["low", "high"], cuts: [cut] }
  }

  conversions = scales.assign(versions, Policy { min_shared: 2, min_takers: 2 })
  place(versions, index, conversions[index], Criteria { levels_by_version, margin })
}

test "scores and their margin are converted to the scale that the cuts are on" {
  short = try placed(1, [("long", 4)])
  expect short.cuts_from == "long" and short.margin == 1.1  // Twice the standard error of 0.559.
  expect short.takers.map(taker => (taker.scaled, taker.level, taker.call))
    == [(6, 1, :clear), (4, 1, :too_close(0, 1)), (2, 0, :clear), (0, 0, :clear)]
}

test "a wider margin takes in more placements" {
  short = try placed(1, [("long", 4)], margin: 2)
  expect short.margin == 2.2 and short.takers.count(taker => taker.call != :clear) == 2
}

test "a version's own cuts come before its base's" {
  short = try placed(1, [("long", 4), ("short", 3)])
  expect short.takers.map(taker => (taker.scaled, taker.level)) == [(3, 1), (2, 0), (1, 0), (0, 0)]
}

test "a version on another scale doesn't borrow the cuts" {
  expect placed(2, [("long", 4)]) is none
}

test "without a standard error, takers are placed but not called" {
  apart = try placed(2, [("apart", 2)])
  expect apart.takers.map(taker => (taker.level, taker.call)) == [(1, :unknown), (1, :unknown)]
}

test "a standard error of 0 doesn't make every placement clear" {
  long = try placed(0, [("long", 6)])
  expect long.takers.map(taker => taker.call) == [:unknown, :unknown]
}
