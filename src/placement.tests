import ./exam { Rulings }
import ./levels { Cuts }
import ./linking { Policy }
import ./review { Review }
import ./samples { Cells, as_float, criteria_of, dropping, generated_version, version_of }

// A point on the short version is worth two on the long one. The third shares nothing.
fn placed(index: Size, cuts: [(Str, Points)], standard_errors: StandardErrors = 1) -> Placements? {
  versions = [
    version_of("s t u a b c", ["AAAAAA", "BBBBBB"], "long"),
    version_of("s t u", ["AAA", "AAB", "ABB", "BBB"], "short"),
    version_of("x y z", ["AAB", "ABA"], "apart"),
  ]
  criteria =
    criteria_of(cuts.map(((name, cut)) => (name, "low,high", Cuts([cut]))), standard_errors)
  review = Review(versions, Rulings(), Policy { min_shared: 2, min_takers: 2 }, criteria)
  review.placements[try review.versions.find(versions[index])]
}

test "scores and their margin are converted to the scale that the cuts are on" {
  short = try placed(1, [("long", 4)])
  expect short.cuts_from == "long" and short.margin == 1.1  // Twice the standard error of 0.559.
  expect short.takers.map(taker => (taker.scaled, taker.level, taker.call))
    == [(6, 1, :clear), (4, 1, :too_close(0, 1)), (2, 0, :clear), (0, 0, :clear)]
}

test "a wider margin takes in more placements" {
  short = try placed(1, [("long", 4)], standard_errors: 2)
  expect short.margin == 2.2 and short.takers.count(taker => taker.call != :clear) == 2
}

test "a version's own cuts come before its base's" {
  short = try placed(1, [("long", 4), ("short", 3)])
  expect short.takers.map(taker => (taker.scaled, taker.level)) == [(3, 1), (2, 0), (1, 0), (0, 0)]
}

test "scores and margins make up for the dropped questions of the version whose cuts are used" {
  versions = [
    version_of("s t u a b c x y z", ["AAAAAAAAA", "BBBBBBAAA"], "long"),
    version_of("s t u x", ["AAAA", "AABA", "ABBA", "BBBA"], "short"),
  ].map(version => version.rescored(dropping("x y z")))
  to_base = scales.assign(versions, [true, false], Policy { min_shared: 2, min_takers: 2 })[1]
  (cuts_from, best, second, margin) = each(("long", 9.0, 6.0, 1.7), ("short", 4.0, 2.7, 0.7))
  short = try place(versions, 1, to_base, criteria_of([(cuts_from, "low,high", [4])]))
  expect short.takers[..2].map(taker => (taker.score, F64(taker.scaled)))
    == [(3, best), (2, second)]
  expect F64(try short.margin) == margin
}

test "a perfect score means every scored question, and keeps its level and any close call" {
  versions = [
    version_of("s t u v a b x", ["AAAABBA", "AABBBBA", "BBBBBBA"], "hard"),
    version_of("s t u v c d x", ["AAAAAAB", "AABBAAB", "BBBBABB"], "easy"),
  ].map(version => version.rescored(dropping("x")))
  to_base = scales.assign(versions, [true, false], Policy { min_shared: 2, min_takers: 2 })[1]
  (cut, level, call) =
    each((7, 0, Call.unknown(:beyond_paper)), (5, 1, Call.too_close(0, 1)), (2, 1, Call.clear))
  criteria = criteria_of([("hard", "low,high", [Points(cut)])])
  best = (try place(versions, 1, to_base, criteria)).takers[0]
  expect (best.score, best.scaled, best.level, best.call) == (6, 5.1, level, call)
}

test "a version on another scale doesn't borrow the cuts" {
  expect placed(2, [("long", 4)]) is none
}

const no_error = Call.unknown(:no_standard_error)

test "without a standard error, takers are placed but not called" {
  apart = try placed(2, [("apart", 2)])
  expect apart.takers.map(taker => (taker.level, taker.call)) == [(1, no_error), (1, no_error)]
}

test "a standard error of 0 doesn't make every placement clear" {
  long = try placed(0, [("long", 6)])
  expect long.takers.map(taker => taker.call) == [no_error, no_error]
}

// The claims go by the score and the margin as they're printed, to one place. This checks that
// rounding them can't hide a border that the unrounded error would cross.
test "a clear placement survives the unrounded error" (
  first: List<Cells>,
  second: List<Cells>,
  hundredths: u8,
  drops: Bool,
) {
  versions = [generated_version(first, "A"), generated_version(second, "B", "x y c b a")].map(
    version => version.rescored(dropping(if drops { "b d" } else { "" }))
  )
  to_base = scales.assign(versions, [true, false], Policy { min_shared: 1, min_takers: 1 })[1]
  shift = as_float(to_base.link.shift)
  errors = StandardErrors(Hundredths.units(1 + Int(hundredths)))
  cuts: List<Points> = [1, 3, 4]
  criteria = criteria_of([("A", "a,b,c,d", Cuts(cuts))], errors)
  second_placed = place(versions, 1, to_base, criteria) else return
  for taker in second_placed.takers {
    if taker.call != :clear { continue }
    error = F64(errors) * as_float((try Reliability.of(versions[1])).error_variance).sqrt()
    for true_score in [F64(taker.score) - error, F64(taker.score) + error] {
      share = true_score / F64(versions[1].scored.size) + shift
      expect cuts.count(cut => 5.0 * share >= F64(cut) - 0.5) == taker.level
    }
  }
}
