import random
import ./exam { Rulings, Version }
import ./placement { StandardErrors }
import ./samples {
  Cells, any_link, criteria_of, dropping, generated_version, version_of, version_sharing,
}
import ./stats { Hundredths, Points }

test "any sheets give a report, with no broken figure" (first: List<Cells>, second: List<Cells>) {
  versions = [generated_version(first, "A"), generated_version(second, "B", "x y c b a")]
  text = write(
    Review(versions, Rulings(), any_link, criteria_of([("A", "low,middle,high", [1, 5])])),
    Layout { order: :usefulness, lists_everyone: true, shows_halves: false },
  )
  expect not text.contains("NaN") and not text.contains("Infinity")

  // B's takers are placed exactly when it could be compared with A.
  placed = if text.contains("not compared") { first.size } else { first.size + second.size }
  placements = try text.cut_text("\nPlacements\n").1
  expect placements.lines().count(line => line.starts_with("taker ")) == placed
}

// A version of so many parts of ten questions, of which the first part is shared. Each taker does
// as well on the other parts as the next one did on the shared part, so the parts agree for the
// group, but not for each person in it.
data Sitting { parts: Parts, shared_scores: List<MiddlingScore> }

type Parts = Int where 2 <= it <= 5
type MiddlingScore = Int where 2 <= it <= 8
type Lead = Int where -1 <= it <= 1  // In tens of percentage points.

fn Sitting.version(self, title: Str, lead: Lead) -> Version {
  sheets = List.filled_by(@shared_scores.size, taker => {
    next = @shared_scores[(taker + 1) % @shared_scores.size]
    "A".repeat(@shared_scores[taker]).pad_end(10, 'B')
      + "A".repeat((@parts - 1) * next - @parts * lead).pad_end(10 * (@parts - 1), 'B')
  })

  version_sharing(title, 10, 10 * @parts, sheets)
}

test "if two groups have the same lead, converting changes no percentage" (
  a: Sitting,
  b: Sitting,
  lead: Lead,
) {
  versions = [a.version("A", lead), b.version("B", lead)]
  if [a, b].any(sitting => Set.of(sitting.shared_scores).size < 2)
      or versions.any(version => not stats.varies(version.scores())) {
    return
  }

  text = report_on(versions)
  mean = try b.shared_scores.sum(score => score - lead).mul_div(10, b.shared_scores.size, :half_up)
  expect text.contains("B is about as hard: its mean of {mean}% is worth {mean}% on A\n")
  rows = (try text.cut_text("From B\n").1).lines()
  for score in 0..=10 * b.parts {
    tenths = try score.mul_div(10 * a.parts, b.parts, :half_up)
    expect rows[score].words().list() == ["{score}", "{tenths / 10}.{tenths % 10}"]
  }
}

// Only a version named A has cut scores, which are 2 and 3.
fn report_on(versions: [Version], errors: Hundredths = 1, rulings: Rulings = Map()) -> Text {
  criteria = criteria_of([("A", "low,middle,high", [2, 3])], StandardErrors(errors))
  write(Review(versions, rulings, any_link, criteria), Layout {
    order: :position,
    lists_everyone: false,
    shows_halves: false,
  })
}

test "versions of different lengths are compared by shares, and each gets its own column" {
  text = report_on([
    version_of("s t a b c d", ["AAAAAA", "BBBBBB"], "A"),
    version_of("s t", ["AA", "BB"], "B"),
    version_of("s t e", ["AAA", "BBB"], "C"),
  ])
  comparisons = """
    Versions  Shared  Needed  Finding
    A and B        2       2  B is about as hard: its mean of 50% is worth 50% on A
    A and C        2       2  C is about as hard: its mean of 50% is worth 50% on A
    B and C        2       1  C is about as hard: its mean of 50% is worth 50% on B
    """
  conversions = """
    Score  From B  From C
        0     0.0     0.0
        1     3.0     2.0
        2     6.0     4.0
        3             6.0
    """
  expect text.contains("\n\n{comparisons}\n\n")
  expect text.contains("\n\n{conversions}\n\n")
}

test "placements that can't be judged are listed and counted as such" {
  expected = """
    Version A, by the cut scores of A, with no standard error to judge close calls by:

    Level   Placed  Too close
    low          1          -
    middle       0          -
    high         1          -

    Taker    Score  Scaled  Level  Call
    taker 1      3     3.0  high   unknown
    taker 2      0     0.0  low    unknown

    Too close to call: 0 of 2 placements. Couldn't be judged: 2.
    """
  expect report_on([version_of("a b c", ["AAA", "BBB"], "A")]).contains("\n\n{expected}\n\n")
}

test "a close call names every level that's in play" {
  text = report_on([version_of("a b c", ["AAA", "AAB", "ABB", "BBB"], "A")])
  expect text.contains("taker 2      2     2.0  middle  too close: low or middle or high\n")
}

// Counts up to the whole number that's nearest to a fraction's square root, with halves rounded up.
fn model_root(numerator: Int, denominator: Int) -> Int {
  var root = 0
  while (2 * root + 1).pow(2) * denominator <= 4 * numerator { root += 1 }
  root
}

fn model_covariance(xs: [Int], ys: [Int]) -> Int {
  xs.size * List.filled_by(xs.size, at => xs[at] * ys[at]).sum() - xs.sum() * ys.sum()
}

// Rounds a fraction by its size, which is the root of its square.
fn model_rounded(numerator: Int, denominator: Int) -> Int {
  numerator.sign() * model_root(numerator.pow(2), denominator.pow(2))
}

// Few sittings give an exact half, so this draws far more than a generated test would.
test "every figure is its exact value rounded once, with halves away from 0" {
  var rng = random.new(1)
  for _ in 0..10_000 {
    (takers, length) = (2 + rng.below(9), 2 + rng.below(9))
    rights = List.filled_by(takers, _ => List.filled_by(length, _ => rng.below(2) == 0))
    check_figures(rights, 1 + rng.below(1000))
  }
}

fn check_figures(rights: [List<Bool>], error_hundredths: Int) {
  (takers, length) = (rights.size, rights[0].size)
  scores = rights.map(sheet => Int(sheet.count(is_right => is_right)))
  columns = List.filled_by(length, at => rights.map(sheet => if sheet[at] { 1 } else { 0 }))
  variance = model_covariance(scores, scores)
  parts = columns.sum(column => model_covariance(column, column))
  if variance == 0 { return }

  sheets = rights.map(sheet => sheet.map(is_right => if is_right { "A" } else { "B" }).join(""))
  names = List.filled_by(length, at => "q{at}").join(" ")
  version = version_of(names, sheets.map(sheet => sheet[..]), "A")
  text = report_on([version], Hundredths.units(error_hundredths))

  (error, divisor) = (length * parts - variance, (length - 1) * takers * takers)
  summary = (text.cut_text("Standard error\n").1 else panic("no summary")).lines()[0]
  expect summary.words().list() == [
    "{Points.units(model_rounded(10 * scores.sum(), takers))}",
    "{Points.units(model_root(100 * variance, takers * takers))}",
    "{takers}",
    "{Hundredths.units(model_rounded(100 * length * (variance - parts), (length - 1) * variance))}",
    "{Points.units(model_root(100 * error, divisor))}",
  ]
  margin = Points.units(model_root(error_hundredths.pow(2) * error, 100 * divisor))
  expect error == 0 or text.contains("with a margin of {margin} points")

  rows = (text.cut_text("Verdict\n").1 else panic("no table of questions")).lines()
  for at, column in columns {
    rest = List.filled_by(takers, taker => scores[taker] - column[taker])
    together = model_covariance(column, rest)
    spreads = model_covariance(column, column) * model_covariance(rest, rest)
    if spreads == 0 { continue }
    separation = together.sign() * model_root(10_000 * together.pow(2), spreads)
    expect rows[at].words().get(8) == "{Hundredths.units(separation)}"
  }
}

test "a base with a dropped question gets the first column, even if it's alone on its scale" {
  versions = [
    version_of("s t a x", ["AAAA", "BBBA"], "A"),
    version_of("s t x", ["AAA", "BBA"], "B"),
    version_of("c x d", [], "C"),
  ]
  expected = """
    What scores are worth on the scale of version A
    ===============================================

    Score  From A  From B
        0     0.0     0.0
        1     1.3     2.0
        2     2.7     4.0
        3     4.0

    What scores are worth on the scale of version C
    ===============================================

    Score  From C
        0     0.0
        1     1.5
        2     3.0
    """
  text = report_on(versions, rulings: dropping("x"))
  expect text.contains("\n\n{expected}\n\n") and text.count("What scores are worth") == 2
}
