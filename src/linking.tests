import random
import ./exam { Ruling }
import ./samples { Cell, Cells, as_float, dropping, generated_version, version_of, version_sharing }

const lenient = Policy { min_shared: 2, min_takers: 2 }

// Returns what a score is worth in its lowest terms, so that equal values are equal fractions.
fn converted(score: Int, from: Version, to: Version) -> Fraction? {
  :linked(link) = compare(from, to, lenient) else return none
  worth = link.convert(Fraction(score, from.scored.size)).times(to.scored.size)
  divisor = Int(worth.numerator).gcd(Int(worth.denominator))
  Fraction(worth.numerator / divisor, worth.denominator / divisor)
}

test "if equal groups score lower on a version, its scores are raised" {
  easy = version_of("s t u v a b", ["AAAAAA", "ABABAA", "BBBBAA"])
  hard = version_of("c d v u t s", ["BBAAAA", "BBBABA", "BBBBBB"])
  expect converted(1, hard, easy) == Fraction(3)
  expect converted(3, easy, hard) == Fraction(1)
}

test "a weaker group doesn't make its version look harder" {
  strong = version_of("s t a b", ["AAAA", "AAAA", "ABAB"])
  weak = version_of("s t c d", ["BBBB", "BBBB", "BBBB", "ABAB"])
  score = each(0..=4)
  expect converted(score, weak, strong) == Fraction(score)
}

test "a longer version's points are worth less" {
  long = version_of("s t a b c d", ["AAAAAA", "ABABAB", "BBBBBB"])
  expect converted(3, long, version_of("s t", ["AA", "BB"])) == Fraction(1)
}

test "each reason to refuse a link" {
  (names, sheets, refusal) = each(
    ("s x y", "AAA BBB", Refusal.too_few_shared),
    ("s t y", "AAA", Refusal.too_few_takers),
    ("y s t", "AAA BBB AA-", Refusal.too_few_reached),
    ("s t y", "ABA BAB", Refusal.no_spread),
    ("s t y", "AAB ABA", Refusal.no_spread),
    ("s t y z", "AABB AAAB", Refusal.no_spread),  // This one is lopsided too.
  )
  other = version_of(names, sheets.words().list())
  sound = version_of("s t a", ["AAA", "BBB"])
  expect compare(other, sound, lenient) == :refused(refusal)
  expect compare(sound, other, lenient) == :refused(refusal)
}

test "a fifth of the longer version has to be shared" {
  short = version_of("s t", ["AA", "BB"])
  ten = version_of("s t a b c d e f g h", ["AAAAAAAAAA", "BBBBBBBBBB"])
  eleven = version_of("s t a b c d e f g h i", ["AAAAAAAAAAA", "BBBBBBBBBBB"])
  expect compare(short, ten, lenient) is :linked(_)
  expect compare(short, eleven, lenient) == :refused(:too_few_shared)
}

test "a shared question that has moved is used only if three in four takers reached it" {
  rushed = version_of("s t u", ["AAA", "AAA", "AB-", "B--"])
  anchors = find_anchors(rushed, version_of("u t s", ["AAA", "BBB"]))
  expect anchors.map(anchor => (anchor.from, anchor.to)) == [(0, 2), (1, 1)]
}

test "a dropped question doesn't make another seem to have moved, or to have stayed" {
  rushed = version_of("x s t u", ["AAAA", "AA--"]).rescored(dropping("x"))
  sheets: List<Str> = ["AAAA", "BBBB"]
  expect find_anchors(rushed, version_of("y s t u", sheets)).size == 3
  expect find_anchors(rushed, version_of("s t u y", sheets)).size == 1
}

test "a question is shared only if both versions score it, and by the same key" {
  version = version_of("s t u", ["AAA", "BBB"])
  other = version.rescored(Map.of_pairs([("t", each(Ruling.drop, Ruling.accept(['A', 'B'])))]))
  expect shared_count(version, other) == 2 and shared_count(other, version) == 2
  expect find_anchors(version, other).map(anchor => anchor.from) == [0, 2]
}

test "dropping a question can lose a link, or gain one" {
  short = version_of("s t", ["AA", "BB"])
  shorter = short.rescored(dropping("t"))
  expect compare(shorter, shorter, lenient) == :refused(:too_few_shared)

  eleven = version_of("s t a b c d e f g h i", ["AAAAAAAAAAA", "BBBBBBBBBBB"])
  expect compare(short, eleven.rescored(dropping("a")), lenient) is :linked(_)
}

test "a link is lopsided or not by the shared questions that it would use" {
  // Nobody in this group reached u or v, so those are used only if they haven't moved.
  rushed = version_of("s t a b c d e f g h u v", ["AAAAAAAAAA--", "ABAAAAAAAB--"], "R")
  sheets: List<Str> = ["AAAAAAAAAAAA", "BBBBBBBBBBBB"]
  expect compare(rushed, version_of("s t a i j k l m n o v u", sheets), lenient) is :linked(_)
  expect compare(rushed, version_of("s t a i j k l m n o u v", sheets), lenient)
    == :refused(:lopsided(Imbalance { version: "R", on_shared: 0.50, overall: 0.75 }))
}

test "a group that leaves the end blank doesn't change what the same test's scores are worth" {
  slower = version_of("a b c d e", ["AAAA-", "AAA--", "AAAAA", "AAAAA"])
  expect converted(2, slower, version_of("a b c d e", ["AAAAA", "AAABB"])) == Fraction(2)
}

test "two printings of one test need no conversion, whoever took them" (
  first: List<Cells>,
  second: List<Cells>,
) {
  for score in [0, 2, 5] {
    worth = converted(score, generated_version(first), generated_version(second)) else return
    expect worth == Fraction(score)
  }
}

fn with_wrong_guesses(take sheets: List<Cells>) -> List<Cells> {
  for edit cells in sheets {
    for edit cell in cells {
      if cell == :blank { cell = :wrong_b }
    }
  }

  sheets
}

test "if shared questions keep their numbers, giving up links versions as guessing wrong does" (
  first: List<Cells>,
  second: List<Cells>,
) {
  revised = "a x c y e"
  from = generated_version(first, names: revised)
  guessed_from = generated_version(with_wrong_guesses(first), names: revised)
  for score in [0, 5] {
    worth = converted(score, from, generated_version(second)) else return
    expect converted(score, guessed_from, generated_version(with_wrong_guesses(second))) == worth
  }
}

// Simulates 1,000 learners around a mean ability, on 15 shared questions and 15 of the version's
// own.
fn simulated(title: Str, ability: F64, extra_difficulty: F64, seed: u64) -> Version {
  var rng = random.new(seed), sheets = List<Text>()
  for _ in 0..1000 {
    learner = ability + 4.0 * (rng.float() - rng.float())
    var sheet = ""
    for at in 0..30 {
      difficulty = F64(at % 15 - 7) / 4.0 + if at < 15 { 0.0 } else { extra_difficulty }
      sheet.add(if rng.float() < 1.0 / (1.0 + (difficulty - learner).exp()) { "A" } else { "B" })
    }

    sheets.push(sheet)
  }

  version_sharing(title, 15, 30, sheets)
}

test "on simulated learners, a link is within a point of the truth" {
  base = simulated("base", 0.0, 0.0, 1)
  weaker_group = simulated("twin", -1.0, 0.0, 2)
  expect as_float(stats.mean(weaker_group.scores())) < as_float(stats.mean(base.scores())) - 4.0
  expect (as_float(try converted(15, weaker_group, base)) - 15.0).abs() < 1.0

  // A learner of ability 0.5 can expect 15 points here, and 17.9 on the base.
  harder_version = simulated("hard", 0.5, 1.0, 3)
  expect (as_float(try converted(15, harder_version, base)) - 17.9).abs() < 1.0
}
