// How consistently a version measures its takers.
import ./exam { Version }
import ./fraction { Fraction, is_nearest }
import ./stats { Hundredths }

pub data Reliability {
  // Kuder and Richardson's formula 20, which is Cronbach's alpha for right-or-wrong questions.
  kr20: Hundredths,
  // The square of the standard error of measurement, which is in points.
  error_variance: Fraction,
}

// The error variance that goes with KR-20, from this version's sheets alone, as its numerator and
// denominator.
pub spec fn error_variance_of(version: Version) -> (Int, Int)? {
  opaque
  scores = version.sheets.map(sheet => Int(sheet.score))
  length = version.scored.size
  if length < 2 or every score in scores { score == scores[0] } { return none }
  question_variances = range_list(0, length).sum(at => question_variance(version, at))
  (
    question_variances * length - stats.scaled_covariance_of(scores, scores),
    (length - 1) * scores.size * scores.size,
  )
}

spec fn question_variance(version: Version, at: Int) -> Int {
  correct = version.takers_with(:correct, at)
  correct * (version.sheets.size - correct)
}

// Returns none if there's just one question, or the scores don't vary.
pub fn Reliability.of(version: Version) -> Reliability? {
  claim if result is some(measured) {
    error_variance_of(version) is some((numerator, denominator))
      and measured.error_variance.numerator == numerator
      and measured.error_variance.denominator == denominator
  } else {
    error_variance_of(version) is none
  }

  // The textbook's formula, rounded just once.
  claim if result is some(measured) {
    scores = version.sheets.map(sheet => Int(sheet.score))
    (length, variance) = (version.scored.size, stats.scaled_covariance_of(scores, scores))
    question_variances = range_list(0, length).sum(at => question_variance(version, at))
    is_nearest(
      measured.kr20.units,
      100 * length * (variance - question_variances),
      (length - 1) * variance,
    )
  }

  scores = version.scores()
  length = version.scored.size
  if length < 2 or not stats.varies(scores) { return none }

  // These variances are multiplied by the square of the number of takers, to keep them whole.
  score_variance = stats.scaled_covariance(scores, scores)
  var question_variances: i128 = 0
  for at in 0..length {
    invariant question_variances == range_list(0, at).sum(done => question_variance(version, done))

    correct = version.sheets.count(sheet => sheet.outcomes[at] == :correct)
    prove correct == version.takers_with(:correct, at)
    question_variances += i128(correct) * (scores.size - correct)
  }

  kr20 = Fraction((score_variance - question_variances) * length, score_variance * (length - 1))
  Reliability {
    kr20: kr20.rounded<Hundredths>(),
    error_variance: Fraction(
      question_variances * length - score_variance,
      i128(length - 1) * scores.size * scores.size,
    ),
  }
}
