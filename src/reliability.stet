// How consistently a version measures its takers.
import ./exam { Version }
import ./fraction { is_nearest }
import ./stats { Hundredths, to_float }

pub data Reliability {
  // Kuder and Richardson's formula 20, which is Cronbach's alpha for right-or-wrong questions.
  kr20: Hundredths,
  // The standard error of measurement, in points.
  standard_error: F64,
}

// The standard error that goes with KR-20, from this version's sheets alone.
pub spec fn standard_error_of(version: Version) -> F64? {
  opaque
  scores = version.sheets.map(sheet => Int(sheet.score))
  length = version.questions.size
  if length < 2 or every score in scores { score == scores[0] } { return none }
  question_variances = range_list(0, length).sum(at => question_variance(version, at))
  error_variance = to_float(
    question_variances * length - stats.scaled_covariance_of(scores, scores)
  ) / to_float(length - 1)
  error_variance.sqrt() / to_float(scores.size)
}

spec fn question_variance(version: Version, at: Int) -> Int {
  correct = version.takers_with(:correct, at)
  correct * (version.sheets.size - correct)
}

// Returns none if there's just one question, or the scores don't vary.
pub fn Reliability.of(version: Version) -> Reliability? {
  claim identical(result?.standard_error, standard_error_of(version))

  // The textbook's formula, rounded just once.
  claim if result is some(measured) {
    scores = version.sheets.map(sheet => Int(sheet.score))
    (length, variance) = (version.questions.size, stats.scaled_covariance_of(scores, scores))
    question_variances = range_list(0, length).sum(at => question_variance(version, at))
    is_nearest(
      measured.kr20.units,
      100 * length * (variance - question_variances),
      (length - 1) * variance,
    )
  }

  scores = version.scores()
  length = version.questions.size
  if length < 2 or not stats.varies(scores) { return none }

  // These variances are multiplied by the square of the number of takers. That keeps them whole,
  // so that rounding can't make the error variance of a perfect test negative.
  score_variance = stats.scaled_covariance(scores, scores)
  var question_variances: i128 = 0
  for at in 0..length {
    invariant question_variances == range_list(0, at).sum(done => question_variance(version, done))

    correct = version.sheets.count(sheet => sheet.outcomes[at] == :correct)
    prove correct == version.takers_with(:correct, at)
    question_variances += i128(correct) * (scores.size - correct)
  }

  error_variance = F64(question_variances * length - score_variance) / F64(length - 1)
  Reliability {
    kr20: stats.hundredths(1.0 - error_variance / F64(score_variance)),
    standard_error: error_variance.sqrt() / F64(scores.size),
  }
}
