// How consistently a version measures its takers.
import ./exam { Version }
import ./stats { Hundredths }

pub data Reliability {
  // Kuder and Richardson's formula 20, which is Cronbach's alpha for right-or-wrong questions.
  kr20: Hundredths,
  // The standard error of measurement, in points.
  standard_error: F64,
}

// Returns none if there's just one question, or the scores don't vary.
pub fn Reliability.of(version: Version) -> Reliability? {
  scores = version.scores()
  length = version.questions.size
  if length < 2 or not stats.varies(scores) { return none }

  // These variances are multiplied by the square of the number of takers. That keeps them whole,
  // so that rounding can't make the error variance of a perfect test negative.
  score_variance = stats.scaled_covariance(scores, scores)
  var question_variances: i128 = 0
  for at in 0..length {
    correct = version.sheets.count(sheet => sheet.outcomes[at] == :correct)
    question_variances += i128(correct) * (scores.size - correct)
  }

  error_variance = F64(question_variances * length - score_variance) / F64(length - 1)
  Reliability {
    kr20: stats.hundredths(1.0 - error_variance / F64(score_variance)),
    standard_error: error_variance.sqrt() / F64(scores.size),
  }
}
