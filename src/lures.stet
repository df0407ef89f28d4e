// Finds lures, which are wrong options that attract strong learners.
import ./exam { Question, Response, Version }
import ./stats { Hundredths }

// Below these, an attraction is too easily one or two people's slip.
const min_pickers = 3
const min_pull: Hundredths = 0.10

pub data Lure {
  question: Text,
  option: Char,
  answer: Char,
  pickers: Int,
  // The correlation between picking this option and the score on the other questions.
  pull: Hundredths,
  // The mean score on the other questions, of the pickers and of those who were right.
  pickers_mean: F64,
  correct_mean: F64?,
}

// Returns the lures with the strongest pull first.
pub fn find(version: Version) -> List<Lure> {
  var lures = List<Lure>()
  for at, question in version.questions {
    seen = version.reached_responses(at)
    lures.append(question.options.filter_map(option => as_lure(question, option, seen)))
  }

  lures.sorted_by(lure => -lure.pull)
}

fn as_lure(question: Question, option: Char, seen: [Response]) -> Lure? {
  pickers = seen.filter(response => response.mark == :picked(option))
  if option == question.answer or pickers.size < min_pickers { return none }
  pull = try stats.correlation(
    seen.map(response => response.mark == :picked(option)),
    seen.map(response => response.rest_score),
  )
  if not stands_out(pull, seen.size) { return none }

  Lure {
    question: question.name,
    option,
    answer: question.answer,
    pickers: pickers.size,
    pull,
    pickers_mean: try mean_rest_score(pickers),
    correct_mean: mean_rest_score(seen.filter(response => response.outcome == :correct)),
  }
}

// An option that's picked at random typically has a pull of up to 1 / sqrt(takers), so a small
// group needs more than the minimum.
fn stands_out(pull: Hundredths, takers: Int) -> Bool {
  pull >= min_pull and F64(pull) * F64(takers).sqrt() >= 1.0
}

fn mean_rest_score(responses: [Response]) -> F64? {
  if responses.is_empty() { return none }
  stats.mean(responses.map(response => response.rest_score))
}
