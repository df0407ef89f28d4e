// Finds lures, which are wrong options that attract strong learners.
import ./exam { Response, Sheet, Version, filters_line_up, rest_scores }
import ./fraction { is_nearest }
import ./stats { Hundredths, Points }

// Below these, an attraction is too easily one or two people's slip.
const min_pickers = 3
const min_pull: Hundredths = 0.10

pub data Lure {
  question: Text,
  option: Char,
  key: List<Char>,
  pickers: Int,
  // The correlation between picking this option and the score on the other questions.
  pull: Hundredths,
  // The mean score on the other questions, of the pickers and of those who were right.
  pickers_mean: Points,
  correct_mean: Points?,
}

// The correlation, among those who reached a question, between picking an option and the score
// that leaves the question out.
pub spec fn pull_of(version: Version, at: Int, option: Char) -> Hundredths? {
  sheets = version.sheets_reaching(at)
  stats.correlation_of(
    sheets.map(sheet => version.mark_on(sheet, at) == :picked(option)),
    rest_scores(sheets, at),
  )
}

spec fn pickers_of(version: Version, at: Int, option: Char) -> [Sheet] {
  version.sheets_reaching(at).filter(sheet => version.mark_on(sheet, at) == :picked(option))
}

spec fn correct_takers_of(version: Version, at: Int) -> [Sheet] {
  version.sheets_reaching(at).filter(sheet => sheet.outcomes.get(at) == :correct)
}

spec fn is_mean_of(mean: Points?, scores: [Int]) -> Bool {
  match mean {
    some(known) => scores.size > 0 and is_nearest(known.units, 10 * scores.sum(), scores.size)
    none => scores.size == 0
  }
}

// The rule in NOTES.md, with the pull in hundredths.
pub spec fn is_lure(version: Version, at: Int, option: Char) -> Bool {
  0 <= at < version.scored.size
    and version.scored[at].options.has(option)
    and not version.scored[at].key.has(option)
    and pickers_of(version, at, option).size >= 3
    and pull_of(version, at, option) is some(pull)
    and pull.units >= 10
    and pull.units * pull.units * version.sheets_reaching(at).size >= 100 * 100
}

// Whether this is a lure of the question at a position, with that question's own figures.
pub spec fn Lure.is_of(self, version: Version, at: Int) -> Bool {
  is_lure(version, at, @option)
    and @question == version.scored[at].name
    and @key == version.scored[at].key
    and @pickers == pickers_of(version, at, @option).size
    and @pull == pull_of(version, at, @option)
    and is_mean_of(@pickers_mean, rest_scores(pickers_of(version, at, @option), at))
    and is_mean_of(@correct_mean, rest_scores(correct_takers_of(version, at), at))
}

// Returns the lures with the strongest pull first.
pub fn find(version: Version) -> List<Lure> {
  claim every lure in result {
    any at in 0..version.scored.size { lure.is_of(version, at) }
  }

  claim every at, question in version.scored {
    every option in question.options {
      if is_lure(version, at, option) {
        any lure in result { lure.question == question.name and lure.option == option }
      }
    }
  }

  claim every next in 1..result.size { result[next - 1].pull >= result[next].pull }

  var lures = List<Lure>()
  for at in 0..version.scored.size { lures.append(find_in_question(version, at)) }
  lures.sorted_by(lure => -lure.pull)
}

fn find_in_question(version: Version, at: Size) -> List<Lure> {
  require at < version.scored.size
  claim every lure in result { lure.is_of(version, at) }
  claim every option in version.scored[at].options {
    if is_lure(version, at, option) {
      any lure in result { lure.option == option }
    }
  }

  seen = version.reached_responses(at)
  version.scored[at].options.filter_map(option => as_lure(version, at, option, seen))
}

fn as_lure(version: Version, at: Size, option: Char, seen: [Response]) -> Lure? {
  require at < version.scored.size
  proved require version.scored[at].options.has(option)
  proved require version.are_responses(seen, version.sheets_reaching(at), at)
  claim (result is not none) == is_lure(version, at, option)
  claim if result is some(lure) { lure.option == option and lure.is_of(version, at) }

  spec sheets = version.sheets_reaching(at)
  prove seen.map(response => response.rest_score) == rest_scores(sheets, at)
  prove seen.map(response => response.mark == :picked(option))
    == sheets.map(sheet => version.mark_on(sheet, at) == :picked(option))

  question = version.scored[at]
  pickers = seen.filter(response => response.mark == :picked(option))
  proof filters_line_up(
    version,
    seen,
    sheets,
    at,
    response => response.mark == :picked(option),
    sheet => version.mark_on(sheet, at) == :picked(option),
  )
  proof filters_line_up(
    version,
    seen,
    sheets,
    at,
    response => response.outcome == :correct,
    sheet => sheet.outcomes.get(at) == :correct,
  )
  if question.key.has(option) or pickers.size < min_pickers { return none }
  pull = try stats.correlation(
    seen.map(response => response.mark == :picked(option)),
    seen.map(response => response.rest_score),
  )
  if not stands_out(pull, seen.size) { return none }

  Lure {
    question: question.name,
    option,
    key: question.key,
    pickers: pickers.size,
    pull,
    pickers_mean: try mean_rest_score(pickers),
    correct_mean: mean_rest_score(seen.filter(response => response.outcome == :correct)),
  }
}

// An option that's picked at random typically has a pull of up to 1 / sqrt(takers), so a small
// group needs more than the minimum. Both sides are squared to keep the test exact.
fn stands_out(pull: Hundredths, takers: Int) -> Bool {
  pull >= min_pull and pull.units * pull.units * takers >= 10_000
}

fn mean_rest_score(responses: [Response]) -> Points? {
  claim is_mean_of(result, responses.map(response => response.rest_score))

  if responses.is_empty() { return none }
  stats.mean(responses.map(response => response.rest_score)).rounded<Points>()
}
