// Splits those who reached a question into a stronger and a weaker half.
import ./exam { Response, Sheet, Version, correct_elsewhere, filters_line_up, rest_scores }
import ./fraction { Fraction }
import ./stats { Hundredths }

pub data Half { takers: Size, correct: Size }

pub data Halves { stronger: Half, weaker: Half }

// The sheets of those who reached a question, and are above their median on the other questions.
pub spec fn stronger_sheets(version: Version, at: Int) -> [Sheet] {
  sheets = version.sheets_reaching(at)
  sheets.filter(
    sheet => stats.is_above_median(correct_elsewhere(sheet.outcomes, at), rest_scores(sheets, at))
  )
}

pub spec fn weaker_sheets(version: Version, at: Int) -> [Sheet] {
  sheets = version.sheets_reaching(at)
  sheets.filter(
    sheet => stats.is_below_median(correct_elsewhere(sheet.outcomes, at), rest_scores(sheets, at))
  )
}

pub spec fn correct_among(sheets: [Sheet], at: Int) -> Int {
  sheets.count(sheet => sheet.outcomes.get(at) == :correct)
}

pub spec fn Half.is_of(self, sheets: [Sheet], at: Int) -> Bool {
  @takers == sheets.size and @correct == correct_among(sheets, at)
}

pub proof fn halves_are_apart(version: Version, at: Int) {
  // Nobody is in both halves.
  claim every sheet in stronger_sheets(version, at) { not weaker_sheets(version, at).has(sheet) }

  // Nobody who didn't reach the question is in either.
  claim every sheet in stronger_sheets(version, at) + weaker_sheets(version, at) {
    sheet.outcomes.get(at) != :unreached
  }

  // Everyone who's called stronger did better on the other questions than all who are called
  // weaker.
  claim every stronger in stronger_sheets(version, at) {
    every weaker in weaker_sheets(version, at) {
      correct_elsewhere(stronger.outcomes, at) > correct_elsewhere(weaker.outcomes, at)
    }
  } by {
    stats.median_divides(
      correct_elsewhere(stronger.outcomes, at),
      correct_elsewhere(weaker.outcomes, at),
      rest_scores(version.sheets_reaching(at), at),
    )
  }
}

// The split goes by the scores on the other questions. By the total, a right answer would help to
// put its own taker in the stronger half, and even a useless question would show a gap.
pub fn split(version: Version, at: Size) -> Halves {
  require at < version.scored.size
  claim result.stronger.is_of(stronger_sheets(version, at), at)
  claim result.weaker.is_of(weaker_sheets(version, at), at)

  seen = version.reached_responses(at)
  if seen.is_empty() { return Halves { stronger: Half.of([]), weaker: Half.of([]) } }

  twice_median = stats.twice_median(seen.map(response => response.rest_score))
  spec sheets = version.sheets_reaching(at)
  prove seen.map(response => response.rest_score) == rest_scores(sheets, at)
  proof filters_line_up(
    version,
    seen,
    sheets,
    at,
    response => 2 * response.rest_score > twice_median,
    sheet => stats.is_above_median(correct_elsewhere(sheet.outcomes, at), rest_scores(sheets, at)),
  )
  proof filters_line_up(
    version,
    seen,
    sheets,
    at,
    response => 2 * response.rest_score < twice_median,
    sheet => stats.is_below_median(correct_elsewhere(sheet.outcomes, at), rest_scores(sheets, at)),
  )
  Halves {
    stronger: Half.of(seen.filter(response => 2 * response.rest_score > twice_median)),
    weaker: Half.of(seen.filter(response => 2 * response.rest_score < twice_median)),
  }
}

fn Half.of(responses: [Response]) -> Half {
  Half {
    takers: responses.size,
    correct: responses.count(response => response.outcome == :correct),
  }
}

// There's none for an empty half.
pub fn Half.share_correct(self) -> Hundredths? {
  claim (result is none) == (@takers == 0)
  claim if result is some(share) { share.units == stats.percentage(@correct, @takers) }

  if @takers == 0 { return none }
  stats.rounded_share(Fraction(@correct, @takers))
}

// The shares are rounded first, so that the gap is that between the printed figures.
pub fn Halves.gap(self) -> Hundredths? {
  (try @stronger.share_correct()) - (try @weaker.share_correct())
}
