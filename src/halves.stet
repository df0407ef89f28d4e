// Splits those who reached a question into a stronger and a weaker half.
import ./exam { Response, Version }
import ./stats { Hundredths }

pub data Half { takers: Int, correct: Int }

pub data Halves { stronger: Half, weaker: Half }

// The split goes by the scores on the other questions. By the total, a right answer would help to
// put its own taker in the stronger half, and even a useless question would show a gap.
pub fn split(version: Version, at: Size) -> Halves {
  require at < version.questions.size

  seen = version.reached_responses(at)
  if seen.is_empty() { return Halves { stronger: Half.of([]), weaker: Half.of([]) } }

  twice_median = stats.twice_median(seen.map(response => response.rest_score))
  Halves {
    stronger: Half.of(seen.filter(response => 2 * response.rest_score > twice_median)),
    weaker: Half.of(seen.filter(response => 2 * response.rest_score < twice_median)),
  }
}

fn Half.of(responses: [Response]) -> Half {
  Half {
    takers: responses.size,
    correct: responses.count(response => response.outcome == :correct),
  }
}

// There's none for an empty half.
pub fn Half.share_correct(self) -> Hundredths? {
  Hundredths.from_ratio(@correct, @takers, :half_up)
}

// The shares are rounded first, so that the gap is that between the printed figures.
pub fn Halves.gap(self) -> Hundredths? {
  (try @stronger.share_correct()) - (try @weaker.share_correct())
}
