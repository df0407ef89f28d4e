// Measures and ranks a version's questions by difficulty and by usefulness.
import ./exam { Outcome, Version, rest_scores }
import ./fraction { Fraction }
import ./stats { Hundredths }
import ./tally { Tally }

pub data Measures {
  tally: Tally,
  // Out of all takers, since people stop when the questions get too hard for them.
  share_correct: Hundredths?,
  // The correlation between getting this question right and the score on the other questions.
  separation: Hundredths?,
}

// The correlation, among those who reached a question, between getting it right and the score
// that leaves it out.
pub spec fn separation_of(version: Version, at: Int) -> Hundredths? {
  sheets = version.sheets_reaching(at)
  stats.correlation_of(
    sheets.map(sheet => sheet.outcomes.get(at) == :correct),
    rest_scores(sheets, at),
  )
}

// The percentage of all takers who got a question right. There's none if nobody reached it.
pub spec fn success_of(version: Version, at: Int) -> Int? {
  if version.takers_with(:unreached, at) == version.sheets.size { return none }
  stats.percentage(version.takers_with(:correct, at), version.sheets.size)
}

fn measure(version: Version, at: Size) -> Measures {
  require at < version.scored.size
  claim result.tally.is_of(version, at)
  claim result.share_correct?.units == success_of(version, at)
  claim result.separation == separation_of(version, at)

  responses = version.responses(at)
  prove every outcome: Outcome {
    responses.count(response => response.outcome == outcome) == version.takers_with(outcome, at)
  } by {
    prove every taker, sheet in version.sheets {
      responses[taker].outcome == sheet.outcomes.get(at)
    }
  }

  tally = Tally.of(responses)
  seen = version.reached_responses(at)
  spec sheets = version.sheets_reaching(at)
  prove seen.map(response => response.rest_score) == rest_scores(sheets, at)
  prove seen.map(response => response.outcome == :correct)
    == sheets.map(sheet => sheet.outcomes.get(at) == :correct)
  Measures {
    tally,
    share_correct: if seen.is_empty() {
      none
    } else {
      stats.rounded_share(Fraction(tally.correct, version.sheets.size))
    },
    separation: stats.correlation(
      seen.map(response => response.outcome == :correct),
      seen.map(response => response.rest_score),
    ),
  }
}

pub type Verdict = good | fair | weak | backwards | unknown

// These are Ebel's customary bands.
pub fn Measures.verdict(self) -> Verdict {
  separation = @separation else return :unknown
  if separation >= 0.30 { return :good }
  if separation >= 0.20 { return :fair }
  if separation >= 0 { :weak } else { :backwards }
}

// Rank 1 is the hardest or the most useful. A question with no figure has no rank.
pub data Ranked { position: Size, measures: Measures, difficulty_rank: Int?, usefulness_rank: Int? }

// The lowest figure ranks first, and equal figures share a rank.
fn rank_among(figure: Hundredths, figures: [Hundredths]) -> Int {
  1 + figures.count(other => other < figure)
}

// Returns the scored questions, in their order on the paper.
pub fn rank_questions(version: Version) -> List<Ranked> {
  claim result.size == version.scored.size
  claim every at, question in result {
    question.position == at and question.measures.tally.is_of(version, at)
  }

  claim every at, question in result {
    question.measures.share_correct?.units == success_of(version, at)
  }

  claim every at, question in result { question.measures.separation == separation_of(version, at) }
  claim every question in result {
    tally = question.measures.tally
    tally.correct + tally.wrong + tally.skipped + tally.unreached == version.sheets.size
  }

  // A question has a difficulty rank if anyone reached it. One that fewer people got right never
  // ranks as easier.
  claim every at, question in result {
    (question.difficulty_rank is none)
      == (version.takers_with(:unreached, at) == version.sheets.size)
  }

  claim every at, question in result {
    every other_at, other in result {
      if question.difficulty_rank is some(rank)
          and other.difficulty_rank is some(other_rank)
          and version.takers_with(:correct, at) <= version.takers_with(:correct, other_at) {
        rank <= other_rank
      }
    }
  }

  all = List.filled_by(version.scored.size, at => measure(version, at))
  shares = all.filter_map(measures => measures.share_correct)
  negated_separations = all.filter_map(measures => measures.separation).map(figure => -figure)
  List.filled_by(all.size, at => Ranked {
    position: at,
    measures: all[at],
    difficulty_rank: all[at].share_correct.map(share => rank_among(share, shares)),
    usefulness_rank: all[at].separation.map(figure => rank_among(-figure, negated_separations)),
  })
}

pub type Order = usefulness | difficulty | position

pub fn in_order(questions: [Ranked], order: Order) -> List<Ranked> {
  claim is_permutation(result, questions)

  questions.sorted_by(question => {
    rank: Int? = match order {
      :usefulness => question.usefulness_rank
      :difficulty => question.difficulty_rank
      :position => question.position
    }

    rank else Int.max_value()
  })
}
