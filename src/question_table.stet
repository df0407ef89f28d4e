// Lays out a version's table of questions, with their counts, figures and ranks.
import ./exam { Version }
import ./page { Page, or_dash, percent }
import ./ranking { Ranked }

// Whether these are all of a version's questions, in any order, each with its own measures.
pub spec fn are_ranked_from(questions: [Ranked], version: Version) -> Bool {
  questions.size == version.scored.size
    and (every at in 0..version.scored.size {
      any question in questions { question.position == at }
    })
    and every question in questions {
      question.position < version.scored.size
        and question.measures.tally.is_of(version, question.position)
        and question.measures.share_correct?.units == ranking.success_of(version, question.position)
        and question.measures.separation == ranking.separation_of(version, question.position)
    }
}

pub fn add_questions(edit page: Page, version: Version, questions: [Ranked]) {
  proved require are_ranked_from(questions, version)

  page.columns(
    [
      "<Question", "No.", "Correct", "Wrong", "Skipped", "Unreached", "Success", "Hardest",
      "Separation", "Best", "<Verdict",
    ],
    question_rows(version, questions),
  )
}

// Whether a row names the question at a position, and gives its counts, success and separation.
spec fn shows_question(row: [Text], version: Version, at: Int) -> Bool {
  0 <= at < version.scored.size
    and row.size == 11
    and row[0] == version.scored[at].name
    and row[1] == signed_decimal(version.slots[at] + 1)
    and row[2] == signed_decimal(version.takers_with(:correct, at))
    and row[3] == signed_decimal(version.takers_with(:wrong, at))
    and row[4] == signed_decimal(version.takers_with(:skipped, at))
    and row[5] == signed_decimal(version.takers_with(:unreached, at))
    and row[6] == success_cell(version, at)
    and row[8] == or_dash(ranking.separation_of(version, at))
}

spec fn success_cell(version: Version, at: Int) -> [u8] {
  success = ranking.success_of(version, at) else return "-".bytes
  signed_decimal(success) + "%".bytes
}

fn question_rows(version: Version, questions: [Ranked]) -> List<List<Text>> {
  proved require are_ranked_from(questions, version)

  // Whatever the order, each question has one row, and there are no others.
  claim result.size == version.scored.size
  claim every at in 0..version.scored.size {
    any row in result { shows_question(row, version, at) }
  }

  claim every row in result {
    any at in 0..version.scored.size { shows_question(row, version, at) }
  }

  // The rows are in the order given.
  claim every index, question in questions {
    shows_question(result[index], version, question.position)
  }

  questions.map(question => question_row(version, question))
}

fn question_row(version: Version, question: Ranked) -> List<Text> {
  proved require question.measures.tally.is_of(version, question.position)
  proved require question.measures.share_correct?.units
    == ranking.success_of(version, question.position)
  proved require question.measures.separation == ranking.separation_of(version, question.position)
  claim shows_question(result, version, question.position)

  measures = question.measures
  [
    version.scored[question.position].name,
    "{version.slots[question.position] + 1}",
    "{measures.tally.correct}",
    "{measures.tally.wrong}",
    "{measures.tally.skipped}",
    "{measures.tally.unreached}",
    or_dash(measures.share_correct.map(share => percent(share))),
    or_dash(question.difficulty_rank),
    or_dash(measures.separation),
    or_dash(question.usefulness_rank),
    measures.verdict().name,
  ]
}
