// Lays out how the stronger and the weaker half did on each of a version's questions.
import ./exam { Sheet, Version }
import ./halves { Half, correct_among, stronger_sheets, weaker_sheets }
import ./page { Page, or_dash, percent }
import ./ranking { Ranked }
import ./stats

pub fn add_halves(edit page: Page, version: Version, questions: [Ranked]) {
  page.paragraph("Right answers in the stronger and the weaker half:")
  page.columns(
    ["<Question", "Stronger half", "Weaker half", "Gap"],
    halves_rows(version, questions),
  )
}

// Whether a row names the question at a position, and gives its own halves and their gap.
spec fn shows_halves(row: [Text], version: Version, at: Int) -> Bool {
  (stronger, weaker) = (stronger_sheets(version, at), weaker_sheets(version, at))
  0 <= at < version.scored.size
    and row.size == 4
    and row[0] == version.scored[at].name
    and row[1] == half_cell_of(correct_among(stronger, at), stronger.size)
    and row[2] == half_cell_of(correct_among(weaker, at), weaker.size)
    and row[3] == gap_cell_of(stronger, weaker, at)
}

spec fn success_among(sheets: [Sheet], at: Int) -> Int {
  stats.percentage(correct_among(sheets, at), sheets.size)
}

spec fn half_cell_of(correct: Int, takers: Int) -> [u8] {
  if takers == 0 { return "-".bytes }
  signed_decimal(stats.percentage(correct, takers)) + "% of ".bytes + signed_decimal(takers)
}

spec fn gap_cell_of(stronger: [Sheet], weaker: [Sheet], at: Int) -> [u8] {
  if stronger.size == 0 or weaker.size == 0 { return "-".bytes }
  signed_decimal(success_among(stronger, at) - success_among(weaker, at))
}

fn halves_rows(version: Version, questions: [Ranked]) -> List<List<Text>> {
  claim result.size == questions.size
  claim every index, question in questions {
    shows_halves(result[index], version, question.position)
  }

  questions.map(question => halves_row(version, question.position))
}

fn halves_row(version: Version, at: Size) -> List<Text> {
  require at < version.scored.size
  claim shows_halves(result, version, at)

  both = halves.split(version, at)
  [
    version.scored[at].name,
    half_cell(both.stronger),
    half_cell(both.weaker),
    or_dash(both.gap()?.units),
  ]
}

fn half_cell(half: Half) -> Text {
  claim result == half_cell_of(half.correct, half.takers)

  share = half.share_correct() else return "-"
  "{percent(share)} of {half.takers}"
}
