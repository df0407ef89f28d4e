// Lays out one version's section: its summary, its questions, their halves and its lures.
import ./exam { Mark, Version, key_text }
import ./halves_table { add_halves }
import ./lures
import ./page { Page, or_dash }
import ./question_table { add_questions }
import ./ranking { Order }
import ./reliability { Reliability }
import ./stats { Points }

const takers_for_steady_figures = 30

pub fn add_version(edit page: Page, version: Version, order: Order, shows_halves: Bool) {
  // The halves are shown only if they're asked for, and for the questions just listed.
  claim before add_halves(_, split, ordered) {
    shows_halves
      and identical(split, version)
      and last add_questions(_, _, listed) returned _
      and identical(listed, ordered)
  }

  takers = version.sheets.size
  length = version.scored.size.with_noun("question")
  page.heading("Version {version.name}: {length}, {takers.with_noun("taker")}")
  if takers == 0 { return }

  add_summary(edit page, version)
  questions = ranking.in_order(ranking.rank_questions(version), order)
  add_questions(edit page, version, questions)
  if shows_halves { add_halves(edit page, version, questions) }
  add_lures(edit page, version)
}

fn add_summary(edit page: Page, version: Version) {
  scores = version.scores()
  if scores.size < takers_for_steady_figures {
    page.paragraph("With fewer than {takers_for_steady_figures} takers, these figures are rough.")
  }

  names = takers_with_empty_sheets(version)
  if not names.is_empty() {
    page.paragraph(
      "Empty sheets, counted as scores of 0: {names.join(", ")}. "
        + "Remove any that are from absentees."
    )
  }

  measured = Reliability.of(version)
  page.columns(
    ["Mean score", "Deviation", "Reached the end", "Reliability (KR-20)", "Standard error"],
    [
      [
        "{stats.mean(scores).rounded<Points>()}",
        "{stats.variance(scores).rounded_root<Points>()}",
        "{version.sheets.count(sheet => sheet.marks.last() != Mark.blank)}",
        or_dash(measured?.kr20),
        or_dash(measured.map(known => known.error_variance.rounded_root<Points>())),
      ],
    ],
  )
}

fn takers_with_empty_sheets(version: Version) -> List<Text> {
  version.sheets.filter(sheet => sheet.marks.all(mark => mark == :blank)).map(sheet => sheet.taker)
}

fn add_lures(edit page: Page, version: Version) {
  found = lures.find(version)
  if found.is_empty() {
    page.paragraph("No wrong option was found to attract strong learners.")
    return
  }

  page.paragraph("Wrong options that attract strong learners:")
  page.columns(
    ["<Question", "<Option", "Picked by", "Pull", "Their score", "<Key", "Key's score"],
    found.map(lure => [
      lure.question,
      "{lure.option}",
      "{lure.pickers}",
      "{lure.pull}",
      "{lure.pickers_mean}",
      key_text(lure.key),
      or_dash(lure.correct_mean),
    ]),
  )
}
