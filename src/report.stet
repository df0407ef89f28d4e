// Lays out the review as text.
import ./comparison_report { add_comparisons }
import ./exam { Mark, Rulings, Sheet, Version, key_text }
import ./halves { Half, correct_among, stronger_sheets, weaker_sheets }
import ./level_changes { add_level_changes }
import ./linking { Policy }
import ./lures
import ./page { Page, or_dash, percent }
import ./placement { Criteria }
import ./placement_report { add_placements }
import ./ranking { Order, Ranked }
import ./reliability { Reliability }
import ./rescoring_report { add_rescoring }
import ./scales { Conversion, Points }
import ./stats

const takers_for_steady_figures = 30

pub data Settings {
  order: Order,
  policy: Policy,
  criteria: Criteria,
  lists_everyone: Bool,
  shows_halves: Bool = false,
  rulings: Rulings = Map(),
}

pub fn write(versions: [Version], settings: Settings) -> Text {
  // The review is of these versions, each rescored if there are any rulings.
  claim before add_review(_, reviewed, used) {
    identical(used, settings)
      and reviewed.size == versions.size
      and every index, version in versions {
        reviewed[index]
          == if settings.rulings.is_empty() { version } else { version.rescored(settings.rulings) }
      }
  }

  // Changes of level go from the review that there would be without rulings to the one that's
  // shown.
  claim before add_level_changes(_, before, after, policy, criteria) {
    identical(before, versions)
      and identical(policy, settings.policy)
      and identical(criteria, settings.criteria)
      and last add_review(_, reviewed, _) returned _
      and identical(reviewed, after)
  }

  var page = Page.new()
  if settings.rulings.is_empty() {
    add_review(edit page, versions, settings)
  } else {
    rescored = versions.map(version => version.rescored(settings.rulings))
    add_review(edit page, rescored, settings)
    add_rescoring(edit page, versions, rescored, settings.rulings)
    add_level_changes(edit page, versions, rescored, settings.policy, settings.criteria)
  }

  add_guide(edit page)
  page.text()
}

fn add_review(edit page: Page, versions: [Version], settings: Settings) {
  // A version is placed by the conversion that was worked out for it, and by the user's criteria.
  claim before placement.place(among, index, to_base, criteria) {
    identical(among, versions)
      and identical(criteria, settings.criteria)
      and identical(settings.criteria.assign_scales(versions, settings.policy).get(index), to_base)
  }

  // The conversion tables show those same scales.
  claim before add_scale(_, _, among, conversions) {
    identical(among, versions)
      and identical(conversions, settings.criteria.assign_scales(versions, settings.policy))
  }

  for version in versions { add_version(edit page, version, settings) }
  add_comparisons(edit page, versions, settings.policy)
  conversions = settings.criteria.assign_scales(versions, settings.policy)
  for base in 0..versions.size { add_scale(edit page, base, versions, conversions) }
  add_placements(edit page, versions, conversions, settings.criteria, settings.lists_everyone)
}

fn add_version(edit page: Page, version: Version, settings: Settings) {
  // The halves are shown only if they're asked for, and for the questions just listed.
  claim before add_halves(_, split, ordered) {
    settings.shows_halves
      and identical(split, version)
      and last add_questions(_, _, listed) returned _
      and identical(listed, ordered)
  }

  takers = version.sheets.size
  length = version.questions.size.with_noun("question")
  page.heading("Version {version.name}: {length}, {takers.with_noun("taker")}")
  if takers == 0 { return }

  add_summary(edit page, version)
  questions = ranking.in_order(ranking.rank_questions(version), settings.order)
  add_questions(edit page, version, questions)
  if settings.shows_halves { add_halves(edit page, version, questions) }
  add_lures(edit page, version)
}

fn add_summary(edit page: Page, version: Version) {
  scores = version.scores()
  if scores.size < takers_for_steady_figures {
    page.paragraph("With fewer than {takers_for_steady_figures} takers, these figures are rough.")
  }

  names = takers_with_empty_sheets(version)
  if not names.is_empty() {
    page.paragraph(
      "Empty sheets, counted as scores of 0: {names.join(", ")}. "
        + "Remove any that are from absentees."
    )
  }

  measured = Reliability.of(version)
  page.columns(
    ["Mean score", "Deviation", "Reached the end", "Reliability (KR-20)", "Standard error"],
    [
      [
        "{stats.mean(scores).rounded<Points>()}",
        "{stats.variance(scores).rounded_root<Points>()}",
        "{version.sheets.count(sheet => sheet.marks.last() != Mark.blank)}",
        or_dash(measured?.kr20),
        or_dash(measured.map(known => known.error_variance.rounded_root<Points>())),
      ],
    ],
  )
}

fn takers_with_empty_sheets(version: Version) -> List<Text> {
  version.sheets.filter(sheet => sheet.marks.all(mark => mark == :blank)).map(sheet => sheet.taker)
}

// Whether these are all of a version's questions, in any order, each with its own measures.
spec fn are_ranked_from(questions: [Ranked], version: Version) -> Bool {
  questions.size == version.questions.size
    and (every at in 0..version.questions.size {
      any question in questions { question.position == at }
    })
    and every question in questions {
      question.position < version.questions.size
        and question.measures.tally.is_of(version, question.position)
        and question.measures.share_correct?.units == ranking.success_of(version, question.position)
        and question.measures.separation == ranking.separation_of(version, question.position)
    }
}

fn add_questions(edit page: Page, version: Version, questions: [Ranked]) {
  proved require are_ranked_from(questions, version)

  page.columns(
    [
      "<Question", "No.", "Correct", "Wrong", "Skipped", "Unreached", "Success", "Hardest",
      "Separation", "Best", "<Verdict",
    ],
    question_rows(version, questions),
  )
}

// Whether a row names the question at a position, and gives its counts, success and separation.
spec fn shows_question(row: [Text], version: Version, at: Int) -> Bool {
  0 <= at < version.questions.size
    and row.size == 11
    and row[0] == version.questions[at].name
    and row[1] == signed_decimal(version.asked_at[at] + 1)
    and row[2] == signed_decimal(version.takers_with(:correct, at))
    and row[3] == signed_decimal(version.takers_with(:wrong, at))
    and row[4] == signed_decimal(version.takers_with(:skipped, at))
    and row[5] == signed_decimal(version.takers_with(:unreached, at))
    and row[6] == success_cell(version, at)
    and row[8] == or_dash(ranking.separation_of(version, at))
}

spec fn success_cell(version: Version, at: Int) -> [u8] {
  success = ranking.success_of(version, at) else return "-".bytes
  signed_decimal(success) + "%".bytes
}

fn question_rows(version: Version, questions: [Ranked]) -> List<List<Text>> {
  proved require are_ranked_from(questions, version)

  // Whatever the order, each question has one row, and there are no others.
  claim result.size == version.questions.size
  claim every at in 0..version.questions.size {
    any row in result { shows_question(row, version, at) }
  }

  claim every row in result {
    any at in 0..version.questions.size { shows_question(row, version, at) }
  }

  // The rows are in the order given.
  claim every index, question in questions {
    shows_question(result[index], version, question.position)
  }

  questions.map(question => question_row(version, question))
}

fn question_row(version: Version, question: Ranked) -> List<Text> {
  proved require question.measures.tally.is_of(version, question.position)
  proved require question.measures.share_correct?.units
    == ranking.success_of(version, question.position)
  proved require question.measures.separation == ranking.separation_of(version, question.position)
  claim shows_question(result, version, question.position)

  measures = question.measures
  [
    version.questions[question.position].name,
    "{version.asked_at[question.position] + 1}",
    "{measures.tally.correct}",
    "{measures.tally.wrong}",
    "{measures.tally.skipped}",
    "{measures.tally.unreached}",
    or_dash(measures.share_correct.map(share => percent(share))),
    or_dash(question.difficulty_rank),
    or_dash(measures.separation),
    or_dash(question.usefulness_rank),
    measures.verdict().name,
  ]
}

fn add_halves(edit page: Page, version: Version, questions: [Ranked]) {
  page.paragraph("Right answers in the stronger and the weaker half:")
  page.columns(
    ["<Question", "Stronger half", "Weaker half", "Gap"],
    halves_rows(version, questions),
  )
}

// Whether a row names the question at a position, and gives its own halves and their gap.
spec fn shows_halves(row: [Text], version: Version, at: Int) -> Bool {
  (stronger, weaker) = (stronger_sheets(version, at), weaker_sheets(version, at))
  0 <= at < version.questions.size
    and row.size == 4
    and row[0] == version.questions[at].name
    and row[1] == half_cell_of(correct_among(stronger, at), stronger.size)
    and row[2] == half_cell_of(correct_among(weaker, at), weaker.size)
    and row[3] == gap_cell_of(stronger, weaker, at)
}

spec fn success_among(sheets: [Sheet], at: Int) -> Int {
  stats.percentage(correct_among(sheets, at), sheets.size)
}

spec fn half_cell_of(correct: Int, takers: Int) -> [u8] {
  if takers == 0 { return "-".bytes }
  signed_decimal(stats.percentage(correct, takers)) + "% of ".bytes + signed_decimal(takers)
}

spec fn gap_cell_of(stronger: [Sheet], weaker: [Sheet], at: Int) -> [u8] {
  if stronger.size == 0 or weaker.size == 0 { return "-".bytes }
  signed_decimal(success_among(stronger, at) - success_among(weaker, at))
}

fn halves_rows(version: Version, questions: [Ranked]) -> List<List<Text>> {
  claim result.size == questions.size
  claim every index, question in questions {
    shows_halves(result[index], version, question.position)
  }

  questions.map(question => halves_row(version, question.position))
}

fn halves_row(version: Version, at: Size) -> List<Text> {
  require at < version.questions.size
  claim shows_halves(result, version, at)

  both = halves.split(version, at)
  [
    version.questions[at].name,
    half_cell(both.stronger),
    half_cell(both.weaker),
    or_dash(both.gap()?.units),
  ]
}

fn half_cell(half: Half) -> Text {
  claim result == half_cell_of(half.correct, half.takers)

  share = half.share_correct() else return "-"
  "{percent(share)} of {half.takers}"
}

fn add_lures(edit page: Page, version: Version) {
  found = lures.find(version)
  if found.is_empty() {
    page.paragraph("No wrong option was found to attract strong learners.")
    return
  }

  page.paragraph("Wrong options that attract strong learners:")
  page.columns(
    ["<Question", "<Option", "Picked by", "Pull", "Their score", "<Key", "Key's score"],
    found.map(lure => [
      lure.question,
      "{lure.option}",
      "{lure.pickers}",
      "{lure.pull}",
      "{lure.pickers_mean}",
      key_text(lure.key),
      or_dash(lure.correct_mean),
    ]),
  )
}

// Adds a conversion table, if any other version is on the scale of `base`, or it has dropped
// questions itself. A base comes before the others on its scale.
fn add_scale(edit page: Page, base: Size, versions: [Version], conversions: [Conversion]) {
  // No score gets into this table from another scale.
  claim before Conversion.scaled(conversion, _, _, _) { conversion.base == base }

  members = List
    .filled_by(versions.size, index => index)
    .filter(
      index => conversions[index].base == base and (index != base or versions[base].has_dropped())
    )
  longest = members.map(index => versions[index].questions.size).max() else return

  var rows = List<List<Text>>()
  for score in 0..=longest {
    var row: List<Text> = ["{score}"]
    for index in members {
      from = versions[index]
      is_possible = score <= from.questions.size
      row.push(if is_possible { "{conversions[index].scaled(score, from, versions)}" } else { "" })
    }

    rows.push(row)
  }

  var titles: List<Text> = ["Score"]
  for index in members { titles.push("From {versions[index].name}") }
  page.heading("What scores are worth on the scale of version {versions[base].name}")
  page.columns(titles, rows)
}

fn add_guide(edit page: Page) {
  page.heading("How to read this")
  page.paragraph("""
    Reliability should be 0.80 or more for placing people, and looks better than it is if many
    didn't reach the end. The standard error is how many points a score is typically off by. A dash
    stands for a figure that the sheets can't give, as when everyone has the same result.
    """)
  page.paragraph("""
    Success is the share of all takers who got the question right, so a late question looks harder
    than it is if people ran out of time. Separation, from -1 to 1, is the correlation between
    getting it right and the score on the other questions, among those who reached it. Hardest and
    Best rank the version's questions by those two figures. A question is backwards if weaker
    learners do better on it, so check its key.
    """)
  page.paragraph("""
    Pull is the same correlation for picking a wrong option. Beside it are the mean scores, on the
    other questions, of those who picked that option and of those who picked the key.
    """)
  page.paragraph("""
    A scaled score is placed as the nearest whole one. It can lie beyond the ends of its scale,
    since a harder or easier version measures further. A placement is too close to call if it's
    within the margin of a border between levels, which is half a point below each cut score. The
    margin doesn't cover errors in the conversion itself. Those can be large if a group was small, or
    if nearly all of it got the shared questions right, or wrong.
    """)
}
