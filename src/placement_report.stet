// Lays out the placements.
import ./exam { Version }
import ./levels { Call }
import ./page { Page }
import ./placement { Placement, Placements }
import ./review { Review }

// The placements of one version's takers, or none of them if it has no cut scores to go by.
spec fn takers_placed(placements: Placements?) -> [Placement] {
  if placements is some(placed) { placed.takers } else { [] }
}

pub fn add_placements(edit page: Page, review: Review, lists_everyone: Bool) {
  // A version's tables show its own placements.
  claim before add_level_counts(_, version, placed) {
    any index in 0..review.versions.size {
      review.versions[index] == version and review.placements[index] == placed
    }
  }

  claim before add_takers(_, placed, _) {
    last add_level_counts(_, _, counted) returned _ and counted == placed
  }

  // In the last line's totals, every taker is either placed or said not to be.
  claim before totals(everyone, unplaced) {
    everyone.size + unplaced == review.versions.sum(version => version.sheets.size)
      and everyone == review.placements.flat_map(placements => takers_placed(placements))
  }

  page.heading("Placements")
  if review.criteria.levels_by_version.is_empty() {
    page.paragraph(
      "To count the placements that are too close to call, give cut scores with --levels."
    )
    return
  }

  var everyone = List<Placement>(), unplaced = 0
  for index, version in review.versions {
    invariant everyone.size + unplaced == review.versions[..index].sum(done => done.sheets.size)

    if version.sheets.is_empty() { continue }
    if review.placements[index] is some(placed) {
      add_level_counts(edit page, version, placed)
      add_takers(edit page, placed, lists_everyone)
      everyone.extend(placed.takers)
    } else {
      page.paragraph("Version {version.name} isn't placed: no version on its scale has cut scores.")
      unplaced += version.sheets.size
    }
  }

  page.paragraph(totals(everyone, unplaced))
}

fn add_level_counts(edit page: Page, version: Version, placed: Placements) {
  margin = match placed.margin {
    some(points) => "a margin of {points} points"
    none => "no standard error to judge close calls by"
  }

  page.paragraph("Version {version.name}, by the cut scores of {placed.cuts_from}, with {margin}:")
  var rows = List<List<Text>>()
  for level, name in placed.levels.names {
    takers = placed.takers.filter(taker => taker.level == level)
    too_close = if placed.margin is none { "-" } else { "{close_calls(takers)}" }
    rows.push([name, "{takers.size}", too_close])
  }

  page.columns(["<Level", "Placed", "Too close"], rows)
}

fn add_takers(edit page: Page, placed: Placements, lists_everyone: Bool) {
  rows = taker_rows(placed, lists_everyone)
  if not rows.is_empty() {
    page.columns(["<Taker", "Score", "Scaled", "<Level", "<Call"], rows)
  }
}

// Whether a row gives one taker's own name, scores and level, and says "clear" only if that's so.
spec fn shows_taker(row: [Text], taker: Placement, names: [Text]) -> Bool {
  row.size == 5
    and row[0] == taker.name
    and row[1] == signed_decimal(taker.score)
    and row[2] == "{taker.scaled}"
    and row[3] == names.get(taker.level)
    and (row[4] == "clear") == (taker.call == :clear)
}

fn taker_rows(placed: Placements, lists_everyone: Bool) -> List<List<Text>> {
  spec listed = placed.takers.filter(taker => lists_everyone or taker.call != :clear)
  claim result.size == listed.size
  claim every index, taker in listed { shows_taker(result[index], taker, placed.levels.names) }

  placed.takers
    .filter(taker => lists_everyone or taker.call != :clear)
    .map(taker => taker_row(taker, placed.levels.names))
}

fn taker_row(taker: Placement, names: [Text]) -> List<Text> {
  claim shows_taker(result, taker, names)

  call = call_text(taker.call, names)
  [taker.name, "{taker.score}", "{taker.scaled}", names[taker.level], call]
}

pub fn call_text(call: Call, names: [Text]) -> Text {
  match call {
    :clear => "clear"
    :too_close(lowest, highest) => "too close: {names[lowest..=highest].join(" or ")}"
    :unknown(_) => "unknown"
  }
}

fn totals(placed: [Placement], unplaced: Int) -> Text {
  spec too_close = placed.count(taker => taker.call is :too_close(_, _))
  claim (
    "Too close to call: ".bytes
      + decimal_with_commas(too_close)
      + " of ".bytes
      + decimal_with_commas(placed.size)
      + " ".bytes
  ).is_prefix_of(result)

  var text = "Too close to call: {close_calls(placed).with_commas()} of {placed.size.with_noun("placement")}."
  unknown = placed.count(taker => taker.call is :unknown(_))
  if unknown > 0 { text.add(" Couldn't be judged: {unknown.with_commas()}.") }
  if unplaced > 0 { text.add(" Not placed: {unplaced.with_noun("taker")}.") }
  text
}

fn close_calls(placed: [Placement]) -> Int { placed.count(taker => taker.call is :too_close(_, _)) }
