// Lays out the placements.
import ./exam { Version }
import ./page { Page }
import ./placement { Criteria, Placement, Placements }
import ./scales { Conversion }

pub fn add_placements(
  edit page: Page,
  versions: [Version],
  conversions: [Conversion],
  criteria: Criteria,
  lists_everyone: Bool,
) {
  page.heading("Placements")
  if criteria.levels_by_version.is_empty() {
    page.paragraph(
      "To count the placements that are too close to call, give cut scores with --levels."
    )
    return
  }

  var everyone = List<Placement>(), unplaced = 0
  for index, version in versions {
    if version.sheets.is_empty() { continue }
    if placement.place(versions, index, conversions[index], criteria) is some(placed) {
      add_level_counts(edit page, version, placed)
      add_takers(edit page, placed, lists_everyone)
      everyone.extend(placed.takers)
    } else {
      page.paragraph("Version {version.name} isn't placed: no version on its scale has cut scores.")
      unplaced += version.sheets.size
    }
  }

  page.paragraph(totals(everyone, unplaced))
}

fn add_level_counts(edit page: Page, version: Version, placed: Placements) {
  margin = match placed.margin {
    some(points) => "a margin of {points} points"
    none => "no standard error to judge close calls by"
  }

  page.paragraph("Version {version.name}, by the cut scores of {placed.cuts_from}, with {margin}:")
  var rows = List<List<Text>>()
  for level, name in placed.levels.names {
    takers = placed.takers.filter(taker => taker.level == level)
    too_close = if placed.margin is none { "-" } else { "{close_calls(takers)}" }
    rows.push([name, "{takers.size}", too_close])
  }

  page.columns(["<Level", "Placed", "Too close"], rows)
}

fn add_takers(edit page: Page, placed: Placements, lists_everyone: Bool) {
  names = placed.levels.names
  var rows = List<List<Text>>()
  for taker in placed.takers {
    if taker.call == :clear and not lists_everyone { continue }
    call = match taker.call {
      :clear => "clear"
      :too_close(lowest, highest) => "too close: {names[lowest..=highest].join(" or ")}"
      :unknown => "unknown"
    }

    rows.push([taker.name, "{taker.score}", "{taker.scaled}", names[taker.level], call])
  }

  if not rows.is_empty() {
    page.columns(["<Taker", "Score", "Scaled", "<Level", "<Call"], rows)
  }
}

fn totals(placed: [Placement], unplaced: Int) -> Text {
  var text = "Too close to call: {close_calls(placed).with_commas()} of {placed.size.with_noun("placement")}."
  unknown = placed.count(taker => taker.call == :unknown)
  if unknown > 0 { text.add(" Couldn't be judged: {unknown.with_commas()}.") }
  if unplaced > 0 { text.add(" Not placed: {unplaced.with_noun("taker")}.") }
  text
}

fn close_calls(placed: [Placement]) -> Int { placed.count(taker => taker.call is :too_close(_, _)) }
