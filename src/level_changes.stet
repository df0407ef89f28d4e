// Lists the takers whose level is changed by rescoring.
import unicode
import ./exam { Version }
import ./linking { Policy }
import ./page { Page }
import ./placement { Criteria, Placements }
import ./placement_report { call_text }
import ./scales

// `before` and `after` are the same versions, in the same order.
pub fn add_level_changes(
  edit page: Page,
  before: [Version],
  after: [Version],
  policy: Policy,
  criteria: Criteria,
) {
  if criteria.levels_by_version.is_empty() {
    page.paragraph("To see whose level changes, give cut scores with --levels.")
    return
  }

  rows = change_rows(before, after, policy, criteria)
  takers = after.sum(version => version.sheets.size)
  total = "Changed level: {rows.size.with_commas()} of {takers.with_noun("taker")}."
  if not rows.is_empty() {
    page.columns(
      ["<Taker", "<Version", "Old score", "Score", "<Old level", "<Level", "<Call"],
      rows,
    )
  }

  page.paragraph(total)
}

// Every version is looked at, since one that asks no rescored question can still lose its link.
fn change_rows(
  before: [Version],
  after: [Version],
  policy: Policy,
  criteria: Criteria,
) -> List<List<Text>> {
  old_conversions = scales.assign(before, policy)
  conversions = scales.assign(after, policy)
  var rows = List<List<Text>>()
  for index, version in after {
    was = placement.place(before, index, old_conversions[index], criteria)
    now = placement.place(after, index, conversions[index], criteria)
    rows.append(version_rows(before[index], version, was, now))
  }

  rows
}

fn version_rows(
  before: Version,
  after: Version,
  was: Placements?,
  now: Placements?,
) -> List<List<Text>> {
  List
    .filled_by(after.sheets.size, taker => taker)
    .filter(taker => has_changed(level_name(was, taker), level_name(now, taker)))
    .map(taker => change_row(before, after, was, now, taker))
}

fn has_changed(was: Str?, now: Str?) -> Bool {
  was.map(name => unicode.name_key(name)) != now.map(name => unicode.name_key(name))
}

fn level_name(placements: Placements?, taker: Int) -> Str? {
  placed = try placements
  placed.levels.names[placed.takers[taker].level]
}

fn change_row(
  before: Version,
  after: Version,
  was: Placements?,
  now: Placements?,
  taker: Int,
) -> List<Text> {
  [
    after.sheets[taker].taker,
    after.name,
    "{before.sheets[taker].score}",
    "{after.sheets[taker].score}",
    level_name(was, taker) else "not placed",
    level_name(now, taker) else "not placed",
    if now is some(placed) {
      call_text(placed.takers[taker].call, placed.levels.names)
    } else {
      "-"
    },
  ]
}
