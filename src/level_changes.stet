// Lists the takers whose level is changed by rescoring.
import unicode
import ./exam { Version, is_same_name }
import ./page { Page }
import ./placement { Placements }
import ./placement_report { call_text }
import ./review { Review }

pub fn add_level_changes(edit page: Page, review: Review) {
  // The table has all of the changes from the review that there would be without rulings, and
  // nothing else.
  spec changes = change_rows(review.without_rulings(), review)
  claim before Page.columns(_, _, shown) { shown == changes }
  claim review.criteria.levels_by_version.is_empty() or changes.is_empty() or Page.columns called

  if review.criteria.levels_by_version.is_empty() {
    page.paragraph("To see whose level changes, give cut scores with --levels.")
    return
  }

  rows = change_rows(review.without_rulings(), review)
  takers = review.versions.sum(version => version.sheets.size)
  total = "Changed level: {rows.size.with_commas()} of {takers.with_noun("taker")}."
  if not rows.is_empty() {
    page.columns(
      ["<Taker", "<Version", "Old score", "Score", "<Old level", "<Level", "<Call"],
      rows,
    )
  }

  page.paragraph(total)
}

// Every version is looked at, since one that asks no rescored question can still lose its link.
fn change_rows(before: Review, after: Review) -> List<List<Text>> {
  require before.versions.size == after.versions.size
  claim result == range_list(0, after.versions.size).flat_map(
    index => version_rows(
      before.versions[index],
      after.versions[index],
      before.placements[index],
      after.placements[index],
    )
  )

  var rows = List<List<Text>>()
  for index, version in after.versions {
    rows.append(
      version_rows(
        before.versions[index],
        version,
        before.placements[index],
        after.placements[index],
      )
    )
  }

  rows
}

spec fn level_of(placements: Placements?, taker: Int) -> Str? {
  placed = try placements
  placed.levels.names.get((try placed.takers.get(taker)).level)
}

// Whether someone has gained or lost a level, or has one with another name.
spec fn differs(was: Str?, now: Str?) -> Bool {
  if was is some(old_name) and now is some(name) {
    not is_same_name(old_name, name)
  } else {
    was is not none or now is not none
  }
}

spec fn changed_among(takers: Int, was: Placements?, now: Placements?) -> [Int] {
  range_list(0, takers).filter(taker => differs(level_of(was, taker), level_of(now, taker)))
}

// Whether a row gives one taker's own name, version, and old and new scores and levels.
spec fn shows_change(
  row: [Text],
  before: Version,
  after: Version,
  was: Placements?,
  now: Placements?,
  taker: Int,
) -> Bool {
  before.sheets.get(taker) is some(old_sheet)
    and after.sheets.get(taker) is some(sheet)
    and row.size == 7
    and row[0] == sheet.taker
    and row[1] == after.name
    and row[2] == signed_decimal(old_sheet.score)
    and row[3] == signed_decimal(sheet.score)
    and row[4] == (level_of(was, taker) else "not placed")
    and row[5] == (level_of(now, taker) else "not placed")
}

fn version_rows(
  before: Version,
  after: Version,
  was: Placements?,
  now: Placements?,
) -> List<List<Text>> {
  spec changed = changed_among(after.sheets.size, was, now)
  claim result.size == changed.size
  claim every at, taker in changed { shows_change(result[at], before, after, was, now, taker) }

  changed_takers(after.sheets.size, was, now)
    .map(taker => change_row(before, after, was, now, taker))
}

fn changed_takers(takers: Size, was: Placements?, now: Placements?) -> List<Int> {
  claim result == changed_among(takers, was, now)

  var changed = List<Int>()
  for taker in 0..takers {
    invariant changed == changed_among(taker, was, now)

    if level_key(was, taker) != level_key(now, taker) { changed.push(taker) }
  }

  changed
}

fn level_key(placements: Placements?, taker: Int) -> Text? {
  unicode.name_key(try level_name(placements, taker))
}

fn level_name(placements: Placements?, taker: Int) -> Str? {
  claim result == level_of(placements, taker)

  placed = try placements
  placed.levels.names[placed.takers[taker].level]
}

fn change_row(
  before: Version,
  after: Version,
  was: Placements?,
  now: Placements?,
  taker: Int,
) -> List<Text> {
  claim shows_change(result, before, after, was, now, taker)

  [
    after.sheets[taker].taker,
    after.name,
    "{before.sheets[taker].score}",
    "{after.sheets[taker].score}",
    level_name(was, taker) else "not placed",
    level_name(now, taker) else "not placed",
    if now is some(placed) {
      call_text(placed.takers[taker].call, placed.levels.names)
    } else {
      "-"
    },
  ]
}
