// Lists the takers whose level is changed by rescoring.
import unicode
import ./exam { Version, is_same_name }
import ./page { Page }
import ./placement { Placements }
import ./placement_report { call_text }
import ./review { Review }

pub fn add_level_changes(edit page: Page, review: Review) {
  // The table has all of the changes from the review that there would be without rulings, and
  // nothing else.
  spec changes = change_rows(review.without_rulings(), review)
  claim before Page.columns(_, _, shown) { shown == changes }
  claim review.criteria.levels_by_version.is_empty() or changes.is_empty() or Page.columns called

  if review.criteria.levels_by_version.is_empty() {
    page.paragraph("To see whose level changes, give cut scores with --levels.")
    return
  }

  rows = change_rows(review.without_rulings(), review)
  takers = review.versions.sum(version => version.sheets.size)
  total = "Changed level: {rows.size.with_commas()} of {takers.with_noun("taker")}."
  if not rows.is_empty() {
    page.columns(
      ["<Taker", "<Version", "Old score", "Score", "<Old level", "<Level", "<Call"],
      rows,
    )
  }

  page.paragraph(total)
}

fn change_rows(before: Review, after: Review) -> List<List<Text>> {
  claim result == changes_between(before, after).flat_map(change => change.rows())

  changes_between(before, after).flat_map(change => change.rows())
}

// How one review scored and placed a version's takers. A taker is a position among its sheets.
data Results { version: read Version, placements: read Placements? }

fn Results.of(review: Review, index: Size) -> Results {
  require index < review.versions.size
  claim result.version == review.versions[index] and result.placements == review.placements[index]

  Results { version: review.versions[index], placements: review.placements[index] }
}

spec fn Results.level_of(self, taker: Int) -> Str? {
  placed = try @placements
  placed.levels.names.get((try placed.takers.get(taker)).level)
}

fn Results.level_name(self, taker: Int) -> Str? {
  claim result == @level_of(taker)

  placed = try @placements
  placed.levels.names[placed.takers[taker].level]
}

fn Results.level_key(self, taker: Int) -> Text? { unicode.name_key(try @level_name(taker)) }

fn Results.call_cell(self, taker: Int) -> Text {
  placed = @placements else return "-"
  call_text(placed.takers[taker].call, placed.levels.names)
}

// One version's results without the rulings, and with them.
data Change { before: Results, after: Results }

// Every version is looked at, since one that asks no rescored question can still lose its link.
fn changes_between(before: Review, after: Review) -> List<Change> {
  require before.versions.size == after.versions.size
  claim result.size == after.versions.size
  claim every index, change in result {
    change.before == Results.of(before, index) and change.after == Results.of(after, index)
  }

  List.filled_by(after.versions.size, index => Change {
    before: Results.of(before, index),
    after: Results.of(after, index),
  })
}

// Whether someone has gained or lost a level, or has one with another name.
spec fn Change.moves(self, taker: Int) -> Bool {
  if @before.level_of(taker) is some(old_name) and @after.level_of(taker) is some(name) {
    not is_same_name(old_name, name)
  } else {
    @before.level_of(taker) is not none or @after.level_of(taker) is not none
  }
}

spec fn Change.moved_among(self, takers: Int) -> [Int] {
  range_list(0, takers).filter(taker => @moves(taker))
}

// Whether a row gives one taker's own name, version, and old and new scores and levels.
spec fn Change.is_shown_by(self, row: [Text], taker: Int) -> Bool {
  @before.version.sheets.get(taker) is some(old_sheet)
    and @after.version.sheets.get(taker) is some(sheet)
    and row.size == 7
    and row[0] == sheet.taker
    and row[1] == @after.version.name
    and row[2] == signed_decimal(old_sheet.score)
    and row[3] == signed_decimal(sheet.score)
    and row[4] == (@before.level_of(taker) else "not placed")
    and row[5] == (@after.level_of(taker) else "not placed")
}

fn Change.rows(self) -> List<List<Text>> {
  spec moved = @moved_among(@after.version.sheets.size)
  claim result.size == moved.size
  claim every index, taker in moved { @is_shown_by(result[index], taker) }

  @moved_takers().map(taker => @row(taker))
}

fn Change.moved_takers(self) -> List<Int> {
  claim result == @moved_among(@after.version.sheets.size)

  var moved = List<Int>()
  for taker in 0..@after.version.sheets.size {
    invariant moved == @moved_among(taker)

    if @before.level_key(taker) != @after.level_key(taker) { moved.push(taker) }
  }

  moved
}

fn Change.row(self, taker: Int) -> List<Text> {
  claim @is_shown_by(result, taker)

  [
    @after.version.sheets[taker].taker,
    @after.version.name,
    "{@before.version.sheets[taker].score}",
    "{@after.version.sheets[taker].score}",
    @before.level_name(taker) else "not placed",
    @after.level_name(taker) else "not placed",
    @after.call_cell(taker),
  ]
}
