import ./samples { Cells, dropping, generated_version, version_of }

fn section(version: Version) -> Text {
  var page = Page.new()
  add_version(edit page, version, :position, false)
  page.text()
}

test "every lure is printed, with the strongest first" {
  // Of the eight takers, the best three pick B for a, and the best four pick C for b.
  sheets: List<Str> = ["BCAA", "BCAA", "BCAA", "DCAA", "DADD", "DADD", "ADDD", "ADDD"]
  expected = """
    Question  Option  Picked by  Pull  Their score  Key  Key's score
    b         C               4  0.90          2.0  A            0.0
    a         B               3  0.70          2.0  A            0.0
    """
  expect section(version_of("a b c d", sheets)).ends_with("\n\n{expected}\n")
}

test "a mean that's halfway between two tenths is rounded up" {
  correct = each(0..=20)
  sheets = List.filled_by(20, taker => if taker < correct { "AA" } else { "AB" })
  text = section(version_of("a b", sheets.map(sheet => sheet[..])))
  tenths = 10 + (correct + 1) / 2
  expect (try text.cut_text("Standard error\n").1).words().first() == "{tenths / 10}.{tenths % 10}"
}

test "figures are called rough for fewer than 30 takers" {
  takers = each(29, 30)
  text = section(version_of("a", List.filled(takers, "A")))
  expect text.contains("these figures are rough") == (takers == 29)
}

test "the sheets with no mark are named in order, and no others" (sheets: List<(Cells, Bool)>) {
  empty: Cells = [:blank; 5]
  handed_in = sheets.map(((cells, is_empty)) => if is_empty { empty } else { cells })
  var names = List<Text>()
  for index, cells in handed_in {
    if cells == empty { names.push("taker {index + 1}") }
  }

  text = section(generated_version(handed_in)).words().list().join(" ")
  if names.is_empty() {
    expect not text.contains("Empty sheets")
  } else {
    expect text.contains("of 0: {names.join(", ")}. Remove any that are from absentees. Mean score")
  }
}

test "a dropped question has no row, but keeps its place on the sheets" {
  sheets: List<Str> = ["ABAA", "BAA-", "---A", "----"]
  expected = """
    Empty sheets, counted as scores of 0: taker 4. Remove any that are from absentees.

    Mean score  Deviation  Reached the end  Reliability (KR-20)  Standard error
           0.8        0.8                2                 0.73             0.4

    Question  No.  Correct  Wrong  Skipped  Unreached  Success  Hardest  Separation  Best  Verdict
    a           1        1      1        1          1      25%        1        0.50     1  good
    c           3        2      0        1          1      50%        2        0.50     1  good
    """
  text = section(version_of("a b c d", sheets).rescored(dropping("b d")))
  expect text.starts_with("Version sample: 2 questions, 4 takers\n")
  expect text.contains("\n\n{expected}\n\n")
}
