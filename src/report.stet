// Lays out the review as text.
import ./exam { Version }
import ./page { Page }
import ./tally { Tally }

pub fn write(versions: [Version]) -> Text {
  var page = Page.new()
  for version in versions { add_version(edit page, version) }
  page.text()
}

fn add_version(edit page: Page, version: Version) {
  takers = version.sheets.size
  length = version.questions.size.with_noun("question")
  page.heading("Version {version.name}: {length}, {takers.with_noun("taker")}")
  if takers == 0 { return }

  add_questions(edit page, version)
}

fn add_questions(edit page: Page, version: Version) {
  var rows: List<List<Text>> = [["Question", "No.", "Correct", "Wrong", "Skipped", "Unreached"]]
  for at, question in version.questions {
    tally = Tally.of(version.responses(at))
    rows.push([
      question.name,
      "{at + 1}",
      "{tally.correct}",
      "{tally.wrong}",
      "{tally.skipped}",
      "{tally.unreached}",
    ])
  }

  page.columns(rows, "<>>>>>")
}
