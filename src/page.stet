// Builds plain text out of headings, paragraphs and tables. Names come from files, so control
// characters are replaced before they can reach a terminal.
import printf
import unicode { Align }
import ./stats { Hundredths }

const paragraph_width = 96

pub type Page { blocks: List<Text> }

pub fn Page.new() -> Page { Page { blocks: [] } }

pub fn Page.heading(edit self, title: Str) {
  @blocks.push("{printf.replace_control_chars(title)}\n{"=".repeat(title.char_count())}\n")
}

pub fn Page.paragraph(edit self, text: Str) {
  var lines = List<Text>()
  for word in printf.replace_control_chars(text.replace("\n", " ")).words() {
    if lines.last() is some(line) and line.char_count() + word.char_count() < paragraph_width {
      lines[lines.size - 1].add(" {word}")
    } else {
      lines.push(word)
    }
  }

  @blocks.push(lines.join("\n") + "\n")
}

// A column is aligned right, unless its title is marked with a < in front.
pub fn Page.columns(edit self, titles: [Text], take rows: List<List<Text>>) {
  sides = titles.map(title => if title.starts_with("<") { Align.left } else { Align.right })
  rows.insert(0, titles.map(title => copy title.trim_prefix("<")))
  @blocks.push(unicode.format_table(rows, sides))
}

pub fn Page.text(self) -> Text { @blocks.join("\n") }

pub fn or_dash<T: Shown>(figure: T?) -> Text {
  if figure is some(known) { "{known}" } else { "-" }
}

pub fn percent(share: Hundredths) -> Text { "{share.units}%" }

test "a name can't send commands to the terminal" {
  var page = Page.new()
  page.heading("é\u{1b}")
  page.paragraph("b\u{1b}")
  page.columns(["<C"], [["c\u{1b}"]])
  expect page.text() == "é\u{fffd}\n==\n\nb\u{fffd}\n\nC\nc\u{fffd}\n"
}

test "a paragraph is broken between words" {
  var page = Page.new()
  long_word = "é".repeat(94)
  page.paragraph("{long_word} a b")
  expect page.text() == "{long_word} a\nb\n"
}
