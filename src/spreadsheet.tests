fn names_in(text: Str) -> List<Text> {
  file = Spreadsheet.parse(text)
  name = file.column("name")
  file.rows.map(row => copy row.required(name))
}

test "a file from a French spreadsheet is read" {
  expect names_in("\u{feff}id;Name\r\n1; Côté, Zoé\u{a0}\r\n;\r\n2;\"Roy; Luc\"\r\n")
    == ["Côté, Zoé", "Roy; Luc"]
}

test "a row may leave off its empty cells, or have extra ones" {
  expect names_in("name,note\nAnn\nBo,,,\n") == ["Ann", "Bo"]
}

test "a mistake is reported with its line" {
  (text, line, message) = each(
    ("\n", 1, "the file is empty"),
    ("id,nom\n", 1, `no column is headed "name"`),
    ("name,NAME\n", 1, `two columns are headed "name"`),
    ("id,name\n\n1,\n", 3, `the "name" cell is empty`),
    ("id,name\n\"a\nb\",Ann\n2,\n", 4, `the "name" cell is empty`),
    ("id,name\n1,Roy,Luc\n", 2, `"Luc" is in a column with no heading`),
    ("id,name\n1,\"Roy\n", 2, "a quote isn't closed"),
  )
  expect names_in(text) fails Mistake { line, message }
}

// The separators that can be guessed.
table Divider | text: Str {
  comma       | ","
  semicolon   | ";"
  tab         | "\t"
  bar         | "|"
}

table Typed | text: Str {
  word      | "Laval"
  spaced    | " 2 "
  empty     | ""
  ditto     | "\""
}

test "a row or header with several ditto marks is refused at its line, wherever they are" (
  typed: [Typed; 6],
  divider: Divider,
) {
  dittos = typed.count(cell => cell == :ditto)
  if dittos < 2 { return }

  // An odd number isn't CSV at all, so it's refused in the CSV reader's own words.
  reason = if dittos % 2 == 0 { "stray quotes" } else { "quote" }
  for damaged in 0..4 {
    var lines = List.filled(4, ["a", "b", "c", "d", "e", "f"].join(divider.text))
    lines[damaged] = typed.map(cell => cell.text).join(divider.text)
    _ = Spreadsheet.parse(lines.join("\r\n")) catch mistake {
      expect mistake.line == damaged + 1 and mistake.message.contains(reason)
      continue
    }

    panic("line {damaged + 1} was read with fewer cells than were typed")
  }
}

test "ditto marks around a whole header are refused, though they hide the separator" {
  text = "\",b,\"\n1,2,3\n".replace(",", each(Divider.all).text)
  expect Spreadsheet.parse(text) fails Mistake { line: 1, message: joined_cells }
}

test "a quoted note is read, unless it begins and ends with the file's separator" {
  (divider, padding) = (each(Divider.all), each("", " ", "\u{a0}"))
  (first, middle, last) = (each(Divider.all), each("", "x", "x\ny"), each(Divider.all))

  // A tab that isn't the separator is trimmed, which can leave just the separator.
  ends = [first, last].filter(end => end == divider or end != :tab or middle != "")
  (note, is_refused) = each(
    ("{first.text}{middle}{last.text}", ends.has(divider) and ends.all(end => end == divider)),
    ("{first.text}", first == divider),
    ("{first.text}{middle}z", false),
    ("z{middle}{last.text}", false),
  )
  text = "a,b,c\n1,2,3\n4,NOTE,6\n"
    .replace(",", divider.text)
    .replace("NOTE", "\"{padding}{note}{padding}\"")
  if is_refused {
    expect Spreadsheet.parse(text) fails Mistake { line: 3, .. }
  } else {
    expect Spreadsheet.parse(text).rows[1].cells == ["4", unicode.trim(note), "6"]
  }
}
