fn names_in(text: Str) -> List<Text> {
  file = Spreadsheet.parse(text, [])
  name = file.column("name")
  file.rows.map(row => copy row.required(name))
}

test "a file from a French spreadsheet is read" {
  expect names_in("\u{feff}id;Name\r\n1; Côté, Zoé\u{a0}\r\n;\r\n2;\"Roy; Luc\"\r\n")
    == ["Côté, Zoé", "Roy; Luc"]
}

test "a row may leave off its empty cells, or have extra ones" {
  expect names_in("name,note\nAnn\nBo,,,\n") == ["Ann", "Bo"]
}

test "a mistake is reported with its line" {
  (text, line, message) = each(
    ("\n", 1, "the file is empty"),
    ("id,nom\n", 1, `no column is headed "name"`),
    ("name,NAME\n", 1, `two columns are headed "name"`),
    ("id,name\n\n1,\n", 3, `the "name" cell is empty`),
    ("id,name\n\"a\nb\",Ann\n2,\n", 4, `the "name" cell is empty`),
    ("id,name\n1,Roy,Luc\n", 2, `"Luc" is in a column with no heading`),
    ("id,name\n1,\"Roy\n", 2, "a quote isn't closed"),
  )
  expect names_in(text) fails Mistake { line, message }
}
