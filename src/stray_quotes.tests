import ./keys_file
import ./levels_file
import ./rescore_file

// The separators that can be guessed.
table Divider | text: Str {
  comma       | ","
  semicolon   | ";"
  tab         | "\t"
  bar         | "|"
}

table Typed | text: Str {
  word      | "Laval"
  spaced    | " 2 "
  empty     | ""
  ditto     | "\""
}

test "a row or header with several ditto marks is refused at its line, wherever they are" (
  typed: [Typed; 6],
  divider: Divider,
) {
  dittos = typed.count(cell => cell == :ditto)
  if dittos < 2 { return }

  // An odd number isn't CSV at all, so it's refused in the CSV reader's own words.
  reason = if dittos % 2 == 0 { "stray quotes" } else { "quote" }
  for damaged in 0..4 {
    var lines = List.filled(4, ["a", "b", "c", "d", "e", "f"].join(divider.text))
    lines[damaged] = typed.map(cell => cell.text).join(divider.text)
    _ = Spreadsheet.parse(lines.join("\r\n"), []) catch mistake {
      expect mistake.line == damaged + 1 and mistake.message.contains(reason)
      continue
    }

    panic("line {damaged + 1} was read with fewer cells than were typed")
  }
}

test "ditto marks around a whole header are refused, though they hide the separator" {
  text = "\",b,\"\n1,2,3\n".replace(",", each(Divider.all).text)
  expect Spreadsheet.parse(text, []) fails Mistake { line: 1, message: Joined.cells.message }
}

test "a quoted note is read, unless it begins and ends with the file's separator" {
  (divider, padding) = (each(Divider.all), each("", " ", "\u{a0}"))
  (first, middle, last) = (each(Divider.all), each("", "x", "x\ny"), each(Divider.all))

  // A tab that isn't the separator is trimmed, which can leave just the separator.
  ends = [first, last].filter(end => end == divider or end != :tab or middle != "")
  (note, is_refused) = each(
    ("{first.text}{middle}{last.text}", ends.has(divider) and ends.all(end => end == divider)),
    ("{first.text}", first == divider),
    ("{first.text}{middle}z", false),
    ("z{middle}{last.text}", false),
  )
  text = "a,b,c\n1,2,3\n4,NOTE,6\n"
    .replace(",", divider.text)
    .replace("NOTE", "\"{padding}{note}{padding}\"")
  if is_refused {
    expect Spreadsheet.parse(text, []) fails Mistake { line: 3, .. }
  } else {
    expect Spreadsheet.parse(text, []).rows[1].cells == ["4", unicode.trim(note), "6"]
  }
}

const keys_header = "version,question,options,answer,note\n"

test "joined rows are the last mistake that's looked for in the keys" {
  joined = "A,p,VF,V,\"\nA,q,VF,V,\"\n"
  expect keys_file.parse(keys_header + joined) fails Mistake {
    line: 2,
    message: Joined.rows.message,
  }

  expect keys_file.parse(keys_header + joined + "A,r,VF,X,\n") fails Mistake { line: 4, .. }
}

test "elsewhere, joined rows come before a missing column, and shifted names after it" {
  versions = keys_file.parse(keys_header + "A,p,VF,V,\nA,q,VF,V,\n")
  expect levels_file.parse("version,level,note\nA,Un,\"\nA,Deux,\"\n", versions) fails Mistake {
    line: 2,
    message: Joined.rows.message,
  }

  expect rescore_file.parse("note,question,who,when\n,p,\"\n\",q\n", versions) fails Mistake {
    line: 1,
    message: `no column is headed "accept"`,
  }
}
