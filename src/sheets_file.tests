import ./spreadsheet { Mistake }

const keys = "version,question,options,answer\nA,p,ABC,A\nA,q,VF,F\nA,r,ABC,C\nB,q,VF,F\n"
const header = "taker,version,1,2,3\n"

fn read_sheets(text: Str) -> List<Version> {
  var versions = keys_file.parse(keys)
  add_sheets(edit versions, text)
  versions
}

test "answers are found by their heading, and other columns are ignored" {
  versions = read_sheets("3,team,Version,2,1,Taker\nc,Sales,a,*,-,Zoé\n-,Sales,B,,F,Zoé\n")
  expect versions[0].sheets[0].marks == [:blank, :spoiled, :picked('C')]
  expect versions.map(version => version.scores()) == [[1], [1]]
}

test "a note or its heading may have several lines" {
  note = "\"Late, tired, and ill.\nA retake, maybe, in May, on version A\""
  expect read_sheets("taker,\"Teacher's\nnote\",version,1,2,3\nAnn,{note},A,A,F,C\n")[0].scores()
    == [3]
}

test "a sheet with nothing on it still has a taker" {
  expect read_sheets(header + "Ann,A,,,\n")[0].scores() == [0]
}

test "a sheet that would have to be guessed at is refused" {
  (text, line, message) = each(
    (header + "Ann,C,A\n", 2, "there's no key for version C"),
    (header + ",A,A\n", 2, `the "taker" cell is empty`),
    (header + "Ann,A,A,A,\n", 2, `"A" in column 2 isn't an option of question q`),
    (header + "Ann,A,AB,,\n", 2, `"AB" in column 1 isn't an option of question p`),
    (header + "Ann,B,F,,C\n", 2, "version B has 1 question, but there's an answer in column 3"),
    (header + "Zoé,A,,,\nZOÉ,A,,,\n", 3, "ZOÉ already has a sheet for version A"),
    ("taker,version,1,2\nAnn,A\n", 2, `version A has 3 questions, but no column is headed "3"`),
    ("taker,version,1,3\n", 1, `no column is headed "2"`),
  )
  expect read_sheets(text) fails Mistake { line, message }
}

test "a row may stop anywhere after its own questions' cells, and nowhere before" {
  headings = each("1 2 3 note", "3 2 1 note", "note 2 1 3", "1 note 3 2").words().list()
  (version, needed) = each(("A", "1 2 3"), ("B", "1"))
  kept = each(0..=4)
  row = "Ann,{version}{",".repeat(kept)}{each("", "\n", "\r\n")}"
  text = "taker,version,{headings.join(",")}\n{row}"
  if needed.words().all(heading => headings[..kept].has(heading)) {
    expect read_sheets(text).flat_map(read => read.scores()) == [0]
  } else {
    expect read_sheets(text) fails Mistake { line: 2, .. }
  }
}

test "a sheet in two files isn't counted twice" {
  var versions = read_sheets(header + "Ann,A,,,\n")
  expect add_sheets(edit versions, header + "Ann,A,,,\n") fails Mistake { line: 2, .. }
}

// Changes one byte of a file, or cuts the file off there.
fn damaged(text: Str, position: u16, new_byte: u8?) -> Text {
  var bytes = copy text.bytes
  index = Int(position) % bytes.size
  if new_byte is some(byte) { bytes[index] = byte } else { bytes.truncate(index) }
  bytes.utf8_lossy()
}

test "a damaged file never causes a crash" (is_in_keys: Bool, position: u16, new_byte: u8?) {
  var texts: List<Text> = [keys, header + "\"Roy, Luc\",A,b,*,-\nZoé,B,V\n"]
  index = if is_in_keys { 0 } else { 1 }
  texts[index] = damaged(texts[index], position, new_byte)
  var versions = keys_file.parse(texts[0]) catch _ { return }
  add_sheets(edit versions, texts[1]) catch _ {}
}
