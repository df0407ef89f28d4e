// Compares the printed counts with a plain model's, on generated files.
import server/scenarios { run_command, write_file }
import /src/main { refusal, with_tool }
import /src/samples { Cell, Cells }

// A generated row of a sheets file. There are few names, so that some people turn up twice.
data Entry { taker: Taker, is_short: Bool, cells: Cells, is_in_second_file: Bool }
type Taker = Int where 0 <= it < 30
type Entries = List<Entry> where it.size <= 12

// The short version asks three of the long one's questions, in another order.
const long_questions: List<Text> = ["a", "b", "c", "d", "e"]
const short_questions: List<Text> = ["e", "c", "a"]

fn Entry.answers(self) -> List<Cell> {
  copy @cells[..if @is_short { 3 } else { 5 }]
}

// The two files differ in their separator, their order of columns, their case and their blanks.
fn Entry.line(self) -> Text {
  var letters = @answers().map(cell => copy cell.letter)
  if not @is_in_second_file {
    return "Zoé {@taker},{if @is_short { "Short" } else { "Long" }},{letters.join(",")}\n"
  }

  letters.grow_to(5, "")
  answers = letters.reversed().join(";").replace("-", " ").lower_ascii()
  "{answers};\"a; note\";{if @is_short { "SHORT" } else { "LONG" }}; ZOÉ {@taker}\r\n"
}

fn write_entries(entries: [Entry]) {
  write_file(
    "keys",
    "version,question,options,answer\n"
      + long_questions.map(name => "Long,{name},ABC,A\n").join("")
      + short_questions.map(name => "Short,{name},ABC,A\n").join(""),
  )
  write_file(
    "first",
    "taker,version,1,2,3,4,5\n"
      + entries.filter(entry => not entry.is_in_second_file).map(entry => entry.line()).join(""),
  )
  write_file(
    "second",
    "5;4;3;2;1;Note;Version;Taker\r\n"
      + entries.filter(entry => entry.is_in_second_file).map(entry => entry.line()).join(""),
  )
}

// Returns the message for the first row that repeats a taker of a version.
fn model_refusal(entries: [Entry]) -> Text? {
  var seen = Set<(Int, Bool)>()
  for (file, name) in [("first", "Zoé"), ("second", "ZOÉ")] {
    for at, entry in entries.filter(each => each.is_in_second_file == (file == "second")) {
      if seen.add((entry.taker, entry.is_short)) { continue }
      version = if entry.is_short { "Short" } else { "Long" }
      return "{file}: line {at + 2}: {name} {entry.taker} already has a sheet for version {version}"
    }
  }

  none
}

// Returns the start of a question's row: its name, its number, its counts and its success.
fn model_row(name: Str, at: Int, answers: [List<Cell>]) -> Text {
  correct = answers.count(cells => cells[at] == :right)
  wrong = answers.count(cells => cells[at] is :wrong_b | :wrong_c | :spoiled)
  unreached = answers.count(cells => cells[at..].all(cell => cell == :blank))
  skipped = answers.count(cells => cells[at] == :blank) - unreached
  takers = answers.size
  success = if unreached == takers { "-" } else { "{(200 * correct + takers) / (2 * takers)}%" }
  "{name} {at + 1} {correct} {wrong} {skipped} {unreached} {success}"
}

test "the printed counts are those of the files' rows, however they're laid out" (entries: Entries)
    with scenarios {
  with_tool(() => {
    write_entries(entries)
    result = run_command("keys first second --order position")
    if model_refusal(entries) is some(message) {
      expect result == refusal(message)
      return
    }

    expect result.exit_code == 0
    for (version, names) in [("Long", long_questions), ("Short", short_questions)] {
      answers = entries
        .filter(entry => entry.is_short == (version == "Short"))
        .map(entry => entry.answers())
      heading = "Version {version}: {names.size} questions, {answers.size.with_noun("taker")}\n"
      section = result.stdout.cut_text(heading).1 else panic("no heading for {version}")
      if answers.is_empty() { continue }
      rows = (section.cut_text("Verdict\n").1 else panic("no table for {version}")).lines()
      for at, name in names {
        expect rows[at].words().list()[..7].join(" ") == model_row(name, at, answers)
      }
    }
  })
}
