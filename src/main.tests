// These tests run the real main on a simulated machine.
import server/scenarios { CommandResult, run_command, write_file }
import ./samples { Cell, Cells, Choice }

const keys = "version,question,options,answer\nA,être,ABC,A\nA,avoir,ABC,B\nA,aller,ABC,C\n"
const sheets = "taker,version,1,2,3\nAnn,A,A,B,C\nBo,A,A,B,A\nCy,A,A,,A\nDi,A,B,,\n"

fn with_tool(scene: fn()) {
  scenarios.run(main, autostart: false, files: [("keys", keys), ("sheets", sheets)], scene)
}

// Each version is given with the names of its questions, which all have the answer A.
fn write_keys(versions: [(Str, Str)]) {
  var text = "version,question,options,answer\n"
  for (version, names) in versions {
    for name in names.words() { text.add("{version},{name},ABCD,A\n") }
  }

  write_file("keys", text)
}

fn refusal(message: Str) -> CommandResult {
  CommandResult { exit_code: 1, stderr: "question-review: {message}\n" }
}

test "each question's answers are counted, and the questions are ranked" with scenarios {
  expected = """
    Question  No.  Correct  Wrong  Skipped  Unreached  Success  Hardest  Separation  Best  Verdict
    aller       3        1      2        0          1      25%        1        0.50     2  good
    avoir       2        2      0        1          1      50%        2        0.50     2  good
    être        1        3      1        0          0      75%        3        0.52     1  good
    """
  with_tool(() => {
    result = run_command("keys sheets --order difficulty")
    expect result.exit_code == 0 and result.stderr == ""
    expect result.stdout.starts_with("Version A: 3 questions, 4 takers\n")
    expect result.stdout.contains("\n\n{expected}\n\n")
  })
}

test "a question that only the best learner got to ranks as the hardest" with scenarios {
  expected = """
    Question    No.  Correct  Wrong  Skipped  Unreached  Success  Hardest  Separation  Best  Verdict
    subjonctif    4        1      0        0          4      20%        1           -     -  unknown
    imparfait     3        2      1        0          2      40%        2        0.50     3  good
    négation      2        3      1        0          1      60%        3        0.52     1  good
    articles      1        4      1        0          0      80%        4        0.51     2  good
    gérondif      5        0      0        0          5        -        -           -     -  unknown
    """
  with_tool(() => {
    write_keys([("A", "articles négation imparfait subjonctif gérondif")])
    write_file(
      "sheets",
      """
        taker,version,1,2,3,4,5
        Zoé,A,A,A,A,A,
        Luc,A,A,A,B,,
        Max,A,A,A,A,,
        Léa,A,A,B,,,
        Ali,A,B,,,,
        """,
    )
    expect run_command("keys sheets --order difficulty").stdout.contains("\n\n{expected}\n\n")
  })
}

test "sheets may be spread over several files" with scenarios {
  with_tool(() => {
    write_file("more", "taker;version;1;2;3\nEve;A;A;A;A\n")
    expect run_command("keys sheets more").stdout.starts_with("Version A: 3 questions, 5 takers\n")
  })
}

test "a bad file stops the review, and is named" with scenarios {
  with_tool(() => {
    write_file("latin", [u8(0xe9)])
    expect run_command("keys lost") == refusal("lost: no such file or folder")
    expect run_command("keys latin")
      == refusal(`latin: it isn't UTF-8 text. Save it as "CSV UTF-8"`)
    expect run_command("sheets keys") == refusal(`sheets: line 1: no column is headed "question"`)
    expect run_command("keys sheets sheets")
      == refusal("sheets: line 2: Ann already has a sheet for version A")
  })
}

test "ditto marks don't give one taker another's answers" with scenarios {
  with_tool(() => {
    write_file(
      "ditto",
      "taker,team,version,1,2,3\nAnn,Ventes,A,A,B,A\nBo,\",A,A,B,C\nCy,\",A,B,A,A\n",
    )
    expect run_command("keys ditto") == refusal("ditto: line 3: {quoted_rows}")
  })
}

const three_questions = """
  version,question,options,answer
  A,articles,ABCD,B
  A,dont,VF,V
  A,imparfait,ABCD,D
  """
const two_sheets = "taker,version,1,2,3\nZoé,A,B,V,D\nLuc,A,B,F,\n"
const quoted_rows = "a quote that opens here takes in other rows. Remove any stray quotes"

test "ditto marks in the first column are noticed by the version that they take in" with scenarios {
  text = """
    team,taker,version,1,2,3
    Ventes,Zoé,A,B,V,D
    ",Luc,A,B,F,D
    ",Léa,A,C,F,A
    """
  with_tool(() => {
    write_file("keys.csv", three_questions)
    write_file("sheets.csv", text)
    expect run_command("keys.csv sheets.csv") == refusal("sheets.csv: line 3: {quoted_rows}")
  })
}

test "ditto marks can't push a ruling into the rescoring file's ignored columns" with scenarios {
  text = """
    note,question,accept,who,when,why
    ,dont,F,"
    ",articles,drop,,,
    """
  with_tool(() => {
    write_file("keys.csv", three_questions)
    write_file("sheets.csv", two_sheets)
    write_file("rescore.csv", text)
    expect run_command("keys.csv sheets.csv --rescore rescore.csv")
      == refusal("rescore.csv: line 2: {quoted_rows}")
  })
}

test "a sheet that's repeated in another file is refused, in any case" with scenarios {
  with_tool(() => {
    write_file("keys.csv", three_questions)
    write_file("sheets.csv", two_sheets)
    write_file("more.csv", "taker;version;1;2;3\nLéa;A;B;V;A\nZOÉ;a;B;V;D\n")
    expect run_command("keys.csv sheets.csv more.csv")
      == refusal("more.csv: line 3: ZOÉ already has a sheet for version A")
  })
}

const quoted_separators = "a quoted cell begins and ends with a separator. Remove any stray quotes"

test "two ditto marks in one row don't shift its answers" with scenarios {
  text = each(
    """
      taker,version,site,team,1,2,3,note
      Zoé,A,Laval,Ventes,B,C,D,
      Luc,A,",",B,C,D,
      Eve,A,Laval,Achats,B,A,A,
      """,
    """
      taker;version;site;floor;team;1;2;3;note;teacher
      Zoé;A;Laval;1;Ventes;B;C;D;;
      Luc;A;";2;";B;C;D;;
      Eve;A;Laval;3;Achats;B;A;A;;
      """,
  )
  with_tool(() => {
    write_file("keys", "version,question,options,answer\nA,q1,ABCD,B\nA,q2,ABCD,C\nA,q3,ABCD,D\n")
    write_file("sheets.csv", text)
    write_file("levels", "version,level,from\nA,Un,0\nA,Deux,2\n")
    expect run_command("keys sheets.csv --levels levels --everyone")
      == refusal("sheets.csv: line 3: {quoted_separators}")
  })
}

test "a forgotten cell doesn't shift a taker's answers" with scenarios {
  message = "the row has too few cells: version A has 4 questions, but column 4 is missing"
  with_tool(() => {
    write_file(
      "keys",
      """
        version,question,options,answer
        A,articles,ABCD,A
        A,négation,ABCD,B
        A,imparfait,ABCD,C
        A,subjonctif,ABCD,D
        """,
    )
    write_file("sheets", "taker,version,1,2,3,4\nZoé,A,A,B,C,D\nLuc,A,B,C,D\n")
    expect run_command("keys sheets") == refusal("sheets: line 3: {message}")
  })
}

test "a wrong command line exits with 2" with scenarios {
  with_tool(() => { expect run_command("keys").exit_code == 2 })
}

test "a second levels file doesn't quietly replace the first" with scenarios {
  with_tool(() => {
    for name in ["first", "second"] { write_file(name, "version,level,from\nA,{name},0\n") }
    result = run_command("keys sheets --levels first --levels second")
    expect result.exit_code == 2 and result.stderr.contains("--levels was given twice")
  })
}

test "a wrong option that attracts strong learners is listed" with scenarios {
  expected = """
    Question  Option  Picked by  Pull  Their score  Key  Key's score
    être      B               3  1.00          2.0  A            0.0
    """
  with_tool(() => {
    write_file("lured", "taker,version,1,2,3\n1,A,B,B,C\n2,A,B,B,C\n3,A,B,B,C\n4,A,A,A,A\n")
    expect run_command("keys lured").stdout.contains(expected)
  })
}

test "reliability is reported, with a warning for a small group" with scenarios {
  expected = """
    With fewer than 30 takers, these figures are rough.

    Mean score  Deviation  Reached the end  Reliability (KR-20)  Standard error
           1.5        1.1                3                 0.75             0.6
    """
  with_tool(() => { expect run_command("keys sheets").stdout.contains(expected) })
}

test "empty sheets are counted and placed, and named above their version's summary" with scenarios {
  expected = """
    With fewer than 30 takers, these figures are rough.

    Empty sheets, counted as scores of 0: Max, Ali. Remove any that are from absentees.

    Mean score  Deviation  Reached the end  Reliability (KR-20)  Standard error
           1.2        1.6                1                 0.92             0.5
    """
  with_tool(() => {
    write_keys([("A", "articles négation imparfait subjonctif"), ("B", "articles heure")])
    write_file(
      "sheets",
      """
        taker,version,1,2,3,4
        Zoé,A,A,A,A,A
        Max,A,,,,
        Luc,A,A,A,B,
        Ali,A,-,-,-,-
        Léa,A,*,,,
        Tom,B,A,B
        Eve,B,A,
        """,
    )
    write_file("levels", "version,level,from\nA,Débutant,0\nA,Avancé,3\n")
    stdout = run_command("keys sheets --levels levels --everyone").stdout
    expect stdout.contains("\n\n{expected}\n\n") and stdout.count("Empty sheets") == 1
    expect stdout.contains("\nMax        0     0.0  Débutant  clear\n")
  })
}

// B shares two questions with A, and nobody gets its own one right. C shares just one.
fn with_three_versions(scene: fn()) {
  with_tool(() => {
    write_file("keys", keys + "B,être,ABC,A\nB,avoir,ABC,B\nB,dû,ABC,C\nC,être,ABC,A\nC,y,VF,V\n")
    write_file("sheets", sheets + "Eve,B,A,B,A\nFay,B,B,A,A\nGus,C,A,V\nHal,C,B,F\n")
    scene()
  })
}

const small_test_options = "--min-shared 2 --min-takers 2"

test "versions are compared only if they share enough" with scenarios {
  expected = """
    Versions  Shared  Needed  Finding
    A and B        2       2  B is harder: its mean of 33% is worth 38% on A
    A and C        1       2  not compared: too few shared questions
    B and C        1       2  not compared: too few shared questions
    """
  with_three_versions(() => {
    expect run_command("keys sheets {small_test_options}").stdout.contains(expected)
    expect run_command("keys sheets").stdout.count("too few shared questions") == 3
    expect run_command("keys sheets --min-shared 0").exit_code == 2
  })
}

test "a linked version gets a conversion table, and an unlinked one doesn't" with scenarios {
  expected = """
    Score  From B
        0     0.1
        1     1.1
        2     2.1
        3     3.1
    """
  with_three_versions(() => {
    stdout = run_command("keys sheets {small_test_options}").stdout
    expect stdout.contains(expected) and not stdout.contains("From C")
  })
}

test "close calls are counted, and an unlinked version isn't placed" with scenarios {
  expected = """
    Version A, by the cut scores of A, with a margin of 0.6 points:

    Level  Placed  Too close
    Un          2          1
    Deux        2          1

    Taker  Score  Scaled  Level  Call
    Bo         2     2.0  Deux   too close: Un or Deux
    Cy         1     1.0  Un     too close: Un or Deux

    Version B, by the cut scores of A, with a margin of 0.5 points:

    Level  Placed  Too close
    Un          1          0
    Deux        1          0

    Version C isn't placed: no version on its scale has cut scores.

    Too close to call: 2 of 6 placements. Not placed: 2 takers.
    """
  with_three_versions(() => {
    write_file("levels", "version,level,from\nA,Un,0\nA,Deux,2\n")
    command = "keys sheets --levels levels {small_test_options}"
    expect run_command(command).stdout.contains(expected)
    expect run_command("{command} --everyone").stdout
      .contains("Eve        2     2.1  Deux   clear\n")
    expect run_command("{command} --margin 2").stdout.contains("Too close to call: 3 of 6")
  })
}

test "the version with cut scores is the base of its scale" with scenarios {
  with_three_versions(() => {
    write_file("levels", "version,level,from\nB,Un,0\nB,Deux,2\n")
    stdout = run_command("keys sheets --levels levels {small_test_options}").stdout
    expect stdout.contains("on the scale of version B")
    expect stdout.contains("Version A, by the cut scores of B")
  })
}

// Five versions, V0 to V4: which have cut scores, and which of their ten pairs can be linked.
data Family { has_cuts: [Bool; 5], links: [Bool; 10] }

fn pair_number(a: Int, b: Int) -> Int { max(a, b) * (max(a, b) - 1) / 2 + min(a, b) }

fn Family.can_link(self, a: Int, b: Int) -> Bool { a != b and @links[pair_number(a, b)] }

// Each pair that can be linked shares two questions, and each version has a best and a worst taker.
fn Family.write_files(self) {
  var questions = "version,question,options,answer\n", levels = "version,level,from\n"
  var rows = "taker,version,1,2,3,4,5,6,7,8,9\n"
  for version in 0..5 {
    var names: List<Text> = ["own{version}"]
    for other in 0..5 {
      pair = pair_number(version, other)
      if @can_link(version, other) { names.append(["s{pair}", "t{pair}"]) }
    }

    for name in names { questions.add("V{version},{name},AB,A\n") }
    for mark in ["A", "B"] {
      rows.add("{mark},V{version}{",{mark}".repeat(names.size)}\n")
    }

    if @has_cuts[version] { levels.add("V{version},Un,0\n") }
  }

  write_file("keys", questions)
  write_file("sheets", rows)
  write_file("levels", levels)
}

// Returns each scale as a list of its versions, with the base first.
fn Family.model_scales(self) -> List<List<Int>> {
  all = List.filled_by(5, version => Int(version))
  with_cuts = all.filter(version => @has_cuts[version])
  var scales: List<List<Int>> = with_cuts.map(version => [version])
  for version in all.filter(version => not @has_cuts[version]) {
    match scales.find_where(scale => scale.all(member => @can_link(version, member))) {
      some(at) => scales[at].push(version)
      none => scales.push([version])
    }
  }

  for version in with_cuts {
    own = scales.find([version]) else continue
    at = scales[..own].find_where(scale => scale.all(member => @can_link(version, member)))
      else continue
    scales[at].push(version)
    _ = scales.remove(own)
  }

  scales
}

test "a version with cut scores only takes a place on a scale that no other needs" (family: Family)
    with scenarios {
  if not family.has_cuts.has(true) { return }
  with_tool(() => {
    family.write_files()
    stdout = run_command("keys sheets --levels levels {small_test_options}").stdout
    scales = family.model_scales()
    for scale in scales {
      for version in scale {
        cuts_from = if family.has_cuts[version] { version } else { scale[0] }
        expect stdout.contains(
          if family.has_cuts[cuts_from] {
            "Version V{version}, by the cut scores of V{cuts_from},"
          } else {
            "Version V{version} isn't placed"
          }
        )
      }

      table = stdout.cut_text("on the scale of version V{scale[0]}\n").1
      columns = scale[1..].sorted_by(version => (not family.has_cuts[version], version))
      titles = "Score{columns.map(version => "  From V{version}").join("")}"
      expect table.map(text => text.lines()[2]) == if columns.is_empty() { none } else { titles }
    }

    expect stdout.count("What scores are worth") == scales.count(scale => scale.size > 1)
  })
}

// Reviews versions A and B, which share the first four of their ten questions. Only A has cut
// scores. Each word of `first` and `second` is a sheet.
fn with_pair_reviewed(first: Str, second: Str, check: fn(Str)) {
  var rows = "taker,version,1,2,3,4,5,6,7,8,9,10\n"
  for (version, group) in [("A", first), ("B", second)] {
    for taker, sheet in group.words().list() {
      rows.add("{taker},{version}{sheet.char_list().map(letter => ",{letter}").join("")}\n")
    }
  }

  with_tool(() => {
    write_keys([("A", "s1 s2 s3 s4 a1 a2 a3 a4 a5 a6"), ("B", "s1 s2 s3 s4 b1 b2 b3 b4 b5 b6")])
    write_file("sheets", rows)
    write_file("levels", "version,level,from\nA,Débutant,0\nA,Avancé,6\n")
    check(run_command("keys sheets --levels levels --min-shared 4").stdout)
  })
}

test "a version that's about as hard still has its scores converted" with scenarios {
  first = """
    DAAABCDBAB DAAABBDABA DADAADBCAB CCADCAAAAA AAAAAAACDD
    ABAAAAAAAA AAAABAADAA AABAAAAABA AAAAAAAAAA AAAAAAAAAA
    """
  second = """
    CCDDDBBDBB CDDCCDCBBC AAADBDCBAB DCBADCCCBB DBBAAAACDD
    ADCAAABAAA BAADABCDBC AAAAAADDAD DAAAABCABA AAAAAAAAAA
    """
  with_pair_reviewed(first, second, text => {
    expect text.contains("  B is about as hard: its mean of 42% is worth 44% on A\n")
    expect text.contains("\nScore  From B\n    0     0.2\n") and text.contains("\n   10    10.2\n")
  })
}

test "a gap of 6 points is harder" with scenarios {
  first = """
    ABAABAABCC ABDBCDBBBC ADAAAACDDD BAAACCCAAA BACDACCBAB
    AABADDAAAA AAAAAACABC AAAACCAAAA AAAAAABAAA AAAAAAAAAA
    """
  second = """
    CCCABBCDCA DCAACDDACD ABDCCBDDCB AAAABBDAAA ABAAACAAAC
    AAAADADAAB AAAADDAACA AAAADBAAAC AAAAAAAADD AAAAACAAAA
    """
  with_pair_reviewed(first, second, text => {
    expect text.contains("  B is harder: its mean of 58% is worth 64% on A\n")
    expect text.contains("\nToo close to call: 3 of 20 placements.\n")
  })
}

test "a gap of 4 points as printed is about as hard, though it's 4.5 before rounding"
    with scenarios {
  first = """
    CBBCCDBCBD DDABCCACAC BAACDABDBD AACDAAAAAD CAAABABCBB
    DAAAAADCAA CAABCCAAAA ABAABAAAAA CBAAABAAAA AAADAAAAAA
    """
  second = """
    BDDDCBCCDD BBCADBAACD ABCDADADBB BAABBDADDB DABABAAADA
    BCCCDAAACA ABAAAACAAA CDAAAABCAB ACAAAAAAAA AAAAAAAAAA
    """
  finding = "B is about as hard: its mean of 51% is worth 47% on A"
  with_pair_reviewed(first, second, text => { expect text.contains("  {finding}\n") })
}

test "shared questions that are too easy place nobody, and the earlier version is named"
    with scenarios {
  first = """
    AAABCBDDDD AAAADADCAC CCABBBCAAB BAABABBDBC AAAADBABDB
    AABAADADAA AAAADCCAAA AAAAAAAAAA AAAAAAADAA AAAABAAAAA
    """
  second = """
    ACCACBCBBC ADDCBBDBBB AAAAACDACD AADABDAABD AAAACDCBBD
    AAAABAAABB AAAACBAAAB AAAAAAAAAA AAAAAAAADB AAAAAAAAAA
    """
  finding = "not compared: A's group scored 83% on the shared questions, but 62% overall"
  with_pair_reviewed(first, second, text => {
    expect text.contains("  {finding}\n") and not text.contains("From B")
    expect text.contains("\nToo close to call: 2 of 10 placements. Not placed: 10 takers.\n")
  })
}

test "shared questions may be 20 points harder than a version, but not 21" with scenarios {
  first = """
    CDDCDDBCCA DDCDCBACDA CDAAAABCBC DBDBCAAADB DBCCCADABA
    BCDCADAAAD BABAAAAAAA AABAAAAAAB AABBAAAAAA AAADAAAAAA
    """
  second = """
    CBBBACBDAA CBBBCCBAAA BDBCADAABC ABDDAAABCA AACAAAADCA
    AADBAAAAAB ADBDAAAAAA BAACDAAAAA BABAACAAAA AAAAAAAAAA
    """
  finding = "not compared: B's group scored 38% on the shared questions, but 59% overall"
  with_pair_reviewed(first, second, text => {
    expect text.contains("  {finding}\n") and not text.contains("From B")
  })
}

// A generated row of a sheets file. There are few names, so that some people turn up twice.
data Entry { taker: Taker, is_short: Bool, cells: Cells, is_in_second_file: Bool }
type Taker = Int where 0 <= it < 30
type Entries = List<Entry> where it.size <= 12

// The short version asks three of the long one's questions, in another order.
const long_questions: List<Text> = ["a", "b", "c", "d", "e"]
const short_questions: List<Text> = ["e", "c", "a"]

fn Entry.answers(self) -> List<Cell> {
  copy @cells[..if @is_short { 3 } else { 5 }]
}

// The two files differ in their separator, their order of columns, their case and their blanks.
fn Entry.line(self) -> Text {
  var letters = @answers().map(cell => copy cell.letter)
  if not @is_in_second_file {
    return "Zoé {@taker},{if @is_short { "Short" } else { "Long" }},{letters.join(",")}\n"
  }

  letters.grow_to(5, "")
  answers = letters.reversed().join(";").replace("-", " ").lower_ascii()
  "{answers};\"a; note\";{if @is_short { "SHORT" } else { "LONG" }}; ZOÉ {@taker}\r\n"
}

fn write_entries(entries: [Entry]) {
  write_file(
    "keys",
    "version,question,options,answer\n"
      + long_questions.map(name => "Long,{name},ABC,A\n").join("")
      + short_questions.map(name => "Short,{name},ABC,A\n").join(""),
  )
  write_file(
    "first",
    "taker,version,1,2,3,4,5\n"
      + entries.filter(entry => not entry.is_in_second_file).map(entry => entry.line()).join(""),
  )
  write_file(
    "second",
    "5;4;3;2;1;Note;Version;Taker\r\n"
      + entries.filter(entry => entry.is_in_second_file).map(entry => entry.line()).join(""),
  )
}

// Returns the message for the first row that repeats a taker of a version.
fn model_refusal(entries: [Entry]) -> Text? {
  var seen = Set<(Int, Bool)>()
  for (file, name) in [("first", "Zoé"), ("second", "ZOÉ")] {
    for at, entry in entries.filter(each => each.is_in_second_file == (file == "second")) {
      if seen.add((entry.taker, entry.is_short)) { continue }
      version = if entry.is_short { "Short" } else { "Long" }
      return "{file}: line {at + 2}: {name} {entry.taker} already has a sheet for version {version}"
    }
  }

  none
}

// Returns the start of a question's row: its name, its number, its counts and its success.
fn model_row(name: Str, at: Int, answers: [List<Cell>]) -> Text {
  correct = answers.count(cells => cells[at] == :right)
  wrong = answers.count(cells => cells[at] is :wrong_b | :wrong_c | :spoiled)
  unreached = answers.count(cells => cells[at..].all(cell => cell == :blank))
  skipped = answers.count(cells => cells[at] == :blank) - unreached
  takers = answers.size
  success = if unreached == takers { "-" } else { "{(200 * correct + takers) / (2 * takers)}%" }
  "{name} {at + 1} {correct} {wrong} {skipped} {unreached} {success}"
}

test "the printed counts are those of the files' rows, however they're laid out" (entries: Entries)
    with scenarios {
  with_tool(() => {
    write_entries(entries)
    result = run_command("keys first second --order position")
    if model_refusal(entries) is some(message) {
      expect result == refusal(message)
      return
    }

    expect result.exit_code == 0
    for (version, names) in [("Long", long_questions), ("Short", short_questions)] {
      answers = entries
        .filter(entry => entry.is_short == (version == "Short"))
        .map(entry => entry.answers())
      heading = "Version {version}: {names.size} questions, {answers.size.with_noun("taker")}\n"
      section = result.stdout.cut_text(heading).1 else panic("no heading for {version}")
      if answers.is_empty() { continue }
      rows = (section.cut_text("Verdict\n").1 else panic("no table for {version}")).lines()
      for at, name in names {
        expect rows[at].words().list()[..7].join(" ") == model_row(name, at, answers)
      }
    }
  })
}

// Lays out a table with its columns rotated, and with quotes that open before one cell and close
// after another. Those two are given by their line and column.
fn with_stray_quotes(text: Str, rotation: Int, opens: (Int, Int), closes: (Int, Int)) -> Text {
  var lines = List<Text>()
  for number, line in text.lines() {
    cells = line.split(',').list()
    quoted = List.filled_by(cells.size, column => {
      before = if opens == (number, column) { "\"" } else { "" }
      after = if closes == (number, column) { "\"" } else { "" }
      "{before}{cells[(column + rotation) % cells.size]}{after}"
    })

    lines.push(quoted.join(if rotation % 2 == 0 { "," } else { ";" }))
  }

  lines.join("\r\n")
}

table File | text: Str {
  keys     | "version,question,options,answer,note\nA,p,VF,V,\na,q,VF,F,x"
  sheets   | "taker,version,1,2,note\nAnn,A,V,,\nBo,a,F,,x"
  levels   | "version,level,from,room,note\nA,Un,0,12,\na,Deux,1,14,x"
  rescore  | "question,accept,who,when,note\np,F,Ann,May,\nQ,drop,Bo,June,x"
}

test "quotes that join two rows are refused, wherever they are in any file" with scenarios {
  (rotation, opens, closes) = (each(0..5), each(0..5), each(0..5))
  with_tool(() => {
    for damaged in File.all {
      for file in File.all { write_file(file.name, file.text) }
      expect run_command("keys sheets --levels levels --rescore rescore").exit_code == 0
      for (first, last) in [(0, 1), (0, 2), (1, 2)] {
        text = with_stray_quotes(damaged.text, rotation, (first, opens), (last, closes))
        write_file(damaged.name, text)
        expect run_command("keys sheets --levels levels --rescore rescore").exit_code == 1
      }
    }
  })
}

test "rescoring takes effect, with the cut scores and the sheets checked as before" with scenarios {
  with_tool(() => {
    write_file("levels", "version,level,from\nA,Un,0\nA,Deux,3\n")
    write_file("rescore", "question,accept\navoir,drop\naller,AC\n")
    stdout = run_command("keys sheets --levels levels --rescore rescore --everyone").stdout
    expect stdout.starts_with("Version A: 2 questions, 4 takers\n")
    expect stdout.contains("\nCy         2     3.0  Deux   unknown\n")

    write_file("bad", "taker,version,1,2,3\nEve,A,A,Z,A\n")
    expect run_command("keys bad --rescore rescore")
      == refusal(`bad: line 2: "Z" in column 2 isn't an option of question avoir`)
  })
}

test "a mistake in the rescoring file is named with its line" with scenarios {
  (rows, message) = each(
    ("dont,B\nnegation,drop\n", "no version asks question negation"),
    (
      "dont,drop\narticles,drop\nnégation,B\n",
      "dropping articles leaves version B with no questions",
    ),
  )
  with_tool(() => {
    write_keys([("A", "articles négation dont"), ("B", "articles dont")])
    write_file("sheets", "taker,version,1,2,3\nZoé,A,A,A,B\nLuc,A,A,B,A\nLéo,B,A,A\n")
    write_file("rescore.csv", "question,accept\n" + rows)
    expect run_command("keys sheets --rescore rescore.csv")
      == refusal("rescore.csv: line 3: {message}")
  })
}

// Returns each placed taker's level by their name, from a report that lists everyone.
fn placements_in(report: Str) -> Map<Text, Text> {
  var found = Map<Text, Text>()
  section = report.cut_text("\nPlacements\n").1 else panic("every report has placements")
  for line in section.cut_text("\nRescoring\n").0.lines() {
    if line.words().list() is [name, _, _, level, ..] and name.starts_with("#") {
      found[name] = level
    }
  }

  found
}

type Group = List<Cells> where it.size <= 8

// Writes the files keys, sheets, levels and rescore, for a group on version A and one on B.
fn write_rescorable(first: Group, second: Group, choices: [Choice; 5]) {
  // B comes first in the files, but A has the cut scores, and so comes first in the report.
  groups: List<(Str, Group)> = [("A", first), ("B", second)]
  var rows = "taker,version,1,2,3,4,5\n", rulings = "question,accept\n"
  for (version, group) in groups.reversed() {
    for at, cells in group {
      rows.add("#{version}{at},{version},{cells.map(cell => cell.letter).join(",")}\n")
    }
  }

  for at, name in long_questions {
    if choices[at] != :unlisted { rulings.add("{name},{choices[at].cell}\n") }
  }

  write_keys([("B", "a x c y b"), ("A", "a b c d e")])
  write_file("sheets", rows)
  write_file("levels", "version,level,from\nA,Un,0\nA,Deux,2\nA,Trois,4\n")
  write_file("rescore", rulings)
}

test "those listed as changed are those whom the two commands place differently" (
  first: Group,
  second: Group,
  choices: [Choice; 5],
) with scenarios {
  groups: List<(Str, Group)> = [("A", first), ("B", second)]
  with_tool(() => {
    write_rescorable(first, second, choices)
    command = "keys sheets --levels levels --everyone {small_test_options}"
    result = run_command("{command} --rescore rescore")
    if choices == [:unlisted; 5] or choices == [:dropped; 5] {
      expect result.exit_code == 1
      return
    }

    (before, after) = (placements_in(run_command(command).stdout), placements_in(result.stdout))
    var expected = List<Text>()
    for (version, group) in groups {
      for at in 0..group.size {
        name = "#{version}{at}"
        (was, now) = (before.get(name) else "not placed", after.get(name) else "not placed")
        if was != now { expected.push("{name} {version} {was} {now}") }
      }
    }

    section = result.stdout.cut_text("\nRescoring\n").1 else panic("no section on rescoring")
    listed = section.lines().filter(line => line.starts_with("#")).map(line => line.words().list())
    expect listed.size == expected.size
    for at, words in listed {
      expect (words[..2] + words[4..]).join(" ").starts_with("{expected[at]} ")
    }

    takers = (first.size + second.size).with_noun("taker")
    expect section.contains("\nChanged level: {expected.size} of {takers}.\n")
  })
}

test "the halves come between a version's questions and its wrong options" with scenarios {
  expected = """
    être        1        3      1        0          0      75%        3        0.52     1  good

    Right answers in the stronger and the weaker half:

    Question  Stronger half  Weaker half  Gap
    aller                 -      0% of 1    -
    avoir         100% of 1            -    -
    être          100% of 2     50% of 2   50

    No wrong option was found to attract strong learners.
    """
  with_tool(() => {
    expect run_command("keys sheets --order difficulty --halves").stdout.contains(expected)
  })
}

// Returns the first word of each line of a table.
fn first_column(block: Str) -> List<Text> { block.lines().map(line => copy line.cut(' ').0) }

test "--halves adds a table with the same rows as each table of questions, and nothing else" (
  first: Group,
  second: Group,
  choices: [Choice; 5],
  order: Order,
) with scenarios {
  with_tool(() => {
    write_rescorable(first, second, choices)
    var command = "keys sheets --levels levels --order {order.name} {small_test_options}"
    if choices != [:unlisted; 5] and choices != [:dropped; 5] { command.add(" --rescore rescore") }

    (plain, result) = (run_command(command), run_command("{command} --halves"))
    expect result.exit_code == 0 and result.stderr == ""
    var blocks = result.stdout.split_text("\n\n").map(block => copy block), tables = 0
    while blocks.find("Right answers in the stronger and the weaker half:") is some(at) {
      expect blocks[at - 1].contains("Verdict\n") and blocks[at + 1].contains("Gap\n")
      expect first_column(blocks[at + 1]) == first_column(blocks[at - 1])
      blocks.remove_range(at, at + 2)
      tables += 1
    }

    expect tables == [first, second].count(group => not group.is_empty())
    expect blocks.join("\n\n") == plain.stdout
  })
}
