// These tests run the real main on a simulated machine, to try its files and its command line.
// Those in end_to_end/ use the same helpers, with a file for each subject.
import server/scenarios { CommandResult, run_command, write_file }

pub const keys = "version,question,options,answer\nA,être,ABC,A\nA,avoir,ABC,B\nA,aller,ABC,C\n"
pub const sheets = "taker,version,1,2,3\nAnn,A,A,B,C\nBo,A,A,B,A\nCy,A,A,,A\nDi,A,B,,\n"
pub const small_test_options = "--min-shared 2 --min-takers 2"

pub fn with_tool(scene: fn()) {
  scenarios.run(main, autostart: false, files: [("keys", keys), ("sheets", sheets)], scene)
}

// Each version is given with the names of its questions, which all have the answer A.
pub fn write_keys(versions: [(Str, Str)]) {
  var text = "version,question,options,answer\n"
  for (version, names) in versions {
    for name in names.words() { text.add("{version},{name},ABCD,A\n") }
  }

  write_file("keys", text)
}

pub fn refusal(message: Str) -> CommandResult {
  CommandResult { exit_code: 1, stderr: "question-review: {message}\n" }
}

test "sheets may be spread over several files" with scenarios {
  with_tool(() => {
    write_file("more", "taker;version;1;2;3\nEve;A;A;A;A\n")
    expect run_command("keys sheets more").stdout.starts_with("Version A: 3 questions, 5 takers\n")
  })
}

test "a bad file stops the review, and is named" with scenarios {
  with_tool(() => {
    write_file("latin", [u8(0xe9)])
    expect run_command("keys lost") == refusal("lost: no such file or folder")
    expect run_command("keys latin")
      == refusal(`latin: it isn't UTF-8 text. Save it as "CSV UTF-8"`)
    expect run_command("sheets keys") == refusal(`sheets: line 1: no column is headed "question"`)
    expect run_command("keys sheets sheets")
      == refusal("sheets: line 2: Ann already has a sheet for version A")
  })
}

test "a sheet that's repeated in another file is refused, in any case" with scenarios {
  with_tool(() => {
    write_file(
      "keys.csv",
      "version,question,options,answer\nA,articles,ABCD,B\nA,dont,VF,V\nA,imparfait,ABCD,D\n",
    )
    write_file("sheets.csv", "taker,version,1,2,3\nZoé,A,B,V,D\nLuc,A,B,F,\n")
    write_file("more.csv", "taker;version;1;2;3\nLéa;A;B;V;A\nZOÉ;a;B;V;D\n")
    expect run_command("keys.csv sheets.csv more.csv")
      == refusal("more.csv: line 3: ZOÉ already has a sheet for version A")
  })
}

test "a forgotten cell doesn't shift a taker's answers" with scenarios {
  message = "the row has too few cells: version A has 4 questions, but column 4 is missing"
  with_tool(() => {
    write_file(
      "keys",
      """
        version,question,options,answer
        A,articles,ABCD,A
        A,négation,ABCD,B
        A,imparfait,ABCD,C
        A,subjonctif,ABCD,D
        """,
    )
    write_file("sheets", "taker,version,1,2,3,4\nZoé,A,A,B,C,D\nLuc,A,B,C,D\n")
    expect run_command("keys sheets") == refusal("sheets: line 3: {message}")
  })
}

test "a wrong command line exits with 2" with scenarios {
  with_tool(() => { expect run_command("keys").exit_code == 2 })
}

test "a second levels file doesn't quietly replace the first" with scenarios {
  with_tool(() => {
    for name in ["first", "second"] { write_file(name, "version,level,from\nA,{name},0\n") }
    result = run_command("keys sheets --levels first --levels second")
    expect result.exit_code == 2 and result.stderr.contains("--levels was given twice")
  })
}
