// These tests run the real main on a simulated machine.
import server/scenarios { CommandResult, run_command, write_file }

const keys = "version,question,options,answer\nA,être,ABC,A\nA,avoir,ABC,B\nA,aller,ABC,C\n"
const sheets = "taker,version,1,2,3\nAnn,A,A,B,C\nBo,A,A,B,A\nCy,A,A,,A\nDi,A,B,,\n"

fn with_tool(scene: fn()) {
  scenarios.run(main, autostart: false, files: [("keys", keys), ("sheets", sheets)], scene)
}

fn refusal(message: Str) -> CommandResult {
  CommandResult { exit_code: 1, stderr: "question-review: {message}\n" }
}

test "each question's answers are counted, and the questions are ranked" with scenarios {
  expected = """
    Question  No.  Correct  Wrong  Skipped  Unreached  Success  Hardest  Separation  Best  Verdict
    aller       3        1      2        0          1      33%        1        0.50     2  good
    avoir       2        2      0        1          1      67%        2        0.50     2  good
    être        1        3      1        0          0      75%        3        0.52     1  good
    """
  with_tool(() => {
    result = run_command("keys sheets --order difficulty")
    expect result.exit_code == 0 and result.stderr == ""
    expect result.stdout.starts_with("Version A: 3 questions, 4 takers\n")
    expect result.stdout.contains("\n\n{expected}\n\n")
  })
}

test "sheets may be spread over several files" with scenarios {
  with_tool(() => {
    write_file("more", "taker;version;1;2;3\nEve;A;A;A;A\n")
    expect run_command("keys sheets more").stdout.starts_with("Version A: 3 questions, 5 takers\n")
  })
}

test "a bad file stops the review, and is named" with scenarios {
  with_tool(() => {
    write_file("latin", [u8(0xe9)])
    expect run_command("keys lost") == refusal("lost: no such file or folder")
    expect run_command("keys latin")
      == refusal(`latin: it isn't UTF-8 text. Save it as "CSV UTF-8"`)
    expect run_command("sheets keys") == refusal(`sheets: line 1: no column is headed "question"`)
    expect run_command("keys sheets sheets")
      == refusal("sheets: line 2: Ann already has a sheet for version A")
  })
}

test "a wrong command line exits with 2" with scenarios {
  with_tool(() => { expect run_command("keys").exit_code == 2 })
}

test "a wrong option that attracts strong learners is listed" with scenarios {
  expected = """
    Question  Option  Picked by  Pull  Their score  Key  Key's score
    être      B               3  1.00          2.0  A            0.0
    """
  with_tool(() => {
    write_file("lured", "taker,version,1,2,3\n1,A,B,B,C\n2,A,B,B,C\n3,A,B,B,C\n4,A,A,A,A\n")
    expect run_command("keys lured").stdout.contains(expected)
  })
}

test "reliability is reported, with a warning for a small group" with scenarios {
  expected = """
    With fewer than 30 takers, these figures are rough.

    Mean score  Deviation  Reached the end  Reliability (KR-20)  Standard error
           1.5        1.1                3                 0.75             0.6
    """
  with_tool(() => { expect run_command("keys sheets").stdout.contains(expected) })
}

// B shares two questions with A, and nobody gets its own one right. C shares just one.
fn with_three_versions(scene: fn()) {
  with_tool(() => {
    write_file("keys", keys + "B,être,ABC,A\nB,avoir,ABC,B\nB,dû,ABC,C\nC,être,ABC,A\nC,y,VF,V\n")
    write_file("sheets", sheets + "Eve,B,A,B,A\nFay,B,B,A,A\nGus,C,A,V\nHal,C,B,F\n")
    scene()
  })
}

const small_test_options = "--min-shared 2 --min-takers 2"

test "versions are compared only if they share enough" with scenarios {
  expected = """
    Versions  Shared  Needed  Finding
    A and B        2       2  B is harder: its mean of 33% is worth 39% on A
    A and C        1       2  not compared: too few shared questions
    B and C        1       2  not compared: too few shared questions
    """
  with_three_versions(() => {
    expect run_command("keys sheets {small_test_options}").stdout.contains(expected)
    expect run_command("keys sheets").stdout.count("too few shared questions") == 3
    expect run_command("keys sheets --min-shared 0").exit_code == 2
  })
}

test "a linked version gets a conversion table, and an unlinked one doesn't" with scenarios {
  expected = """
    Score  From B
        0    -0.2
        1     1.2
        2     2.5
        3     3.9
    """
  with_three_versions(() => {
    stdout = run_command("keys sheets {small_test_options}").stdout
    expect stdout.contains(expected) and not stdout.contains("From C")
  })
}

test "close calls are counted, and an unlinked version isn't placed" with scenarios {
  expected = """
    Version A, by the cut scores of A, with a margin of 0.6 points:

    Level  Placed  Too close
    Un          2          1
    Deux        2          1

    Taker  Score  Scaled  Level  Call
    Bo         2     2.0  Deux   too close: Un or Deux
    Cy         1     1.0  Un     too close: Un or Deux

    Version B, by the cut scores of A, with a margin of 0.7 points:

    Level  Placed  Too close
    Un          1          0
    Deux        1          0

    Version C isn't placed: no version on its scale has cut scores.

    Too close to call: 2 of 6 placements. Not placed: 2 takers.
    """
  with_three_versions(() => {
    write_file("levels", "version,level,from\nA,Un,0\nA,Deux,2\n")
    command = "keys sheets --levels levels {small_test_options}"
    expect run_command(command).stdout.contains(expected)
    expect run_command("{command} --everyone").stdout
      .contains("Eve        2     2.5  Deux   clear\n")
    expect run_command("{command} --margin 2").stdout.contains("Too close to call: 3 of 6")
  })
}

test "the version with cut scores is the base of its scale" with scenarios {
  with_three_versions(() => {
    write_file("levels", "version,level,from\nB,Un,0\nB,Deux,2\n")
    stdout = run_command("keys sheets --levels levels {small_test_options}").stdout
    expect stdout.contains("on the scale of version B")
    expect stdout.contains("Version A, by the cut scores of B")
  })
}
