// What the command prints for one version.
import server/scenarios { run_command, write_file }
import /src/main { with_tool, write_keys }

test "each question's answers are counted, and the questions are ranked" with scenarios {
  expected = """
    Question  No.  Correct  Wrong  Skipped  Unreached  Success  Hardest  Separation  Best  Verdict
    aller       3        1      2        0          1      25%        1        0.50     2  good
    avoir       2        2      0        1          1      50%        2        0.50     2  good
    être        1        3      1        0          0      75%        3        0.52     1  good
    """
  with_tool(() => {
    result = run_command("keys sheets --order difficulty")
    expect result.exit_code == 0 and result.stderr == ""
    expect result.stdout.starts_with("Version A: 3 questions, 4 takers\n")
    expect result.stdout.contains("\n\n{expected}\n\n")
  })
}

test "a question that only the best learner got to ranks as the hardest" with scenarios {
  expected = """
    Question    No.  Correct  Wrong  Skipped  Unreached  Success  Hardest  Separation  Best  Verdict
    subjonctif    4        1      0        0          4      20%        1           -     -  unknown
    imparfait     3        2      1        0          2      40%        2        0.50     3  good
    négation      2        3      1        0          1      60%        3        0.52     1  good
    articles      1        4      1        0          0      80%        4        0.51     2  good
    gérondif      5        0      0        0          5        -        -           -     -  unknown
    """
  with_tool(() => {
    write_keys([("A", "articles négation imparfait subjonctif gérondif")])
    write_file(
      "sheets",
      """
        taker,version,1,2,3,4,5
        Zoé,A,A,A,A,A,
        Luc,A,A,A,B,,
        Max,A,A,A,A,,
        Léa,A,A,B,,,
        Ali,A,B,,,,
        """,
    )
    expect run_command("keys sheets --order difficulty").stdout.contains("\n\n{expected}\n\n")
  })
}

test "a wrong option that attracts strong learners is listed" with scenarios {
  expected = """
    Question  Option  Picked by  Pull  Their score  Key  Key's score
    être      B               3  1.00          2.0  A            0.0
    """
  with_tool(() => {
    write_file("lured", "taker,version,1,2,3\n1,A,B,B,C\n2,A,B,B,C\n3,A,B,B,C\n4,A,A,A,A\n")
    expect run_command("keys lured").stdout.contains(expected)
  })
}

test "reliability is reported, with a warning for a small group" with scenarios {
  expected = """
    With fewer than 30 takers, these figures are rough.

    Mean score  Deviation  Reached the end  Reliability (KR-20)  Standard error
           1.5        1.1                3                 0.75             0.6
    """
  with_tool(() => { expect run_command("keys sheets").stdout.contains(expected) })
}

test "empty sheets are counted and placed, and named above their version's summary" with scenarios {
  expected = """
    With fewer than 30 takers, these figures are rough.

    Empty sheets, counted as scores of 0: Max, Ali. Remove any that are from absentees.

    Mean score  Deviation  Reached the end  Reliability (KR-20)  Standard error
           1.2        1.6                1                 0.92             0.5
    """
  with_tool(() => {
    write_keys([("A", "articles négation imparfait subjonctif"), ("B", "articles heure")])
    write_file(
      "sheets",
      """
        taker,version,1,2,3,4
        Zoé,A,A,A,A,A
        Max,A,,,,
        Luc,A,A,A,B,
        Ali,A,-,-,-,-
        Léa,A,*,,,
        Tom,B,A,B
        Eve,B,A,
        """,
    )
    write_file("levels", "version,level,from\nA,Débutant,0\nA,Avancé,3\n")
    stdout = run_command("keys sheets --levels levels --everyone").stdout
    expect stdout.contains("\n\n{expected}\n\n") and stdout.count("Empty sheets") == 1
    expect stdout.contains("\nMax        0     0.0  Débutant  clear\n")
  })
}
