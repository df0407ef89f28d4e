// How the command compares, converts and places two or three versions.
import server/scenarios { run_command, write_file }
import /src/main { keys, sheets, small_test_options, with_tool, write_keys }

// B shares two questions with A, and nobody gets its own one right. C shares just one.
fn with_three_versions(scene: fn()) {
  with_tool(() => {
    write_file("keys", keys + "B,être,ABC,A\nB,avoir,ABC,B\nB,dû,ABC,C\nC,être,ABC,A\nC,y,VF,V\n")
    write_file("sheets", sheets + "Eve,B,A,B,A\nFay,B,B,A,A\nGus,C,A,V\nHal,C,B,F\n")
    scene()
  })
}

test "versions are compared only if they share enough" with scenarios {
  expected = """
    Versions  Shared  Needed  Finding
    A and B        2       2  B is harder: its mean of 33% is worth 38% on A
    A and C        1       2  not compared: too few shared questions
    B and C        1       2  not compared: too few shared questions
    """
  with_three_versions(() => {
    expect run_command("keys sheets {small_test_options}").stdout.contains(expected)
    expect run_command("keys sheets").stdout.count("too few shared questions") == 3
    expect run_command("keys sheets --min-shared 0").exit_code == 2
  })
}

test "a linked version gets a conversion table, and an unlinked one doesn't" with scenarios {
  expected = """
    Score  From B
        0     0.1
        1     1.1
        2     2.1
        3     3.1
    """
  with_three_versions(() => {
    stdout = run_command("keys sheets {small_test_options}").stdout
    expect stdout.contains(expected) and not stdout.contains("From C")
  })
}

test "close calls are counted, and an unlinked version isn't placed" with scenarios {
  expected = """
    Version A, by the cut scores of A, with a margin of 0.6 points:

    Level  Placed  Too close
    Un          2          1
    Deux        2          1

    Taker  Score  Scaled  Level  Call
    Bo         2     2.0  Deux   too close: Un or Deux
    Cy         1     1.0  Un     too close: Un or Deux

    Version B, by the cut scores of A, with a margin of 0.5 points:

    Level  Placed  Too close
    Un          1          0
    Deux        1          0

    Version C isn't placed: no version on its scale has cut scores.

    Too close to call: 2 of 6 placements. Not placed: 2 takers.
    """
  with_three_versions(() => {
    write_file("levels", "version,level,from\nA,Un,0\nA,Deux,2\n")
    command = "keys sheets --levels levels {small_test_options}"
    expect run_command(command).stdout.contains(expected)
    expect run_command("{command} --everyone").stdout
      .contains("Eve        2     2.1  Deux   clear\n")
    expect run_command("{command} --margin 2").stdout.contains("Too close to call: 3 of 6")
  })
}

test "the version with cut scores is the base of its scale" with scenarios {
  with_three_versions(() => {
    write_file("levels", "version,level,from\nB,Un,0\nB,Deux,2\n")
    stdout = run_command("keys sheets --levels levels {small_test_options}").stdout
    expect stdout.contains("on the scale of version B")
    expect stdout.contains("Version A, by the cut scores of B")
  })
}

// Reviews versions A and B, which share the first four of their ten questions. Only A has cut
// scores. Each word of `first` and `second` is a sheet.
fn with_pair_reviewed(first: Str, second: Str, check: fn(Str)) {
  var rows = "taker,version,1,2,3,4,5,6,7,8,9,10\n"
  for (version, group) in [("A", first), ("B", second)] {
    for taker, sheet in group.words().list() {
      rows.add("{taker},{version}{sheet.char_list().map(letter => ",{letter}").join("")}\n")
    }
  }

  with_tool(() => {
    write_keys([("A", "s1 s2 s3 s4 a1 a2 a3 a4 a5 a6"), ("B", "s1 s2 s3 s4 b1 b2 b3 b4 b5 b6")])
    write_file("sheets", rows)
    write_file("levels", "version,level,from\nA,Débutant,0\nA,Avancé,6\n")
    check(run_command("keys sheets --levels levels --min-shared 4").stdout)
  })
}

test "a version that's about as hard still has its scores converted" with scenarios {
  first = """
    DAAABCDBAB DAAABBDABA DADAADBCAB CCADCAAAAA AAAAAAACDD
    ABAAAAAAAA AAAABAADAA AABAAAAABA AAAAAAAAAA AAAAAAAAAA
    """
  second = """
    CCDDDBBDBB CDDCCDCBBC AAADBDCBAB DCBADCCCBB DBBAAAACDD
    ADCAAABAAA BAADABCDBC AAAAAADDAD DAAAABCABA AAAAAAAAAA
    """
  with_pair_reviewed(first, second, text => {
    expect text.contains("  B is about as hard: its mean of 42% is worth 44% on A\n")
    expect text.contains("\nScore  From B\n    0     0.2\n") and text.contains("\n   10    10.2\n")
  })
}

test "a gap of 6 points is harder" with scenarios {
  first = """
    ABAABAABCC ABDBCDBBBC ADAAAACDDD BAAACCCAAA BACDACCBAB
    AABADDAAAA AAAAAACABC AAAACCAAAA AAAAAABAAA AAAAAAAAAA
    """
  second = """
    CCCABBCDCA DCAACDDACD ABDCCBDDCB AAAABBDAAA ABAAACAAAC
    AAAADADAAB AAAADDAACA AAAADBAAAC AAAAAAAADD AAAAACAAAA
    """
  with_pair_reviewed(first, second, text => {
    expect text.contains("  B is harder: its mean of 58% is worth 64% on A\n")
    expect text.contains("\nToo close to call: 3 of 20 placements.\n")
  })
}

test "a gap of 4 points as printed is about as hard, though it's 4.5 before rounding"
    with scenarios {
  first = """
    CBBCCDBCBD DDABCCACAC BAACDABDBD AACDAAAAAD CAAABABCBB
    DAAAAADCAA CAABCCAAAA ABAABAAAAA CBAAABAAAA AAADAAAAAA
    """
  second = """
    BDDDCBCCDD BBCADBAACD ABCDADADBB BAABBDADDB DABABAAADA
    BCCCDAAACA ABAAAACAAA CDAAAABCAB ACAAAAAAAA AAAAAAAAAA
    """
  finding = "B is about as hard: its mean of 51% is worth 47% on A"
  with_pair_reviewed(first, second, text => { expect text.contains("  {finding}\n") })
}

test "shared questions that are too easy place nobody, and the earlier version is named"
    with scenarios {
  first = """
    AAABCBDDDD AAAADADCAC CCABBBCAAB BAABABBDBC AAAADBABDB
    AABAADADAA AAAADCCAAA AAAAAAAAAA AAAAAAADAA AAAABAAAAA
    """
  second = """
    ACCACBCBBC ADDCBBDBBB AAAAACDACD AADABDAABD AAAACDCBBD
    AAAABAAABB AAAACBAAAB AAAAAAAAAA AAAAAAAADB AAAAAAAAAA
    """
  finding = "not compared: A's group scored 83% on the shared questions, but 62% overall"
  with_pair_reviewed(first, second, text => {
    expect text.contains("  {finding}\n") and not text.contains("From B")
    expect text.contains("\nToo close to call: 2 of 10 placements. Not placed: 10 takers.\n")
  })
}

test "shared questions may be 20 points harder than a version, but not 21" with scenarios {
  first = """
    CDDCDDBCCA DDCDCBACDA CDAAAABCBC DBDBCAAADB DBCCCADABA
    BCDCADAAAD BABAAAAAAA AABAAAAAAB AABBAAAAAA AAADAAAAAA
    """
  second = """
    CBBBACBDAA CBBBCCBAAA BDBCADAABC ABDDAAABCA AACAAAADCA
    AADBAAAAAB ADBDAAAAAA BAACDAAAAA BABAACAAAA AAAAAAAAAA
    """
  finding = "not compared: B's group scored 38% on the shared questions, but 59% overall"
  with_pair_reviewed(first, second, text => {
    expect text.contains("  {finding}\n") and not text.contains("From B")
  })
}
