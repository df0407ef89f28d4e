// What --rescore does to the report.
import server/scenarios { run_command, write_file }
import /src/main { refusal, small_test_options, with_tool, write_keys }
import /src/samples { Cells, Choice }

test "rescoring takes effect, with the cut scores and the sheets checked as before" with scenarios {
  with_tool(() => {
    write_file("levels", "version,level,from\nA,Un,0\nA,Deux,3\n")
    write_file("rescore", "question,accept\navoir,drop\naller,AC\n")
    stdout = run_command("keys sheets --levels levels --rescore rescore --everyone").stdout
    expect stdout.starts_with("Version A: 2 questions, 4 takers\n")
    expect stdout.contains("\nCy         2     3.0  Deux   unknown\n")

    write_file("bad", "taker,version,1,2,3\nEve,A,A,Z,A\n")
    expect run_command("keys bad --rescore rescore")
      == refusal(`bad: line 2: "Z" in column 2 isn't an option of question avoir`)
  })
}

test "a mistake in the rescoring file is named with its line" with scenarios {
  (rows, message) = each(
    ("dont,B\nnegation,drop\n", "no version asks question negation"),
    (
      "dont,drop\narticles,drop\nnégation,B\n",
      "dropping articles leaves version B with no questions",
    ),
  )
  with_tool(() => {
    write_keys([("A", "articles négation dont"), ("B", "articles dont")])
    write_file("sheets", "taker,version,1,2,3\nZoé,A,A,A,B\nLuc,A,A,B,A\nLéo,B,A,A\n")
    write_file("rescore.csv", "question,accept\n" + rows)
    expect run_command("keys sheets --rescore rescore.csv")
      == refusal("rescore.csv: line 3: {message}")
  })
}

// Returns each placed taker's level by their name, from a report that lists everyone.
fn placements_in(report: Str) -> Map<Text, Text> {
  var found = Map<Text, Text>()
  section = report.cut_text("\nPlacements\n").1 else panic("every report has placements")
  for line in section.cut_text("\nRescoring\n").0.lines() {
    if line.words().list() is [name, _, _, level, ..] and name.starts_with("#") {
      found[name] = level
    }
  }

  found
}

pub type Group = List<Cells> where it.size <= 8

// Writes the files keys, sheets, levels and rescore, for a group on version A and one on B.
pub fn write_rescorable(first: Group, second: Group, choices: [Choice; 5]) {
  // B comes first in the files, but A has the cut scores, and so comes first in the report.
  groups: List<(Str, Group)> = [("A", first), ("B", second)]
  var rows = "taker,version,1,2,3,4,5\n", rulings = "question,accept\n"
  for (version, group) in groups.reversed() {
    for at, cells in group {
      rows.add("#{version}{at},{version},{cells.map(cell => cell.letter).join(",")}\n")
    }
  }

  for at, name in ["a", "b", "c", "d", "e"] {
    if choices[at] != :unlisted { rulings.add("{name},{choices[at].cell}\n") }
  }

  write_keys([("B", "a x c y b"), ("A", "a b c d e")])
  write_file("sheets", rows)
  write_file("levels", "version,level,from\nA,Un,0\nA,Deux,2\nA,Trois,4\n")
  write_file("rescore", rulings)
}

test "those listed as changed are those whom the two commands place differently" (
  first: Group,
  second: Group,
  choices: [Choice; 5],
) with scenarios {
  groups: List<(Str, Group)> = [("A", first), ("B", second)]
  with_tool(() => {
    write_rescorable(first, second, choices)
    command = "keys sheets --levels levels --everyone {small_test_options}"
    result = run_command("{command} --rescore rescore")
    if choices == [:unlisted; 5] or choices == [:dropped; 5] {
      expect result.exit_code == 1
      return
    }

    (before, after) = (placements_in(run_command(command).stdout), placements_in(result.stdout))
    var expected = List<Text>()
    for (version, group) in groups {
      for at in 0..group.size {
        name = "#{version}{at}"
        (was, now) = (before.get(name) else "not placed", after.get(name) else "not placed")
        if was != now { expected.push("{name} {version} {was} {now}") }
      }
    }

    section = result.stdout.cut_text("\nRescoring\n").1 else panic("no section on rescoring")
    listed = section.lines().filter(line => line.starts_with("#")).map(line => line.words().list())
    expect listed.size == expected.size
    for at, words in listed {
      expect (words[..2] + words[4..]).join(" ").starts_with("{expected[at]} ")
    }

    takers = (first.size + second.size).with_noun("taker")
    expect section.contains("\nChanged level: {expected.size} of {takers}.\n")
  })
}
