// What --halves adds to the report.
import server/scenarios { run_command }
import /src/main { small_test_options, with_tool }
import /src/ranking { Order }
import /src/samples { Choice }
import ./rescoring { Group, write_rescorable }

test "the halves come between a version's questions and its wrong options" with scenarios {
  expected = """
    être        1        3      1        0          0      75%        3        0.52     1  good

    Right answers in the stronger and the weaker half:

    Question  Stronger half  Weaker half  Gap
    aller                 -      0% of 1    -
    avoir         100% of 1            -    -
    être          100% of 2     50% of 2   50

    No wrong option was found to attract strong learners.
    """
  with_tool(() => {
    expect run_command("keys sheets --order difficulty --halves").stdout.contains(expected)
  })
}

// Returns the first word of each line of a table.
fn first_column(block: Str) -> List<Text> { block.lines().map(line => copy line.cut(' ').0) }

test "--halves adds a table with the same rows as each table of questions, and nothing else" (
  first: Group,
  second: Group,
  choices: [Choice; 5],
  order: Order,
) with scenarios {
  with_tool(() => {
    write_rescorable(first, second, choices)
    var command = "keys sheets --levels levels --order {order.name} {small_test_options}"
    if choices != [:unlisted; 5] and choices != [:dropped; 5] { command.add(" --rescore rescore") }

    (plain, result) = (run_command(command), run_command("{command} --halves"))
    expect result.exit_code == 0 and result.stderr == ""
    var blocks = result.stdout.split_text("\n\n").map(block => copy block), tables = 0
    while blocks.find("Right answers in the stronger and the weaker half:") is some(at) {
      expect blocks[at - 1].contains("Verdict\n") and blocks[at + 1].contains("Gap\n")
      expect first_column(blocks[at + 1]) == first_column(blocks[at - 1])
      blocks.remove_range(at, at + 2)
      tables += 1
    }

    expect tables == [first, second].count(group => not group.is_empty())
    expect blocks.join("\n\n") == plain.stdout
  })
}
